// How long ago something happened, such as "3 minutes ago".
import locale
import widgets/relative_time { RelativeTime }

// For the first minute, the widget would say "now".
pub view TimeAgo(at: Moment) {
  var now = Clock.now()
  live is_recent = @now < at + 1m

  task keep_time {
    run while @is_recent

    loop {
      await sleep(1s)
      @now = Clock.now()
    }
  }

  if @is_recent {
    <time datetime="{at}" title={locale.date_time(at)}>"just now"</time>
  } else {
    <RelativeTime at={at} is_past={true}/>
  }
}
