// The time on each side of a project, so that people can tell who's awake.
import icons { Icon }
import locale
import ../../share/places { Place }
import ../../share/project { Settings }

pub view Clocks(settings: Settings) {
  var now = Clock.now()

  task keep_time {
    loop {
      await sleep(10s)
      @now = Clock.now()
    }
  }

  <div class="wide-only">
    <PlaceClock side="Team" place={settings.team_place} now={@now}/>
    <PlaceClock side="Client" place={settings.client_place} now={@now}/>
  </div>
}

view PlaceClock(side: Str, place: Place, now: Moment) {
  live is_dark = is_night(place, now)

  <div class="clock" class.night={@is_dark}>
    <Icon name={if @is_dark { icons.moon } else { icons.sun }}/>
    <strong>{locale.moment_time(now, zone: place.zone)}</strong>
    <small>"{side}, {place.label}"</small>
  </div>
}

fn is_night(place: Place, now: Moment) -> Bool {
  offset = locale.utc_offset(now, place.zone) else return false
  hour = ((now + offset).ms() / 1h.ms()) % 24
  hour < 7 or hour >= 20
}
