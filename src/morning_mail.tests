import calls { Edit }
import tzdata
import server/private_rows { Private }
import server/saved_state
import server/scenarios { checkpoint, kill, last_as_reply, set_peer, start, wait }
import ../share/places { Place }
import ../share/standing { Guess }
import ./helpers {
  Cast, a, ask_about, busy_cast, cast, cast_with, choose, details_of, disable, id_of, log_on,
  mails_to, seated, signed_in,
}
import ./main { play }
import ./people
import ./projects
import ./records { Work }
import ./rule_helpers { asked_by, put_question, staffed }
import ./team

// A scene starts at 3:00 in the morning in Chicago, where the client is.

test "the client gets one ranked mail at eight, even after a restart" with scenarios {
  play(() => {
    Cast { id, carol, .. } = busy_cast()
    since = checkpoint()
    choose(carol, id, 3, 1)
    kill()
    start([])
    wait(4h + 50m)
    expect mails_to("carol", since).is_empty()
    wait(15m)
    expect mails_to("carol", since)[0].lines().filter(line => line.starts_with("Q"))
      == ["Q2, 6 h at stake: Font?", "Q1, 3 h at stake: Color?", "Q4, 0 h at stake: Icon?"]
    expect mails_to("carol", since)[0].contains("https://app.example/projects/{id}")
    expect last_as_reply(since.outgoing_calls("MAIL carol@example.com")).header("subject")
      == "3 questions for you, with 7 h at risk"
    wait(25h)
    expect mails_to("carol", since).size == 1 and mails_to("dev", since).is_empty()
  })
}

test "the mail lists the ten questions with the most at stake, and counts the rest" with scenarios {
  play(() => {
    (Cast { id, dev, .. }, since) = (cast_with(12), checkpoint())
    log_on(dev, id, 3, [11, 12])
    log_on(dev, id, 2, [12])
    wait(6h)
    mail = last_as_reply(since.outgoing_calls("MAIL carol@example.com"))
    expect mail.header("subject") == "12 questions for you, with 5 h at risk"
    listed = [(12, 5), (11, 3)] + List.filled_by(8, i => (i + 1, 0))
    expect mail.body.lines().filter(line => line.starts_with("Q")).map(line => Text(line))
      == listed.map(((number, stake)) => "Q{number}, {stake} h at stake: Which?")
    expect mail.body.lines().has("And 2 more.")
  })
}

test "there's no mail for a client who has answered everything, or has left" with scenarios {
  play(() => {
    Cast { id, asha, dev, carol } = cast()
    (number, carol_id, since) =
      (ask_about(dev, id, "Color?"), id_of(asha, id, "carol"), checkpoint())
    match each(1, 2, 3) {
      1 => choose(carol, id, number, 0)
      2 => asha.send(Server.team.remove(id, carol_id))
      else => signed_in("admin").send(Server.people.set_disabled(carol_id, true))
    }

    wait(6h)
    expect mails_to("carol", since).is_empty()
  })
}

test "a held-up mail doesn't go to a client who has been disabled meanwhile, but does to another"
    with scenarios {
  play(() => {
    Cast { id, asha, dev, .. } = cast()
    _ = seated(asha, id, "colin", :client)
    _ = ask_about(dev, id, "Color?")
    since = checkpoint()
    wait(4h + 50m)
    set_peer("smtp", :down)
    wait(15m)
    disable("carol")
    wait(5m)
    _ = ask_about(dev, id, "Merger date?")
    set_peer("smtp", :ok)
    wait(1h)
    expect mails_to("colin", since).size == 1 and mails_to("colin", since)[0].contains("Color?")
    wait(25h)
    expect mails_to("carol", since).is_empty()
  })
}

fn move_client(people: Cast, client_place: Place) {
  settings = people.asha.send(Server.projects.open(people.id)).settings
  change = Edit.of(settings, Settings { ..settings, client_place })
  _ = people.asha.send(Server.projects.update(people.id, change))
}

test "a mail that's waiting follows a correction of the client's time zone" with scenarios {
  play(() => {
    (people, since) = (busy_cast(), checkpoint())
    move_client(people, :los_angeles)
    wait(6h + 50m)
    expect mails_to("carol", since).is_empty()
    wait(15m)
    expect mails_to("carol", since).size == 1
  })
}

test "the mail comes once, within a day, and at eight wherever the client is by then" (
  afterward: Place,
) with scenarios {
  set_time_limit(2m)
  play(() => {
    (people, since) = (cast(), checkpoint())
    wait(10m)  // so that no check falls just as a clock strikes
    move_client(people, each(Place.los_angeles, :auckland))
    _ = ask_about(people.dev, people.id, "Color?")
    move_client(people, afterward)

    zone = tzdata.load(afterward.zone) else panic("each place has a zone")
    var has_struck_eight = false
    for _ in 0..50 {
      hour_before = zone.to_local(Clock.now()).time.hour
      wait(30m)
      if hour_before == 7 and zone.to_local(Clock.now()).time.hour == 8 { has_struck_eight = true }
      expect mails_to("carol", since).size == if has_struck_eight { 1 } else { 0 }
    }
  })
}

// Everyone's mail waits while one is written. A pass over the work for each question would take
// minutes for any of these shapes.
test "a mail is written in good time, whatever shape its project's log has" {
  (entries, guesses_each) = each((20, 40_000), (2_000, 400), (40_000, 20))
  var db = staffed()
  for number in 1..=40_000 { put_question(edit db, number, asked_by("dev")) }
  guesses = List.filled_by(guesses_each, i => Guess { question: i + 1, option: 0 })
  logged_at = Moment.epoch()
  work = Work { details: details_of(1), guesses, author_id: "dev", logged_at, first_hours: 1 }
  for id in 0..entries { db.work.put(("p", "{id}"), Private("p", work)) }

  accounts = saved_state.fake_tx("client", Moment.epoch()).members
  written =
    write(db, accounts, Recipient { project_id: "p", user_id: "client" }, "https://app.example")
  expect written?.subject.ends_with("with {entries} h at risk") == true
}
