// The limits on the hours that one person has for a day, and on how far back a day may be, and the
// time of logging that shows an entry to be backdated.
import calls { Edit }
import tasks
import test_tabs { css }
import time
import tzdata
import extra/data_table { Query }
import server/scenarios { wait }
import ../share/hours { DayHours }
import ../share/places { Place }
import ../share/project { Settings }
import ../share/work_details { WorkDetails }
import ./helpers {
  Cast, ask_about, cast_with, choose, correcting, deleting, details_of, log_on, logging,
  newest_entry, portal, seated, sheet_lines, signed_in, totals_of,
}
import ./main { play }
import ./projects
import ./work_log { ShownWork }

fn entry_of(people: Cast, hours: DayHours) -> ShownWork {
  rows = people.dev.send(Server.work_log.search(people.id, Query {})).page.rows
  copy (rows.first_where(row => row.details.hours == hours) else panic("it was logged"))
}

test "one person's entries for a day on a project add up to 24 h at most, leaving out deleted ones"
    with scenarios {
  play(() => {
    people = cast_with(1)
    Cast { id, asha, dev, .. } = people
    for details in [details_of(20, days_ago: 1), details_of(4, days_ago: 1), details_of(1)] {
      _ = dev.send(logging(id, details, [1]))
    }

    refusal = "You already have 24 h for that day on this project, and a day can't go over 24 h."
    expect dev.send(logging(id, details_of(0.25, days_ago: 1), [1])) fails e
      and e.message == refusal
    expect dev.send(correcting(id, entry_of(people, 4), details_of(5, days_ago: 1))) fails e
      and e.message == refusal
    expect dev.send(correcting(id, entry_of(people, 1), details_of(1, days_ago: 1))) fails e
      and e.message == refusal

    _ = seated(asha, id, "esha", :developer).send(logging(id, details_of(24, days_ago: 1), [1]))
    other = dev.send(Server.projects.start(portal()))
    _ = ask_about(dev, other, "Color?")
    _ = dev.send(logging(other, details_of(24, days_ago: 1), [1]))

    dev.send(deleting(id, entry_of(people, 4)))
    _ = dev.send(correcting(id, entry_of(people, 1), details_of(1, days_ago: 1)))
    _ = dev.send(correcting(id, entry_of(people, 1), details_of(4, days_ago: 1)))
    expect totals_of(dev, id).at_risk == 48
  })
}

test "of two entries that are sent at once and would overfill a day, just one is saved"
    with scenarios {
  set_time_limit(2m)
  play(() => {
    simulate(only: [], () => {
      Cast { id, dev, .. } = cast_with(1)
      replies = tasks.map_index(2, _ => dev.post_call(logging(id, details_of(13), [1])))
      expect replies.map(reply => Int(reply.status())).sorted() == [200, 400]
      expect totals_of(dev, id).at_risk == 13
    })
  })
}

test "a day may be 90 days back, but not 91, or in the year 27" with scenarios {
  play(() => {
    people = cast_with(1)
    Cast { id, dev, .. } = people
    _ = dev.send(logging(id, details_of(1, days_ago: 90), [1]))
    slip = WorkDetails { ..details_of(1), day: time.Date.parse("0027-01-08") else never }
    for details in [details_of(1, days_ago: 91), slip] {
      expect dev.send(logging(id, details, [1])) fails e
        and e.message.contains("more than 90 days ago")
      expect dev.send(correcting(id, entry_of(people, 1), details)) fails e
        and e.message.contains("more than 90 days ago")
    }

    // The day that it already has stays, however old that gets.
    wait(48h)
    _ = dev.send(correcting(id, entry_of(people, 1), details_of(2, days_ago: 90)))
  })
}

test "everyone sees when an entry was logged, in the team's time zone, even after a correction"
    with scenarios, test_tabs {
  play(() => {
    Cast { id, dev, carol, .. } = cast_with(1)
    choose(carol, id, 1, 1)
    wait(10h + 5m)  // It's now Tuesday in India, and still Monday in UTC and Chicago.
    _ = dev.send(logging(id, details_of(24, days_ago: 30), [1]))
    wait(365 * 24h)
    (author, client) = (signed_in("dev"), signed_in("carol"))
    entry = newest_entry(author, id)
    shorter = WorkDetails { ..entry.details, summary: "Header", hours: 2 }
    _ = author.send(correcting(id, entry, shorter))

    lines = sheet_lines(client, id)
    expect lines[0].ends_with(",Cause,Logged") and lines[1].ends_with(",2027-03-02 00:35")
    for screen in ["work", "rework"] {
      expect client.open_tab("/projects/{id}/{screen}").texts(css(".logged-at"))
        == ["Logged Mar 2, 2027, 12:35 AM, India time"]
    }
  })
}

test "when the team moves, the time of logging follows its clocks and the entry's day stays"
    with scenarios, test_tabs {
  play(() => {
    Cast { id, asha, dev, carol } = cast_with(1)
    log_on(dev, id, 3, [1])
    row = "2027-03-01,dev,Task of 3,3.00,3.00,At risk,,Q1 A waiting,dev@example.com,"
    expect sheet_lines(carol, id)[1] == "{row},2027-03-01 14:30"
    in_london = Settings { ..portal(), team_place: :london }
    _ = asha.send(Server.projects.update(id, Edit.of(portal(), in_london)))
    expect sheet_lines(carol, id)[1] == "{row},2027-03-01 09:00"
    expect carol.open_tab("/projects/{id}/work").texts(css(".logged-at"))
      == ["Logged Mar 1, 2027, 9:00 AM, London time"]
  })
}

type HourOfDay = Int where 0 <= it < 24

test "a new or corrected day is within 90 days of the team's today, wherever and whenever that is" (
  team_place: Place,
  hours_later: HourOfDay,
) with scenarios {
  set_time_limit(2m)
  play(() => {
    people = cast_with(1)
    Cast { id, asha, dev, .. } = people
    _ = dev.send(logging(id, details_of(2, days_ago: 1), [1]))
    _ = asha.send(Server.projects.update(id, Edit.of(portal(), Settings {
      ..portal(),
      team_place,
    })))

    wait(1h * hours_later + 10m)
    today = tzdata.load(team_place.zone)?.to_local(Clock.now()).date else never
    for days_ago in [-1, 0, 89, 90, 91, 365, 700_000] {
      day = today.plus_days(-days_ago) else never
      status = if 0 <= days_ago <= 90 { 200 } else { 400 }
      expect dev.post_call(logging(id, WorkDetails { ..details_of(1), day }, [1])).status()
        == status
      expect dev.post_call(correcting(id, entry_of(people, 2), WorkDetails {
        ..details_of(2),
        day,
      })).status() == status
    }
  })
}

test "both forms say why a day or its hours are refused" with scenarios, test_tabs {
  is_new = each(true, false)
  play(() => {
    Cast { id, dev, .. } = cast_with(1)
    for details in [details_of(21.5), details_of(1, days_ago: 1)] {
      _ = dev.send(logging(id, details, [1]))
    }

    tab = dev.open_tab("/projects/{id}/{if is_new { "log-work?question=1" } else { "work" }}")
    if not is_new {
      tab.click("Change Task of 1")
      tab.click("Correct")
    }

    tab.type("What did you build?", "Header")
    tab.type(css("form input[inputmode]"), "3")
    for (day, why) in [
      ("0027-01-08", "Enter the year in full"),
      ("2026-11-30", "more than 90 days ago"),
      ("2027-03-01", "already have 21.5 h"),
    ] {
      tab.type(css("input[type=date]"), day)
      tab.click(css("main form .primary"))
      expect tab.has_text(css("main form"), why)
    }

    expect totals_of(dev, id).at_risk == 22.5
  })
}
