import test_tabs { css, wait }
import server/scenarios { checkpoint, kill, start }
import ./helpers {
  Cast, a, adding, as_shown, ask_about, b, busy_cast, cast, cast_with, choose, correcting, deleting,
  details_of, figures, guessing, log_on, mails_to, newest_entry, sheet_lines, ticking,
}
import ./main { play }
import ./questions

test "the table shows how each entry stands, and adds up those that match"
    with scenarios, test_tabs {
  play(() => {
    Cast { id, carol, .. } = busy_cast()
    choose(carol, id, 2, 0)
    choose(carol, id, 3, 1)
    tab = carol.open_tab("/projects/{id}/work")
    expect tab.is_visible("15 h in 4 entries")
    expect tab.texts(css(".summary")) == ["Task of 8", "Task of 4", "Task of 2", "Task of 1"]
    expect tab.texts(css(".standing")) == ["Rework", "Safe", "At risk", "At risk"]
    expect tab.texts(css(".basis.wrong")) == ["Q3·A wrong"]
      and tab.count(css(".basis.confirmed")) == 3

    tab.click(css("th button", text: "Hours"))
    expect tab.texts(css(".work-hours")) == ["1 h", "2 h", "4 h", "8 h"]
    tab.type("Search", "asha q3")
    wait(1s)
    expect tab.is_visible("8 h in 1 entry")
    tab.visit("/projects/{id}/work?filter=standing:at_risk")
    expect tab.is_visible("3 h in 2 entries")
  })
}

test "a search for Q1 doesn't find the work on Q12" with scenarios, test_tabs {
  play(() => {
    Cast { id, dev, carol, .. } = cast_with(12)
    log_on(dev, id, 1, [1])
    log_on(dev, id, 2, [12])
    tab = carol.open_tab("/projects/{id}/work")
    for (typed, found) in [("Q1", "1 h"), ("q12", "2 h")] {
      tab.type("Search", typed)
      wait(1s)
      expect tab.texts(css(".work-hours")) == [found]
    }
  })
}

test "the pages share out the entries, and each has the hours of them all" with scenarios {
  play(() => {
    Cast { id, dev, .. } = busy_cast()
    second = dev.send(Server.work_log.search(id, Query { page: 2, page_size: 3, sort: "-hours" }))
    expect second.page.rows.map(entry => entry.details.summary) == ["Task of 1"]
    expect second.hours == 15 and second.page.total == 4
  })
}

test "a question's screen lists just the work that's built on it" with scenarios, test_tabs {
  play(() => {
    Cast { id, carol, .. } = busy_cast()
    choose(carol, id, 2, 1)
    tab = carol.open_tab("/projects/{id}/questions/1")
    expect tab.texts(css(".work-hours")) == ["2 h", "1 h"]
    expect tab.texts(css(".standing")) == ["Rework", "At risk"]
    expect tab.is_visible("Open, with 1 h at stake")
  })
}

// ## Deleted work

test "the client can see that hours were deleted and logged again on another guess"
    with scenarios, test_tabs {
  play(() => {
    Cast { id, dev, carol, .. } = cast()
    log_on(dev, id, 8, [ask_about(dev, id, "Color?")])
    dev.send(guessing(dev, id, 1, 1))
    wait(2h)
    dev.send(deleting(id, newest_entry(dev, id)))
    log_on(dev, id, 8, [1], option: 1)
    question = as_shown(carol, id, 1).value
    expect question.at_stake == 8 and question.options.map(option => option.built) == [0, 8, 0]
    choose(carol, id, 1, 1)

    tab = carol.open_tab("/projects/{id}")
    expect figures(tab) == ["8 h", "0 h", "0 h"]
    for screen in ["questions/1", "work"] {
      tab.visit("/projects/{id}/{screen}")
      expect tab.texts(css(".standing")) == ["Safe", "Deleted"]
      expect tab.texts(css("main del")) == ["Task of 8", "8 h"]
      expect tab.texts(css(".basis")) == ["Q1·B confirmed", "Q1·A wrong"]
      expect tab.texts(css(".deleted-at")) == ["Deleted Mar 1, 2027, 11:00 AM"]
    }

    expect tab.is_visible("8 h in 1 entry, and 1 deleted")
    expect sheet_lines(carol, id)[1..] == [
      "2027-03-01,dev,Task of 8,8.00,8.00,Safe,,Q1 B confirmed,dev@example.com,,2027-03-01 16:30",
      "2027-03-01,dev,Task of 8,0.00,8.00,Deleted,,Q1 A wrong,dev@example.com,,2027-03-01 14:30",
    ]
  })
}

test "deleted work isn't ranked, mailed or corrected, and outlasts its question"
    with scenarios, test_tabs {
  play(() => {
    (Cast { id, dev, carol, .. }, since) = (cast(), checkpoint())
    log_on(dev, id, 5, [ask_about(dev, id, "Color?")])
    entry = newest_entry(dev, id)
    log_on(dev, id, 3, [ask_about(dev, id, "Font?")])
    dev.send(deleting(id, entry))
    expect dev.send(correcting(id, entry, details_of(1))) fails e
      and e.message == "That entry has been deleted."
    expect dev.send(deleting(id, entry)) fails e and e.message == "That entry has been deleted."
    wait(6h)
    expect mails_to("carol", since)[0].lines().filter(line => line.starts_with("Q"))
      == ["Q2, 3 h at stake: Font?", "Q1, 0 h at stake: Color?"]

    tab = dev.open_tab("/projects/{id}")
    expect tab.texts(css(".ranking h3")) == ["Font?", "Color?"]
    expect tab.texts(css(".stake strong")) == ["3 h", "0 h"]
    expect figures(tab) == ["0 h", "3 h", "0 h"]
    tab.click("Color?")
    tab.click("Withdraw")
    tab.click("Withdraw it")
    kill()
    start([])
    tab.reload()
    expect tab.is_visible("Withdrawn") and tab.texts(css("main del")) == ["Task of 5", "5 h"]
    expect tab.texts(css(".basis")) == ["Q1·A withdrawn"]
    expect sheet_lines(carol, id)[2].contains("0.00,5.00,Deleted,,Q1 A withdrawn")
  })
}

test "rework that's deleted is no longer rework, and can't be ticked off"
    with scenarios, test_tabs {
  play(() => {
    Cast { id, dev, carol, .. } = cast()
    choose(carol, id, ask_about(dev, id, "Color?"), 1)
    wait(1m)
    log_on(dev, id, 5, [1])
    entry = newest_entry(dev, id)
    dev.send(deleting(id, entry))
    expect dev.send(ticking(id, entry.id)) fails e and e.message == "That entry has been deleted."

    tab = dev.open_tab("/projects/{id}")
    expect figures(tab) == ["0 h", "0 h", "0 h"]
    expect tab.count(css(".latest .lost")) == 0 and tab.count(css("nav .count")) == 0
    tab.visit("/projects/{id}/rework")
    expect tab.has_text(css("main"), "Nothing needs rework.")
    tab.visit("/projects/{id}/work")
    expect tab.texts(css("main del")) == ["Task of 5", "5 h"]
    expect not tab.is_visible("Change Task of 5")
    tab.visit("/projects/{id}/work?filter=standing:rework")
    expect tab.is_visible("0 h in 0 entries") and tab.count(css(".summary")) == 0
    tab.visit("/projects/{id}/work?filter=standing:deleted")
    expect tab.is_visible("0 h in 0 entries, and 1 deleted")
  })
}

test "deleted work keeps an added guess whose question is withdrawn, and has no cause"
    with scenarios, test_tabs {
  play(() => {
    Cast { id, dev, carol, .. } = cast_with(12)
    log_on(dev, id, 4, [2])
    _ = dev.send(adding(id, newest_entry(dev, id), 3, a))
    dev.send(deleting(id, newest_entry(dev, id)))
    dev.send(Server.questions.withdraw(id, 3))
    choose(carol, id, 2, b)
    expect sheet_lines(carol, id)[1..] == [
      "2027-03-01,dev,Task of 4,0.00,4.00,Deleted,,Q2 A wrong; Q3 A withdrawn (added later),dev@example.com,,2027-03-01 14:30",
    ]
    expect carol.open_tab("/").texts(css(".waiting")) == ["10 questions waiting"]
    expect carol.open_tab("/projects/{id}").texts(css("nav .count")) == ["10"]
  })
}
