// Whole stories in which a forgotten guess is added to an entry, with figures that were worked out
// by hand. Each question has the options A and B, and is guessed as A.
import tasks
import test_tabs { css, role }
import extra/data_table { Query }
import server/scenarios { checkpoint, kill, move_clock, start, wait }
import ./answers
import ./board
import ./helpers {
  Cast, a, adding, as_shown, b, busy_cast, cast_with, causes, change_to, choose, cost_of, deleting,
  expect_on_record, guessing, joined, log_on, mails_to, newest_entry, open_add_guess, ranking,
  rework_by_question, sheet_lines, tick_off, totals_of,
}
import ./main { play }
import ./questions
import ./rework
import ./tally { Effect, Totals }
import ./work_log

fn add_to_newest(people: Cast, question: Int, option: Int) {
  _ = people.dev.send(adding(people.id, newest_entry(people.dev, people.id), question, option))
}

test "an added guess moves its question up the ranking, with no new entry and no mail"
    with scenarios {
  play(() => {
    people = cast_with(2)
    Cast { id, dev, carol, .. } = people
    log_on(dev, id, 6, [1])
    first = newest_entry(dev, id)
    log_on(dev, id, 4, [2])
    expect ranking(people) == [(1, 6), (2, 4)]
    since = checkpoint()
    expect dev.send(adding(id, first, 2, a)) is :at_risk

    for _ in 0..2 {
      wait(1m)
      expect totals_of(carol, id) == Totals { at_risk: 10 }
      expect ranking(people) == [(2, 10), (1, 6)]
      listed = carol.send(Server.work_log.search(id, Query {}))
      expect listed.page.total == 2 and listed.deleted_count == 0
      shown = carol.send(Server.board.story(id, 2)).work.first_where(it => it.id == first.id)
      expect shown?.bases.map(it => (it.guess.question, it.added_at is not none))
        == [(1, false), (2, true)]
      expect sheet_lines(carol, id)[2].contains(",Q1 A waiting; Q2 A waiting (added later),")
      expect ["asha", "dev", "carol"].all(name => mails_to(name, since).is_empty())
      kill()
      start([])
    }
  })
}

test "an added guess keeps work at risk, and counts in the cost of its answer" with scenarios {
  play(() => {
    people = cast_with(3)
    Cast { id, dev, carol, .. } = people
    log_on(dev, id, 5, [1, 2])
    choose(carol, id, 1, a)
    add_to_newest(people, 3, a)
    choose(carol, id, 2, a)
    expect totals_of(carol, id) == Totals { at_risk: 5 }
    expect cost_of(carol, id, 3, :option(b)) == Effect { to_rework: 5 }
    choose(carol, id, 3, b)
    expect totals_of(carol, id) == Totals { rework: 5 } and causes(people) == ["Q3 wrong guess"]
  })
}

test "a guess that has been answered since the work was logged sorts it, and fixes its hours"
    with scenarios {
  play(() => {
    people = cast_with(2)
    Cast { id, dev, carol, .. } = people
    log_on(dev, id, 3, [1])
    choose(carol, id, 2, b)
    wait(1m)
    add_to_newest(people, 2, a)
    expect totals_of(carol, id) == Totals { rework: 3 } and causes(people) == ["Q2 wrong guess"]
    expect ranking(people) == [(1, 0)] and not newest_entry(dev, id).may_delete
    expect_on_record(people)
  })
}

test "an added guess fixes the hours if its answer came after the work, even on a clock set back"
    with scenarios {
  play(() => {
    people = cast_with(3)
    Cast { id, dev, carol, .. } = people
    choose(carol, id, 2, a)
    wait(1m)
    log_on(dev, id, 3, [1])
    add_to_newest(people, 2, a)
    expect newest_entry(dev, id).may_delete

    move_clock(-10m)
    choose(carol, id, 3, b)
    add_to_newest(people, 3, a)
    expect not newest_entry(dev, id).may_delete
    expect_on_record(people)
  })
}

test "an added guess that has been wrong for longer takes the rework over" with scenarios {
  play(() => {
    people = cast_with(2)
    Cast { id, dev, carol, .. } = people
    choose(carol, id, 2, a)
    change_to(carol, id, 2, :option(b))
    log_on(dev, id, 4, [1])
    choose(carol, id, 1, b)
    expect rework_by_question(people) == [4, 0]
    add_to_newest(people, 2, a)
    expect rework_by_question(people) == [0, 4] and causes(people) == ["Q2 changed answer"]
  })
}

test "a tick stays unless the added guess is wrong" with scenarios {
  play(() => {
    people = cast_with(3)
    Cast { id, dev, carol, .. } = people
    choose(carol, id, 2, a)
    change_to(carol, id, 2, :option(b))
    log_on(dev, id, 4, [1])
    choose(carol, id, 1, b)
    tick_off(people)
    add_to_newest(people, 2, b)
    expect newest_entry(dev, id).is_redone and dev.send(Server.rework.list(id)).redone == 4

    choose(carol, id, 3, b)
    add_to_newest(people, 3, a)
    list = dev.send(Server.rework.list(id))
    expect (list.to_redo, list.redone) == (4, 0) and causes(people) == ["Q1 wrong guess"]
  })
}

test "adding a guess doesn't bring back a tick that a change took away" with scenarios {
  play(() => {
    people = cast_with(2)
    Cast { id, dev, carol, .. } = people
    log_on(dev, id, 4, [1])
    choose(carol, id, 1, b)
    tick_off(people)
    change_to(carol, id, 1, :other("Neither"))
    add_to_newest(people, 2, a)
    expect dev.send(Server.rework.list(id)).to_redo == 4
  })
}

test "only its author adds a guess, and only a real one on a new question" with scenarios {
  play(() => {
    Cast { id, asha, dev, carol } = cast_with(3)
    log_on(dev, id, 1, [1])
    deleted = newest_entry(dev, id)
    dev.send(deleting(id, deleted))
    log_on(dev, id, 2, [1])
    entry = newest_entry(dev, id)
    asha.send(guessing(asha, id, 1, b))
    asha.send(Server.questions.withdraw(id, 3))
    before = sheet_lines(carol, id)

    for other in [asha, carol] {
      expect other.send(adding(id, entry, 2, a)) fails e and e.kind is :forbidden
    }

    for (question, option, why) in [
      (1, a, "already built on Q1"), (1, b, "already built on Q1"), (2, b, "never proceeded"),
      (2, -1, "never proceeded"), (3, a, "Q3 has been withdrawn"), (4, a, "no such question"),
    ] {
      expect dev.send(adding(id, entry, question, option)) fails e and e.message.contains(why)
    }

    expect dev.send(adding(id, deleted, 2, a)) fails e and e.message.contains("has been deleted")
    mal = joined("mal")
    (real, made_up) =
      (mal.post_call(adding(id, entry, 2, a)), mal.post_call(adding("none", entry, 2, a)))
    expect real.status() == 404 and made_up.status() == 404 and real.body == made_up.body
    expect sheet_lines(carol, id) == before
  })
}

test "an added guess stops a withdrawal, and an answer whose cost the client hasn't seen"
    with scenarios {
  play(() => {
    people = cast_with(2)
    Cast { id, asha, dev, carol } = people
    log_on(dev, id, 2, [1])
    seen = as_shown(carol, id, 2)
    expect cost_of(carol, id, 2, :option(b)) == Effect {}
    add_to_newest(people, 2, a)
    expect asha.send(Server.questions.withdraw(id, 2)) fails e
      and e.message.contains("needs an answer")
    expect carol.send(Server.answers.give(id, seen, :option(b), "")) fails e
      and e.message.contains("since you looked")
    expect cost_of(carol, id, 2, :option(b)) == Effect { to_rework: 2 }
    choose(carol, id, 2, b)
    expect totals_of(carol, id) == Totals { rework: 2 }
  })
}

test "safe work takes a latest answer, but no guess that's waiting or wrong" with scenarios {
  play(() => {
    people = cast_with(3)
    Cast { id, dev, carol, .. } = people
    log_on(dev, id, 2, [1])
    choose(carol, id, 1, a)
    choose(carol, id, 3, b)
    for question in [2, 3] {
      expect add_to_newest(people, question, a) fails e and e.message.contains("already safe")
    }

    add_to_newest(people, 3, b)
    expect totals_of(carol, id) == Totals { safe: 2 }
    change_to(carol, id, 3, :option(a))
    expect causes(people) == ["Q3 changed answer"]
  })
}

type Rival = withdrawal | answer | same_guess

test "when adding a guess races a withdrawal, an answer or itself, the figures follow what's saved"
    with scenarios {
  set_time_limit(3m)
  rival = each(Rival.all)
  play(() => {
    simulate(only: [], () => {
      Cast { id, asha, dev, carol } = cast_with(2)
      log_on(dev, id, 3, [1])
      (entry, seen) = (newest_entry(dev, id), as_shown(carol, id, 2))
      replies = tasks.map_index(2, i => match (i, rival) {
        (1, :withdrawal) => asha.post_call(Server.questions.withdraw(id, 2))
        (1, :answer) => carol.post_call(Server.answers.give(id, seen, :option(b), ""))
        else => dev.post_call(adding(id, entry, 2, a))
      })

      outcome = (Int(replies[0].status()), Int(replies[1].status()), totals_of(carol, id))
      other_order = if rival is :answer {
        (200, 200, Totals { rework: 3 })
      } else {
        (400, 200, Totals { at_risk: 3 })
      }

      expect outcome == (200, 400, Totals { at_risk: 3 }) or outcome == other_order
      expect newest_entry(dev, id).bases.size
        == if rival is :withdrawal and outcome.0 == 400 { 1 } else { 2 }
    })
  })
}

// ## Through the page

test "each screen marks just the added guess, and pointing at it or pressing it shows when"
    with scenarios, test_tabs {
  screen = each("work", "questions/1", "questions/2", "rework")
  play(() => {
    people = cast_with(2)
    Cast { id, dev, carol, .. } = people
    log_on(dev, id, 6, [2])
    wait(25m)
    add_to_newest(people, 1, a)
    wait(10m)
    for number in [1, 2] { choose(carol, id, number, b) }

    tab = carol.open_tab("/projects/{id}/{screen}")
    if screen == "rework" {
      expect tab.texts(css(".wrong-guess dd")) == ["Red added later", "Green", "Red", "Green"]
    } else {
      expect tab.texts(css(".chips > *")) == ["Q1·A wrong added later", "Q2·A wrong"]
      expect tab.attribute(css(".added .basis"), "data-tip")
        == "Which? Red · Added Mar 1, 2027, 9:25 AM"
    }

    tab.hover("added later")
    wait(1s)
    expect tab.texts(role(:tooltip)) == ["Added Mar 1, 2027, 9:25 AM"]
    tab.click("added later")
    expect tab.texts(css(".added-later")) == ["added later Mar 1, 2027, 9:25 AM"]
  })
}

test "a question's screen doesn't cut the marks off, even on a phone" with scenarios, test_tabs {
  play(() => {
    people = cast_with(3)
    log_on(people.dev, people.id, 6, [1])
    for question in [2, 3] { add_to_newest(people, question, a) }
    tab = people.carol.open_tab("/projects/{people.id}/questions/1")
    tab.resize(390, 800)
    (line, chips) = (tab.bounding_box(css(".list small")), tab.bounding_box(css(".chips")))
    expect chips.x + chips.width <= line.x + line.width
  })
}

test "the menu offers the guesses on the entry's other questions, and adds just one, once"
    with scenarios, test_tabs {
  play(() => {
    people = busy_cast()
    tab = open_add_guess(people, "Task of 2")
    expect tab.texts(css(".candidate")) == ["Q4 · Icon? A Red", "Q3 · Logo? A Red"]
    tab.click("Add it")
    expect tab.has_text(css("dialog"), "Choose the guess or answer to add.")
    tab.click("Q3: Red")
    tab.click("Q4: Red")
    expect tab.is_checked("Q4: Red") and not tab.is_checked("Q3: Red")
    tab.set_network(each(:ok, :lost_reply(1), :repeat(5s)))
    tab.click("Add it")
    wait(40s)
    expect tab.count(css("dialog")) == 0
    expect tab.texts(css(".chips"))[2] == "Q1·A waiting Q2·A waiting Q4·A waiting added later"
    expect ranking(people) == [(2, 14), (3, 8), (1, 3), (4, 2)]
  })
}

test "the client's answers are found by typing, except on the entry's own questions"
    with scenarios, test_tabs {
  play(() => {
    people = busy_cast()
    for number in [2, 3] { choose(people.carol, people.id, number, b) }
    tab = open_add_guess(people, "Task of 2")
    tab.click("Q4: Red")
    tab.type("Find another guess or answer", "green")
    expect tab.texts(css("[role=option]")) == ["Q3 · Logo? B Green Latest answer"]
    tab.click(css("[role=option]"))
    expect tab.is_checked("Q3: Green") and not tab.is_checked("Q4: Red")
    tab.click("Add it")
    expect tab.has_text(css("body"), "Added Q3 to the entry. It needs rework")
    expect tab.texts(css(".added")) == ["Q3·B confirmed added later"]
  })
}

test "the dialog says why a guess can't be added, if things have changed since it was picked"
    with scenarios, test_tabs {
  why = each("Q2 has been withdrawn", "already built on Q2", "already safe")
  play(() => {
    people = cast_with(3)
    Cast { id, asha, dev, carol } = people
    log_on(dev, id, 2, [1])
    tab = open_add_guess(people, "Task of 2")
    tab.click("Q2: Red")
    match why {
      "Q2 has been withdrawn" => asha.send(Server.questions.withdraw(id, 2))
      "already built on Q2" => add_to_newest(people, 2, a)
      else => choose(carol, id, 1, a)
    }

    wait(3s)
    expect tab.has_text(css("dialog"), "withdrawn") == why.contains("withdrawn")
    expect tab.has_text(css("dialog"), "This work is already safe") == why.contains("safe")
    before = sheet_lines(carol, id)
    tab.click("Add it")
    expect tab.has_text(css("dialog [role=alert]"), why) and sheet_lines(carol, id) == before
  })
}

test "the dialog says so if the entry is on every question already" with scenarios, test_tabs {
  play(() => {
    people = cast_with(1)
    log_on(people.dev, people.id, 2, [1])
    tab = open_add_guess(people, "Task of 2")
    expect tab.has_text(css("dialog"), "no other question") and tab.is_disabled("Add it")
  })
}
