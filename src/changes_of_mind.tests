// Whole stories in which the client changes an answer, with figures that were worked out by hand.
// Each question has the options A and B, and is guessed as A. answers.tests has the refusals.
import server/scenarios { checkpoint, kill, start, wait }
import ./answers
import ./board
import ./decisions
import ./helpers {
  Cast, a, as_shown, b, c, cast_with, causes, change_to, choose, correcting, cost_of, deleting,
  details_of, expect_on_record, log_on, logging, mails_to, newest_entry, ranking,
  rework_by_question, ticking, totals_of,
}
import ./logbook { ByCause }
import ./main { play }
import ./rework
import ./tally { Effect, Totals }

fn totals_and_causes(people: Cast) -> (Totals, ByCause) {
  board = people.carol.send(Server.board.get(people.id))
  (board.totals, board.by_cause)
}

test "a change sends safe work to rework, fixes its hours and tells the team" with scenarios {
  play(() => {
    people = cast_with(1)
    Cast { id, dev, carol, .. } = people
    _ = dev.send(logging(id, details_of(16, days_ago: 1), [1]))
    first = newest_entry(dev, id)
    choose(carol, id, 1, a)
    wait(1m)
    log_on(dev, id, 24, [1])
    since = checkpoint()
    expect cost_of(carol, id, 1, :option(b)) == Effect { to_rework: 40 }
    change_to(carol, id, 1, :option(b))
    wait(5s)

    for _ in 0..2 {
      expect totals_and_causes(people) == (Totals { rework: 40 }, ByCause { changed_answers: 40 })
      expect as_shown(dev, id, 1).value.answers.map(it => it.option) == [a, b]
      row = carol.send(Server.decisions.list(id))[0]
      expect row.answer == "Green"
        and row.outcome is :guessed_right
        and row.is_changed
        and row.lost == 40
      expect causes(people) == ["Q1 changed answer", "Q1 changed answer"]
      expect_on_record(people)
      expect dev.send(deleting(id, first)) fails e and e.message.contains("on the record")
      expect dev.send(correcting(id, first, details_of(1))) fails e
        and e.message.contains("on the record")
      expect ["asha", "dev", "carol"].map(name => Int(mails_to(name, since).size)) == [1, 1, 0]
      kill()
      start([])
      wait(1m)
    }
  })
}

test "a change makes rework safe or at risk again, and the ranking follows" with scenarios {
  play(() => {
    people = cast_with(3)
    Cast { id, dev, carol, .. } = people
    log_on(dev, id, 8, [1])
    log_on(dev, id, 3, [1, 2])
    log_on(dev, id, 2, [3])
    choose(carol, id, 1, b)
    expect totals_and_causes(people)
      == (Totals { at_risk: 2, rework: 11 }, ByCause { wrong_guesses: 11 })
    expect ranking(people) == [(3, 2), (2, 0)]

    expect cost_of(carol, id, 1, :option(a)) == Effect { to_safe: 8, to_at_risk: 3 }
    change_to(carol, id, 1, :option(a))
    expect totals_and_causes(people) == (Totals { safe: 8, at_risk: 5 }, ByCause {})
    expect ranking(people) == [(2, 3), (3, 2)]
    row = carol.send(Server.decisions.list(id))[0]
    expect row.outcome is :guessed_wrong and row.is_changed and row.lost == 0
  })
}

test "the client's own words are built on, changed and chosen again" with scenarios {
  play(() => {
    people = cast_with(1)
    Cast { id, dev, carol, .. } = people
    log_on(dev, id, 5, [1])
    carol.send(Server.answers.give(id, as_shown(carol, id, 1), :other("Neither"), ""))
    log_on(dev, id, 6, [1], option: c)
    expect totals_of(carol, id) == Totals { safe: 6, rework: 5 }
    expect log_on(dev, id, 1, [1], option: b) fails e and e.message.contains("never gave it")

    change_to(carol, id, 1, :option(b))
    expect totals_and_causes(people)
      == (Totals { rework: 11 }, ByCause { wrong_guesses: 5, changed_answers: 6 })
    expect change_to(carol, id, 1, :other("neither")) fails e
      and e.message.contains("That's answer C.")
    change_to(carol, id, 1, :option(c))
    expect totals_of(carol, id) == Totals { safe: 6, rework: 5 }
  })
}

test "rework belongs to the question that has been wrong for longest without a break"
    with scenarios {
  play(() => {
    people = cast_with(3)
    Cast { id, dev, carol, .. } = people
    log_on(dev, id, 4, [1, 2])
    log_on(dev, id, 7, [1, 3])
    choose(carol, id, 1, a)
    choose(carol, id, 2, b)
    expect cost_of(carol, id, 1, :option(b)) == Effect { to_rework: 7 }
    change_to(carol, id, 1, :option(b))
    choose(carol, id, 3, b)
    expect rework_by_question(people) == [7, 4, 0]
    expect causes(people) == ["Q1 changed answer", "Q2 wrong guess"]

    expect cost_of(carol, id, 2, :option(a)) == Effect {}
    change_to(carol, id, 2, :option(a))
    expect totals_and_causes(people) == (Totals { rework: 11 }, ByCause { changed_answers: 11 })
    expect rework_by_question(people) == [11, 0, 0]

    change_to(carol, id, 1, :option(a))
    expect totals_and_causes(people)
      == (Totals { safe: 4, rework: 7 }, ByCause { wrong_guesses: 7 })
    expect rework_by_question(people) == [0, 0, 7]
  })
}

test "each change takes the tick away, and it never comes back by itself" with scenarios {
  play(() => {
    people = cast_with(1)
    Cast { id, asha, dev, carol } = people
    log_on(dev, id, 5, [1])
    choose(carol, id, 1, b)
    entry_id = newest_entry(dev, id).id
    first_tick = ticking(id, entry_id)
    dev.send(first_tick)
    expect newest_entry(dev, id).is_redone

    change_to(carol, id, 1, :other("Neither"))
    expect dev.send(Server.rework.list(id)).to_redo == 5 and causes(people) == ["Q1 wrong guess"]
    expect asha.send(first_tick) fails e and e.message.contains("since you looked")
    dev.send(ticking(id, entry_id, changes: newest_entry(dev, id).changes))
    expect dev.send(Server.rework.list(id)).redone == 5

    change_to(carol, id, 1, :option(a))
    expect newest_entry(dev, id).standing is :safe and not newest_entry(dev, id).is_redone
    change_to(carol, id, 1, :option(b))
    expect dev.send(Server.rework.list(id)).to_redo == 5 and causes(people) == ["Q1 changed answer"]
  })
}

test "deleted work has no cause, and late work can be corrected until the next change"
    with scenarios {
  play(() => {
    people = cast_with(1)
    Cast { id, dev, carol, .. } = people
    log_on(dev, id, 5, [1])
    dev.send(deleting(id, newest_entry(dev, id)))
    log_on(dev, id, 3, [1])
    choose(carol, id, 1, a)
    expect cost_of(carol, id, 1, :option(b)) == Effect { to_rework: 3 }
    change_to(carol, id, 1, :option(b))
    expect causes(people) == ["Q1 changed answer", ""]

    wait(1m)
    log_on(dev, id, 2, [1])
    expect totals_and_causes(people).1 == ByCause { changed_answers: 5 }
    late = newest_entry(dev, id)
    _ = dev.send(correcting(id, late, details_of(1)))
    expect totals_and_causes(people).1 == ByCause { changed_answers: 4 }
    change_to(carol, id, 1, :other("Neither"))
    expect_on_record(people)
  })
}
