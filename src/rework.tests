import test_tabs { becomes_true, css, wait }
import server/scenarios { move_clock }
import ./helpers { Cast, busy_cast, change_to, choose, figures, newest_entry, ticking }
import ./main { play }

test "work with two wrong guesses is listed once, and still counts when it's redone"
    with scenarios, test_tabs {
  play(() => {
    Cast { id, dev, carol, .. } = busy_cast()
    tab = dev.open_tab("/projects/{id}/rework")
    expect tab.has_text(css("main"), "Nothing needs rework.")
    for (number, option) in [(1, 0), (2, 1), (3, 2)] { choose(carol, id, number, option) }
    expect becomes_true(3s, () => tab.is_visible("14 h still to redo, and 0 h redone"))
    expect tab.texts(css(".rework h2")) == ["Task of 8", "Task of 4", "Task of 2"]
    expect tab.texts(css(".wrong-guess strong")) == ["Green", "Blue", "Green", "Green"]
    expect tab.texts(css("nav .count")) == ["1", "3"]

    wait(1s)
    tab.click("Redone: Task of 8")
    expect tab.is_visible("6 h still to redo, and 8 h redone")
    expect tab.texts(css(".rework h2")) == ["Task of 4", "Task of 2", "Task of 8"]
    expect tab.texts(css("nav .count")) == ["1", "2"]

    client = carol.open_tab("/projects/{id}/rework")
    expect client.count(css("main input")) == 0 and client.count(css(".redone")) == 1
    client.visit("/projects/{id}")
    expect figures(client) == ["1 h", "0 h", "14 h"]
  })
}

test "only the team ticks work off, and only if it needs rework" with scenarios {
  play(() => {
    Cast { id, dev, carol, .. } = busy_cast()
    tick = ticking(id, newest_entry(dev, id).id)
    expect dev.send(tick) fails e and e.message == "That work doesn't need rework."
    choose(carol, id, 3, 1)
    expect carol.send(tick) fails e and e.kind is :forbidden
    dev.send(tick)
  })
}

test "redone work comes back when another of its guesses is wrong, and is still counted once"
    with scenarios, test_tabs {
  play(() => {
    Cast { id, dev, carol, .. } = busy_cast()
    choose(carol, id, 3, 1)
    tab = dev.open_tab("/projects/{id}/rework")
    tab.click("Redone: Task of 8")
    expect tab.is_visible("0 h still to redo, and 8 h redone")
    choose(carol, id, 2, 1)
    expect becomes_true(3s, () => tab.is_visible("14 h still to redo, and 0 h redone"))

    // A tick from a screen that shows only the first wrong guess doesn't cover the second.
    dev.send(ticking(id, newest_entry(dev, id).id))
    expect not newest_entry(dev, id).is_redone
    wait(2s)
    tab.click("Redone: Task of 8")
    expect tab.is_visible("6 h still to redo, and 8 h redone")
    tab.click("Redone: Task of 8")
    expect tab.is_visible("14 h still to redo, and 0 h redone")
  })
}

test "a tick that arrives late doesn't undo a teammate's newer one" with scenarios {
  play(() => {
    Cast { id, asha, dev, carol } = busy_cast()
    choose(carol, id, 3, 1)
    entry_id = newest_entry(dev, id).id
    late = ticking(id, entry_id)
    choose(carol, id, 2, 1)
    asha.send(ticking(id, entry_id, wrong_guesses: 2))
    dev.send(late)
    expect newest_entry(dev, id).is_redone
  })
}

test "a change unticks just the work on its question, and a stale screen can't tick or untick that"
    with scenarios, test_tabs {
  play(() => {
    Cast { id, asha, dev, carol } = busy_cast()
    for number in [2, 3] { choose(carol, id, number, 1) }
    tab = dev.open_tab("/projects/{id}/rework")
    for hours in [8, 4] { tab.click("Redone: Task of {hours}") }
    expect tab.is_visible("2 h still to redo, and 12 h redone")

    // The 8 hours still have a wrong guess on Q2, and their old tick was for two.
    change_to(carol, id, 3, :option(each(0, 2)))
    expect becomes_true(3s, () => tab.is_visible("10 h still to redo, and 4 h redone"))
    wait(2s)
    tab.click("Redone: Task of 8")
    for redone_for in 0..=2 {
      expect asha.send(ticking(id, newest_entry(dev, id).id, wrong_guesses: redone_for)) fails e
        and e.message.contains("changed an answer since you looked")
    }

    tab.reload()
    expect tab.is_visible("2 h still to redo, and 12 h redone")
  })
}

test "the board, the Rework screen and each card say what caused the rework"
    with scenarios, test_tabs {
  play(() => {
    Cast { id, dev, carol, .. } = busy_cast()
    for (number, option) in [(2, 0), (3, 1)] { choose(carol, id, number, option) }
    change_to(carol, id, 2, :option(1))
    tab = dev.open_tab("/projects/{id}")
    expect tab.texts(css(".totals .cause"))
      == ["8 h from wrong guesses", "6 h from changed answers"]
    tab.visit("/projects/{id}/rework")
    tab.click("Redone: Task of 2")
    expect tab.is_visible("8 h from wrong guesses, and 6 h from changed answers")
    expect tab.texts(css(".rework h2, .rework .cause")) == [
      "Task of 8", "Q3 wrong guess", "Task of 4", "Q2 changed answer", "Task of 2",
      "Q2 changed answer",
    ]
  })
}

test "whose rework it is goes by the order of the answers, whatever the clock said" with scenarios {
  play(() => {
    Cast { id, dev, carol, .. } = busy_cast()
    choose(carol, id, 2, 0)
    move_clock(20m)
    choose(carol, id, 3, 1)
    move_clock(each(0m, -10m))
    change_to(carol, id, 2, :option(1))
    change_to(carol, id, 3, :option(2))
    expect newest_entry(dev, id).blame?.label() == "Q3 wrong guess"
  })
}
