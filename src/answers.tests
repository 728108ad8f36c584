import calls { Edit, ExportCall }
import tasks
import test_tabs { becomes_true, css, wait }
import server/scenarios { checkpoint, kill, move_clock, start }
import ./account
import ./helpers {
  Cast, as_shown, ask_about, busy_cast, cast, change_to, changing, choose, cost_of, deleting,
  figures, guessing, id_of, joined, log_on, newest_entry, seated, signed_in, totals_of,
}
import ./main { play }
import ./questions
import ./tally { Totals }
import ./team

test "only the client can answer" with scenarios {
  play(() => {
    Cast { id, asha, dev, carol } = busy_cast()
    giving = Server.answers.give(id, as_shown(carol, id, 1), :option(0), "")
    for person in [asha, dev] {
      expect person.send(giving) fails e and e.message == "Only the client can answer a question."
    }

    for stranger in [joined("mal"), signed_in("admin")] {
      expect stranger.send(giving) fails e and e.kind is :not_found
    }

    carol.send(giving)
  })
}

test "an answer is one of the options, or else something that's really different" with scenarios {
  play(() => {
    Cast { id, carol, .. } = busy_cast()
    seen = as_shown(carol, id, 1)
    expect choose(carol, id, 1, 3) fails e and e.message == "Choose one of the possible answers."
    expect carol.send(Server.answers.give(id, seen, :other("Red "), "")) fails e
      and e.message.contains("That's answer A.")
    carol.send(Server.answers.give(id, seen, :other("Purple"), ""))
    expect totals_of(carol, id) == Totals { at_risk: 12, rework: 3 }
  })
}

test "a client who types out the team's guess in lower case doesn't send its work to rework"
    with scenarios {
  play(() => {
    Cast { id, carol, .. } = busy_cast()
    expect carol.send(Server.answers.give(id, as_shown(carol, id, 1), :other("red"), "")) fails e
      and e.message.contains("That's answer A.")
    expect totals_of(carol, id) == Totals { at_risk: 15 }
  })
}

test "of two clients who answer at once, the second is told that it's been answered"
    with scenarios {
  play(() => {
    Cast { id, asha, carol, .. } = busy_cast()
    (seen, clients) = (as_shown(carol, id, 1), [copy carol, seated(asha, id, "colin", :client)])
    replies =
      tasks.map_index(2, i => clients[i].post_call(Server.answers.give(id, seen, :option(i), "")))
    winner = replies.find_where(reply => reply.status() == 200) else panic("one of them works")
    expect replies[1 - winner].contains("has already been answered")
    expect as_shown(carol, id, 1).value.answers.last()?.option == winner
  })
}

test "an answer isn't saved if its cost has changed since the client saw it" with scenarios {
  play(() => {
    Cast { id, dev, carol, .. } = busy_cast()
    giving = Server.answers.give(id, as_shown(carol, id, 4), :option(1), "")
    log_on(dev, id, 20, [4])
    expect carol.send(giving) fails e and e.message.contains("since you looked")
  })
}

test "work that's logged after the answer is sorted at once, and it all outlasts a crash"
    with scenarios {
  play(() => {
    Cast { id, dev, carol, .. } = busy_cast()
    choose(carol, id, 1, 0)
    choose(carol, id, 4, 2)
    log_on(dev, id, 0.25, [1])
    log_on(dev, id, 0.5, [1, 4])
    kill()
    start([])
    expect totals_of(dev, id) == Totals { safe: 1.25, at_risk: 14, rework: 0.5 }
  })
}

// ## Changing an answer

test "a change is refused unless it's a client's, to a different answer, with a reason"
    with test_tabs, scenarios {
  play(() => {
    Cast { id, asha, dev, carol } = busy_cast()
    choose(carol, id, 1, 0)
    dev.send(Server.questions.withdraw(id, 4))
    mal = joined("mal")
    (to_green, since) = (changing(carol, id, 1, :option(1)), checkpoint())
    for person in [asha, dev] {
      expect person.send(to_green) fails e and e.kind is :forbidden
    }

    refusals: List<(ExportCall<()>, Text)> = [
      (changing(carol, id, 1, :option(0)), "That's already the answer."),
      (changing(carol, id, 1, :other("red")), "That's already the answer."),
      (
        changing(carol, id, 1, :other("green")),
        "That's answer B. Choose it from the list instead.",
      ),
      (changing(carol, id, 1, :option(1), reason: ""), "Give a reason."),
      (changing(carol, id, 1, :option(1), reason: " \n\u{a0}\u{200b}"), "Give a reason."),
      (changing(carol, id, 2, :option(1)), "Q2 hasn't been answered yet."),
      (changing(carol, id, 4, :option(1)), "Q4 has been withdrawn."),
    ]

    for (call, message) in refusals { expect carol.send(call) fails e and e.message == message }

    seen = Seen.of(ChangePreview { number: 1, answer_count: 1, effect: Effect {} })
    for project_id in [copy id, "no-such-project"] {
      expect mal.send(Server.answers.change(project_id, seen, :option(1), "Why")) fails e
        and e.kind is :not_found
        and e.message == "There's no such project, or you aren't on it."
    }

    wait(1m)
    expect since.outgoing_calls("MAIL").is_empty()
    carol.send(to_green)
    expect dev.send(guessing(dev, id, 1, 1)) fails e
      and e.message == "Q1 has already been answered."
  })
}

test "a change is refused if its hours or the answer have changed, even if that was changed back"
    with scenarios {
  play(() => {
    Cast { id, asha, dev, carol } = busy_cast()
    colin = seated(asha, id, "colin", :client)
    choose(carol, id, 4, 0)
    early = changing(carol, id, 4, :option(1))
    log_on(dev, id, 2, [4])
    expect carol.send(early) fails e and e.message.contains("since you looked")
    expect cost_of(carol, id, 4, :option(1)) == Effect { to_rework: 2 }

    // Work that leaves the four figures as they were stops nothing.
    (fresh, stale) = (changing(carol, id, 4, :option(1)), changing(colin, id, 4, :option(2)))
    choose(carol, id, 1, 1)
    log_on(dev, id, 1, [1, 4])
    carol.send(fresh)
    expect colin.send(stale) fails e and e.message.contains("since you looked")
    change_to(carol, id, 4, :option(0))
    expect colin.send(stale) fails e and e.message.contains("since you looked")
    change_to(colin, id, 4, :option(2))
    expect as_shown(dev, id, 4).value.answers.map(it => "{it.author} {it.text}")
      == ["carol Red", "carol Green", "carol Red", "colin Blue"]
  })
}

test "of two clients who change an answer at once, only one does" with scenarios {
  set_time_limit(2m)
  play(() => {
    simulate(only: [], () => {
      Cast { id, asha, carol, .. } = cast()
      choose(carol, id, ask_about(asha, id, "Color?"), 0)
      clients = [copy carol, seated(asha, id, "colin", :client)]
      changes = [1, 2].map(option => changing(carol, id, 1, :option(option)))
      replies = tasks.map_index(2, i => clients[i].post_call(changes[i]))
      winner = replies.find_where(reply => reply.status() == 200) else panic("one of them works")
      expect replies[1 - winner].contains("since you looked")
      expect as_shown(carol, id, 1).value.answers.map(it => it.option) == [0, winner + 1]
    })
  })
}

test "a change fixes the hours logged before it, even if the server's clock was set back"
    with test_tabs, scenarios {
  play(() => {
    Cast { id, dev, carol, .. } = busy_cast()
    choose(carol, id, 4, 0)
    wait(1m)
    log_on(dev, id, 2, [4])
    expect newest_entry(dev, id).may_delete
    move_clock(each(0m, -10m))
    change_to(carol, id, 4, :option(1))
    expect dev.send(deleting(id, newest_entry(dev, id))) fails e
      and e.message.contains("stays on the record")
  })
}

// ## Through the page

test "the client is told what each answer will do, and the team then sees just that"
    with scenarios, test_tabs {
  play(() => {
    Cast { id, dev, carol, .. } = busy_cast()
    (tab, team) = (carol.open_tab("/projects/{id}"), dev.open_tab("/projects/{id}"))
    expect team.texts(css(".ranking button")) == ["dev", "dev", "dev", "dev"]
    expect tab.texts(css(".ranking > li:first-child .effect"))
      == ["No rework · makes 4 h safe", "Sends 14 h to rework", "Sends 14 h to rework"]
    tab.click("Choose A for Q2")
    tab.click("Save the answer")
    expect figures(tab) == ["4 h", "11 h", "0 h"]

    wait(1s)
    tab.click("Choose C for Q3")
    expect tab.texts(css("dialog .effect")) == ["Sends 8 h to rework"]
    tab.type("Note for the team (optional)", "We're rebranding.")
    tab.click("Save the answer")
    expect tab.texts(css(".ranking h3")) == ["Color?", "Icon?"]
    expect becomes_true(3s, () => figures(team) == ["4 h", "3 h", "8 h"])

    expect ["safe", "at-risk", "rework"].map(
      part => team.attribute(css(".bar .{part}"), "style") else ""
    ) == ["flex-grow: 400;", "flex-grow: 300;", "flex-grow: 800;"]
    team.visit("/projects/{id}/questions/3")
    expect team.texts(css(".answer"))
      == ["carol (carol@example.com) chose a different answer just now C Blue We're rebranding."]
    expect team.texts(css(".guessed .built")) == ["8 h built on this"]
    expect team.texts(css(".chosen .option-text")) == ["C Blue"]
    team.visit("/")
    expect team.texts(css(".legend li")) == ["4 h safe", "3 h at risk", "8 h rework"]
  })
}

test "an answer in the client's own words is saved once, though the reply is lost"
    with scenarios, test_tabs {
  play(() => {
    Cast { id, carol, .. } = busy_cast()
    tab = carol.open_tab("/projects/{id}/questions/1")
    expect tab.is_visible("Open, with 3 h at stake")
    tab.click("Give another answer to Q1")
    expect tab.texts(css("dialog .effect")) == ["Sends 3 h to rework"]
    tab.type("Your answer", "Purple")
    tab.set_network(:lost_reply(1))
    tab.click("Save the answer")
    wait(40s)
    expect tab.texts(css(".answer h2")) == ["D Purple"]
    expect tab.count(css("dialog")) == 0
    expect tab.texts(css(".options button")) == ["Change to A", "Change to B", "Change to C"]
    expect not tab.has_text(css("body"), "already been answered")
  })
}

test "the client is stopped once if more work is logged while they decide"
    with scenarios, test_tabs {
  play(() => {
    Cast { id, dev, carol, .. } = busy_cast()
    tab = carol.open_tab("/projects/{id}")
    tab.click("Choose B for Q4")
    log_on(dev, id, 20, [4])
    wait(3s)
    tab.click("Save the answer")
    expect tab.texts(css("dialog .effect")) == ["Sends 20 h to rework"]
    expect tab.has_text(css("dialog"), "changed")
    tab.click("Save the answer")
    expect figures(tab) == ["0 h", "15 h", "20 h"]
  })
}

test "an answer that a lead gave from a second account doesn't pass for the client's"
    with scenarios, test_tabs {
  play(() => {
    Cast { id, asha, carol, .. } = busy_cast()
    second = seated(asha, id, "asha2", :client)
    second_id = id_of(asha, id, "asha2")
    _ = second.send(Server.account.rename(Edit.of("asha2", "carol")))
    choose(second, id, 1, 0)
    asha.send(Server.team.remove(id, second_id))
    expect carol.open_tab("/projects/{id}/questions/1")
      .has_text(css(".answer"), "asha2@example.com")
  })
}

test "each screen that says who answered tells them from everyone else who was ever the client"
    with scenarios, test_tabs {
  set_time_limit(2m)
  play(() => {
    Cast { id, asha, dev, carol } = busy_cast()
    colin = seated(asha, id, "colin", :client)
    (name, other, client) = if each(true, false) {
      ("carol", "colin", copy carol)
    } else {
      ("colin", "carol", colin)
    }

    client_id = id_of(asha, id, name)
    choose(client, id, 1, 0)
    if each(true, false) { _ = client.send(Server.account.rename(Edit.of(name, other))) }
    if each(true, false) { asha.send(Server.team.remove(id, client_id)) }

    for screen in ["questions/1", "answers"] {
      tab = dev.open_tab("/projects/{id}/{screen}")
      expect tab.has_text(css("main"), "{name}@example.com")
      expect not tab.has_text(css("main"), "{other}@example.com")
    }
  })
}

test "the client sees what a change will do, and everyone then sees each answer in order"
    with scenarios, test_tabs {
  play(() => {
    Cast { id, dev, carol, .. } = busy_cast()
    dev.send(guessing(dev, id, 1, 1))
    log_on(dev, id, 16, [1], option: 1)
    choose(carol, id, 1, 1)
    wait(5m)
    tab = carol.open_tab("/projects/{id}/questions/1")
    tab.click("Change to A for Q1")
    expect tab.texts(css(".cost")) == [
      "Goes to rework 16 h Becomes safe 1 h Goes back to being at risk 2 h Redone work that goes back to redo 0 h",
    ]
    tab.type("Reason for the change", " ")
    tab.click("Change the answer")
    expect tab.is_visible("Give a reason.")
    tab.type("Reason for the change", "I misread it.")
    tab.set_network(each(:ok, :lost_reply(1)))
    tab.click("Change the answer")
    wait(40s)
    expect tab.count(css("dialog")) == 0

    team = dev.open_tab("/projects/{id}/questions/1")
    expect team.texts(css(".answer")) == [
      "carol (carol@example.com) confirmed the team's guess 5 minutes ago B Green",
      "carol (carol@example.com) changed the answer just now Latest answer A Red I misread it.",
    ]
    expect team.texts(css(".chosen .option-text")) == ["A Red"]
    expect team.count(css(".options button")) == 0 and not team.has_text(css("main"), "Change")
    team.visit("/projects/{id}")
    expect figures(team) == ["1 h", "14 h", "16 h"]
  })
}

test "a latest answer that's a change is styled as one, whatever the team guessed"
    with scenarios, test_tabs {
  (first, second) = each((0, 1), (1, 0), (1, 2))
  play(() => {
    Cast { id, carol, .. } = busy_cast()
    choose(carol, id, 1, first)
    tab = carol.open_tab("/projects/{id}/questions/1")
    expect tab.count(css(".answer.changed")) == 0
    change_to(carol, id, 1, :option(second))
    tab.reload()
    expect tab.texts(css(".answer.changed:not(.replaced) .letter")) == [["A", "B", "C"][second]]
  })
}

test "the client's own words can be chosen again, but not typed again" with scenarios, test_tabs {
  play(() => {
    Cast { id, carol, .. } = busy_cast()
    carol.send(Server.answers.give(id, as_shown(carol, id, 1), :other("Pink"), ""))
    tab = carol.open_tab("/projects/{id}/questions/1")
    for words in ["Gray", "pink"] {
      tab.click("Change to an answer in your own words")
      tab.type("Your answer", words)
      tab.type("Reason for the change", "New brand.")
      tab.click("Change the answer")
      wait(1s)
    }

    expect tab.has_text(css("dialog"), "That's answer D. Choose it from the list instead.")
    tab.click("Cancel")
    tab.click("Change to D for Q1")
    tab.type("Reason for the change", "Old brand.")
    tab.click("Change the answer")
    expect tab.texts(css(".answer h2")) == ["D Pink", "E Gray", "D Pink"]
    expect tab.texts(css(".options .letter")) == ["A", "B", "C", "D", "E"]
  })
}

test "the client is stopped once if the hours or the answer change while they decide on a change"
    with scenarios, test_tabs {
  play(() => {
    Cast { id, asha, dev, carol } = busy_cast()
    colin = seated(asha, id, "colin", :client)
    choose(carol, id, 4, 0)
    tab = carol.open_tab("/projects/{id}/questions/4")
    tab.click("Change to B for Q4")
    tab.type("Reason for the change", "New brand.")
    is_logged = each(true, false)
    if is_logged { log_on(dev, id, 2, [4]) } else { change_to(colin, id, 4, :option(2)) }
    wait(each(0s, 3s))
    tab.click("Change the answer")
    expect as_shown(carol, id, 4).value.answers.all(answer => answer.option != 1)
    wait(3s)
    expect tab.texts(css("dialog .replaced .option-text, .cost dd"))
      == if is_logged {
        ["A Red", "2 h", "0 h", "0 h", "0 h"]
      } else {
        ["C Blue", "0 h", "0 h", "0 h", "0 h"]
      }

    tab.click("Change the answer")
    expect tab.texts(css(".chosen .option-text")) == ["B Green"]
  })
}

test "a first answer's dialog closes when another client answers, and doesn't become a change"
    with scenarios, test_tabs {
  play(() => {
    Cast { id, asha, carol, .. } = busy_cast()
    tab = carol.open_tab("/projects/{id}/questions/1")
    tab.click("Choose B for Q1")
    choose(seated(asha, id, "colin", :client), id, 1, 0)
    expect becomes_true(3s, () => tab.count(css("dialog")) == 0)
  })
}
