import calls { Edit }
import tasks
import test_tabs { becomes_true, css, wait }
import server/scenarios { TestClient, kill, start }
import ./account { joined, signed_in }
import ./board { busy_cast, figures }
import ./invitations { Cast, seated }
import ./main { play }
import ./tally { Totals }
import ./team { id_of }
import ./work { log_on }

pub fn as_shown(viewer: TestClient, project_id: Str, number: Int) -> Seen<ShownQuestion> {
  Seen.of(viewer.send(Server.board.story(project_id, number)).question)
}

pub fn choose(client: TestClient, project_id: Str, number: Int, option: Int) {
  client.send(
    Server.answers.give(project_id, as_shown(client, project_id, number), :option(option), "")
  )
}

pub fn totals_of(viewer: TestClient, project_id: Str) -> Totals {
  viewer.send(Server.board.get(project_id)).totals
}

test "only the client can answer" with scenarios {
  play(() => {
    Cast { id, asha, dev, carol } = busy_cast()
    giving = Server.answers.give(id, as_shown(carol, id, 1), :option(0), "")
    for person in [asha, dev] {
      expect person.send(giving) fails e and e.message == "Only the client can answer a question."
    }

    for stranger in [joined("mal"), signed_in("admin")] {
      expect stranger.send(giving) fails e and e.kind is :not_found
    }

    carol.send(giving)
  })
}

test "an answer is one of the options, or else something that's really different" with scenarios {
  play(() => {
    Cast { id, carol, .. } = busy_cast()
    seen = as_shown(carol, id, 1)
    expect choose(carol, id, 1, 3) fails e and e.message == "Choose one of the possible answers."
    expect carol.send(Server.answers.give(id, seen, :other("Red "), "")) fails e
      and e.message.contains("That's answer A.")
    carol.send(Server.answers.give(id, seen, :other("Purple"), ""))
    expect totals_of(carol, id) == Totals { at_risk: 12, rework: 3 }
  })
}

test "a client who types out the team's guess in lower case doesn't send its work to rework"
    with scenarios {
  play(() => {
    Cast { id, carol, .. } = busy_cast()
    expect carol.send(Server.answers.give(id, as_shown(carol, id, 1), :other("red"), "")) fails e
      and e.message.contains("That's answer A.")
    expect totals_of(carol, id) == Totals { at_risk: 15 }
  })
}

test "of two clients who answer at once, the second is told that it's been answered"
    with scenarios {
  play(() => {
    Cast { id, asha, carol, .. } = busy_cast()
    (seen, clients) = (as_shown(carol, id, 1), [copy carol, seated(asha, id, "colin", :client)])
    replies =
      tasks.map_index(2, i => clients[i].post_call(Server.answers.give(id, seen, :option(i), "")))
    winner = replies.find_where(reply => reply.status() == 200) else panic("one of them works")
    expect replies[1 - winner].contains("has already been answered")
    expect as_shown(carol, id, 1).value.answer?.option == winner
  })
}

test "an answer isn't saved if its cost has changed since the client saw it" with scenarios {
  play(() => {
    Cast { id, dev, carol, .. } = busy_cast()
    giving = Server.answers.give(id, as_shown(carol, id, 4), :option(1), "")
    log_on(dev, id, 20, [4])
    expect carol.send(giving) fails e and e.message.contains("since you looked")
  })
}

test "work that's logged after the answer is sorted at once, and it all outlasts a crash"
    with scenarios {
  play(() => {
    Cast { id, dev, carol, .. } = busy_cast()
    choose(carol, id, 1, 0)
    choose(carol, id, 4, 2)
    log_on(dev, id, 0.25, [1])
    log_on(dev, id, 0.5, [1, 4])
    kill()
    start([])
    expect totals_of(dev, id) == Totals { safe: 1.25, at_risk: 14, rework: 0.5 }
  })
}

// ## Through the page

test "the client is told what each answer will do, and the team then sees just that"
    with scenarios, test_tabs {
  play(() => {
    Cast { id, dev, carol, .. } = busy_cast()
    (tab, team) = (carol.open_tab("/projects/{id}"), dev.open_tab("/projects/{id}"))
    expect team.texts(css(".ranking button")) == ["dev", "dev", "dev", "dev"]
    expect tab.texts(css(".ranking > li:first-child .effect"))
      == ["No rework · makes 4 h safe", "Sends 14 h to rework", "Sends 14 h to rework"]
    tab.click("Choose A for Q2")
    tab.click("Save the answer")
    expect figures(tab) == ["4 h", "11 h", "0 h"]

    wait(1s)
    tab.click("Choose C for Q3")
    expect tab.texts(css("dialog .effect")) == ["Sends 8 h to rework"]
    tab.type("Note for the team (optional)", "We're rebranding.")
    tab.click("Save the answer")
    expect tab.texts(css(".ranking h3")) == ["Color?", "Icon?"]
    expect becomes_true(3s, () => figures(team) == ["4 h", "3 h", "8 h"])

    expect ["safe", "at-risk", "rework"].map(
      part => team.attribute(css(".bar .{part}"), "style") else ""
    ) == ["flex-grow: 400;", "flex-grow: 300;", "flex-grow: 800;"]
    team.visit("/projects/{id}/questions/3")
    expect team.texts(css(".answer"))
      == ["carol (carol@example.com) chose a different answer just now Blue We're rebranding."]
    expect team.texts(css(".guessed .built")) == ["8 h built on this"]
    expect team.texts(css(".chosen .option-text")) == ["C Blue"]
    team.visit("/")
    expect team.texts(css(".legend li")) == ["4 h safe", "3 h at risk", "8 h rework"]
  })
}

test "an answer in the client's own words is saved once, though the reply is lost"
    with scenarios, test_tabs {
  play(() => {
    Cast { id, carol, .. } = busy_cast()
    tab = carol.open_tab("/projects/{id}/questions/1")
    expect tab.is_visible("Open, with 3 h at stake")
    tab.click("Give another answer to Q1")
    expect tab.texts(css("dialog .effect")) == ["Sends 3 h to rework"]
    tab.type("Your answer", "Purple")
    tab.set_network(:lost_reply(1))
    tab.click("Save the answer")
    wait(40s)
    expect tab.texts(css(".answer h2")) == ["Purple"]
    expect tab.count(css("dialog")) == 0 and tab.count(css(".options button")) == 0
    expect not tab.has_text(css("body"), "already been answered")
  })
}

test "the client is stopped once if more work is logged while they decide"
    with scenarios, test_tabs {
  play(() => {
    Cast { id, dev, carol, .. } = busy_cast()
    tab = carol.open_tab("/projects/{id}")
    tab.click("Choose B for Q4")
    log_on(dev, id, 20, [4])
    wait(3s)
    tab.click("Save the answer")
    expect tab.texts(css("dialog .effect")) == ["Sends 20 h to rework"]
    expect tab.has_text(css("dialog"), "changed")
    tab.click("Save the answer")
    expect figures(tab) == ["0 h", "15 h", "20 h"]
  })
}

test "an answer that a lead gave from a second account doesn't pass for the client's"
    with scenarios, test_tabs {
  play(() => {
    Cast { id, asha, carol, .. } = busy_cast()
    second = seated(asha, id, "asha2", :client)
    second_id = id_of(asha, id, "asha2")
    _ = second.send(Server.account.rename(Edit.of("asha2", "carol")))
    choose(second, id, 1, 0)
    asha.send(Server.team.remove(id, second_id))
    expect carol.open_tab("/projects/{id}/questions/1")
      .has_text(css(".answer"), "asha2@example.com")
  })
}

test "each screen that says who answered tells them from everyone else who was ever the client"
    with scenarios, test_tabs {
  set_time_limit(2m)
  play(() => {
    Cast { id, asha, dev, carol } = busy_cast()
    colin = seated(asha, id, "colin", :client)
    (name, other, client) = if each(true, false) {
      ("carol", "colin", copy carol)
    } else {
      ("colin", "carol", colin)
    }

    client_id = id_of(asha, id, name)
    choose(client, id, 1, 0)
    if each(true, false) { _ = client.send(Server.account.rename(Edit.of(name, other))) }
    if each(true, false) { asha.send(Server.team.remove(id, client_id)) }

    for screen in ["questions/1", "answers"] {
      tab = dev.open_tab("/projects/{id}/{screen}")
      expect tab.has_text(css("main"), "{name}@example.com")
      expect not tab.has_text(css("main"), "{other}@example.com")
    }
  })
}
