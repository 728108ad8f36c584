import calls { Edit }
import test_tabs { becomes_true, css, wait }
import server/scenarios
import ./account
import ./helpers {
  Cast, ask_about, busy_cast, cast, choose, figures, guessing, id_of, log_on, portal, sheet_lines,
}
import ./main { play }
import ./projects
import ./team

test "the client sees the questions ranked by the hours at stake, as they change"
    with scenarios, test_tabs {
  play(() => {
    Cast { id, dev, carol, .. } = busy_cast()
    tab = carol.open_tab("/projects/{id}")
    expect tab.is_visible("4 questions waiting for Acme")
    expect tab.texts(css(".ranking h3")) == ["Font?", "Logo?", "Color?", "Icon?"]
    expect tab.texts(css(".stake strong")) == ["14 h", "8 h", "3 h", "0 h"]
    expect tab.attribute(css(".ranking > li:nth-child(2) .gauge div"), "style") == "width: 57%;"
    expect figures(tab) == ["0 h", "15 h", "0 h"]

    log_on(dev, id, 5.25, [1])
    expect becomes_true(3s, () => figures(tab) == ["0 h", "20.25 h", "0 h"])
    expect tab.texts(css(".ranking h3")) == ["Font?", "Color?", "Logo?", "Icon?"]
  })
}

test "each project's card has its own questions and hours" with scenarios, test_tabs {
  play(() => {
    Cast { asha, .. } = busy_cast()
    other = asha.send(Server.projects.start(portal()))
    log_on(asha, other, 0.5, [ask_about(asha, other, "Color?")])
    tab = asha.open_tab("/")
    expect tab.texts(css(".waiting")) == ["4 questions waiting", "1 question waiting"]
    expect tab.texts(css(".legend .at-risk")) == ["15 h at risk", "0.5 h at risk"]
  })
}

// Asha asks, and Dev does the rest. They take the same name, so only an address tells them apart.
test "wherever the log names an author, a reader can get at their address"
    with scenarios, test_tabs {
  set_time_limit(2m)
  play(() => {
    Cast { id, asha, dev, carol } = cast()
    dev_id = id_of(asha, id, "dev")
    log_on(dev, id, 2, [ask_about(asha, id, "Color?"), ask_about(asha, id, "Font?")])
    dev.send(guessing(dev, id, 1, 1))
    dev.send(Server.comments.add(id, 1, "Go with B"))
    choose(carol, id, 2, 1)
    _ = asha.send(Server.account.rename(Edit.of("asha", "Twin")))
    _ = dev.send(Server.account.rename(Edit.of("dev", "Twin")))
    if each(false, true) { asha.send(Server.team.remove(id, dev_id)) }

    for (screen, by_asha, by_dev) in [
      ("", 1, 1), ("/questions/1", 2, 3), ("/work", 0, 1), ("/rework", 0, 1),
    ] {
      tab = carol.open_tab("/projects/{id}{screen}")
      unopened = ".author button[aria-expanded=false]"
      for place in ["hgroup", ".guesses li:first-child", ".guesses", ".list", "tbody"] {
        if tab.count(css("{place} {unopened}")) > 0 { tab.click(css("{place} {unopened}")) }
      }

      shown = tab.texts(css("main")).join(" ")
      expect ["Twin", "asha@example.com", "dev@example.com"].map(
        word => shown.split_text(word).list().size - 1
      ) == [by_asha + by_dev, by_asha, by_dev]
    }

    expect sheet_lines(carol, id).map(line => Text(line.split(',').list()[8]))
      == ["Address", "dev@example.com"]
  })
}

test "each time reads as just now for its first minute, and then counts the minutes"
    with scenarios, test_tabs {
  play(() => {
    Cast { id, dev, carol, .. } = cast()
    for title in ["Color?", "Font?"] { _ = ask_about(dev, id, title) }
    dev.send(Server.comments.add(id, 1, "Go with B"))
    choose(carol, id, 1, 1)
    (board, question) = (dev.open_tab("/projects/{id}"), dev.open_tab("/projects/{id}/questions/1"))
    expect board.texts(css(".ranking .byline")) == ["Q2 · asked by dev just now"]

    var shown = Set<Text>()
    for _ in 0..70 {
      times = board.texts(css("time")) + question.texts(css("time"))
      expect times.size == 6
      for time in times { shown.add(time) }
      wait(1s)
    }

    expect shown == Set.of<Text>(["just now", "1 minute ago"])
  })
}
