import test_tabs { BrowserTab, becomes_true, css }
import server/scenarios
import ./invitations { Cast, cast }
import ./main { play }
import ./projects { portal }
import ./questions { ask_about }
import ./work { log_on }

// Four open questions, and 15 hours of work. The hours are powers of two, so each sum shows just
// which entries it counted. Q1 has 3 hours on it, Q2 has 14, Q3 has 8 and Q4 has none.
pub fn busy_cast() -> Cast {
  people = cast()
  for title in ["Color?", "Font?", "Logo?", "Icon?"] { _ = ask_about(people.dev, people.id, title) }
  log_on(people.dev, people.id, 1, [1])
  log_on(people.dev, people.id, 2, [1, 2])
  log_on(people.asha, people.id, 4, [2])
  log_on(people.asha, people.id, 8, [2, 3])
  people
}

// Safe, at risk and rework.
pub fn figures(tab: BrowserTab) -> List<Text> { tab.texts(css(".totals .figure")) }

test "the client sees the questions ranked by the hours at stake, as they change"
    with scenarios, test_tabs {
  play(() => {
    Cast { id, dev, carol, .. } = busy_cast()
    tab = carol.open_tab("/projects/{id}")
    expect tab.is_visible("4 questions waiting for Acme")
    expect tab.texts(css(".ranking h3")) == ["Font?", "Logo?", "Color?", "Icon?"]
    expect tab.texts(css(".stake strong")) == ["14 h", "8 h", "3 h", "0 h"]
    expect tab.attribute(css(".ranking > li:nth-child(2) .gauge div"), "style") == "width: 57%;"
    expect figures(tab) == ["0 h", "15 h", "0 h"]

    log_on(dev, id, 5.25, [1])
    expect becomes_true(3s, () => figures(tab) == ["0 h", "20.25 h", "0 h"])
    expect tab.texts(css(".ranking h3")) == ["Font?", "Color?", "Logo?", "Icon?"]
  })
}

test "each project's card has its own questions and hours" with scenarios, test_tabs {
  play(() => {
    Cast { asha, .. } = busy_cast()
    other = asha.send(Server.projects.start(portal()))
    log_on(asha, other, 0.5, [ask_about(asha, other, "Color?")])
    tab = asha.open_tab("/")
    expect tab.texts(css(".waiting")) == ["4 questions waiting", "1 question waiting"]
    expect tab.texts(css(".legend .at-risk")) == ["15 h at risk", "0.5 h at risk"]
  })
}
