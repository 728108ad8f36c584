import calls { Edit }
import test_tabs { becomes_true, css }
import server/scenarios
import ./account
import ./helpers { Cast, busy_cast, id_of, joined }
import ./main { play }
import ./team

test "the client asks for more detail, and the team sees that on its first screen"
    with scenarios, test_tabs {
  play(() => {
    Cast { id, dev, carol, .. } = busy_cast()
    (tab, team) = (carol.open_tab("/projects/{id}/questions/1"), dev.open_tab("/projects/{id}"))
    dev.send(Server.comments.add(id, 1, "It's urgent."))
    tab.type("Your comment", "On which screen?")
    tab.click("Comment")
    expect tab.texts(css(".comments .written")) == ["It's urgent.", "On which screen?"]
    expect tab.value("Your comment") == ""
    expect becomes_true(
      3s,
      () => team.texts(css(".last-comment")) == ["Client carol carol@example.com On which screen?"],
    )
    tab.visit("/projects/{id}/questions/2")
    expect tab.count(css(".comments")) == 0
  })
}

test "a comment needs a question, and someone who is on its project" with scenarios {
  play(() => {
    Cast { id, dev, .. } = busy_cast()
    expect dev.send(Server.comments.add(id, 5, "Hello")) fails e and e.kind is :not_found
    expect joined("mal").send(Server.comments.add(id, 1, "Hello")) fails e and e.kind is :not_found
  })
}

test "a developer who takes the client's name doesn't comment as the client, even after leaving"
    with scenarios, test_tabs {
  play(() => {
    Cast { id, asha, dev, carol } = busy_cast()
    (dev_id, carol_id) = (id_of(asha, id, "dev"), id_of(asha, id, "carol"))
    _ = dev.send(Server.account.rename(Edit.of("dev", "carol")))
    dev.send(Server.comments.add(id, 1, "Go with B"))
    carol.send(Server.comments.add(id, 2, "Go with A"))
    if each(false, true) {
      for person_id in [dev_id, carol_id] { asha.send(Server.team.remove(id, person_id)) }
    }

    tab = asha.open_tab("/projects/{id}")
    expect tab.texts(css(".last-comment .badge, .last-comment .address"))
      == ["Client", "carol@example.com", "Team", "dev@example.com"]
    tab.visit("/projects/{id}/questions/1")
    expect tab.texts(css(".comments .badge, .comments .address")) == ["Team", "dev@example.com"]
    tab.visit("/projects/{id}/questions/2")
    expect tab.texts(css(".comments .badge, .comments .address")) == ["Client", "carol@example.com"]
  })
}
