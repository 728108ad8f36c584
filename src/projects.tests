import test_tabs { css, open_tab, wait }
import server/scenarios
import ./helpers { Cast, cast, join_by_form, joined, portal }
import ./main { play }

test "a newcomer starts a project, and is its lead" with scenarios, test_tabs {
  play(() => {
    tab = open_tab("/")
    join_by_form(tab, "asha")
    expect tab.has_text(css("main"), "You aren't on a project yet.")
    tab.click("Start a project")
    tab.type("Project name", " ")
    tab.type("Client's company", "Acme")
    tab.click("Start the project")
    expect tab.is_visible("Enter a name of up to 60 characters.")
    tab.type("Project name", "Claims portal")
    tab.click("Start the project")
    tab.visit("/")
    expect tab.texts(css(".project h2")) == ["Claims portal"]
    expect tab.texts(css(".project .badge")) == ["Lead"]
  })
}

test "a project isn't listed for someone who isn't on it" with scenarios {
  play(() => {
    _ = joined("asha").send(Server.projects.start(portal()))
    expect joined("mal").send(Server.projects.mine()).is_empty()
  })
}

test "signing out clears every tab" with scenarios, test_tabs {
  play(() => {
    asha = joined("asha")
    _ = asha.send(Server.projects.start(portal()))
    (tab, other) = (asha.open_tab("/"), asha.open_tab("/"))
    other.click("Account")
    other.click("Sign out")
    expect tab.is_visible("Sign in") and not tab.is_visible("Claims portal")
  })
}

test "a lead changes the settings, and the clocks follow" with scenarios, test_tabs {
  play(() => {
    Cast { id, asha, .. } = cast()
    tab = asha.open_tab("/projects/{id}/people")
    expect tab.texts(css(".clock strong")) == ["2:30 PM", "3:00 AM"]
    expect tab.texts(css(".clock small")) == ["Team, India", "Client, Chicago"]
    expect tab.count(css(".clock.night")) == 1
    tab.type("Client's time zone", "London")
    tab.click("Save settings")
    wait(5m)
    expect tab.texts(css(".clock strong")) == ["2:35 PM", "9:05 AM"]
    expect tab.count(css(".clock.night")) == 0
  })
}

test "only a lead can change the settings" with scenarios {
  play(() => {
    Cast { id, dev, carol, .. } = cast()
    renaming = Server.projects.update(id, Edit.of(portal(), Settings { ..portal(), name: "Mine" }))
    expect each(dev, carol).send(renaming) fails e and e.kind is :forbidden
  })
}
