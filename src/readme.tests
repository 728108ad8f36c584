// Follows "Try it" in README.md, by the labels and the figures that it gives. Change both together.
import test_tabs { becomes_true, css, open_tab, wait }
import server/scenarios
import ./helpers { figures, join_by_form }
import ./main { play }

test "the README's example runs as shown" with scenarios, test_tabs {
  play(() => {
    asha = open_tab("/")
    join_by_form(asha, "asha")

    asha.click("Start a project")
    asha.type("Project name", "Portal")
    asha.type("Client's company", "Acme")
    asha.click("Start the project")

    asha.type("Their email", "carol@example.com")
    asha.type("Their part", "Client")
    asha.click("Invite")

    asha.click("Questions")
    asha.click("Ask a question")
    asha.type("Question", "Which color?")
    asha.type("Answer A", "Red")
    asha.type("Answer B", "Green")
    asha.click("Proceed on A")
    asha.click("Post the question")

    asha.click("Log work on this guess")
    asha.type("What did you build?", "Header")
    asha.type("Hours", "3")
    asha.click("Log the hours")
    expect asha.texts(css(".totals dt")) == ["Safe", "Still at risk", "Rework"]
    expect figures(asha) == ["0 h", "3 h", "0 h"]

    wait(5s)  // so that the invitation isn't taken for the mail with her code
    carol = open_tab("/", browser: "private")
    join_by_form(carol, "carol")
    carol.click("Accept")
    carol.click("Portal")
    expect carol.texts(css(".effect")) == ["No rework · makes 3 h safe", "Sends 3 h to rework"]

    carol.click("Choose B for Q1")
    carol.click("Save the answer")
    for tab in [asha, carol] {
      expect becomes_true(3s, () => figures(tab) == ["0 h", "0 h", "3 h"])
    }
  })
}
