import tasks
import test_tabs { becomes_true, css }
import server/scenarios { TestClient }
import ./account { joined }
import ./invitations { Cast, cast }
import ./main { play }
import ./projects { portal }

pub fn worded(title: Str) -> Wording {
  Wording { title, context: "", options: ["Red", "Green", "Blue"] }
}

// Asks a question whose options are Red, Green and Blue, with Red as the guess.
pub fn ask_about(developer: TestClient, project_id: Str, title: Str) -> Int {
  developer.send(Server.questions.ask(project_id, worded(title), 0, ""))
}

test "each project numbers its own questions, even when they're asked at once" with scenarios {
  play(() => {
    Cast { id, asha, dev, .. } = cast()
    askers = [copy asha, copy dev, dev]
    expect tasks.map_index(3, i => ask_about(askers[i], id, "Color?")).sorted() == [1, 2, 3]
    expect ask_about(asha, asha.send(Server.projects.start(portal())), "Color?") == 1
  })
}

test "only the team can ask" with scenarios {
  play(() => {
    Cast { id, carol, .. } = cast()
    expect ask_about(carol, id, "Color?") fails e and e.message == "Only the team can do that."
    expect ask_about(joined("mal"), id, "Color?") fails e and e.kind is :not_found
  })
}

test "a question needs different options, and one of them as its guess" with scenarios {
  play(() => {
    Cast { id, dev, .. } = cast()
    twins = Wording { ..worded("Color?"), options: ["Red", " Red "] }
    expect dev.send(Server.questions.ask(id, twins, 0, "")) fails e
      and e.message.contains("the same")
    for guess in [-1, 3] {
      expect dev.send(Server.questions.ask(id, worded("Color?"), guess, "")) fails e
        and e.message == "Choose one of the possible answers."
    }
  })
}

test "a developer asks, and the client's open screen shows the question" with scenarios, test_tabs {
  play(() => {
    Cast { id, dev, carol, .. } = cast()
    (tab, client) = (dev.open_tab("/projects/{id}"), carol.open_tab("/projects/{id}"))
    expect client.is_visible("No questions are waiting for an answer.")
    expect not client.is_visible("Ask a question")

    tab.click("Ask a question")
    tab.type("Question", "Which color?")
    tab.click("Add an answer")
    for (letter, text) in [("A", "Red"), ("B", "Green"), ("C", "Blue")] {
      tab.type("Answer {letter}", text)
    }

    tab.click("Post the question")
    expect tab.count(css(".field-error")) == 1 and tab.value("Question") == "Which color?"

    // The guess has to stay with Blue when the row above it goes.
    tab.click("Proceed on C")
    tab.click("Remove answer A")
    tab.type("Why that guess? (optional)", "It's in the logo.")
    tab.click("Post the question")
    expect tab.texts(css(".options .option-text")) == ["A Green", "B Blue"]
    expect tab.texts(css(".guessed .option-text")) == ["B Blue"]
    expect tab.is_visible("It's in the logo.")
    expect becomes_true(3s, () => client.is_visible("Which color?"))
  })
}
