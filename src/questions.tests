import tasks
import server/scenarios { TestClient }
import ./account { joined }
import ./invitations { Cast, cast }
import ./main { play }
import ./projects { portal }

pub fn worded(title: Str) -> Wording {
  Wording { title, context: "", options: ["Red", "Green", "Blue"] }
}

// Asks a question whose options are Red, Green and Blue, with Red as the guess.
pub fn ask_about(developer: TestClient, project_id: Str, title: Str) -> Int {
  developer.send(Server.questions.ask(project_id, worded(title), 0, ""))
}

test "each project numbers its own questions, even when they're asked at once" with scenarios {
  play(() => {
    Cast { id, asha, dev, .. } = cast()
    askers = [copy asha, copy dev, dev]
    expect tasks.map_index(3, i => ask_about(askers[i], id, "Color?")).sorted() == [1, 2, 3]
    expect ask_about(asha, asha.send(Server.projects.start(portal())), "Color?") == 1
  })
}

test "only the team can ask" with scenarios {
  play(() => {
    Cast { id, carol, .. } = cast()
    expect ask_about(carol, id, "Color?") fails e and e.message == "Only the team can do that."
    expect ask_about(joined("mal"), id, "Color?") fails e and e.kind is :not_found
  })
}

test "a question needs different options, and one of them as its guess" with scenarios {
  play(() => {
    Cast { id, dev, .. } = cast()
    twins = Wording { ..worded("Color?"), options: ["Red", " Red "] }
    expect dev.send(Server.questions.ask(id, twins, 0, "")) fails e
      and e.message.contains("the same")
    for guess in [-1, 3] {
      expect dev.send(Server.questions.ask(id, worded("Color?"), guess, "")) fails e
        and e.message == "Choose one of the possible answers."
    }
  })
}
