import tasks
import test_tabs { BrowserTab, becomes_true, css, role }
import server/scenarios
import ../share/wording { letter }
import ./answers
import ./helpers {
  Cast, as_shown, ask_about, busy_cast, cast, choose, figures, guessing, joined, log_on, portal,
  totals_of, worded,
}
import ./main { play }
import ./projects
import ./tally { Totals }
import ./work

test "each project numbers its own questions, even when they're asked at once" with scenarios {
  play(() => {
    Cast { id, asha, dev, .. } = cast()
    askers = [copy asha, copy dev, dev]
    expect tasks.map_index(3, i => ask_about(askers[i], id, "Color?")).sorted() == [1, 2, 3]
    expect ask_about(asha, asha.send(Server.projects.start(portal())), "Color?") == 1
  })
}

test "only the team can ask" with scenarios {
  play(() => {
    Cast { id, carol, .. } = cast()
    expect ask_about(carol, id, "Color?") fails e and e.message == "Only the team can do that."
    expect ask_about(joined("mal"), id, "Color?") fails e and e.kind is :not_found
  })
}

test "a question needs different options, and one of them as its guess" with scenarios {
  play(() => {
    Cast { id, dev, .. } = cast()
    twins = Wording { ..worded("Color?"), options: ["Red", " Red "] }
    expect dev.send(Server.questions.ask(id, twins, 0, "")) fails e
      and e.message.contains("the same")
    for guess in [-1, 3] {
      expect dev.send(Server.questions.ask(id, worded("Color?"), guess, "")) fails e
        and e.message == "Choose one of the possible answers."
    }
  })
}

test "switching to the right guess doesn't rescue the work that was built on the wrong one"
    with scenarios {
  play(() => {
    Cast { id, dev, carol, .. } = cast()
    log_on(dev, id, 8, [ask_about(dev, id, "Color?")])
    dev.send(guessing(dev, id, 1, 1))
    log_on(dev, id, 2, [1], option: 1)
    log_on(dev, id, 1, [1])
    choose(carol, id, 1, 1)
    expect totals_of(dev, id) == Totals { safe: 2, rework: 9 }
  })
}

test "a guess can't be changed by the client, from a stale screen, or after the answer"
    with scenarios {
  play(() => {
    Cast { id, asha, dev, carol } = busy_cast()
    stale = guessing(dev, id, 1, 2)
    expect carol.send(stale) fails e and e.kind is :forbidden
    expect dev.send(guessing(dev, id, 1, 0)) fails e and e.message == "That's already the guess."
    expect dev.send(guessing(dev, id, 1, 3)) fails e and e.kind is :invalid
    asha.send(guessing(asha, id, 1, 1))
    expect dev.send(stale) fails e and e.message.contains("just changed this guess")
    choose(carol, id, 1, 2)
    expect dev.send(guessing(dev, id, 1, 2)) fails e
      and e.message == "Q1 has already been answered."
  })
}

test "when a change of guess races the answer, only one of them is saved" with scenarios {
  play(() => {
    simulate(only: [], () => {
      Cast { id, dev, carol, .. } = cast()
      _ = ask_about(dev, id, "Color?")
      racers = [
        (copy dev, guessing(dev, id, 1, 1)),
        (copy carol, Server.answers.give(id, as_shown(carol, id, 1), :option(1), "")),
      ]
      replies = tasks.map_index(2, i => racers[i].0.post_call(racers[i].1))
      question = as_shown(dev, id, 1).value
      expect replies.count(reply => reply.status() == 200) == 1
      expect question.is_open == (question.guess.option == 1)
    })
  })
}

test "only an open question with no work is withdrawn, and then nothing more happens to it"
    with scenarios {
  play(() => {
    Cast { id, dev, carol, .. } = busy_cast()
    expect dev.send(Server.questions.withdraw(id, 1)) fails e
      and e.message.contains("needs an answer")
    expect carol.send(Server.questions.withdraw(id, 4)) fails e and e.kind is :forbidden
    dev.send(Server.questions.withdraw(id, 4))
    expect choose(carol, id, 4, 0) fails e and e.message == "Q4 has been withdrawn."
    expect log_on(dev, id, 1, [4]) fails e and e.message == "Q4 has been withdrawn."
    expect dev.send(Server.work.candidates(id)).size == 3
    choose(carol, id, ask_about(dev, id, "Size?"), 0)
    expect dev.send(Server.questions.withdraw(id, 5)) fails e
      and e.message.contains("been answered")
  })
}

// ## Through the page

test "a developer changes one guess, and withdraws another question" with scenarios, test_tabs {
  play(() => {
    Cast { id, dev, carol, .. } = busy_cast()
    tab = dev.open_tab("/projects/{id}/questions/1")
    expect not tab.is_visible("Withdraw")
    tab.click("Change the guess")
    expect tab.has_text(css("dialog"), "The 3 h already built on A will stay on it.")
    tab.click(role(:radio, "C Blue"))
    tab.click("Save the guess")
    expect tab.texts(css(".guesses .option-text")) == ["A Red", "C Blue"]
    expect tab.texts(css(".effect"))
      == ["No rework · makes 1 h safe", "Sends 3 h to rework", "Sends 3 h to rework"]
    choose(carol, id, 1, 2)
    expect becomes_true(3s, () => not tab.is_visible("Change the guess"))
    expect tab.texts(css(".built")) == ["3 h built on this"]
      and tab.count(css(".chosen .built")) == 0

    tab.visit("/projects/{id}/questions/4")
    tab.click("Withdraw")
    tab.click("Withdraw it")
    expect tab.is_visible("Withdrawn")
    tab.click("Questions")
    expect tab.texts(css(".ranking h3")) == ["Font?", "Logo?"]
      and figures(tab) == ["0 h", "12 h", "3 h"]
  })
}

test "a developer asks, and the client's open screen shows the question" with scenarios, test_tabs {
  play(() => {
    Cast { id, dev, carol, .. } = cast()
    (tab, client) = (dev.open_tab("/projects/{id}"), carol.open_tab("/projects/{id}"))
    expect client.is_visible("No questions are waiting for an answer.")
    expect not client.is_visible("Ask a question")

    tab.click("Ask a question")
    tab.type("Question", "Which color?")
    tab.click("Add an answer")
    for (letter, text) in [("A", "Red"), ("B", "Green"), ("C", "Blue")] {
      tab.type("Answer {letter}", text)
    }

    tab.click("Post the question")
    expect tab.count(css(".field-error")) == 1 and tab.value("Question") == "Which color?"

    // The guess has to stay with Blue when the row above it goes.
    tab.click("Proceed on C")
    tab.click("Remove answer A")
    tab.type("Why that guess? (optional)", "It's in the logo.")
    tab.click("Post the question")
    expect tab.texts(css(".options .option-text")) == ["A Green", "B Blue"]
    expect tab.texts(css(".guessed .option-text")) == ["B Blue"]
    expect tab.is_visible("It's in the logo.")
    expect becomes_true(3s, () => client.is_visible("Which color?"))
  })
}

test "Ask comes back from a reload with its answers and its mark, and opens fresh once it's saved"
    with scenarios, test_tabs {
  play(() => {
    Cast { id, dev, .. } = cast()
    tab = dev.open_tab("/projects/{id}/ask")
    tab.type("Question", "Which color?")
    tab.click("Add an answer")
    for (letter, text) in [("A", "Red"), ("B", "Green"), ("C", "Blue")] {
      tab.type("Answer {letter}", text)
    }

    tab.click("Proceed on C")
    tab.reload()
    expect tab.value("Question") == "Which color?"
    expect ["A", "B", "C"].map(letter => tab.value("Answer {letter}")) == ["Red", "Green", "Blue"]
    expect tab.is_checked("Proceed on C")
    tab.click("Post the question")
    expect tab.texts(css(".guessed .option-text")) == ["C Blue"]

    tab.visit("/projects/{id}/ask")
    expect (tab.value("Question"), tab.value("Answer A")) == ("", "")
    expect not tab.is_visible("Answer C") and not tab.has_text(css("body"), "Which color?")
    expect not tab.is_checked("Proceed on A") and not tab.is_checked("Proceed on B")
  })
}

// A step's number picks one of the rows, counting round if there are fewer.
type FormStep = title | context | reason | add | fill(u8) | mark(u8) | remove(u8)

fn row_letters(tab: BrowserTab) -> List<Text> {
  List.filled_by(tab.count(css(".option-field")), position => letter(position))
}

fn ask_form(tab: BrowserTab) -> List<Text> {
  ["Question", "Background (optional)", "Why that guess? (optional)"].map(field => tab.value(field))
    + row_letters(tab)
      .map(row => "{tab.value("Answer {row}")} {tab.is_checked("Proceed on {row}")}")
}

test "whatever was done to Ask, a reload leaves it as it was" (steps: [FormStep; 8])
    with scenarios, test_tabs {
  set_time_limit(2m)
  play(() => {
    Cast { id, dev, .. } = cast()
    tab = dev.open_tab("/projects/{id}/ask")
    for i, step in steps {
      rows = row_letters(tab)
      match step {
        :title => tab.type("Question", "Which color?")
        :context => tab.type("Background (optional)", "For the header.")
        :reason => tab.type("Why that guess? (optional)", "It's in the logo.")
        :add => if rows.size < 6 { tab.click("Add an answer") }
        :fill(row) => tab.type("Answer {rows[Int(row) % rows.size]}", "Color {i}")
        :mark(row) => tab.click("Proceed on {rows[Int(row) % rows.size]}")
        :remove(row) => if rows.size > 2 { tab.click("Remove answer {rows[Int(row) % rows.size]}") }
      }

      left = ask_form(tab)
      tab.reload()
      expect ask_form(tab) == left
    }
  })
}
