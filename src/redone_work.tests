// Whole stories in which an answer or a change puts work that has been redone back on the list.
// Each question has the options A and B, and is guessed as A.
import test_tabs { css }
import server/scenarios { checkpoint, wait }
import ./answers
import ./helpers {
  Cast, a, adding, as_shown, b, cast_with, choose, figures, log_on, mails_to, newest_entry,
  tick_off,
}
import ./main { play }
import ./rework

// Dev has 5 h on Q1 A and Q2 A together, and Carol has answered Q1 with B.
fn cast_with_rework() -> Cast {
  people = cast_with(2)
  log_on(people.dev, people.id, 5, [1, 2])
  choose(people.carol, people.id, 1, b)
  people
}

test "an answer's cost has the redone hours that it puts back, even with none at stake"
    with scenarios, test_tabs {
  play(() => {
    people = cast_with_rework()
    Cast { id, dev, carol, .. } = people
    tick_off(people)
    (tab, putting_back) = (carol.open_tab("/projects/{id}"), "Puts 5 h of redone work back to redo")
    expect tab.texts(css(".stake strong")) == ["0 h"]
    for (button, cost) in [
      ("Choose A for Q2", "No rework"),
      ("Choose B for Q2", putting_back),
      ("Give another answer to Q2", putting_back),
    ] {
      tab.click(button)
      expect tab.texts(css("dialog .effect")) == [cost]
      tab.click("Cancel")
    }

    expect tab.texts(css(".effect")) == ["No rework", putting_back, putting_back]

    log_on(dev, id, 2, [2])
    wait(3s)
    tab.click("Choose B for Q2")
    expect tab.texts(css("dialog .effect"))
      == ["Sends 2 h to rework · puts 5 h of redone work back to redo"]
    tab.click("Save the answer")
    expect figures(tab) == ["0 h", "0 h", "7 h"] and dev.send(Server.rework.list(id)).to_redo == 7
  })
}

test "an answer is refused if work has been ticked off since the client looked" with scenarios {
  play(() => {
    people = cast_with_rework()
    Cast { id, carol, .. } = people
    giving = Server.answers.give(id, as_shown(carol, id, 2), :option(b), "")
    tick_off(people)
    expect carol.send(giving) fails e and e.message.contains("since you looked")
  })
}

test "a change waits until the client has seen what it puts back, and its mail gives those hours"
    with scenarios, test_tabs {
  play(() => {
    people = cast_with_rework()
    Cast { id, dev, carol, .. } = people
    choose(carol, id, 2, a)
    (tab, since) = (carol.open_tab("/projects/{id}/questions/2"), checkpoint())
    tab.click("Change to B for Q2")
    tab.type("Reason for the change", "New brand.")
    before = tab.texts(css(".cost dd"))
    tick_off(people)
    wait(each(0s, 3s))
    tab.click("Change the answer")
    expect as_shown(carol, id, 2).value.answers.size == 1
    wait(3s)
    expect before == ["0 h", "0 h", "0 h", "0 h"]
    expect tab.texts(css(".cost dd")) == ["0 h", "0 h", "0 h", "5 h"]

    other = carol.open_tab("/projects/{id}/questions/1")
    other.click("Change to A for Q1")
    expect other.texts(css(".cost dd")) == ["0 h", "5 h", "0 h", "0 h"]

    tab.click("Change the answer")
    wait(5s)
    expect dev.send(Server.rework.list(id)).to_redo == 5
    for name in ["asha", "dev"] {
      expect mails_to(name, since)[0].contains("Redone work that goes back to redo: 5 h")
    }
  })
}

test "redone work counts in the cost of a question whose guess was added after the tick"
    with scenarios, test_tabs {
  play(() => {
    people = cast_with(2)
    Cast { id, dev, carol, .. } = people
    log_on(dev, id, 5, [1])
    choose(carol, id, 1, b)
    tick_off(people)
    _ = dev.send(adding(id, newest_entry(dev, id), 2, a))
    log_on(dev, id, 2, [2])

    tab = carol.open_tab("/projects/{id}")
    expect tab.texts(css(".effect"))[..2] == [
      "No rework · makes 2 h safe",
      "Sends 2 h to rework · puts 5 h of redone work back to redo",
    ]
    tab.visit("/projects/{id}/questions/1")
    tab.click("Change to an answer in your own words")
    expect tab.texts(css(".cost dd")) == ["0 h", "0 h", "0 h", "5 h"]
  })
}
