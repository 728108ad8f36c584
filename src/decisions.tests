import test_tabs { css, wait }
import server/scenarios
import ./helpers { Cast, busy_cast, change_to, choose, figures, guessing }
import ./main { play }
import ./questions

test "closed questions are listed latest first, with what each wrong guess cost"
    with scenarios, test_tabs {
  play(() => {
    Cast { id, dev, carol, .. } = busy_cast()
    dev.send(Server.questions.withdraw(id, 4))
    dev.send(guessing(dev, id, 1, 1))
    for (number, option) in [(2, 0), (3, 2), (1, 1)] {
      wait(1m)
      choose(carol, id, number, option)
    }

    // Q1's last guess was right, but 3 hours were built on its first.
    tab = dev.open_tab("/projects/{id}")
    expect tab.texts(css(".latest strong")) == ["Green", "Blue", "Red"]
    expect tab.texts(css(".latest .lost")) == ["3 h of rework", "8 h of rework"]
    tab.click("Answers")
    expect tab.is_visible("The team guessed right on 2 of 3 questions.")
    expect tab.texts(css(".row-link")) == ["Q1 · Color?", "Q3 · Logo?", "Q2 · Font?", "Q4 · Icon?"]
    expect tab.texts(css("tbody .badge"))
      == ["Guessed right", "Guessed wrong", "Guessed right", "Withdrawn"]
    expect tab.texts(css(".lost")) == ["3 h", "8 h"]
  })
}

test "work with two wrong guesses is shown as the rework of just the first answer"
    with scenarios, test_tabs {
  play(() => {
    Cast { id, carol, .. } = busy_cast()
    choose(carol, id, 2, 1)
    wait(1m)
    tab = carol.open_tab("/projects/{id}")
    tab.click("Choose B for Q3")
    expect tab.texts(css("dialog .effect")) == ["No rework"]
    tab.click("Save the answer")
    expect figures(tab) == ["0 h", "1 h", "14 h"]
    expect tab.texts(css(".latest .lost")) == ["14 h of rework"]
  })
}

test "a changed question is listed by its latest answer, but the guess is judged by its first"
    with scenarios, test_tabs {
  play(() => {
    Cast { id, dev, carol, .. } = busy_cast()
    for (number, option) in [(1, 0), (3, 1), (4, 0)] { choose(carol, id, number, option) }
    wait(1m)
    change_to(carol, id, 3, :option(0))
    wait(each(0m, 1m))
    change_to(carol, id, 1, :other("Pink"))

    tab = dev.open_tab("/projects/{id}")
    for (titles, rows) in [(".latest a", ".latest"), (".row-link", "tbody")] {
      expect tab.texts(css(titles)) == ["Q1 · Color?", "Q3 · Logo?", "Q4 · Icon?"]
      expect tab.texts(css("{rows} strong")) == ["Pink", "Red", "Red"]
      expect tab.texts(css("{rows} .badge"))
        == ["Guessed right", "Changed", "Guessed wrong", "Changed", "Guessed right"]
      expect tab.texts(css(".lost")).map(text => text.first_bytes(3)) == ["3 h"]
      tab.visit("/projects/{id}/answers")
    }

    expect tab.is_visible("The team guessed right on 2 of 3 questions.")
  })
}

test "the Answers screen finds a question by its number" with scenarios, test_tabs {
  play(() => {
    Cast { id, carol, .. } = busy_cast()
    for number in 1..=2 { choose(carol, id, number, 0) }
    tab = carol.open_tab("/projects/{id}/answers")
    tab.type("Search", "Q2")
    wait(1s)
    expect tab.texts(css(".row-link")) == ["Q2 · Font?"]
  })
}

test "a row is found by each word that it shows for its question, answer and client"
    with scenarios, test_tabs {
  set_time_limit(2m)
  play(() => {
    Cast { id, carol, .. } = busy_cast()
    choose(carol, id, 2, 1)
    tab = carol.open_tab("/projects/{id}/answers")
    shown = tab.texts(css(".row-link, tbody strong, .when small")).join(" ")
    for word in shown.words() {
      if word == "·" { continue }
      tab.type("Search", word)
      wait(1s)
      expect tab.texts(css(".row-link")) == ["Q2 · Font?"]
    }
  })
}
