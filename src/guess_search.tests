// The search for a guess, in Log work and in "Add a guess". Each question has the options A and B,
// and is guessed as A.
import test_tabs { BrowserTab, css }
import server/scenarios { wait }
import ./helpers {
  Cast, a, ask_about, b, cast, cast_with, change_to, choose, figures, guessing, log_on,
  open_add_guess, sheet_lines, totals_of,
}
import ./main { play }
import ./tally { Totals }

const search = "Find another guess or answer"

// Has all that the form needs, apart from a guess.
fn open_log_work(people: Cast) -> BrowserTab {
  tab = people.dev.open_tab("/projects/{people.id}/log-work")
  tab.type("What did you build?", "Header")
  tab.type("Hours", "3")
  tab
}

// Such as "Q2 A".
fn names_at(tab: BrowserTab, selector: Str) -> List<Text> {
  (titles, letters) = (tab.texts(css("{selector} small")), tab.texts(css("{selector} .letter")))
  List.filled_by(letters.size, i => "{titles[i].cut(' ').0} {letters[i]}")
}

fn offered(tab: BrowserTab) -> List<Text> { names_at(tab, "[role=option]") }
fn ticked(tab: BrowserTab) -> List<Text> { names_at(tab, "input:checked + .candidate-text") }

test "in Add a guess, Enter in the search picks the match, if any, and saves nothing"
    with scenarios, test_tabs {
  play(() => {
    people = cast_with(3)
    Cast { id, dev, carol, .. } = people
    log_on(dev, id, 3, [1])
    choose(carol, id, 3, b)
    (tab, before) = (open_add_guess(people, "Task of 3"), sheet_lines(carol, id))
    tab.click("Q2: Red")
    tab.type(search, "zebra")
    tab.press("enter")
    expect sheet_lines(carol, id) == before
    expect tab.is_visible("Nothing matches.") and ticked(tab) == ["Q2 A"]

    tab.type(search, "Q3 B")
    tab.press("enter")
    expect ticked(tab) == ["Q3 B"] and sheet_lines(carol, id) == before
  })
}

test "a safe entry is offered only the latest answers to its other questions"
    with scenarios, test_tabs {
  play(() => {
    people = cast_with(3)
    Cast { id, dev, carol, .. } = people
    log_on(dev, id, 3, [1])
    choose(carol, id, 1, a)
    tab = open_add_guess(people, "Task of 3")
    expect tab.is_visible("There's no other question that the client has answered.")
    expect tab.is_disabled("Add it")

    choose(carol, id, 3, b)
    wait(3s)
    tab.press_in(search, "down")
    expect offered(tab) == ["Q3 B"] and tab.count(css(".candidate")) == 0
    for name in ["Q2 A", "Q3 A"] {
      tab.type(search, name)
      expect tab.is_visible("Nothing matches.")
    }

    tab.type(search, "Q3")
    tab.press("enter")
    tab.click("Add it")
    expect tab.has_text(css("body"), "Added Q3 to the entry. It's safe")
  })
}

test "in Log work, a question's number finds it first among 127, and Enter only ticks it"
    with scenarios, test_tabs {
  set_time_limit(2m)
  play(() => {
    people = cast_with(127)
    Cast { id, carol, .. } = people
    for number in 1..=127 {
      choose(carol, id, number, if number == 2 { b } else { a })
    }

    tab = open_log_work(people)
    tab.type(search, "Q1")
    expect offered(tab)[0] == "Q1 A" and offered(tab).size == 30
    expect tab.is_visible("Showing 30 of 39 matches. Type more to narrow them down.")
    tab.press("enter")
    tab.type(search, "q2·a")
    expect offered(tab) == ["Q2 A"] and not tab.has_text(css("body"), "Showing")
    tab.press("enter")
    expect ticked(tab) == ["Q2 A", "Q1 A"] and totals_of(carol, id) == Totals {}
    tab.click("Log the hours")
    expect figures(tab) == ["0 h", "0 h", "3 h"]
  })
}

test "the search is there when every guess is listed, and words find only those that aren't"
    with scenarios, test_tabs {
  play(() => {
    tab = open_log_work(cast_with(2))
    tab.type(search, "red")
    expect tab.is_visible("Nothing matches, apart from what's listed above.")
    tab.type(search, "Q2 A")
    tab.press("enter")
    expect ticked(tab) == ["Q2 A"]
  })
}

test "a word that begins with an option's letter isn't taken for a guess's name"
    with scenarios, test_tabs {
  play(() => {
    people = cast_with(1)
    choose(people.carol, people.id, ask_about(people.dev, people.id, "Button size?"), a)
    tab = open_log_work(people)
    tab.type(search, "Q2 Button")
    expect offered(tab) == ["Q2 A"]
    tab.type(search, "Q2 B")
    expect offered(tab).is_empty() and tab.is_visible("Nothing matches.")
  })
}

test "the answer after Z is found, shown and listed as AA" with scenarios, test_tabs {
  play(() => {
    people = cast_with(1)
    Cast { id, dev, carol, .. } = people
    choose(carol, id, 1, a)
    for count in 1..=25 { change_to(carol, id, 1, :other("Shade {count}")) }
    tab = open_log_work(people)
    tab.type(search, "q1 aa")
    tab.press("enter")
    expect ticked(tab) == ["Q1 AA"] and tab.is_checked("Q1: Shade 25")
    tab.click("Log the hours")
    expect totals_of(dev, id) == Totals { safe: 3 }
    tab.visit("/projects/{id}/work")
    expect tab.texts(css(".basis")) == ["Q1·AA confirmed"]
    expect sheet_lines(carol, id)[1].contains(",Safe,,Q1 AA confirmed,")
  })
}

// ## Whatever is typed

type Form = log_work | add_guess

// Q1 to Q12 take turns to be open on A, open with the guess changed to B, answered with A, and
// answered with B. Their title reads like a guess's name. Dev has an entry on Q13.
fn open_over_twelve(form: Form) -> (Cast, BrowserTab) {
  people = cast()
  Cast { id, dev, carol, .. } = people
  for _ in 1..=12 {
    number = ask_about(dev, id, "Buttons as in Q1 A?")
    match number % 4 {
      1 => {}
      2 => dev.send(guessing(dev, id, number, b))
      3 => choose(carol, id, number, a)
      else => choose(carol, id, number, b)
    }
  }

  log_on(dev, id, 1, [ask_about(dev, id, "Font?")])
  tab = if form is :log_work { open_log_work(people) } else { open_add_guess(people, "Task of 1") }
  (people, tab)
}

test "Enter in the search picks just what's highlighted, and never saves"
    with scenarios, test_tabs {
  set_time_limit(2m)
  (form, enter) = (each(Form.all), each("enter", "shift+enter"))
  play(() => {
    (people, tab) = open_over_twelve(form)
    tab.click("Q5: Red")
    before = sheet_lines(people.carol, people.id)
    for typed in ["", " ", "zebra", "green", "Q4", "Q99", "Q3 A", "Q3 C"] {
      for key in ["end", "down", "up", "escape"] {
        tab.type(search, typed)
        if key != "escape" or not offered(tab).is_empty() { tab.press(key) }
        (highlighted, was_ticked) = (names_at(tab, "[aria-selected=true]"), ticked(tab))
        tab.press(enter)
        expect sheet_lines(people.carol, people.id) == before
        if enter == "enter" and highlighted is [name] {
          expect ticked(tab).has(name)
        } else {
          expect ticked(tab) == was_ticked
        }
      }
    }
  })
}

test "a guess's name finds just that guess, and a question's number finds its guesses first"
    with scenarios, test_tabs {
  set_time_limit(2m)
  form = each(Form.all)
  play(() => {
    (_, tab) = open_over_twelve(form)
    for number in 1..=12 {
      made: List<Text> = if number % 2 == 0 {
        ["Q{number} B", "Q{number} A"]
      } else {
        ["Q{number} A"]
      }

      tab.type(search, "Q{number}")
      expect offered(tab).starts_with(made)
      for letter in ["A", "B", "C"] {
        name: Text = "Q{number} {letter}"
        for typed in [name, name.lower_ascii().replace(" ", "·")] {
          tab.type(search, typed)
          expect offered(tab) == made.filter(it => it == name)
          expect tab.is_visible("Nothing matches.") == not made.has(name)
        }
      }
    }
  })
}
