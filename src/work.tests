import tasks
import test_tabs { BrowserTab, css, role }
import server/scenarios { move_clock, wait }
import ../share/standing { Choice }
import ./answers
import ./helpers {
  Cast, as_shown, ask_about, busy_cast, cast, change_to, choose, correcting, deleting, details_of,
  figures, guessing, log_on, logging, monday, newest_entry, totals_of,
}
import ./main { play }
import ./questions
import ./tally { Totals }

test "work is logged by the team, on one real guess for each question" with scenarios {
  play(() => {
    Cast { id, dev, carol, .. } = cast()
    _ = ask_about(dev, id, "Color?")
    log_on(dev, id, 1, [1])
    expect log_on(carol, id, 1, [1]) fails e and e.kind is :forbidden
    expect carol.send(Server.work.candidates(id)) fails e and e.kind is :forbidden
    expect log_on(dev, id, 1, []) fails e and e.message.contains("at least one guess")
    expect log_on(dev, id, 1, [1, 1]) fails e and e.message.contains("only one guess")
    expect log_on(dev, id, 1, [1, 2]) fails e and e.message == "There's no such question."
    for option in [-1, 1, 3] {
      expect log_on(dev, id, 1, [1], option: option) fails e
        and e.message.contains("never proceeded")
    }
  })
}

test "Tuesday's work can be logged from midnight in India, while it's still Monday in UTC"
    with scenarios {
  play(() => {
    Cast { id, dev, .. } = cast()
    number = ask_about(dev, id, "Color?")
    tuesday = WorkDetails { ..details_of(1), day: monday().plus_days(1) else never }
    wait(9h + 20m)
    expect dev.send(logging(id, tuesday, [number])) fails e and e.message.contains("hasn't begun")
    wait(15m)
    expect dev.send(logging(id, tuesday, [number])) is :at_risk
  })
}

test "only its author corrects or deletes an entry, and not from a stale screen" with scenarios {
  play(() => {
    Cast { id, asha, dev, carol } = cast()
    log_on(dev, id, 4, [ask_about(dev, id, "Color?")])
    entry = newest_entry(dev, id)
    correction = correcting(id, entry, details_of(3))
    for other in [asha, carol] {
      expect not newest_entry(other, id).may_correct and not newest_entry(other, id).may_delete
      expect other.send(correction) fails e and e.kind is :forbidden
      expect other.send(deleting(id, entry)) fails e and e.kind is :forbidden
    }

    future = WorkDetails { ..entry.details, day: monday().plus_days(365) else never }
    expect dev.send(correcting(id, entry, future)) fails e and e.message.contains("hasn't begun")
    _ = dev.send(correction)
    expect dev.send(deleting(id, entry)) fails e and e.code == "changed_elsewhere"
    dev.send(deleting(id, newest_entry(dev, id)))
    expect dev.send(correction) fails e and e.message == "That entry has been deleted."
  })
}

test "an answer puts the work that was waiting on it on the record, but not work that's logged later"
    with scenarios {
  play(() => {
    Cast { id, asha, carol, .. } = busy_cast()
    choose(carol, id, 3, each(0, 1))
    judged = newest_entry(asha, id)
    expect not judged.may_delete
    expect asha.send(deleting(id, judged)) fails e and e.message.contains("stays on the record")
    wait(1m)
    log_on(asha, id, 1, [3])
    expect newest_entry(asha, id).may_delete
    asha.send(deleting(id, newest_entry(asha, id)))
  })
}

test "an answer puts work on the record even if the server's clock was set back between them"
    with scenarios {
  play(() => {
    Cast { id, asha, carol, .. } = busy_cast()
    move_clock(-10m)
    choose(carol, id, 3, 1)
    judged = newest_entry(asha, id)
    expect not judged.may_delete
    expect asha.send(deleting(id, judged)) fails e and e.message.contains("stays on the record")
    expect totals_of(carol, id).rework == 8
  })
}

test "the hours that an answer sent to rework can't be corrected away" with scenarios {
  play(() => {
    Cast { id, dev, carol, .. } = cast()
    log_on(dev, id, 0.01, [ask_about(dev, id, "Color?")])
    (entry, full_day) = (newest_entry(dev, id), details_of(8))
    _ = dev.send(correcting(id, entry, full_day))
    choose(carol, id, 1, 1)
    expect dev.send(Server.work.correct(id, entry.id, Edit.of(full_day, entry.details))) fails e
      and e.message.contains("stay on the record")
    expect totals_of(carol, id).rework == 8
  })
}

test "hours are logged once, even if the server crashes or its disk fails" with scenarios {
  play(() => {
    Cast { id, dev, .. } = cast()
    number = ask_about(dev, id, "Color?")
    (same_call, call) =
      (dev.with_header("idempotency-key", "first"), logging(id, details_of(3), [number]))
    _ = simulate(() => same_call.post_call(call))
    _ = same_call.send(call)
    expect totals_of(dev, id).at_risk == 3
  })
}

test "work that races a withdrawal is never left on a withdrawn question" with scenarios {
  play(() => {
    simulate(only: [], () => {
      Cast { id, asha, dev, .. } = cast()
      number = ask_about(dev, id, "Color?")
      replies = tasks.map_index(2, i => match i {
        0 => dev.post_call(logging(id, details_of(3), [number]))
        else => asha.post_call(Server.questions.withdraw(id, 1))
      })

      expect replies.map(reply => Int(reply.status())).sorted() == [200, 400]
    })
  })
}

test "when deleting work races the answer that would send it to rework, only one is saved"
    with scenarios {
  set_time_limit(2m)
  play(() => {
    simulate(only: [], () => {
      Cast { id, dev, carol, .. } = cast()
      log_on(dev, id, 3, [ask_about(dev, id, "Color?")])
      (entry, seen) = (newest_entry(dev, id), as_shown(carol, id, 1))
      replies = tasks.map_index(2, i => match i {
        0 => dev.post_call(deleting(id, entry))
        else => carol.post_call(Server.answers.give(id, seen, :option(1), ""))
      })

      outcome = (Int(replies[0].status()), Int(replies[1].status()), totals_of(carol, id))
      expect outcome == (200, 400, Totals {}) or outcome == (400, 200, Totals { rework: 3 })
    })
  })
}

// ## Through the page

test "a developer corrects one entry and deletes another, and the client sees both"
    with scenarios, test_tabs {
  play(() => {
    Cast { id, dev, carol, .. } = busy_cast()
    tab = dev.open_tab("/projects/{id}/work")
    expect not tab.is_visible("Change Task of 8")
    tab.click("Change Task of 2")
    tab.click("Correct")
    tab.type(css("dialog input[inputmode]"), "0.5")
    tab.click("Save")
    tab.click("Change Task of 1")
    tab.click("Delete")
    tab.click("Delete it")
    client = carol.open_tab("/projects/{id}/work")
    expect client.texts(css(".work-hours")) == ["8 h", "4 h", "0.5 h was 2 h", "1 h"]
    expect client.texts(css("main del")) == ["Task of 1", "1 h"]
    client.click("Questions")
    expect figures(client) == ["0 h", "12.5 h", "0 h"]
  })
}

test "once the client has answered, an entry's description can be corrected but its hours can't"
    with scenarios, test_tabs {
  play(() => {
    Cast { id, dev, carol, .. } = busy_cast()
    choose(carol, id, 1, 1)
    tab = dev.open_tab("/projects/{id}/work")
    tab.click("Change Task of 2")
    tab.click("Correct")
    expect tab.has_text(css("dialog"), "only its description and its day can change")
    tab.type("What did you build?", "Header")
    tab.type(css("dialog input[inputmode]"), "0.5")
    tab.click("Save")
    expect tab.has_text(css("dialog"), "its hours stay on the record")
    tab.type(css("dialog input[inputmode]"), "2")
    tab.click("Save")
    expect tab.texts(css(".summary")) == ["Task of 8", "Task of 4", "Header", "Task of 1"]
    expect tab.texts(css(".work-hours")) == ["8 h", "4 h", "2 h", "1 h"]
  })
}

test "a developer's mistakes are explained, and the hours are then logged once"
    with scenarios, test_tabs {
  play(() => {
    Cast { id, dev, .. } = busy_cast()
    tab = dev.open_tab("/projects/{id}")
    tab.click("Log work")
    expect tab.value("Day") == "2027-03-01"
    tab.type("What did you build?", "Header")
    tab.type("Hours", "25")
    tab.click("Log the hours")
    expect tab.is_visible("Enter the hours for one day, such as 2.5, up to 24.")
    tab.type("Hours", "2.5")
    tab.click("Log the hours")
    expect tab.is_visible("Tick at least one guess or answer that this work is built on.")

    tab.click("Q1: Red")
    tab.click("Q4: Red")
    tab.set_network(each(:ok, :lost_reply(1), :repeat(5s)))
    tab.click("Log the hours")
    wait(40s)
    expect figures(tab) == ["0 h", "17.5 h", "0 h"]
    expect tab.texts(css(".stake strong")) == ["14 h", "8 h", "5.5 h", "2.5 h"]
  })
}

test "a guess that's answered while the form is open stays ticked" with scenarios, test_tabs {
  play(() => {
    Cast { id, dev, carol, .. } = busy_cast()
    tab = dev.open_tab("/projects/{id}/log-work?question=4")
    tab.type("What did you build?", "Header")
    tab.type("Hours", "0.5")
    choose(carol, id, 4, 1)
    wait(3s)
    expect tab.is_checked("Q4: Red") and tab.texts(css(".candidate .badge")) == ["Wrong"]
    tab.click("Log the hours")
    expect tab.has_text(css("body"), "Logged 0.5 h. It needs rework")
    expect figures(tab) == ["0 h", "15 h", "0.5 h"]
  })
}

test "hours can still be logged if a ticked question is withdrawn while the form is open"
    with scenarios, test_tabs {
  play(() => {
    Cast { id, asha, dev, .. } = busy_cast()
    tab = dev.open_tab("/projects/{id}/log-work?question=4")
    tab.type("What did you build?", "Header")
    tab.type("Hours", "0.5")
    asha.send(Server.questions.withdraw(id, 4))
    wait(3s)
    tab.click("Q1: Red")
    tab.click("Log the hours")
    expect figures(tab) == ["0 h", "15.5 h", "0 h"]
  })
}

type Meanwhile = nothing | confirmed | rejected | guessed_again | withdrawn

fn befall_q4(people: Cast, meanwhile: Meanwhile) {
  Cast { id, asha, carol, .. } = people
  match meanwhile {
    :nothing => {}
    :confirmed => choose(carol, id, 4, 0)
    :rejected => choose(carol, id, 4, 1)
    :guessed_again => asha.send(guessing(asha, id, 4, 1))
    :withdrawn => asha.send(Server.questions.withdraw(id, 4))
  }
}

test "work is logged on just the boxes that show as ticked, whatever has become of their questions"
    with scenarios, test_tabs {
  set_time_limit(2m)
  play(() => {
    Cast { id, asha, dev, carol } = busy_cast()
    tab = dev.open_tab("/projects/{id}/log-work")
    tab.type("What did you build?", "Header")
    tab.type("Hours", "0.5")
    tab.click("Q1: Red")
    tab.click("Q4: Red")
    befall_q4(Cast { id, asha, dev, carol }, each(Meanwhile.all))

    wait(3s)
    boxes: List<Text> = ["Q1: Red", "Q2: Red", "Q3: Red", "Q4: Red", "Q4: Green"]
    ticked = boxes.filter(box => tab.is_visible(box) and tab.is_checked(box))
    tab.click("Log the hours")
    entry = newest_entry(dev, id)
    expect entry.details.summary == "Header"
    expect entry.bases.map(basis => "Q{basis.guess.question}: {basis.text}") == ticked
  })
}

test "an answered guess is found by typing" with scenarios, test_tabs {
  play(() => {
    Cast { id, dev, carol, .. } = busy_cast()
    for number in [3, 4] { choose(carol, id, number, 0) }
    tab = dev.open_tab("/projects/{id}/log-work")
    tab.type("What did you build?", "Header")
    tab.type("Hours", "3")
    tab.type("Find another guess or answer", "logo")
    tab.click(role(:option))
    expect tab.is_checked("Q3: Red")
    tab.click("Log the hours")
    expect figures(tab) == ["3 h", "15 h", "0 h"]
  })
}

test "work is built on an answer that the team never guessed, even in the client's own words"
    with scenarios, test_tabs {
  (choice, letter, text) =
    each((Choice.option(1), "B", "Green"), (Choice.other("Pink"), "D", "Pink"))
  play(() => {
    Cast { id, dev, carol, .. } = busy_cast()
    carol.send(Server.answers.give(id, as_shown(carol, id, 4), choice, ""))
    tab = dev.open_tab("/projects/{id}/log-work")
    tab.type("What did you build?", "Header")
    tab.type("Hours", "3")
    tab.type("Find another guess or answer", "icon")
    expect tab.texts(role(:option))
      == ["Q4 · Icon? {letter} {text} Latest answer", "Q4 · Icon? A Red Wrong"]
    tab.click(css("[role=option]:first-child"))
    tab.click("Log the hours")
    expect figures(tab) == ["3 h", "15 h", "0 h"]
    tab.visit("/projects/{id}/questions/4")
    expect tab.texts(css(".basis")) == ["Q4·{letter} confirmed"]
    expect tab.texts(css(".chosen .option-text")) == ["{letter} {text}"]
    for option in [2, 4] {
      expect log_on(dev, id, 1, [4], option: option) fails e
        and e.message.contains("the client never gave it")
    }
  })
}

test "Log work offers each answer that the client has given, with the latest first"
    with scenarios, test_tabs {
  play(() => {
    Cast { id, dev, carol, .. } = busy_cast()
    choose(carol, id, 4, 2)
    for words in ["Pink", "Gray"] { change_to(carol, id, 4, :other(words)) }
    tab = dev.open_tab("/projects/{id}/log-work")
    tab.type("What did you build?", "Header")
    tab.type("Hours", "3")
    tab.type("Find another guess or answer", "icon")
    expect tab.texts(role(:option)).map(text => text.replace("Q4 · Icon? ", ""))
      == ["E Gray Latest answer", "A Red Wrong", "C Blue Earlier answer", "D Pink Earlier answer"]
    tab.click(css("[role=option]:last-child"))
    tab.click("Log the hours")
    expect tab.texts(css(".totals .cause"))
      == ["0 h from wrong guesses", "3 h from changed answers"]
  })
}

test "the form starts on the team's day, which may not be the client's" with scenarios, test_tabs {
  play(() => {
    Cast { id, dev, .. } = busy_cast()
    wait(10h)
    expect dev.open_tab("/projects/{id}/log-work").value("Day") == "2027-03-02"
  })
}

// ## After a reload

test "Log work comes back with its text and its ticks, and opens fresh once it's saved"
    with scenarios, test_tabs {
  play(() => {
    Cast { id, dev, .. } = busy_cast()
    tab = dev.open_tab("/projects/{id}/questions/1")
    tab.click("Log work on this guess")
    tab.type("What did you build?", "Invoice export")
    tab.type("Hours", "2.5")
    tab.click("Q2: Red")
    tab.reload()
    expect (tab.value("What did you build?"), tab.value("Hours")) == ("Invoice export", "2.5")
    expect tab.is_checked("Q1: Red") and tab.is_checked("Q2: Red")
    tab.click("Log the hours")
    expect newest_entry(dev, id).bases.map(basis => basis.guess.question) == [1, 2]

    tab.visit("/projects/{id}/log-work?question=1")
    expect (tab.value("What did you build?"), tab.value("Hours")) == ("", "")
    expect tab.is_checked("Q1: Red") and not tab.is_checked("Q2: Red")
    expect not tab.has_text(css("body"), "Invoice export")
  })
}

type OpenNumber = Int where 1 <= it <= 3
type FormStep = summary | hours | bad_hours | day | tick(OpenNumber) | find_answered

// The text of each field, and then the boxes that are ticked.
fn work_form(tab: BrowserTab) -> List<Text> {
  boxes: List<Text> = ["Q1: Red", "Q2: Red", "Q3: Red", "Q4: Red", "Q4: Green"]
  ["What did you build?", "Hours", "Day"].map(field => tab.value(field))
    + boxes.filter(box => tab.is_visible(box) and tab.is_checked(box))
}

test "whatever was done to Log work, a reload leaves it as it was" (
  is_from_question: Bool,
  steps: [FormStep; 5],
) with scenarios, test_tabs {
  set_time_limit(2m)
  play(() => {
    Cast { id, dev, carol, .. } = busy_cast()
    choose(carol, id, 4, 0)
    tab = dev.open_tab("/projects/{id}/log-work{if is_from_question { "?question=1" } else { "" }}")
    for step in steps {
      match step {
        :summary => tab.type("What did you build?", "Header")
        :hours => tab.type("Hours", "2.5")
        :bad_hours => tab.type("Hours", "two")
        :day => tab.type("Day", "2027-02-26")
        :tick(number) => tab.click("Q{number}: Red")
        :find_answered => if tab.is_visible("Q4: Red") {
          tab.click("Q4: Red")
        } else {
          tab.type("Find another guess or answer", "icon")
          tab.click(role(:option))
        }
      }

      left = work_form(tab)
      tab.reload()
      expect work_form(tab) == left
    }
  })
}

test "no tick is lost without a word, whatever has become of its question or the day"
    with scenarios, test_tabs {
  set_time_limit(2m)
  (meanwhile, is_next_day) = (each(Meanwhile.all), each(false, true))
  play(() => {
    Cast { id, asha, dev, carol } = busy_cast()
    tab = dev.open_tab("/projects/{id}/log-work?question=4")
    tab.type("What did you build?", "Header")
    tab.type("Hours", "0.5")
    tab.click("Q1: Red")
    befall_q4(Cast { id, asha, dev, carol }, meanwhile)
    if is_next_day { wait(10h) }
    tab.reload()
    expect tab.is_visible("Continue here") == (is_next_day or meanwhile is not :nothing)
    if tab.is_visible("Continue here") { tab.click("Continue here") }

    var expected: List<Text> = ["Header", "0.5", "2027-03-01", "Q1: Red"]
    if meanwhile is not :withdrawn { expected.push("Q4: Red") }
    expect work_form(tab) == expected
    expect tab.has_text(css("form"), "Q4 has been withdrawn") == (meanwhile is :withdrawn)
  })
}

test "hours that were saved just before a reload don't come back to be logged again"
    with scenarios, test_tabs {
  play(() => {
    Cast { id, dev, .. } = busy_cast()
    tab = dev.open_tab("/projects/{id}/log-work?question=4")
    tab.type("What did you build?", "Header")
    tab.type("Hours", "0.5")
    tab.set_network(:lost_reply(1))
    tab.click("Log the hours")
    tab.reload()
    wait(40s)
    expect work_form(tab) == ["", "", "2027-03-01", "Q4: Red"]
    expect totals_of(dev, id).at_risk == 15.5
  })
}
