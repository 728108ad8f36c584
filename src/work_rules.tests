// Each test breaks a rule on purpose, as those in state.tests do.
import server/private_rows { Private }
import ../share/hours { DayHours }
import ../share/work_details { WorkDetails }
import ./helpers { details_of }
import ./rule_helpers { answered_by, asked_by, broken_rule, changed, put_question, staffed }

fn work_by(author_id: Str, question: Int = 1, option: Int = 0) -> Work {
  guesses = [Guess { question, option }]
  Work {
    details: details_of(4),
    guesses,
    author_id,
    logged_at: Moment.epoch(),
    first_hours: 4,
    logged_after: 2,
  }
}

fn work_on(numbers: [Int]) -> Work {
  require not numbers.is_empty()

  Work { ..work_by("dev"), guesses: numbers.map(question => Guess { question, option: 0 }) }
}

fn deleted(work: Work) -> Work { Work { ..work, deleted_at: Moment.epoch() } }

fn with_added(work: Work, question: Int, option: Int = 0, at: Moment = Moment.epoch()) -> Work {
  Work {
    ..work,
    guesses: work.guesses + [Guess { question, option }],
    additions: work.additions + [Addition { question, at }],
  }
}

// Q1 and Q2 are open, Q3 is withdrawn, Q4 is confirmed, and Q5 and Q6 were guessed wrong.
// Q7 was confirmed, and then changed, which was turn 2.
fn with_questions() -> State {
  var db = staffed()
  for number in 1..=2 { put_question(edit db, number, asked_by("dev")) }
  put_question(edit db, 3, Question { ..asked_by("dev"), status: :withdrawn })
  put_question(edit db, 4, answered_by("client", 0))
  for number in 5..=6 { put_question(edit db, number, answered_by("client", 1)) }
  put_question(edit db, 7, changed(answered_by("client", 0), :other("Pink")))
  db
}

fn set_work(edit db: State, work: Work?) {
  if work is some(saved) {
    db.work.put(("p", "w"), Private("p", saved))
  } else {
    db.work.remove(("p", "w"))
  }
}

fn may_change(user_id: Str, was: Work?, work: Work?) -> Bool {
  var before = with_questions()
  set_work(edit before, was)
  broken_rule(before, user_id, db => set_work(edit db, work)) is none
}

test "nobody logs, corrects or deletes work in someone else's name" {
  (user_id, work) = (each("dev", "lead", "client", "gone"), work_by("dev"))
  expect may_change(user_id, none, work) == (user_id == "dev")
  expect may_change(user_id, work, Work { ..work, details: details_of(1) }) == (user_id == "dev")
  expect may_change(user_id, work, deleted(work)) == (user_id == "dev")
  expect may_change(user_id, none, work_by(user_id)) == (user_id is "dev" | "lead")
  expect not may_change("lead", work, work_by("lead"))
}

test "work is built on guesses and answers that were really given, and stays on them" {
  expect may_change("dev", none, work_by("dev", question: 5, option: each(0, 1)))
  expect not may_change("dev", none, work_by("dev", question: 5, option: each(2, 3)))
  option = each(0..=4)
  expect may_change("dev", none, work_by("dev", question: 7, option: option)) == (option is 0 | 3)
  expect not may_change("dev", none, work_by("dev", option: 1))
  expect not may_change("dev", none, work_by("dev", question: each(3, 9)))
  expect not may_change("dev", work_by("dev"), work_by("dev", question: 2))
  expect not may_change("dev", work_by("dev"), Work { ..work_by("dev"), first_hours: 1 })
}

test "only its author adds a guess to an entry" {
  (user_id, work) = (each("dev", "lead", "client", "gone"), work_by("dev"))
  expect may_change(user_id, work, with_added(work, 2)) == (user_id == "dev")
}

test "an added guess was really made, on a new question that stands, for work that isn't deleted" {
  (number, option, work) = (each(1, 2, 3, 5, 9), each(0..=2), work_by("dev"))
  expect may_change("dev", work, with_added(work, number, option: option))
    == ((number, option) is (2, 0) | (5, 0) | (5, 1))
  expect not may_change("dev", deleted(work), with_added(deleted(work), 2))
}

test "a guess is added alone and with its time, and is never taken off, swapped or unmarked" {
  (work, added) = (work_on([1]), with_added(work_on([1]), 2))
  expect may_change("dev", added, with_added(added, 4))
  expect not may_change("dev", work, with_added(added, 4))
  expect not may_change("dev", work, with_added(work, 2, at: minute(each(-1, 1))))
  expect not may_change("dev", work, work_on([1, 2]))
  expect not may_change("dev", work, with_added(work_on([4]), 2))
  expect not may_change("dev", added, each(work, with_added(work, 4), work_on([1, 2])))
  expect not may_change("dev", work_on([1, 2]), added)
  expect not may_change("dev", none, added)
}

test "adding a guess never changes the hours" {
  (work, added) = (work_on([1]), with_added(work_on([1]), 2))
  expect not may_change("dev", work, Work { ..added, details: details_of(1) })
  expect not may_change("dev", work, Work { ..added, first_hours: 1 })
  expect not may_change("dev", work, deleted(added))
}

test "adding a guess never takes work out of safe" {
  (number, option) = each((2, 0), (5, 0), (5, 1), (7, 0), (7, 3))
  (safe, at_risk) = (work_on([4]), work_on([1, 4]))
  expect may_change("dev", safe, with_added(safe, number, option: option)) == (option != 0)
  expect may_change("dev", at_risk, with_added(at_risk, number, option: option))
}

test "work is built on at most one guess for each question" {
  expect may_change("dev", none, work_on([1, 2, 4]))
  expect not may_change("dev", none, work_on([1, 2, 1]))
}

test "work is ticked off as redone only for guesses that were wrong" {
  (redone_for, work) = (each(-1..=2), work_on([1, 4, 5]))
  expect may_change("lead", work, Work { ..work, redone_for }) == (redone_for is 0 | 1)
  expect may_change("lead", Work { ..work, redone_for: 1 }, work)
  expect not may_change("dev", none, Work { ..work_on([1, 4]), redone_for: 1 })
}

test "a tick covers as much as it did, unless it's taken away" {
  (redone_for, work) = (each(0..=2), Work { ..work_on([5, 6]), redone_for: 2 })
  expect may_change("lead", work, Work { ..work, redone_for }) == (redone_for != 1)
}

test "a tick records how many changes of answer came before it, and then starts afresh" {
  (redone_after, work) = (each(0..=2), Work { ..work_on([5, 7]), redone_for: each(0, 2) })
  expect may_change("lead", work, Work { ..work, redone_for: 1, redone_after })
    == (redone_after == 1)
  stale = Work { ..work_on([7]), redone_for: 2 }
  expect not may_change("lead", stale, Work { ..stale, redone_after: 1 })
}

test "a question that has work on it isn't withdrawn" {
  (number, withdrawn) = (each(1, 2), Question { ..asked_by("dev"), status: :withdrawn })
  var before = with_questions()
  set_work(edit before, work_by("dev", question: 1))
  expect (broken_rule(before, "dev", db => put_question(edit db, number, withdrawn)) is none)
    == (number == 2)
  set_work(edit before, deleted(work_by("dev", question: 1)))
  expect broken_rule(before, "dev", db => put_question(edit db, number, withdrawn)) is none
}

test "new work records when it was logged, and with how many hours" {
  work = work_by("dev")
  expect may_change("dev", none, work)
  expect not may_change("dev", none, Work { ..work, logged_at: Moment.epoch() + each(-1ms, 1ms) })
  expect not may_change("dev", none, Work { ..work, first_hours: each(3, 5) })
  expect not may_change("dev", work, Work { ..work, logged_at: Moment.epoch() + 1ms })
}

test "nothing takes one person's day over 24 hours, though a day that's over may stay so or shrink" {
  (hours, other_hours) = (each(1, 4, 5, 24), each(20, 24))
  (was, other) =
    (work_by("dev"), Work { ..work_by("dev"), details: details_of(DayHours(other_hours)) })
  work = Work { ..was, details: details_of(DayHours(hours)) }
  new = Work { ..work, first_hours: work.details.hours }
  fits = hours + other_hours <= 24
  expect may_change_beside(other, none, new) == fits
  expect may_change_beside(other, day_before(work), work) == fits
  expect may_change_beside(other, was, work) == (fits or hours <= 4)
  for apart in [deleted(other), day_before(other), Work { ..other, author_id: "lead" }] {
    expect may_change_beside(apart, none, new)
  }
}

fn day_before(work: Work) -> Work {
  day = work.details.day.plus_days(-1) else panic("that's a date")
  Work { ..work, details: WorkDetails { ..work.details, day } }
}

fn may_change_beside(other: Work, was: Work?, work: Work) -> Bool {
  var before = with_questions()
  before.work.put(("p", "other"), Private("p", other))
  set_work(edit before, was)
  broken_rule(before, "dev", db => set_work(edit db, work)) is none
}

test "new work is logged after a turn that has already come" {
  (turn, work) = (each(0..=3), work_by("dev"))
  expect may_change("dev", none, Work { ..work, logged_after: turn }) == (turn <= 2)
  expect not may_change("dev", none, Work { ..work, logged_after: none })
  expect may_change("dev", work, Work { ..work, logged_after: turn }) == (turn == 2)
}

test "an answer with a later turn keeps work on the record, whatever their times" {
  work = Work { ..work_on([7]), logged_at: minute(1), logged_after: each(some(1), some(2), none) }
  expect may_change("dev", work, deleted(work)) == (work.logged_after != 1)
}

// The clock says minute 2. Work that was logged at minute 3 shows that it has been set back.
test "an answer records when it was given, which is never before the work that waited on it" {
  (logged, worked_on, answered) = (each(1, 3), each(1, 2), each(0..=4))
  var before = with_questions()
  set_work(edit before, Work { ..work_by("dev", question: worked_on), logged_at: minute(logged) })
  answer = Answer {
    choice: :option(0),
    note: "",
    author_id: "client",
    at: minute(answered),
    turn: 3,
  }

  question = Question { ..asked_by("dev"), status: :answered(answer) }
  broken = broken_rule(before, "client", now: minute(2), db => put_question(edit db, 1, question))
  expect (broken is none) == (answered == if logged == 3 and worked_on == 1 { 3 } else { 2 })
}

fn minute(count: Int) -> Moment { Moment.epoch() + 1m * count }

test "work isn't deleted once the client has answered a question that it was waiting on" {
  judged = work_by("dev", question: each(4, 5))
  expect not may_change("dev", judged, deleted(judged))
  later = Work { ..judged, logged_at: Moment.epoch() + 1s }
  expect may_change("dev", later, deleted(later))
}

test "its hours don't change then either, though its description may" {
  (number, hours) = (each(1, 4, 5), each(1, 4, 8))
  work = work_by("dev", question: number)
  details = WorkDetails { ..details_of(DayHours(hours)), summary: "Reworded" }
  expect may_change("dev", work, Work { ..work, details }) == (number == 1 or hours == 4)
}

test "no entry of work disappears" {
  expect not may_change(each("dev", "lead", "client"), work_by("dev"), none)
}

test "deleted work records when it was deleted, and never changes again" {
  work = Work { ..work_on([5]), logged_at: minute(1) }
  edited = each(Work { ..work, details: details_of(1) }, Work { ..work, redone_for: 1 })
  expect may_change("dev", work, edited) and may_change("dev", work, deleted(work))
  expect not may_change("dev", work, Work { ..work, deleted_at: minute(each(-1, 1)) })
  expect not may_change("dev", work, deleted(edited))
  expect not may_change("dev", deleted(work), deleted(edited))
  expect not may_change("dev", deleted(work), work)
  expect not may_change("dev", none, deleted(work_by("dev")))
}
