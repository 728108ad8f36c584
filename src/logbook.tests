// This plays generated days against the real server. After each step, it compares what was
// accepted, and what each screen's query and the spreadsheet show, with the plain model in
// model.tests.
import calls { Edit, Seen }
import extra/data_table { Query }
import server/scenarios { TestClient, kill, start, wait }
import ../share/hours { DayHours, Hours }
import ../share/standing { Choice }
import ../share/work_details { WorkDetails }
import ./answers
import ./board
import ./decisions { Outcome }
import ./helpers {
  Cast, as_shown, ask_about, cast, changing, cost_of, details_of, guessing, sheet_lines, ticking,
}
import ./main { play }
import ./model { Asked, Entry, Model }
import ./questions
import ./rework
import ./work
import ./work_log { ShownStanding, ShownWork }

const question_count = 4

type Number = Int where 1 <= it <= question_count
type Option = Int where 0 <= it <= 2
type Who = asha | dev

// This picks one of the entries, counting round if there are fewer.
type Slot = Int where 0 <= it <= 5

type DaysAgo = Int where 0 <= it <= 6

data Sitting { hours: DayHours, days_ago: DaysAgo = 0 }

// Which option work is built on: the current guess, the first, the latest answer if there's one, or
// a letter that may be none of those.
type Base = current_guess | first_guess | latest_answer | letter_b | letter_d

// Work on one or two questions.
data NewWork {
  who: Who,
  sitting: Sitting,
  first: Number,
  second: Number,
  base: Base = :current_guess,
}

// The client picks one of the options that are there by then, counting round, or types words.
type Reply = pick(Slot) | type_pink | type_gray

type Step =
  | log(NewWork)
  | correct(Who, Slot, Sitting)
  | add_guess(Who, Slot, Number, Base)
  | delete(Who, Slot)
  | tick(Slot)
  | guess(Number, Option)
  | withdraw(Number)
  | answer(Number, Reply)
  | change(Number, Reply)
  | restart

type EarlyWork = List<NewWork> where it.size <= 4

test "every screen matches a plain model, whatever happens in whatever order" (
  early_work: EarlyWork,
  steps: [Step; 16],
) with scenarios {
  set_time_limit(2m)
  play_day(early_work.map(work => Step.log(work)) + steps)
}

// Generated days seldom get as far as a second wrong guess on work that has been redone.
test "every screen matches the model on a day when everything happens" with scenarios {
  play_day([
    :log(NewWork { who: :dev, sitting: Sitting { hours: 1 }, first: 2, second: 1 }),
    :log(NewWork { who: :asha, sitting: Sitting { hours: 2 }, first: 4, second: 4 }),
    :withdraw(4),
    :delete(:dev, 1),
    :delete(:asha, 1),
    :withdraw(4),
    :log(NewWork { who: :dev, sitting: Sitting { hours: 2 }, first: 3, second: 4 }),
    :guess(1, 1),
    :log(NewWork { who: :asha, sitting: Sitting { hours: 4 }, first: 1, second: 3 }),
    :tick(0),
    :correct(:dev, 0, Sitting { hours: 8 }),
    :answer(1, :pick(1)),
    :tick(0),
    :delete(:dev, 0),
    :restart,
    :correct(:dev, 0, Sitting { hours: 1 }),
    :correct(:dev, 0, Sitting { hours: 8, days_ago: 1 }),
    :answer(2, :type_pink),
    :tick(0),
    :tick(0),
    :log(NewWork {
      who: :dev,
      sitting: Sitting { hours: 16 },
      first: 1,
      second: 1,
      base: :first_guess,
    }),
    :answer(3, :pick(0)),
    :tick(3),
    :delete(:dev, 3),
    :tick(3),
    :correct(:dev, 3, Sitting { hours: 1 }),
    :delete(:dev, 3),
  ])
}

// These have only the steps that changes bear on, and every other step is an answer or a change, so
// that one entry often goes through several.
type LateStep = log(NewWork) | tick(Slot) | delete(Slot) | change(Number, Reply)

test "every screen matches the model while the client keeps changing their mind" (
  early_work: [NewWork; 3],
  steps: [(LateStep, Number, Reply); 8],
) with scenarios {
  set_time_limit(3m)
  var day = early_work.map(work => Step.log(NewWork { ..work, base: :current_guess }))
  var answered = Set<Int>()
  for (step, number, reply) in steps {
    day.push(if answered.has(number) { :change(number, reply) } else { :answer(number, reply) })
    answered.add(number)
    day.push(match step {
      :log(work) => :log(work)
      :tick(slot) => :tick(slot)
      :delete(slot) => :delete(:dev, slot)
      :change(other, second) => :change(other, second)
    })
  }

  play_day(day)
}

// Each entry starts on one question, and is offered others between the answers and the ticks.
test "every screen matches the model while forgotten guesses are added" (
  firsts: [Number; 2],
  steps: [(Number, Reply, Slot, Number, Base); 6],
) with scenarios {
  set_time_limit(3m)
  var day = List<Step>(), answered = Set<Int>()
  for i, (number, reply, slot, forgotten, base) in steps {
    day.push(if answered.has(number) { :change(number, reply) } else { :answer(number, reply) })
    answered.add(number)
    if firsts.get(i) is some(first) {
      day.push(:log(NewWork { who: :dev, sitting: Sitting { hours: 1 }, first, second: first }))
    }

    day.extend([:tick(slot), :add_guess(:dev, slot, forgotten, base)])
  }

  play_day(day)
}

// Each entry is on two questions, and the team ticks work off between one answer and the next.
test "the redone hours that the client is shown are just those that go back on the list" (
  steps: [(Number, Reply, Slot); 6],
) with scenarios {
  set_time_limit(3m)
  var day = [(1, 1, 2), (2, 2, 3), (4, 1, 3)].map(((hours, first, second)) => {
    Step.log(NewWork {
      who: :dev,
      sitting: Sitting { hours: DayHours(hours) },
      first: Number(first),
      second: Number(second),
    })
  })

  var answered = Set<Int>()
  for (number, reply, slot) in steps {
    day.push(if answered.has(number) { :change(number, reply) } else { :answer(number, reply) })
    answered.add(number)
    day.extend([:tick(slot), :tick((slot + 1) % 3)])
  }

  play_day(day)
}

// The hours are multiples of four, on two days, so that a day is often just full.
type Fours = Int where 1 <= it <= 6
type DayStep = log(Who, Fours, Bool) | correct(Slot, Fours, Bool) | delete(Slot)

fn sitting_of(fours: Fours, is_yesterday: Bool) -> Sitting {
  Sitting { hours: DayHours(fours * 4), days_ago: if is_yesterday { 1 } else { 0 } }
}

test "just the entries and corrections that would overfill a day are refused" (steps: [DayStep; 10])
    with scenarios {
  set_time_limit(3m)
  full_day = List.filled(2, DayStep.log(:dev, 3, false))
  play_day((full_day + steps).map(step => match step {
    :log(who, fours, is_yesterday) =>
      Step.log(NewWork { who, sitting: sitting_of(fours, is_yesterday), first: 1, second: 1 })
    :correct(slot, fours, is_yesterday) => Step.correct(:dev, slot, sitting_of(fours, is_yesterday))
    :delete(slot) => Step.delete(:dev, slot)
  }))
}

fn play_day(steps: [Step]) {
  play(() => {
    people = cast()
    var model = Model { questions: Map() }
    for number in 1..=question_count {
      model.questions[ask_about(people.dev, people.id, "Question {number}?")] = Asked {}
    }

    for step in steps {
      wait(1s)
      take_step(people, edit model, step)
      check_board(people, model)
      check_work(people, model)
      check_answers(people, model)
      check_sheet(people, model)
    }
  })
}

// ## Steps

fn take_step(people: Cast, edit model: Model, step: Step) {
  Cast { id, asha, dev, .. } = people
  match step {
    :log(work) => log_work(people, edit model, work)
    :correct(who, slot, sitting) => {
      (position, entry) = entry_in(model, slot) else return
      details = details_of(sitting.hours, days_ago: sitting.days_ago)
      correction = Server.work.correct(id, entry.id, Edit.of(entry.details, details))
      expect is_accepted(client_of(people, who), correction)
        == model.correct(position, who.name, details)
    }
    :add_guess(who, slot, number, base) => {
      (position, entry) = entry_in(model, slot) else return
      guess = guess_on(model, number, base)
      expect is_accepted(client_of(people, who), Server.work.add_guess(id, entry.id, guess))
        == model.add_guess(position, who.name, guess)
    }
    :delete(who, slot) => {
      (position, entry) = entry_in(model, slot) else return
      deletion = Server.work.delete(id, entry.id, Seen.of(entry.details))
      expect is_accepted(client_of(people, who), deletion) == model.delete(position, who.name)
    }
    :tick(slot) => {
      (position, entry) = entry_in(model, slot) else return
      redone_for = if entry.is_redone { 0 } else { max(entry.wrong.size, 1) }
      expect is_accepted(
        asha,
        ticking(id, entry.id, wrong_guesses: redone_for, changes: entry.changes),
      ) == model.tick(position, not entry.is_redone)
    }
    :guess(number, option) =>
      expect is_accepted(dev, guessing(dev, id, number, option)) == model.guess(number, option)
    :withdraw(number) =>
      expect is_accepted(dev, Server.questions.withdraw(id, number)) == model.withdraw(number)
    :answer(number, reply) => give_answer(people, edit model, number, reply)
    :change(number, reply) => change_answer(people, edit model, number, reply)
    :restart => {
      kill()
      start([])
    }
  }
}

// A refusal has to be the mutation's own. A broken rule or a panic would be a 500.
fn is_accepted<T: Owned>(caller: TestClient, call: calls.ExportCall<T>) -> Bool {
  status = caller.post_call(call).status()
  expect status is 200 | 400 | 403
  status == 200
}

fn client_of(people: Cast, who: Who) -> read TestClient {
  if who is :asha { people.asha } else { people.dev }
}

fn entry_in(model: Model, slot: Slot) -> (Int, Entry)? {
  if model.entries.is_empty() { return none }
  position = slot % model.entries.size
  (position, model.entries[position])
}

fn guess_on(model: Model, question: Int, base: Base) -> Guess {
  Asked { guesses: made, answers, .. } = model.asked(question)
  option = match base {
    :current_guess => made[made.size - 1]
    :first_guess => made[0]
    :latest_answer => answers.last() else made[0]
    :letter_b => 1
    :letter_d => 3
  }

  Guess { question, option }
}

fn log_work(people: Cast, edit model: Model, work: NewWork) {
  NewWork { who, sitting, first, second, base } = work
  numbers: List<Int> = if first == second { [first] } else { [first, second] }
  guesses = numbers.map(question => guess_on(model, question, base))
  details = details_of(sitting.hours, days_ago: sitting.days_ago)
  is_saved = is_accepted(client_of(people, who), Server.work.log(people.id, details, guesses))
  newest_id = all_work(people).page.rows.map(row => row.id).max() else ""
  expect is_saved == model.log(newest_id, who.name, details, guesses)
}

fn choice_for(model: Model, number: Int, reply: Reply) -> (Choice, Text) {
  texts = model.asked(number).texts
  match reply {
    :pick(slot) => (:option(slot % texts.size), texts[slot % texts.size])
    :type_pink => (:other("Pink"), "Pink")
    :type_gray => (:other("Gray"), "Gray")
  }
}

fn give_answer(people: Cast, edit model: Model, number: Int, reply: Reply) {
  Cast { id, carol, .. } = people
  (choice, text) = choice_for(model, number, reply)
  (seen, before) = (as_shown(carol, id, number), carol.send(Server.board.get(id)).totals)
  (promised, entries) = (cost_of(carol, id, number, choice), copy model.entries)
  is_saved = is_accepted(carol, Server.answers.give(id, seen, choice, ""))
  expect is_saved == model.answer(number, text)
  if not is_saved { return }

  after = carol.send(Server.board.get(id)).totals
  expect (after.safe - before.safe, after.rework - before.rework)
    == (promised.to_safe, promised.to_rework)
  expect hours_put_back(model, entries) == promised.back_to_redo
}

fn change_answer(people: Cast, edit model: Model, number: Int, reply: Reply) {
  Cast { id, carol, .. } = people
  (choice, text) = choice_for(model, number, reply)
  (promised, before) = (cost_of(carol, id, number, choice), copy model.entries)
  is_saved = is_accepted(carol, changing(carol, id, number, choice))
  expect is_saved == model.change(number, text, choice is :other(_))
  if not is_saved { return }

  moved = [ShownStanding.safe, :at_risk, :rework].map(to => model.hours(entry => {
    entry.standing() == to and before.any(was => was.id == entry.id and was.standing() != to)
  }))

  expect moved == [promised.to_safe, promised.to_at_risk, promised.to_rework]
  expect hours_put_back(model, before) == promised.back_to_redo
}

fn hours_put_back(model: Model, before: [Entry]) -> Hours {
  model.hours(entry => {
    is_to_redo = entry.standing() is :rework and not entry.is_redone
    is_to_redo and before.any(was => was.id == entry.id and was.is_redone)
  })
}

// ## Screens

fn by_cause(model: Model) -> ByCause {
  ByCause {
    wrong_guesses: model.hours(entry => model.blame(entry).ends_with("wrong guess")),
    changed_answers: model.hours(entry => model.blame(entry).ends_with("changed answer")),
  }
}

fn check_board(people: Cast, model: Model) {
  board = people.carol.send(Server.board.get(people.id))
  expect board.totals.safe == model.hours(entry => entry.standing() is :safe)
  expect board.totals.at_risk == model.hours(entry => entry.standing() is :at_risk)
  expect board.totals.rework == model.hours(entry => entry.standing() is :rework)
  expect board.by_cause == by_cause(model)

  stakes = model.numbers_that_are(:open).map(number => {
    (number, model.hours(entry => entry.standing() is :at_risk and entry.waiting.has(number)))
  })

  expect board.open.map(it => (it.question.number, it.question.at_stake))
    == stakes.sorted_by(stake => -stake.1.units)
  expect board.open.all(
    it => model.asked(it.question.number).guesses.last() == it.question.guess.option
  )
  expect board.latest.map(decision => decision.number) == model.answered.reversed()

  counts = people.carol.send(Server.board.counts(people.id))
  expect counts.open_questions == stakes.size
  expect counts.to_redo
    == model.entries.count(entry => entry.standing() is :rework and not entry.is_redone)
}

// As Dev sees it.
fn all_work(people: Cast) -> work_log.WorkPage {
  people.dev.send(Server.work_log.search(people.id, Query { page_size: 50 }))
}

fn check_work(people: Cast, model: Model) {
  listed = all_work(people)
  check_entries(model, listed.page.rows, model.listed())
  expect listed.hours == model.hours(_ => true)
  expect listed.deleted_count == model.entries.count(entry => entry.is_deleted)

  to_do = people.dev.send(Server.rework.list(people.id))
  check_entries(model, to_do.entries, model.listed().filter(entry => entry.standing() is :rework))
  expect to_do.by_cause == by_cause(model)
  expect to_do.redone == model.hours(entry => entry.is_redone)
  expect to_do.to_redo == model.hours(entry => entry.standing() is :rework and not entry.is_redone)
}

fn check_entries(model: Model, rows: [ShownWork], entries: [Entry]) {
  expect rows.map(row => row.id) == entries.map(entry => entry.id)
  for i, row in rows {
    entry = entries[i]
    expect (row.author.name, row.details, row.first_hours)
      == (entry.author, entry.details, entry.first_hours)
    expect (row.standing, row.is_redone) == (entry.standing(), entry.is_redone)
    expect (row.blame?.label() else "", row.changes) == (model.blame(entry), entry.changes)
    expect (row.deleted_at is not none) == entry.is_deleted
    expect row.may_correct == (entry.author == "dev" and not entry.is_deleted)
    expect row.may_delete == (row.may_correct and not entry.is_on_record)
    expect row.bases.map(it => (it.guess, it.text, it.verdict.name)) == in_order(entry)
      .map(it => (it, model.asked(it.question).texts[it.option], verdict_on(entry, it)))
    expect row.bases.filter(it => it.added_at is not none).map(it => it.guess.question)
      == entry.added.sorted()
  }
}

fn in_order(entry: Entry) -> List<Guess> { entry.guesses.sorted_by(guess => guess.question) }

fn verdict_on(entry: Entry, guess: Guess) -> Str {
  if entry.wrong.has(guess.question) { return "wrong" }
  if entry.waiting.has(guess.question) { "waiting" } else { "confirmed" }
}

fn check_answers(people: Cast, model: Model) {
  closed = people.carol.send(Server.decisions.list(people.id))
  expect closed.map(it => it.number)
    == model.answered.reversed() + model.numbers_that_are(:withdrawn).reversed()
  expect closed.sum(it => it.lost) == model.hours(entry => entry.standing() is :rework)
  for decision in closed {
    Asked { guesses, answers, texts, .. } = model.asked(decision.number)
    expected: (Outcome, Text, Text) = match answers.last() {
      some(latest) if guesses.last() == answers[0] => (:guessed_right, texts[latest], "carol")
      some(latest) => (:guessed_wrong, texts[latest], "carol")
      none => (:withdrawn, "", "")
    }

    expect (decision.outcome, decision.answer, decision.author) == expected
    expect decision.is_changed == (answers.size > 1)
    expect decision.lost == model.hours(it => model.blame(it).starts_with("Q{decision.number} "))
    expect as_shown(people.dev, people.id, decision.number).value.answers.map(it => it.option)
      == answers
  }
}

// A day's steps all fall within its first minute, which is 14:30 in India.
fn check_sheet(people: Cast, model: Model) {
  expect sheet_lines(people.carol, people.id)[1..] == model.listed().map(entry => {
    WorkDetails { summary, day, hours } = entry.details
    bases = in_order(entry).map(it => {
      is_withdrawn = model.asked(it.question).fate is :withdrawn
      fate = if is_withdrawn { "withdrawn" } else { verdict_on(entry, it) }
      mark = if entry.added.has(it.question) { " (added later)" } else { "" }
      "Q{it.question} {["A", "B", "C", "D", "E"][it.option]} {fate}{mark}"
    })

    redone = if entry.is_redone { "Yes" } else { "" }
    billed: Text = if entry.is_deleted { "0.00" } else { "{hours}" }
    "{day},{entry.author},{summary},{billed},{entry.first_hours},{entry.standing().label},{redone},{bases.join("; ")},{entry.author}@example.com,{model.blame(entry)},2027-03-01 14:30"
  })
}
