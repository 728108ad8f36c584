// The sums in tally.stet are proved, but not the code that feeds them and shows their results. So
// this plays generated days against the real server, and compares it with a plain model that keeps
// a running standing for each entry.
import server/scenarios { kill, start }
import ../share/hours { DayHours, Hours }
import ./answers { as_shown }
import ./invitations { Cast, cast }
import ./main { play }
import ./questions { ask_about, guessing }
import ./work { details_of }
import ./board

const question_count = 3

type Number = Int where 1 <= it <= question_count
type Option = Int where 0 <= it <= 2

type Step =
  | log(DayHours, Number, Number)
  | guess(Number, Option)
  | answer(Number, Option?)  // With none, it's in the client's own words.
  | restart

data Entry { hours: Hours, waiting: List<Guess>, is_lost: Bool = false }

data Model {
  guesses: Map<Int, Int> = Map.of([1, 2, 3], number => (number, 0)),
  answers: Map<Int, Int?> = Map(),
  entries: List<Entry> = [],
}

// Crosses each answered question off the entries that were waiting on it.
fn Model.settle(edit self) {
  for number, answer in @answers {
    for edit entry in @entries {
      guess = copy (entry.waiting.first_where(it => it.question == number) else continue)
      if answer != guess.option { entry.is_lost = true }
      entry.waiting.retain(it => it.question != number)
    }
  }
}

fn Model.hours(self, counts: fn(Entry) -> Bool) -> Hours {
  @entries.filter(entry => counts(entry)).sum(entry => entry.hours)
}

fn take_step(people: Cast, edit model: Model, step: Step) {
  Cast { id, dev, .. } = people
  match step {
    :log(hours, first, second) => {
      numbers: List<Int> = if first == second { [first] } else { [first, second] }
      guesses =
        numbers.map(question => Guess { question, option: model.guesses.get(question) else never })
      _ = dev.send(Server.work.log(id, details_of(hours), guesses))
      model.entries.push(Entry { hours, waiting: guesses })
    }
    :guess(number, option) => {
      is_allowed = not model.answers.has(number) and model.guesses.get(number) != option
      expect (dev.post_call(guessing(dev, id, number, option)).status() == 200) == is_allowed
      if is_allowed { model.guesses[number] = option }
    }
    :answer(number, option) => give_answer(people, edit model, number, option)
    :restart => {
      kill()
      start([])
    }
  }

  model.settle()
}

fn give_answer(people: Cast, edit model: Model, number: Int, option: Option?) {
  Cast { id, carol, .. } = people
  (seen, before) = (as_shown(carol, id, number), carol.send(Server.board.get(id)).totals)
  reply = carol.post_call(
    Server.answers.give(id, seen, if option is some(it) { :option(it) } else { :other("Pink") }, "")
  )
  expect (reply.status() == 200) == not model.answers.has(number)
  if model.answers.has(number) { return }
  model.answers[number] = option.map(it => Int(it))

  promised = if option is some(it) {
    seen.value.options[it].effect
  } else {
    seen.value.effect_of_own_words
  }

  after = carol.send(Server.board.get(id)).totals
  expect (after.safe - before.safe, after.rework - before.rework)
    == (promised.to_safe, promised.to_rework)
}

fn check_board(people: Cast, model: Model) {
  board = people.carol.send(Server.board.get(people.id))
  expect board.totals.rework == model.hours(entry => entry.is_lost)
  expect board.totals.safe == model.hours(entry => not entry.is_lost and entry.waiting.is_empty())
  expect board.totals.at_risk
    == model.hours(entry => not entry.is_lost and not entry.waiting.is_empty())

  stakes = [1, 2, 3].filter(number => not model.answers.has(number)).map(number => {
    (
      number,
      model.hours(entry => not entry.is_lost and entry.waiting.any(it => it.question == number)),
    )
  })

  expect board.open.map(it => (it.question.number, it.question.at_stake))
    == stakes.sorted_by(stake => -stake.1.units)
}

test "the board matches a plain model, whatever happens in whatever order" (steps: [Step; 12])
    with scenarios {
  set_time_limit(2m)
  play(() => {
    people = cast()
    for number in 1..=question_count { _ = ask_about(people.dev, people.id, "Question {number}?") }
    var model = Model {}
    for step in steps {
      take_step(people, edit model, step)
      check_board(people, model)
    }
  })
}
