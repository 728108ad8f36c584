// A project's log, read once for a query. logbook_specs.stet defines what its claims say.
part logbook_specs

import ../share/blame { Blame, Cause }
import ../share/hours { Hours }
import ../share/standing { Answers, Guess, Standing, Verdict, standing, verdict }
import ./access { Viewer }
import ./records { Question, Work }
import ./state { State }
import ./tally { Effect, Effort, Stake, Totals }

pub type Logbook {
  pub readonly questions: Map<Int, Question>,  // by number
  pub readonly work: Map<Text, Work>,          // by id, including what's been deleted
  pub readonly answers: Answers,
  efforts: List<Effort>,
}
  claim every number: Int { @answers.get(number) == choice_in(@questions, number) }
  claim identical(
    @efforts,
    @work.values()
      .filter(work => work.deleted_at is none)
      .map(work => effort_of(work, @questions, @answers)),
  )

pub fn Logbook.new(db: State, viewer: Viewer) -> Logbook {
  claim result.is_log_of(db, viewer.project_id)

  (questions, work) = (viewer.questions(db), viewer.all_work(db))
  answers = answers_in(questions)
  efforts = work.values().filter(entry => not entry.is_deleted()).map(entry => Effort {
    hours: entry.details.hours,
    guesses: entry.guesses,
    is_redone: entry.is_redone(questions, answers),
  })

  Logbook { questions, work, answers, efforts }
}

spec fn effort_of(work: Work, questions: Map<Int, Question>, answers: Answers) -> Effort {
  Effort {
    hours: work.details.hours,
    guesses: work.guesses,
    is_redone: work.is_redone(questions, answers),
  }
}

pub fn answers_in(questions: Map<Int, Question>) -> Answers {
  // A verdict rests on just what the client saved.
  claim every number: Int { result.get(number) == choice_in(questions, number) }

  var answers = Answers()
  for number, question in questions {
    invariant every other: Int {
      answers.get(other) == if _rest.has(other) { none } else { choice_in(questions, other) }
    }

    if question.latest_option() is some(option) { answers[number] = option }
  }

  answers
}

spec fn choice_in(questions: Map<Int, Question>, number: Int) -> Int? {
  opaque

  (try questions.get(number)).latest_option()
}

pub fn Logbook.totals(self) -> Totals {
  claim @has_totals(result)

  prove @efforts.sum(effort => effort.hours.units) == @hours(_ => true)
  prove every wanted: Standing {
    tally.hours_that_are(wanted, @efforts, @answers) == @hours_that_are(wanted)
  }

  tally.totals(@efforts, @answers)
}

pub fn Logbook.is_rework(self, work: Work) -> Bool {
  not work.is_deleted() and standing(work.guesses, @answers) is :rework
}

// Rework belongs to the question where its guess has been wrong for longest. Other work has none.
pub fn Logbook.blame(self, work: Work) -> Blame? {
  claim (result is not none)
    == (work.deleted_at is none and standing(work.guesses, @answers) is :rework)
  claim if result is some(blame) {
    any guess in work.guesses { @is_to_blame(guess, blame) }
  }

  if work.is_deleted() { return none }
  wrong = work.guesses.filter(guess => verdict(guess, @answers) is :wrong)
  guess = try wrong.min_by(it => @wrong_since(it))
  was_given = @question(guess.question).chosen().has(guess.option)
  Blame { question: guess.question, cause: if was_given { :changed_answer } else { :wrong_guess } }
}

// The time and the number only settle the order of answers that have no turn.
fn Logbook.wrong_since(self, guess: Guess) -> (Int, Moment, Int) {
  answer = @question(guess.question).wrong_since(guess.option) else panic("the guess is wrong")
  (answer.turn, answer.at, guess.question)
}

pub data ByCause { wrong_guesses: Hours = 0, changed_answers: Hours = 0 }

pub fn Logbook.rework_by_cause(self) -> ByCause {
  claim @has_causes(result)

  var sums = ByCause {}
  for _, work in @work {
    match @blame(work)?.cause {
      some(:wrong_guess) => sums.wrong_guesses += work.details.hours
      some(:changed_answer) => sums.changed_answers += work.details.hours
      none => {}
    }
  }

  sums
}

// By number. A question that has none is left out.
pub fn Logbook.rework_by_question(self) -> Map<Int, Hours> {
  claim every number: Int {
    (result.get(number)?.units else 0) == @hours(work => @blame(work)?.question == number)
  }

  var sums = Map<Int, Hours>()
  for _, work in @work {
    if @blame(work) is some(blame) { sums.get_or_insert(blame.question, 0) += work.details.hours }
  }

  sums
}

// The open questions, with the most hours at stake first.
pub fn Logbook.ranking(self) -> List<Stake> {
  claim @has_ranking(result)

  open = @questions.keys().filter(number => @questions.get(number)?.status is some(:open))
  stakes = tally.ranked(open, @efforts, @answers)
  prove is_permutation(stakes.map(stake => stake.question), open)
  prove every stake in stakes {
    stake.hours == tally.hours_at_stake(stake.question, @efforts, @answers)
  }

  prove every number: Int {
    tally.hours_at_stake(number, @efforts, @answers).units == @hours_at_stake(number)
  }

  stakes
}

pub fn Logbook.question(self, number: Int) -> read Question {
  @questions.get(number) else panic("a question is never deleted")
}

// The work that's built on any of this question's options.
pub fn Logbook.efforts_on(self, number: Int) -> List<Effort> {
  // Leaving out the other work saves time, and changes none of this question's figures.
  claim tally.hours_at_stake(number, result, @answers).units == @hours_at_stake(number)
  claim every option: Int {
    guess = Guess { question: number, option }
    result.filter(effort => effort.guesses.has(guess)).sum(effort => effort.hours.units)
      == @hours(work => work.guesses.has(guess))
  } by {
    only_its_own_work_is_built(self, Guess { question: number, option })
  }

  claim every option: Int {
    every wanted: Standing {
      tally.hours_sent_to(wanted, number, option, result, @answers)
        == @hours_sent_to(wanted, number, option)
    }
  } by {
    only_its_own_work_moves(self, wanted, number, option)
  }

  claim every option: Int {
    tally.hours_put_back(number, option, result, @answers) == @hours_put_back(number, option)
  } by {
    only_its_own_work_goes_back(self, number, option)
  }

  @efforts.filter(effort => effort.guesses.any(guess => guess.question == number))
}

pub fn Logbook.effect_of_choosing(self, number: Int, option: Int) -> Effect {
  claim @has_effect(number, option, result)

  tally.effect_of_choosing(number, option, @efforts_on(number), @answers)
}

// A guess that work is built on, with its question's title, its option's text and the client's
// latest answer. Only deleted work can be on a question that's withdrawn. `added_at` is for a guess
// that was added to its entry later.
pub data Basis {
  guess: Guess,
  title: Text,
  text: Text,
  answer: Text?,
  verdict: Verdict,
  is_withdrawn: Bool,
  added_at: Moment?,
}

pub fn Logbook.basis(self, guess: Guess, added_at: Moment? = none) -> Basis {
  question = @question(guess.question)
  Basis {
    guess,
    title: question.wording.title,
    text: question.text_of(guess.option),
    answer: @answers.get(guess.question).map(option => question.text_of(option)),
    verdict: verdict(guess, @answers),
    is_withdrawn: question.status is :withdrawn,
    added_at,
  }
}
