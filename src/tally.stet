// Adds up the hours that have been logged. These are pure functions of the work and the answers, so
// no total is saved, and none can go out of date.
import ../share/hours { DayHours, Hours }
import ../share/standing { Answers, Guess, Standing, Verdict, standing, verdict }

// All that the sums need to know about one entry of work.
pub data Effort { hours: DayHours, guesses: List<Guess>, is_redone: Bool = false }

pub data Totals { safe: Hours = 0, at_risk: Hours = 0, rework: Hours = 0 }

pub spec fn hours_that_are(wanted: Standing, efforts: [Effort], answers: Answers) -> Int {
  efforts.sum(it => if standing(it.guesses, answers) == wanted { it.hours.units } else { 0 })
}

pub fn totals(efforts: [Effort], answers: Answers) -> Totals {
  claim result.safe.units == hours_that_are(:safe, efforts, answers)
  claim result.at_risk.units == hours_that_are(:at_risk, efforts, answers)
  claim result.rework.units == hours_that_are(:rework, efforts, answers)

  // No hour is lost or counted twice, however many of its guesses are wrong.
  claim result.safe.units + result.at_risk.units + result.rework.units
    == efforts.sum(effort => effort.hours.units)

  var sums = Totals {}
  for effort in efforts {
    match standing(effort.guesses, answers) {
      :safe => sums.safe += effort.hours
      :at_risk => sums.at_risk += effort.hours
      :rework => sums.rework += effort.hours
    }
  }

  sums
}

// Work that already needs rework isn't at stake, since no answer can save it.
pub fn hours_at_stake(question: Int, efforts: [Effort], answers: Answers) -> Hours {
  claim result.units == efforts.sum(it => {
    is_built_on = any guess in it.guesses { guess.question == question }
    if is_built_on and standing(it.guesses, answers) is :at_risk { it.hours.units } else { 0 }
  })

  var sum: Hours = 0
  for effort in efforts {
    is_built_on = effort.guesses.any(guess => guess.question == question)
    if is_built_on and standing(effort.guesses, answers) is :at_risk { sum += effort.hours }
  }

  sum
}

pub data Stake { question: Int, hours: Hours }

// Puts the question with the most hours at stake first, and settles a tie by age.
pub fn ranked(questions: [Int], efforts: [Effort], answers: Answers) -> List<Stake> {
  claim is_permutation(result, questions.map(question => Stake {
    question,
    hours: hours_at_stake(question, efforts, answers),
  }))

  claim every i in 1..result.size {
    (above, below) = (result[i - 1], result[i])
    above.hours > below.hours or (above.hours == below.hours and above.question <= below.question)
  }

  at_stake = hours_at_stake_by_question(efforts, answers)
  questions
    .map(question => Stake { question, hours: at_stake.get(question) else 0 })
    .sorted_by(stake => (-stake.hours.units, stake.question))
}

// This goes through the work just once, however many questions there are.
fn hours_at_stake_by_question(efforts: [Effort], answers: Answers) -> Map<Int, Hours> {
  claim every question: Int {
    (result.get(question) else 0) == hours_at_stake(question, efforts, answers)
  }

  var sums = Map<Int, Hours>()
  for done, effort in efforts {
    invariant every question: Int {
      (sums.get(question) else 0) == hours_at_stake(question, efforts[..done], answers)
    }

    if standing(effort.guesses, answers) is not :at_risk { continue }
    built_on = Set.of(effort.guesses.map(guess => guess.question))
    spec before = sums
    for number in built_on {
      invariant every question: Int {
        is_added = built_on.has(question) and not _rest.has(question)
        (sums.get(question)?.units else 0)
          == (before.get(question)?.units else 0) + if is_added { effort.hours.units } else { 0 }
      }

      sums.get_or_insert(number, 0) += effort.hours
    }
  }

  sums
}

// The hours that an answer would move into each of the totals. Only a change of answer can send any
// back to being at risk. `back_to_redo` has been redone, and would be on the list to redo again.
// It's rework already, so it moves no total.
pub data Effect {
  to_safe: Hours = 0,
  to_at_risk: Hours = 0,
  to_rework: Hours = 0,
  back_to_redo: Hours = 0,
}

// The answer may be the question's first, or may replace one.
pub fn effect_of_choosing(
  question: Int,
  option: Int,
  efforts: [Effort],
  answers: Answers,
) -> Effect {
  // What the client is told beforehand is just how the project's totals then move.
  claim is_the_change(result, efforts, answers, with_answer(answers, question, option))
  claim answers.has(question)
    or only_settles(result, efforts, answers, with_answer(answers, question, option))
  claim result.to_safe.units == hours_sent_to(:safe, question, option, efforts, answers)
  claim result.to_at_risk.units == hours_sent_to(:at_risk, question, option, efforts, answers)
  claim result.to_rework.units == hours_sent_to(:rework, question, option, efforts, answers)
  claim result.back_to_redo.units == hours_put_back(question, option, efforts, answers)

  after = with_answer(answers, question, option)
  prove every guesses: List<Guess> {
    standing(guesses, after) == standing_if(question, option, guesses, answers)
  }

  var moved = Effect {}
  for done, effort in efforts {
    invariant is_the_change(moved, efforts[..done], answers, after)
    invariant answers.has(question) or only_settles(moved, efforts[..done], answers, after)
    invariant moved.to_safe.units
      == hours_sent_to(:safe, question, option, efforts[..done], answers)
    invariant moved.to_at_risk.units
      == hours_sent_to(:at_risk, question, option, efforts[..done], answers)
    invariant moved.to_rework.units
      == hours_sent_to(:rework, question, option, efforts[..done], answers)
    invariant moved.back_to_redo.units == hours_put_back(question, option, efforts[..done], answers)

    next = standing(effort.guesses, after)
    if effort.is_redone
        and next is :rework
        and takes_tick_off(question, option, effort.guesses, answers) {
      moved.back_to_redo += effort.hours
    }

    if next == standing(effort.guesses, answers) { continue }
    match next {
      :safe => moved.to_safe += effort.hours
      :at_risk => moved.to_at_risk += effort.hours
      :rework => moved.to_rework += effort.hours
    }
  }

  moved
}

fn takes_tick_off(question: Int, option: Int, guesses: [Guess], answers: Answers) -> Bool {
  match answers.get(question) {
    // A first answer unticks the work that it proves wrong.
    none => guesses.any(guess => guess.question == question and guess.option != option)

    // A change unticks all the work on its question.
    some(latest) => latest != option and guesses.any(guess => guess.question == question)
  }
}

// How work would stand if this were the question's answer.
pub spec fn standing_if(
  question: Int,
  option: Int,
  guesses: [Guess],
  answers: Answers,
) -> Standing {
  if any guess in guesses { verdict_if(question, option, guess, answers) is :wrong } {
    return :rework
  }

  if any guess in guesses { verdict_if(question, option, guess, answers) is :waiting } {
    :at_risk
  } else {
    :safe
  }
}

spec fn verdict_if(question: Int, option: Int, guess: Guess, answers: Answers) -> Verdict {
  if guess.question != question { return verdict(guess, answers) }
  if option == guess.option { :confirmed } else { :wrong }
}

// Whether this answer would move work to `wanted` from another standing.
pub spec fn is_sent_to(
  wanted: Standing,
  question: Int,
  option: Int,
  guesses: [Guess],
  answers: Answers,
) -> Bool {
  standing(guesses, answers) != wanted and standing_if(question, option, guesses, answers) == wanted
}

// Whether this answer would leave work with no tick, and in need of rework. A first answer takes
// the tick off if it makes another guess wrong, and a change always does.
pub spec fn is_left_to_redo(
  question: Int,
  option: Int,
  guesses: [Guess],
  answers: Answers,
) -> Bool {
  match answers.get(question) {
    none => any guess in guesses { guess.question == question and guess.option != option }
    some(latest) => latest != option
      and (any guess in guesses { guess.question == question })
      and standing_if(question, option, guesses, answers) is :rework
  }
}

pub spec fn hours_put_back(question: Int, option: Int, efforts: [Effort], answers: Answers) -> Int {
  efforts.sum(it => if it.is_redone and is_left_to_redo(question, option, it.guesses, answers) {
    it.hours.units
  } else {
    0
  })
}

pub spec fn hours_sent_to(
  wanted: Standing,
  question: Int,
  option: Int,
  efforts: [Effort],
  answers: Answers,
) -> Int {
  efforts.sum(it => if is_sent_to(wanted, question, option, it.guesses, answers) {
    it.hours.units
  } else {
    0
  })
}

// Each total gains the hours that are said to go to it, and loses those that go from it to another.
spec fn is_the_change(effect: Effect, efforts: [Effort], before: Answers, after: Answers) -> Bool {
  hours_that_are(:safe, efforts, after)
      == hours_that_are(:safe, efforts, before)
        + effect.to_safe.units
        - hours_leaving(:safe, efforts, before, after)
    and hours_that_are(:at_risk, efforts, after)
      == hours_that_are(:at_risk, efforts, before)
        + effect.to_at_risk.units
        - hours_leaving(:at_risk, efforts, before, after)
    and hours_that_are(:rework, efforts, after)
      == hours_that_are(:rework, efforts, before)
        + effect.to_rework.units
        - hours_leaving(:rework, efforts, before, after)
}

// A first answer takes nothing out of safe or out of rework.
spec fn only_settles(effect: Effect, efforts: [Effort], before: Answers, after: Answers) -> Bool {
  effect.to_at_risk == 0
    and hours_that_are(:safe, efforts, after)
      == hours_that_are(:safe, efforts, before) + effect.to_safe.units
    and hours_that_are(:rework, efforts, after)
      == hours_that_are(:rework, efforts, before) + effect.to_rework.units
}

spec fn hours_leaving(from: Standing, efforts: [Effort], before: Answers, after: Answers) -> Int {
  efforts.sum(it => {
    is_leaving = standing(it.guesses, before) == from and standing(it.guesses, after) != from
    if is_leaving { it.hours.units } else { 0 }
  })
}

fn with_answer(take answers: Answers, question: Int, option: Int) -> Answers {
  claim result.get(question) == some(option)
  claim every other: Int {
    other == question or result.get(other) == (old answers).get(other)
  }

  answers[question] = option
  answers
}
