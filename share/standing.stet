// Whether work is safe, still at risk or in need of rework.
import ./wording { Line }

// One of a question's possible answers, taken as true. Questions are numbered from 1 within their
// project, and options from 0 within their question.
pub data Guess { question: Int, option: Int }

// What the client chose: one of the options, or words of their own, which then become the next one.
pub type Choice = option(Int) | other(Line)

// The latest answer to each question that has one, as an option, by number.
pub type Answers = Map<Int, Int>

pub type Verdict = waiting | confirmed | wrong

pub type Standing = safe | at_risk | rework

pub fn verdict(guess: Guess, answers: Answers) -> Verdict {
  claim (result is :waiting) == not answers.has(guess.question)
  claim (result is :confirmed) == (answers.get(guess.question) == some(guess.option))

  match answers.get(guess.question) {
    none => :waiting
    some(chosen) if chosen == guess.option => :confirmed
    some(_) => :wrong
  }
}

pub fn standing(guesses: [Guess], answers: Answers) -> Standing {
  // Work is safe only when all its guesses are confirmed, and needs rework as soon as one is wrong.
  claim (result is :safe) == (every guess in guesses { verdict(guess, answers) is :confirmed })
  claim (result is :rework) == (any guess in guesses { verdict(guess, answers) is :wrong })

  if guesses.any(guess => verdict(guess, answers) is :wrong) { return :rework }
  if guesses.any(guess => verdict(guess, answers) is :waiting) { :at_risk } else { :safe }
}

// Unless an answer is changed, nobody is told that work is safe, or is sent to redo it, only to
// hear otherwise after a later answer.
pub proof fn later_answers_undo_nothing(guesses: [Guess], earlier: Answers, later: Answers) {
  require every question, option in earlier { later.get(question) == some(option) }
  claim standing(guesses, earlier) is :at_risk
    or standing(guesses, later) == standing(guesses, earlier)
}
