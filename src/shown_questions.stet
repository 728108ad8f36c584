// Questions as the screens show them, with people's names and the hours that rest on them.
import ../share/hours { Hours }
import ../share/standing { Guess, Verdict }
import ./account
import ./authors { Author }
import ./logbook { Logbook }
import ./records { Pick, Question }
import ./state { State }
import ./tally { Effect }

pub data ShownGuess { option: Int, text: Text, reason: Text, author: Author, at: Moment }

// `built` is all the hours that were built on this option. `effect` is what choosing it would do.
pub data ShownOption { key position: Int, text: Text, built: Hours, effect: Effect }

// `verdict` is on the team's last guess. Anyone can take any name, so only `address` shows who
// really answered.
pub data ShownAnswer {
  option: Int,
  text: Text,
  note: Text,
  author: Text,
  address: Text,
  at: Moment,
  verdict: Verdict,
}

// `answers` has the oldest first.
pub data ShownQuestion {
  key number: Int,
  title: Text,
  context: Text,
  asker: Author,
  asked_at: Moment,
  options: List<ShownOption>,
  guess: ShownGuess,
  at_stake: Hours,
  effect_of_own_words: Effect,
  is_open: Bool,
  answers: List<ShownAnswer>,
}

// Each of its figures is what the whole of the project's work comes to.
pub spec fn ShownQuestion.agrees_with(self, book: Logbook) -> Bool {
  @has_wording_from(book)
    and @at_stake.units == book.hours_at_stake(@number)
    and book.has_effect(@number, @options.size, @effect_of_own_words)
    and (every position, option in @options {
      guess = Guess { question: @number, option: position }
      option.position == position
        and option.built.units == book.hours(work => work.guesses.has(guess))
        and book.has_effect(@number, position, option.effect)
    })
}

// The client picks an option by its text, and the answer is saved by its position.
spec fn ShownQuestion.has_wording_from(self, book: Logbook) -> Bool {
  saved = book.questions.get(@number) else return false
  @title == saved.wording.title
    and @guess.option == saved.guess.option
    and @options.size == saved.options().size
    and (every position, option in @options { option.text == saved.options()[position] })
}

pub fn ShownQuestion.new(db: State, book: Logbook, number: Int) -> ShownQuestion {
  claim result.number == number and result.agrees_with(book)

  question = book.question(number)
  efforts = book.efforts_on(number)
  texts = question.options()
  options = List.filled_by(texts.size, position => {
    guess = Guess { question: number, option: position }
    ShownOption {
      position,
      text: texts[position],
      built: efforts.filter(effort => effort.guesses.has(guess)).sum(effort => Hours(effort.hours)),
      effect: tally.effect_of_choosing(number, position, efforts, book.answers),
    }
  })

  ShownQuestion {
    number,
    title: question.wording.title,
    context: question.wording.context,
    asker: Author(db, question.asker_id),
    asked_at: question.asked_at,
    options,
    guess: ShownGuess(db, question, question.guess),
    at_stake: tally.hours_at_stake(number, efforts, book.answers),
    effect_of_own_words: tally.effect_of_choosing(number, texts.size, efforts, book.answers),
    is_open: question.status is :open,
    answers: shown_answers(db, question),
  }
}

pub fn ShownGuess.new(db: State, question: Question, pick: Pick) -> ShownGuess {
  ShownGuess {
    option: pick.option,
    text: question.wording.options[pick.option],
    reason: pick.reason,
    author: Author(db, pick.author_id),
    at: pick.at,
  }
}

// The oldest comes first.
pub fn shown_answers(db: State, question: Question) -> List<ShownAnswer> {
  (answers, chosen, texts) = (question.answers(), question.chosen(), question.options())
  List.filled_by(answers.size, i => ShownAnswer {
    option: chosen[i],
    text: texts[chosen[i]],
    note: answers[i].note,
    author: account.name_of(db, answers[i].author_id),
    address: db.address_of(answers[i].author_id),
    at: answers[i].at,
    verdict: if chosen[i] == question.guess.option { :confirmed } else { :wrong },
  })
}
