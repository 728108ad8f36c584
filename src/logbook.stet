// A project's log, read once for a query, and its questions as the screens show them.
import ../share/hours { Hours }
import ../share/standing { Answers, Guess, Verdict, verdict }
import ./access { Viewer }
import ./account
import ./records { Pick, Question, Work }
import ./state { State }
import ./tally { Effort, Stake, Totals }

pub type Logbook {
  pub readonly questions: Map<Int, Question>,  // by number
  pub readonly work: Map<Text, Work>,          // by id
  pub readonly answers: Answers,
  efforts: List<Effort>,
}

pub fn Logbook.new(db: State, viewer: Viewer) -> Logbook {
  (questions, work) = (viewer.questions(db), viewer.all_work(db))
  answers = answers_in(questions)
  efforts = work.map((_, entry) => Effort { hours: entry.details.hours, guesses: entry.guesses })
  Logbook { questions, work, answers, efforts }
}

pub fn answers_in(questions: Map<Int, Question>) -> Answers {
  var answers = Answers()
  for number, question in questions {
    if question.status is :answered(answer) { answers[number] = answer.choice }
  }

  answers
}

pub fn Logbook.totals(self) -> Totals { tally.totals(@efforts, @answers) }

// The open questions, with the most hours at stake first.
pub fn Logbook.ranking(self) -> List<Stake> {
  var numbers = List<Int>()
  for number, question in @questions {
    if question.status is :open { numbers.push(number) }
  }

  tally.ranked(numbers, @efforts, @answers)
}

pub data ShownGuess { option: Int, text: Text, reason: Text, author: Text, at: Moment }
pub data ShownOption { key position: Int, text: Text }

pub data ShownQuestion {
  key number: Int,
  title: Text,
  context: Text,
  asker: Text,
  asked_at: Moment,
  options: List<ShownOption>,
  guess: ShownGuess,
  at_stake: Hours,
}

pub fn Logbook.question(self, number: Int) -> read Question {
  @questions.get(number) else panic("a question is never deleted")
}

pub fn Logbook.show(self, db: State, number: Int) -> ShownQuestion {
  question = @question(number)
  options = question.wording.options
  ShownQuestion {
    number,
    title: question.wording.title,
    context: question.wording.context,
    asker: account.name_of(db, question.asker_id),
    asked_at: question.asked_at,
    options: List.filled_by(options.size, position => ShownOption {
      position,
      text: options[position],
    }),
    guess: show_guess(db, question, question.guess),
    at_stake: tally.hours_at_stake(number, @efforts, @answers),
  }
}

pub fn show_guess(db: State, question: Question, pick: Pick) -> ShownGuess {
  ShownGuess {
    option: pick.option,
    text: question.wording.options[pick.option],
    reason: pick.reason,
    author: account.name_of(db, pick.author_id),
    at: pick.at,
  }
}

// A guess that work is built on, with its question's title and its option's text.
pub data Basis { guess: Guess, title: Text, text: Text, verdict: Verdict }

pub fn Logbook.basis(self, guess: Guess) -> Basis {
  wording = @question(guess.question).wording
  Basis {
    guess,
    title: wording.title,
    text: wording.options[guess.option],
    verdict: verdict(guess, @answers),
  }
}
