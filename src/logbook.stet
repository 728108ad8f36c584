// A project's log, read once for a query.
import ../share/standing { Answers, Choice, Guess, Verdict, standing, verdict }
import ./access { Viewer }
import ./records { Question, Work }
import ./state { State }
import ./tally { Effort, Stake, Totals }

pub type Logbook {
  pub readonly questions: Map<Int, Question>,  // by number
  pub readonly work: Map<Text, Work>,          // by id
  pub readonly answers: Answers,
  efforts: List<Effort>,
}
  claim every number: Int { @answers.get(number) == choice_in(@questions, number) }

pub fn Logbook.new(db: State, viewer: Viewer) -> Logbook {
  claim every number: Int {
    result.questions.get(number) == db.saved_question(viewer.project_id, number)
  }

  claim every id: Text { result.work.get(id) == db.saved_work(viewer.project_id, id) }

  (questions, work) = (viewer.questions(db), viewer.all_work(db))
  answers = answers_in(questions)
  efforts = work.map((_, entry) => Effort { hours: entry.details.hours, guesses: entry.guesses })
  Logbook { questions, work, answers, efforts }
}

pub fn answers_in(questions: Map<Int, Question>) -> Answers {
  // A verdict rests on just what the client saved.
  claim every number: Int { result.get(number) == choice_in(questions, number) }

  var answers = Answers()
  for number, question in questions {
    invariant every other: Int {
      answers.get(other) == if _rest.has(other) { none } else { choice_in(questions, other) }
    }

    if question.status is :answered(answer) { answers[number] = answer.choice }
  }

  answers
}

spec fn choice_in(questions: Map<Int, Question>, number: Int) -> Choice? {
  :answered(answer) = (try questions.get(number)).status else return none
  answer.choice
}

pub fn Logbook.totals(self) -> Totals { tally.totals(@efforts, @answers) }

pub fn Logbook.is_rework(self, work: Work) -> Bool { standing(work.guesses, @answers) is :rework }

pub fn Logbook.wrong_guesses(self, work: Work) -> Int {
  work.guesses.count(guess => verdict(guess, @answers) is :wrong)
}

// Work that has been redone has to be redone again if another of its guesses turns out wrong.
pub fn Logbook.is_redone(self, work: Work) -> Bool {
  work.redone_for > 0 and work.redone_for == @wrong_guesses(work)
}

// The open questions, with the most hours at stake first.
pub fn Logbook.ranking(self) -> List<Stake> {
  var numbers = List<Int>()
  for number, question in @questions {
    if question.status is :open { numbers.push(number) }
  }

  tally.ranked(numbers, @efforts, @answers)
}

pub fn Logbook.question(self, number: Int) -> read Question {
  @questions.get(number) else panic("a question is never deleted")
}

// The work that's built on any of this question's options.
pub fn Logbook.efforts_on(self, number: Int) -> List<Effort> {
  @efforts.filter(effort => effort.guesses.any(guess => guess.question == number))
}

// A guess that work is built on, with its question's title, its option's text and the client's
// answer.
pub data Basis { guess: Guess, title: Text, text: Text, answer: Text?, verdict: Verdict }

pub fn Logbook.basis(self, guess: Guess) -> Basis {
  question = @question(guess.question)
  Basis {
    guess,
    title: question.wording.title,
    text: question.wording.options[guess.option],
    answer: question.answer().map(answer => question.text_of(answer.choice)),
    verdict: verdict(guess, @answers),
  }
}
