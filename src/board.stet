// The queries behind a project's first screen, and behind each question's.
import server/backend { User }
import ./access
import ./comments { ShownComment }
import ./decisions { Decision }
import ./logbook { ByCause, Logbook }
import ./shown_questions { ShownGuess, ShownQuestion }
import ./state { State }
import ./tally { Stake, Totals }
import ./work_log { ShownWork }

pub data OpenQuestion { question: ShownQuestion, last_comment: ShownComment? }

pub data Board {
  totals: Totals,
  by_cause: ByCause,
  open: List<OpenQuestion>,
  latest: List<Decision>,
}

spec fn Board.agrees_with(self, book: Logbook) -> Bool {
  stakes = @open.map(it => Stake { question: it.question.number, hours: it.question.at_stake })
  book.has_totals(@totals)
    and book.has_causes(@by_cause)
    and book.has_ranking(stakes)
    and (every it in @open { it.question.agrees_with(book) })
}

const max_latest = 5

export query get(user: User, db: State, project_id: Text) -> Board {
  claim if succeeds {
    any log: Logbook { log.is_log_of(db, project_id) and result.agrees_with(log) }
  }

  viewer = access.viewer(db, user, project_id, :see)
  book = Logbook(db, viewer)
  answered = decisions.latest_first(db, book).filter(decision => decision.outcome is not :withdrawn)
  Board {
    totals: book.totals(),
    by_cause: book.rework_by_cause(),
    open: book.ranking().map(stake => OpenQuestion {
      question: ShownQuestion(db, book, stake.question),
      last_comment: comments.on_question(db, viewer, stake.question).last(),
    }),
    latest: answered[..min(answered.size, max_latest)],
  }
}

// What's waiting for someone, which is shown beside the links to each screen.
pub data Counts { open_questions: Int, to_redo: Int }

export query counts(user: User, db: State, project_id: Text) -> Counts {
  book = Logbook(db, access.viewer(db, user, project_id, :see))
  Counts {
    open_questions: book.questions.count((_, question) => question.status is :open),
    to_redo: book.work.count(
      (_, work) => book.is_rework(work) and not work.is_redone(book.questions, book.answers)
    ),
  }
}

// `guesses` has every guess that has been made, oldest first.
pub data Story {
  question: ShownQuestion,
  guesses: List<ShownGuess>,
  work: List<ShownWork>,
  comments: List<ShownComment>,
}

export query story(user: User, db: State, project_id: Text, number: Int) -> Story {
  claim if succeeds { result.question.number == number }
  claim if succeeds {
    any log: Logbook {
      log.is_log_of(db, project_id) and result.question.agrees_with(log)
    }
  }

  viewer = access.viewer(db, user, project_id, :see)
  question = viewer.question(db, number)
  book = Logbook(db, viewer)
  Story {
    question: ShownQuestion(db, book, number),
    guesses: question.guesses().map(pick => ShownGuess(db, question, pick)),
    work: work_log.entries(db, viewer, book, work => work.is_built_on(number)),
    comments: comments.on_question(db, viewer, number),
  }
}
