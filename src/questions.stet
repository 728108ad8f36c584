// What the team does with a question.
import calls { Seen }
import server/backend { Tx, User }
import server/private_rows { Private }
import ../share/wording { Remark, Wording }
import ./access
import ./likeness
import ./morning_mail
import ./records { Pick, Question }
import ./shown_questions { ShownGuess }
import ./state { State }

// Returns the question's number. `guess` is the position of the option that the team proceeds on.
export mutation ask(
  user: User,
  edit db: State,
  edit tx: Tx,
  project_id: Text,
  wording: Wording,
  guess: Int,
  reason: Remark,
) -> Int {
  viewer = access.viewer(db, user, project_id, :build)
  if Set.of(wording.options.map(option => likeness.as_shown(option))).size < wording.options.size {
    fail calls.invalid("Two of the possible answers are the same.")
  }

  check_option(wording, guess)
  pick = Pick { option: guess, reason, author_id: user.id, at: tx.now }
  question = Question { wording, asker_id: user.id, asked_at: tx.now, guess: pick }
  number = db.questions.count_under(project_id) + 1
  db.questions.insert((project_id, number), Private(project_id, question))
  morning_mail.schedule(edit db, viewer, tx.now)
  number
}

// Work that has been logged stays on the guess that it was built on.
export mutation change_guess(
  user: User,
  edit db: State,
  edit tx: Tx,
  project_id: Text,
  number: Int,
  seen: Seen<ShownGuess>,
  guess: Int,
  reason: Remark,
) {
  was = access.viewer(db, user, project_id, :build).open_question(db, number)
  seen.check_unchanged(
    ShownGuess(db, was, was.guess),
    message: "Someone has just changed this guess. Look again.",
  )
  check_option(was.wording, guess)
  if guess == was.guess.option { fail calls.invalid("That's already the guess.") }
  question = Question {
    ..was,
    guess: Pick { option: guess, reason, author_id: user.id, at: tx.now },
    earlier_guesses: was.guesses(),
  }

  db.questions.put((project_id, number), Private(project_id, question))
}

export mutation withdraw(user: User, edit db: State, project_id: Text, number: Int) {
  viewer = access.viewer(db, user, project_id, :build)
  var question = viewer.open_question(db, number)
  if viewer.all_work(db).any((_, work) => work.is_built_on(number) and not work.is_deleted()) {
    fail calls.invalid("Work has been logged on Q{number}, so it needs an answer.")
  }

  question.status = :withdrawn
  db.questions.put((project_id, number), Private(project_id, question))
}

fn check_option(wording: Wording, option: Int) {
  if not (0 <= option < wording.options.size) {
    fail calls.invalid("Choose one of the possible answers.")
  }
}
