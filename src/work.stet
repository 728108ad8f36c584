// Logging hours of work against the guesses that it's built on.
import calls { Edit, Seen }
import time
import server/backend { Tx, User }
import server/private_rows { Private }
import ../share/hours { Hours }
import ../share/standing { Guess, Standing, standing }
import ../share/work_details { WorkDetails }
import ./access { Viewer }
import ./chronology { is_on_record, latest_turn }
import ./local_time
import ./logbook { Logbook, Basis }
import ./records { Addition, Work }
import ./rework
import ./state { State }
import ./work_rules { are_on_different_questions, is_safe, was_made }

const max_days_back = 90

// `is_current` marks the guess that the team is proceeding on while it waits for an answer, and
// `was_given` each answer that the client has given, now or earlier.
pub data Candidate { basis: Basis, is_current: Bool, was_given: Bool }

// Every guess and answer that work can be logged against, with the newest question first, and
// each one's latest answer before its others.
export query candidates(user: User, db: State, project_id: Text) -> List<Candidate> {
  book = Logbook(db, access.viewer(db, user, project_id, :build))
  var found = List<Candidate>()
  for number, question in book.questions {
    if question.status is :withdrawn { continue }
    chosen = question.chosen()
    for option in 0..question.options().size {
      if not question.was_guessed_or_chosen(option) { continue }
      is_current = question.status is :open and option == question.guess.option
      basis = book.basis(Guess { question: number, option })
      found.push(Candidate { basis, is_current, was_given: chosen.has(option) })
    }
  }

  found.sorted_by(it => (-it.basis.guess.question, it.basis.verdict is not :confirmed))
}

// Returns how the work stands, which an answer may already have decided.
export mutation log(
  user: User,
  edit db: State,
  edit tx: Tx,
  project_id: Text,
  details: WorkDetails,
  guesses: List<Guess>,
) -> Standing {
  viewer = access.viewer(db, user, project_id, :build)
  check_day(db, viewer, details, tx.now)
  check_guesses(db, viewer, guesses)
  questions = viewer.questions(db)
  work = Work {
    details,
    guesses,
    author_id: user.id,
    logged_at: tx.now,
    first_hours: details.hours,
    logged_after: latest_turn(questions),
  }

  db.work.insert((project_id, tx.new_id()), Private(project_id, work))
  check_not_overfilled(db, viewer, details.day, details.hours)
  prove every guess in guesses { was_made(db, project_id, guess) }
  standing(guesses, logbook.answers_in(questions))
}

export mutation correct(
  user: User,
  edit db: State,
  edit tx: Tx,
  project_id: Text,
  id: Text,
  change: Edit<WorkDetails>,
) -> WorkDetails {
  viewer = access.viewer(db, user, project_id, :build)
  was = viewer.own_work(db, id)
  details = change.over(was.details)
  if details.day != was.details.day { check_day(db, viewer, details, tx.now) }
  if details.hours != was.details.hours and is_on_record(was, viewer.questions_under(db, was)) {
    fail calls.invalid(
      "The client has answered since this was logged, so its hours stay on the record."
    )
  }

  db.work.put((project_id, id), Private(project_id, Work { ..was, details }))
  check_not_overfilled(db, viewer, details.day, details.hours - was.hours_for(user.id, details.day))
  details
}

// The guess then counts as though it had been on the entry when that was logged. Returns how the
// work stands.
export mutation add_guess(
  user: User,
  edit db: State,
  edit tx: Tx,
  project_id: Text,
  id: Text,
  guess: Guess,
) -> Standing {
  viewer = access.viewer(db, user, project_id, :build)
  was = viewer.own_work(db, id)
  if was.is_built_on(guess.question) {
    fail calls.invalid("That entry is already built on Q{guess.question}.")
  }

  var work = Work {
    ..was,
    guesses: was.guesses + [guess],
    additions: was.additions + [Addition { question: guess.question, at: tx.now }],
  }

  check_guesses(db, viewer, work.guesses)
  book = Logbook(db, viewer)
  check_stays_safe(db, project_id, book, was.guesses, work.guesses)
  work.set_tick(rework.carried_over(db, project_id, book, was, work))
  spec added = work
  db.work.put((project_id, id), Private(project_id, work))

  // Without this step, the rules' proofs run out of room.
  prove identical(db.saved_work(project_id, id), some(added))

  // Saving work changes no answer, so a redone tick that fitted before still does.
  prove work.tick() == was.tick() or rework.fits(work.tick(), db, project_id, work.guesses)
  standing(work.guesses, book.answers)
}

// The entry stays on show, so that hours can't be moved to another guess unseen.
export mutation delete(
  user: User,
  edit db: State,
  edit tx: Tx,
  project_id: Text,
  id: Text,
  seen: Seen<WorkDetails>,
) {
  viewer = access.viewer(db, user, project_id, :build)
  work = viewer.own_work(db, id)
  seen.check_unchanged(work.details)
  if is_on_record(work, viewer.questions_under(db, work)) {
    fail calls.invalid("The client has answered since this was logged, so it stays on the record.")
  }

  db.work.put((project_id, id), Private(project_id, Work { ..work, deleted_at: tx.now }))
}

fn check_day(db: State, viewer: Viewer, details: WorkDetails, now: Moment) {
  today = local_time.today(viewer.settings(db).team_place, now)
  if details.day > today {
    fail calls.invalid("That day hasn't begun yet.", field: "day")
  }

  if today.day_number() - details.day.day_number() > max_days_back {
    fail calls.invalid("That day is more than {max_days_back} days ago.", field: "day")
  }
}

// `db` already has the `added` hours. If this fails, they aren't saved.
fn check_not_overfilled(db: State, viewer: Viewer, day: time.Date, added: Hours) {
  claim succeeds == (added <= 0 or db.saved_hours(viewer.project_id, viewer.user_id, day) <= 2400)

  if added <= 0 { return }
  total = viewer.hours_on(db, day)
  if total > 24 {
    fail calls.invalid(
      "You already have {hours.text(total - added)} for that day on this project, and a day can't go over 24 h."
    )
  }
}

// Only a change of answer takes work out of safe (rule 2 in NOTES.md).
fn check_stays_safe(db: State, project_id: Str, book: Logbook, before: [Guess], after: [Guess]) {
  proved require book.is_log_of(db, project_id)
  claim succeeds == (not is_safe(db, project_id, before) or is_safe(db, project_id, after))

  if standing(before, book.answers) is :safe and standing(after, book.answers) is not :safe {
    fail calls.invalid(
      "That work is already safe, and only a change of answer can undo that. You can add only one of the client's latest answers."
    )
  }
}

fn check_guesses(db: State, viewer: Viewer, guesses: [Guess]) {
  claim if succeeds { are_on_different_questions(guesses) }
  claim if succeeds {
    every guess in guesses { was_made(db, viewer.project_id, guess) }
  }

  if guesses.is_empty() {
    fail calls.invalid("Tick at least one guess or answer that this work is built on.")
  }

  if not are_on_different_questions(guesses) {
    fail calls.invalid(
      "Tick only one guess or answer for each question. Log the rest as another entry."
    )
  }

  for guess in guesses {
    question = viewer.question(db, guess.question)
    if question.status is :withdrawn { fail calls.invalid("Q{guess.question} has been withdrawn.") }
    if not question.was_guessed_or_chosen(guess.option) {
      fail calls.invalid(
        "The team never proceeded on that answer to Q{guess.question}, and the client never gave it."
      )
    }
  }
}
