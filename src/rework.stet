// The work that was built on a wrong guess or a changed answer, as a list for the team to get
// through.
import calls
import server/backend { User }
import server/private_rows { Private }
import ../share/hours { Hours }
import ../share/standing { Guess, verdict }
import ./access { Viewer }
import ./logbook { ByCause, Logbook }
import ./records { RedoneTick, Work }
import ./state { State }
import ./work_log { ShownWork, total_hours }
import ./work_rules

pub data Rework { entries: List<ShownWork>, to_redo: Hours, redone: Hours, by_cause: ByCause }

export query list(user: User, db: State, project_id: Text) -> Rework {
  // Work that has been redone still counts, so the list adds up to the board's rework.
  claim if succeeds {
    any log: Logbook {
      log.is_log_of(db, project_id)
        and result.to_redo.units + result.redone.units == log.hours_that_are(:rework)
        and log.has_causes(result.by_cause)
    }
  }

  viewer = access.viewer(db, user, project_id, :see)
  book = Logbook(db, viewer)
  entries = work_log.entries(db, viewer, book, work => book.is_rework(work))
  to_redo = total_hours(entries.filter(entry => not entry.is_redone))
  redone = total_hours(entries.filter(entry => entry.is_redone))
  prove to_redo.units + redone.units == entries.sum(entry => entry.counted_hours.units)
  prove to_redo.units + redone.units == book.hours_that_are(:rework)
  Rework { entries, to_redo, redone, by_cause: book.rework_by_cause() }
}

// ## Ticking off

// Anyone on the team may redo anyone's work. The last two arguments are a RedoneTick, with the
// counts that their screen showed, so that it doesn't cover anything that they hadn't seen. One for
// no wrong guesses takes the tick away.
export mutation set_redone(
  user: User,
  edit db: State,
  id: Text,
  project_id: Text,
  redone_for: Int,
  redone_after: Int,
) {
  viewer = access.viewer(db, user, project_id, :build)
  var work = viewer.work(db, id)
  (saved, tick) = (work.tick(), RedoneTick { wrong_guesses: redone_for, changes: redone_after })
  check_tick(db, viewer, work, tick)

  // A teammate has already ticked it off for more wrong guesses than this screen showed.
  if tick.changes == saved.changes and 0 < tick.wrong_guesses < saved.wrong_guesses { return }
  work.set_tick(tick)
  spec guesses = work.guesses
  db.work.put((project_id, id), Private(project_id, work))
  prove fits(tick, db, project_id, guesses)
}

fn check_tick(db: State, viewer: Viewer, work: Work, tick: RedoneTick) {
  claim if succeeds { fits(tick, db, viewer.project_id, work.guesses) }

  book = Logbook(db, viewer)
  proof agrees_with_the_rules(book, db, viewer.project_id)
  full = work.full_tick(book.questions, book.answers)
  if tick.changes != full.changes {
    fail calls.invalid(
      "The client has changed an answer since you looked, or a guess has been added. Look again."
    )
  }

  if not (0 <= tick.wrong_guesses <= full.wrong_guesses) {
    fail calls.invalid("That work doesn't need rework.")
  }
}

// The tick for `work`, which is `was` with one more guess. Redone work stays so unless that guess
// is wrong, so its tick has to count the earlier changes of the new question too.
pub fn carried_over(
  db: State,
  project_id: Str,
  book: Logbook,
  was: Work,
  work: Work,
) -> RedoneTick {
  proved require book.is_log_of(db, project_id)
  claim result.wrong_guesses == was.tick().wrong_guesses
  claim result == was.tick() or fits(result, db, project_id, work.guesses)

  proof agrees_with_the_rules(book, db, project_id)
  if not was.is_redone(book.questions, book.answers) { return was.tick() }
  full = work.full_tick(book.questions, book.answers)
  if full.wrong_guesses == was.tick().wrong_guesses { full } else { was.tick() }
}

// What the rules ask of a new tick, by their own counts.
pub spec fn fits(tick: RedoneTick, db: State, project_id: Str, guesses: [Guess]) -> Bool {
  0 <= tick.wrong_guesses <= work_rules.wrong_guesses(db, project_id, guesses)
    and tick.changes == work_rules.changes_under(db, project_id, guesses)
}

// The code finds a guess wrong just when the rules do.
proof fn agrees_with_the_rules(book: Logbook, db: State, project_id: Str) {
  require book.is_log_of(db, project_id)
  claim every guess: Guess {
    work_rules.was_wrong(db, project_id, guess) == (verdict(guess, book.answers) is :wrong)
  }
}
