// The work that was built on a wrong guess or a changed answer, as a list for the team to get
// through.
import calls
import server/backend { User }
import server/private_rows { Private }
import ../share/hours { Hours }
import ../share/standing { Guess, verdict }
import ./access { Viewer }
import ./logbook { ByCause, Logbook }
import ./records { Work }
import ./state { State }
import ./work_log { ShownWork, total_hours }
import ./work_rules { changes_under, was_wrong, wrong_guesses }

pub data Rework { entries: List<ShownWork>, to_redo: Hours, redone: Hours, by_cause: ByCause }

export query list(user: User, db: State, project_id: Text) -> Rework {
  // Work that has been redone still counts, so the list adds up to the board's rework.
  claim if succeeds {
    any log: Logbook {
      log.is_log_of(db, project_id)
        and result.to_redo.units + result.redone.units == log.hours_that_are(:rework)
        and log.has_causes(result.by_cause)
    }
  }

  viewer = access.viewer(db, user, project_id, :see)
  book = Logbook(db, viewer)
  entries = work_log.entries(db, viewer, book, work => book.is_rework(work))
  to_redo = total_hours(entries.filter(entry => not entry.is_redone))
  redone = total_hours(entries.filter(entry => entry.is_redone))
  prove to_redo.units + redone.units == entries.sum(entry => entry.counted_hours.units)
  prove to_redo.units + redone.units == book.hours_that_are(:rework)
  Rework { entries, to_redo, redone, by_cause: book.rework_by_cause() }
}

// Anyone on the team may redo anyone's work. `redone_for` is how many wrong guesses they were shown
// for it, so a tick doesn't cover one that they hadn't seen. 0 takes the tick away.
// `redone_after` is how many changes of answer their screen had shown for it.
export mutation set_redone(
  user: User,
  edit db: State,
  id: Text,
  project_id: Text,
  redone_for: Int,
  redone_after: Int,
) {
  viewer = access.viewer(db, user, project_id, :build)
  work = viewer.work(db, id)
  check_tick(db, viewer, work, redone_for, redone_after)

  // A teammate has already ticked it off for more wrong guesses than this screen showed.
  if redone_after == work.redone_after and 0 < redone_for < work.redone_for { return }
  spec guesses = work.guesses
  db.work.put((project_id, id), Private(project_id, Work { ..work, redone_for, redone_after }))
  prove redone_after == changes_under(db, project_id, guesses)
  prove redone_for <= wrong_guesses(db, project_id, guesses)
}

fn check_tick(db: State, viewer: Viewer, work: Work, redone_for: Int, redone_after: Int) {
  claim if succeeds {
    redone_after == changes_under(db, viewer.project_id, work.guesses)
  }

  claim if succeeds {
    0 <= redone_for <= wrong_guesses(db, viewer.project_id, work.guesses)
  }

  book = Logbook(db, viewer)
  prove every guess: Guess {
    was_wrong(db, viewer.project_id, guess) == (verdict(guess, book.answers) is :wrong)
  }

  if redone_after != book.changes_under(work) {
    fail calls.invalid(
      "The client has changed an answer since you looked, or a guess has been added. Look again."
    )
  }

  if not (0 <= redone_for <= book.wrong_guesses(work)) {
    fail calls.invalid("That work doesn't need rework.")
  }
}
