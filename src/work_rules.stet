// How logged work may change. `State.rules` runs these after every change.
import ../share/standing { Guess }
import ./question_rules { inside }
import ./records { Question, Work }
import ./state { State }

// A teammate may only tick the work off as redone, or take that back.
pub fn authors_keep_their_work(before: State, after: State, user_id: Str) -> Bool {
  after.work.all_changes(before.work, ((project_id, _), old_row, new_row) => {
    (was, work) = (old_row.map(row => inside(row)), new_row.map(row => inside(row)))
    is_own = (was?.author_id else user_id) == user_id and (work?.author_id else user_id) == user_id
    before.is_on_team(project_id, user_id) and (is_own or was?.details == work?.details)
  })
}

pub fn work_stays_on_its_guesses(before: State, after: State) -> Bool {
  after.work.all_changes(before.work, ((project_id, _), old_row, new_row) => {
    row = new_row else return true
    work = inside(row)
    row.owner == project_id and match old_row {
      some(was) => has_same_origin(inside(was), work)
      none => work.guesses.all(guess => was_made(after, project_id, guess))
    }
  })
}

// Otherwise the team could make the cost of a wrong guess vanish.
pub fn judged_work_is_kept(before: State, after: State) -> Bool {
  after.work.all_changes(before.work, ((project_id, _), old_row, new_row) => {
    if new_row is not none { return true }
    work = inside(old_row else return true)
    not work.guesses.any(guess => {
      question_of(before, project_id, guess) is some(question) and question.was_answered_since(work)
    })
  })
}

// Work on a withdrawn question would stay at risk for ever.
pub fn withdrawn_questions_have_no_work(before: State, after: State) -> Bool {
  after.questions.all_changes(before.questions, ((project_id, number), _, new_row) => {
    inside(new_row else return true).status is not :withdrawn
      or not has_work_on(after, project_id, number)
  })
}

fn has_work_on(db: State, project_id: Str, number: Int) -> Bool {
  claim result == (any id: Text { db.saved_work(project_id, id)?.is_built_on(number) == true })

  for row in db.work.all().under(project_id) {
    invariant every id: Text {
      _rest.rows_left().has((project_id, id))
        or db.saved_work(project_id, id)?.is_built_on(number) != true
    }

    if inside(row.value()).is_built_on(number) {
      prove db.saved_work(project_id, row.key().1)?.is_built_on(number) == true
      return true
    }
  }

  false
}

fn has_same_origin(was: Work, work: Work) -> Bool {
  work == Work { ..was, details: work.details, redone_for: work.redone_for }
}

pub fn was_made(db: State, project_id: Str, guess: Guess) -> Bool {
  question_of(db, project_id, guess) is some(question)
    and question.status is not :withdrawn
    and question.was_guessed(guess.option)
}

fn question_of(db: State, project_id: Str, guess: Guess) -> Question? {
  inside(try db.questions.get((project_id, guess.question)))
}
