// How logged work may change. `State.rules` runs these after every change.
import time
import ../share/hours { Hours }
import ../share/standing { Guess }
import ./chronology { was_answered_since }
import ./records { Addition, Answer, Question, Work }
import ./state { State, inside }

// Otherwise hours could be moved to another guess unseen, by logging them afresh.
pub fn work_is_never_erased(before: State, after: State) -> Bool {
  after.work.all_changes(before.work, (_, _, new_row) => new_row is not none)
}

// An entry is deleted just as it stood, and is then fixed.
pub fn deletions_are_final(before: State, after: State, now: Moment) -> Bool {
  after.work.all_changes(before.work, (_, old_row, new_row) => {
    work = inside(new_row else return true)
    was = inside(old_row else return work.deleted_at is none)
    was.deleted_at is none and (work.deleted_at is none or work == Work { ..was, deleted_at: now })
  })
}

// A teammate may only tick the work off as redone, or take that back.
pub fn authors_keep_their_work(before: State, after: State, user_id: Str) -> Bool {
  after.work.all_changes(before.work, ((project_id, _), old_row, new_row) => {
    (was, work) = (old_row.map(row => inside(row)), new_row.map(row => inside(row)))
    is_own = (was?.author_id else user_id) == user_id and (work?.author_id else user_id) == user_id
    is_only_ticked = was?.details == work?.details
      and was?.deleted_at == work?.deleted_at
      and was?.guesses == work?.guesses
    before.is_on_team(project_id, user_id) and (is_own or is_only_ticked)
  })
}

// New work is built on guesses that were really made or answers that were really given. After that
// it may gain one more at a time, and its origin is fixed.
pub fn work_keeps_its_origin_and_only_gains_real_guesses(
  before: State,
  after: State,
  now: Moment,
) -> Bool {
  after.work.all_changes(before.work, ((project_id, _), old_row, new_row) => {
    row = new_row else return true
    work = inside(row)
    row.owner == project_id and match old_row {
      some(was) => has_same_origin(inside(was), work)
        or gains_a_guess(after, project_id, inside(was), work, now)
      none => work.guesses.all(guess => was_made(after, project_id, guess))
    }
  })
}

// An entry's origin is its author, its first hours, when it was logged and the guesses that it has.
fn has_same_origin(was: Work, work: Work) -> Bool {
  work == Work {
    ..was,
    details: work.details,
    redone_for: work.redone_for,
    redone_after: work.redone_after,
    deleted_at: work.deleted_at,
  }
}

// One guess that was really made is added after the others, with its time. The hours stay the same,
// as does everything else but the count of changes that a tick came after.
fn gains_a_guess(db: State, project_id: Str, was: Work, work: Work, now: Moment) -> Bool {
  guess = work.guesses.last() else return false
  was_made(db, project_id, guess)
    and work == Work {
      ..was,
      guesses: was.guesses + [guess],
      additions: was.additions + [Addition { question: guess.question, at: now }],
      redone_after: work.redone_after,
    }
}

// The client has been told that this work is safe, and only they can undo that.
pub fn additions_keep_work_safe(before: State, after: State) -> Bool {
  after.work.all_changes(before.work, ((project_id, _), old_row, new_row) => {
    (was, work) = (inside(old_row else return true), inside(new_row else return true))
    work.guesses == was.guesses
      or not is_safe(before, project_id, was.guesses)
      or is_safe(before, project_id, work.guesses)
  })
}

pub fn is_safe(db: State, project_id: Str, guesses: [Guess]) -> Bool {
  guesses.all(guess => question_of(db, project_id, guess)?.latest_option() == guess.option)
}

// Work on two of a question's options would need rework whichever the client chose.
pub fn work_has_one_guess_per_question(before: State, after: State) -> Bool {
  after.work.all_new_values(
    before.work,
    row => inside(row).guesses,
    guesses => are_on_different_questions(guesses),
  )
}

pub fn are_on_different_questions(guesses: [Guess]) -> Bool {
  // The rules and the code both call this, so only this claim would notice a mistake in it.
  claim result == guesses.all_distinct(guess => guess.question)

  Set.of(guesses.map(guess => guess.question)).size == guesses.size
}

// A tick for more would also cover a guess that only turns out wrong later.
pub fn ticks_cover_only_wrong_guesses(before: State, after: State) -> Bool {
  after.work.all_changes(before.work, ((project_id, _), old_row, new_row) => {
    work = inside(new_row else return true)
    was = old_row.map(row => inside(row))
    (work.redone_for == was?.redone_for and work.redone_after == was?.redone_after)
      or 0 <= work.redone_for <= wrong_guesses(after, project_id, work.guesses)
  })
}

// A tick counts only until the next change of answer. One that said it came after more changes than
// there have been would come back with a later change.
pub fn ticks_are_stamped(before: State, after: State) -> Bool {
  after.work.all_changes(before.work, ((project_id, _), old_row, new_row) => {
    work = inside(new_row else return true)
    was = inside(old_row else return work.redone_for == 0)
    (work.redone_for == was.redone_for and work.redone_after == was.redone_after)
      or work.redone_after == changes_under(after, project_id, work.guesses)
  })
}

// Otherwise a tick from a stale screen could put work that has been redone back on the list.
pub fn ticks_never_shrink(before: State, after: State) -> Bool {
  after.work.all_changes(before.work, (_, old_row, new_row) => {
    (was, work) = (inside(old_row else return true), inside(new_row else return true))
    work.redone_for == 0
      or work.redone_for >= was.redone_for
      or work.redone_after != was.redone_after
  })
}

// Both are part of its origin, so they then stay as they are.
pub fn new_work_is_stamped(before: State, after: State, now: Moment) -> Bool {
  after.work.all_changes(before.work, (_, old_row, new_row) => {
    if old_row is not none { return true }
    work = inside(new_row else return true)
    work.logged_at == now and work.first_hours == work.details.hours and work.additions.is_empty()
  })
}

// An earlier release may have saved more for a day. That can stay or shrink, but not grow.
pub fn days_are_not_overfilled(before: State, after: State) -> Bool {
  after.work.all_changes(before.work, ((project_id, _), old_row, new_row) => {
    work = inside(new_row else return true)
    (author_id, day) = (work.author_id, work.details.day)
    had = old_row.map(row => inside(row).hours_for(author_id, day)) else 0
    work.hours_for(author_id, day) <= had or hours_on(after, project_id, author_id, day) <= 24
  })
}

fn hours_on(db: State, project_id: Str, author_id: Str, day: time.Date) -> Hours {
  claim result.units == db.saved_hours(project_id, author_id, day)

  db.work.all().under(project_id).values().sum(row => inside(row).hours_for(author_id, day))
}

// Work that claimed to follow a turn that hasn't come could be deleted after that turn's answer.
pub fn new_work_follows_a_real_turn(before: State, after: State) -> Bool {
  after.work.all_changes(before.work, ((project_id, _), old_row, new_row) => {
    if old_row is not none { return true }
    turn = inside(new_row else return true).logged_after else return false
    turn == 0 or has_reached(before, project_id, turn)
  })
}

fn has_reached(db: State, project_id: Str, turn: Int) -> Bool {
  claim result == (any number: Int {
    db.saved_question(project_id, number)?.answer()?.turn == turn
  })

  for row in db.questions.all().under(project_id) {
    if inside(row.value()).answer()?.turn == turn {
      prove db.saved_question(project_id, row.key().1)?.answer()?.turn == turn
      return true
    }
  }

  false
}

// An answer has the time of its change, unless the clock has been set back since work was logged on
// its question. It then has that work's time, so `judged_work_is_kept` still sees which came first.
pub fn answers_follow_their_work(before: State, after: State, now: Moment) -> Bool {
  after.questions.all_changes(before.questions, ((project_id, number), _, new_row) => {
    :answered(Answer { at, .. }) = inside(new_row else return true).status else return true
    if any_work(after, project_id, work => work.is_built_on(number) and work.logged_at > at) {
      return false
    }

    at == now
      or (at > now
        and any_work(after, project_id, work => work.is_built_on(number) and work.logged_at == at))
  })
}

// Otherwise the team could make the cost of a wrong guess vanish, or change what the client was
// told that their answer would do.
pub fn judged_work_is_kept(before: State, after: State) -> Bool {
  after.work.all_changes(before.work, ((project_id, _), old_row, new_row) => {
    work = inside(old_row else return true)
    if new_row is some(row)
        and inside(row).deleted_at is none
        and inside(row).details.hours == work.details.hours {
      return true
    }

    not work.guesses.any(guess => {
      question_of(before, project_id, guess) is some(question)
        and was_answered_since(question, work)
    })
  })
}

// Work on a withdrawn question would stay at risk for ever.
pub fn withdrawn_questions_have_no_work(before: State, after: State) -> Bool {
  after.questions.all_changes(before.questions, ((project_id, number), _, new_row) => {
    inside(new_row else return true).status is not :withdrawn
      or not any_work(
        after,
        project_id,
        work => work.is_built_on(number) and work.deleted_at is none,
      )
  })
}

fn any_work(db: State, project_id: Str, is_wanted: pure fn(Work) -> Bool) -> Bool {
  claim result == (any id: Text {
    db.saved_work(project_id, id) is some(work) and is_wanted(work)
  })

  for row in db.work.all().under(project_id) {
    if is_wanted(inside(row.value())) {
      prove db.saved_work(project_id, row.key().1) is some(work) and is_wanted(work)
      return true
    }
  }

  false
}

pub fn was_made(db: State, project_id: Str, guess: Guess) -> Bool {
  question_of(db, project_id, guess) is some(question)
    and question.status is not :withdrawn
    and question.was_guessed_or_chosen(guess.option)
}

pub fn wrong_guesses(db: State, project_id: Str, guesses: [Guess]) -> Int {
  guesses.count(guess => was_wrong(db, project_id, guess))
}

pub fn was_wrong(db: State, project_id: Str, guess: Guess) -> Bool {
  question_of(db, project_id, guess) is some(question)
    and question.latest_option() is some(option)
    and option != guess.option
}

pub fn changes_under(db: State, project_id: Str, guesses: [Guess]) -> Int {
  guesses.sum(guess => Int(question_of(db, project_id, guess)?.earlier_answers.size else 0))
}

fn question_of(db: State, project_id: Str, guess: Guess) -> Question? {
  inside(try db.questions.get((project_id, guess.question)))
}
