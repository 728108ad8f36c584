// How questions and their comments may change. `State.rules` runs these after every change.
import ./likeness
import ./records { Question }
import ./state { State, inside }

// All that can happen to an answered question is one more answer. So the other rules take it that
// if a changed question is answered, its latest answer is new.
pub fn answers_are_only_added(before: State, after: State) -> Bool {
  after.questions.all_changes(before.questions, (_, old_row, new_row) => {
    question = inside(new_row else return false)
    was = inside(old_row else return question.earlier_answers.is_empty())
    match was.status {
      :open => question.earlier_answers == was.earlier_answers
      :answered(latest) => question.status is :answered(_)
        and question.earlier_answers == was.earlier_answers + [latest]
        and has_same_guesses(was, question)
      :withdrawn => false
    }
  })
}

pub fn questions_are_not_rewritten(before: State, after: State) -> Bool {
  after.questions.all_changes(before.questions, ((project_id, _), old_row, new_row) => {
    row = new_row else return false
    row.owner == project_id and (old_row is not some(was) or goes_on_from(inside(was), inside(row)))
  })
}

fn goes_on_from(was: Question, question: Question) -> Bool {
  (question.wording, question.asker_id, question.asked_at)
      == (was.wording, was.asker_id, was.asked_at)
    and (has_same_guesses(was, question)
      or question.earlier_guesses == was.earlier_guesses + [was.guess])
}

fn has_same_guesses(was: Question, question: Question) -> Bool {
  question.guess == was.guess and question.earlier_guesses == was.earlier_guesses
}

pub fn clients_answer(before: State, after: State, user_id: Str) -> Bool {
  after.questions.all_changes(before.questions, ((project_id, _), _, new_row) => {
    row = new_row else return true
    :answered(answer) = inside(row).status else return true
    answer.author_id == user_id and before.part_of(project_id, user_id) == :client
  })
}

// An answer that only repeats an option would send the work that's built on it to rework.
pub fn answers_fit_their_questions(before: State, after: State) -> Bool {
  after.questions.all_changes(before.questions, (_, old_row, new_row) => {
    :answered(answer) = inside(new_row else return true).status else return true
    was = inside(old_row else return false)
    match answer.choice {
      :option(option) => 0 <= option < was.options().size and was.latest_option() != option
      :other(text) => was.options().all(option => not likeness.repeats(text, option))
    }
  })
}

pub fn changes_have_reasons(before: State, after: State) -> Bool {
  after.questions.all_changes(before.questions, (_, old_row, new_row) => {
    if inside(old_row else return true).status is not :answered(_) { return true }
    inside(new_row else return true).status is :answered(answer)
      and not likeness.is_blank(answer.note)
  })
}

// Whose rework an entry is goes by these turns.
pub fn answers_take_turns(before: State, after: State) -> Bool {
  after.questions.all_changes(before.questions, ((project_id, number), _, new_row) => {
    :answered(answer) = inside(new_row else return true).status else return true
    answer.turn > 0 and follows_other_questions(before, project_id, number, answer.turn)
  })
}

pub fn changes_take_turns(before: State, after: State) -> Bool {
  after.questions.all_changes(before.questions, (_, old_row, new_row) => {
    :answered(was) = inside(old_row else return true).status else return true
    inside(new_row else return true).status is :answered(answer) and answer.turn > was.turn
  })
}

fn follows_other_questions(db: State, project_id: Str, number: Int, turn: Int) -> Bool {
  claim result == (every other: Int {
    if other != number and db.saved_question(project_id, other)?.status is some(:answered(answer)) {
      answer.turn < turn
    }
  })

  for row in db.questions.all().under(project_id) {
    other = row.key().1
    if other != number and inside(row.value()).status is :answered(answer) and answer.turn >= turn {
      prove db.saved_question(project_id, other)?.status is some(:answered(saved))
        and saved.turn >= turn
      return false
    }
  }

  true
}

// Every change but an answer is the team's, and is made in the name of whoever makes it.
pub fn team_asks_guesses_and_withdraws(before: State, after: State, user_id: Str) -> Bool {
  after.questions.all_changes(before.questions, ((project_id, _), old_row, new_row) => {
    question = inside(new_row else return true)
    is_own_guess = before.is_on_team(project_id, user_id) and question.guess.author_id == user_id
    was = inside(old_row else return is_own_guess and question.asker_id == user_id)
    if not has_same_guesses(was, question) { return is_own_guess }
    question.status is :answered(_) or before.is_on_team(project_id, user_id)
  })
}

// A new question has no history, or work could be built on a guess that nobody made.
pub fn guesses_are_stamped(before: State, after: State, now: Moment) -> Bool {
  after.questions.all_changes(before.questions, (_, old_row, new_row) => {
    question = inside(new_row else return true)
    match old_row {
      some(was) => has_same_guesses(inside(was), question) or question.guess.at == now
      none => question.earlier_guesses.is_empty()
        and question.asked_at == now
        and question.guess.at == now
    }
  })
}

pub fn comments_are_signed(before: State, after: State, user_id: Str) -> Bool {
  after.comments.all_changes(before.comments, ((project_id, _, _), old_row, new_row) => {
    row = new_row else return false
    old_row is none
      and row.owner == project_id
      and inside(row).author_id == user_id
      and before.part_of(project_id, user_id) is not none
  })
}
