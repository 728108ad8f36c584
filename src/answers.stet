// The client's answer to a question, and their changes to it.
import calls { Seen }
import server/backend { Tx, User }
import server/private_rows { Private }
import ../share/standing { Choice }
import ../share/wording { Remark }
import ./access
import ./change_mail
import ./likeness
import ./logbook { Logbook }
import ./records { Answer, Question, Work }
import ./shown_questions { ShownQuestion }
import ./state { State }
import ./tally { Effect }

// It's refused if the guess or the hours aren't those that the client saw.
export mutation give(
  user: User,
  edit db: State,
  edit tx: Tx,
  project_id: Text,
  seen: Seen<ShownQuestion>,
  choice: Choice,
  note: Remark,
) {
  viewer = access.viewer(db, user, project_id, :answer)
  number = seen.value.number
  var question = viewer.open_question(db, number)
  book = Logbook(db, viewer)
  check_as_seen(db, book, seen)
  check_choice(question, choice)
  at = time_of_answer(number, book.work, tx.now)
  turn = next_turn(book.questions)
  question.status = :answered(Answer { choice, note, author_id: user.id, at, turn })
  db.questions.put((project_id, number), Private(project_id, question))
}

// What the client saw before a change. The count also tells an answer that was changed back.
pub data ChangePreview { number: Int, answer_count: Int, effect: Effect }

export mutation change(
  user: User,
  edit db: State,
  edit tx: Tx,
  project_id: Text,
  seen: Seen<ChangePreview>,
  choice: Choice,
  reason: Remark,
) {
  viewer = access.viewer(db, user, project_id, :answer)
  number = seen.value.number
  was = viewer.answered_question(db, number)
  book = Logbook(db, viewer)
  effect = book.effect_of_choosing(number, was.option_for(choice))
  seen.check_unchanged(
    ChangePreview { number, answer_count: was.answer_count(), effect },
    message: "The answer or its hours have changed since you looked. Look again, and then decide.",
  )
  check_choice(was, choice)
  if likeness.is_blank(reason) { fail calls.invalid("Give a reason.", field: "reason") }
  at = time_of_answer(number, book.work, tx.now)
  turn = next_turn(book.questions)
  question = Question {
    ..was,
    status: :answered(Answer { choice, note: reason, author_id: user.id, at, turn }),
    earlier_answers: was.answers(),
  }

  db.questions.put((project_id, number), Private(project_id, question))
  change_mail.add(db, edit tx, viewer, number, question.earlier_answers.size, effect)
}

fn check_as_seen(db: State, book: Logbook, seen: Seen<ShownQuestion>) {
  claim if succeeds { book.questions.has(seen.value.number) }

  seen.check_unchanged(
    ShownQuestion(db, book, seen.value.number),
    message: "The team has changed its guess or its hours since you looked. Look again, and then answer.",
  )
}

// This is `now`, unless the clock has been set back. An answer that seemed to come before the work
// that was waiting on it would leave that work free to be deleted.
fn time_of_answer(number: Int, all_work: Map<Text, Work>, now: Moment) -> Moment {
  claim result >= now
  claim every id: Text {
    if all_work.get(id) is some(work) and work.is_built_on(number) { work.logged_at <= result }
  }

  claim result == now or any id: Text {
    all_work.get(id) is some(work) and work.is_built_on(number) and work.logged_at == result
  }

  var latest = now
  for _, work in all_work {
    if work.is_built_on(number) and work.logged_at > latest { latest = work.logged_at }
  }

  latest
}

fn next_turn(questions: Map<Int, Question>) -> Int {
  claim result > 0
  claim every number: Int {
    if questions.get(number)?.status is some(:answered(answer)) { answer.turn < result }
  }

  var latest = 0
  for _, question in questions {
    if question.status is :answered(answer) { latest = max(latest, answer.turn) }
  }

  latest + 1
}

// Typing out an option as an answer of one's own would send the work that's built on it to rework.
fn check_choice(question: Question, choice: Choice) {
  claim succeeds == match choice {
    :option(option) => 0 <= option < question.options().size and question.chosen().last() != option
    :other(text) => question.options().all(option => not likeness.repeats(text, option))
  }

  options = question.options()
  option = match choice {
    :option(option) => option
    :other(text) => {
      alike = options.find_where(it => likeness.repeats(text, it)) else return

      // Options may differ only in their capitals, so name the very one if it's there.
      options.find_where(it => likeness.as_shown(it) == likeness.as_shown(text)) else alike
    }
  }

  if not (0 <= option < options.size) { fail calls.invalid("Choose one of the possible answers.") }
  if question.chosen().last() == option { fail calls.invalid("That's already the answer.") }
  if choice is :other(_) {
    fail calls.invalid("That's answer {wording.letter(option)}. Choose it from the list instead.")
  }
}
