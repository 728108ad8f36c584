// The client's answer to a question, and their changes to it.
import calls { Seen }
import server/backend { Tx, User }
import server/private_rows { Private }
import ../share/standing { Choice }
import ../share/wording { Remark }
import ./access
import ./change_mail
import ./chronology { next_turn, time_of_answer }
import ./likeness
import ./logbook { Logbook }
import ./records { Answer, Question }
import ./shown_questions { ShownQuestion }
import ./state { State }
import ./tally { Effect }

// It's refused if the guess or the hours aren't those that the client saw.
export mutation give(
  user: User,
  edit db: State,
  edit tx: Tx,
  project_id: Text,
  seen: Seen<ShownQuestion>,
  choice: Choice,
  note: Remark,
) {
  viewer = access.viewer(db, user, project_id, :answer)
  number = seen.value.number
  was = viewer.open_question(db, number)
  book = Logbook(db, viewer)
  check_as_seen(db, book, seen)
  check_choice(was, choice)
  (at, turn) = (time_of_answer(number, book.work, tx.now), next_turn(book.questions))
  question = Question {
    ..was,
    status: :answered(Answer { choice, note, author_id: user.id, at, turn }),
  }

  spec answered = question
  db.questions.put((project_id, number), Private(project_id, question))

  // Without this step, the rules' proofs run out of room.
  prove identical(db.saved_question(project_id, number), some(answered))
}

// What the client saw before a change. The count also tells an answer that was changed back.
pub data ChangePreview { number: Int, answer_count: Int, effect: Effect }

export mutation change(
  user: User,
  edit db: State,
  edit tx: Tx,
  project_id: Text,
  seen: Seen<ChangePreview>,
  choice: Choice,
  reason: Remark,
) {
  viewer = access.viewer(db, user, project_id, :answer)
  number = seen.value.number
  was = viewer.answered_question(db, number)
  book = Logbook(db, viewer)
  check_preview(book, seen, choice)
  check_choice(was, choice)
  check_reason(reason)
  (at, turn) = (time_of_answer(number, book.work, tx.now), next_turn(book.questions))
  question = Question {
    ..was,
    status: :answered(Answer { choice, note: reason, author_id: user.id, at, turn }),
    earlier_answers: was.answers(),
  }

  spec answered = question
  db.questions.put((project_id, number), Private(project_id, question))

  // Without this step, the rules' proofs run out of room.
  prove identical(db.saved_question(project_id, number), some(answered))
  change_mail.add(
    edit tx,
    viewer.people(db),
    project_id,
    number,
    question.earlier_answers.size,
    seen.value.effect,
  )
}

// The hours that the client saw are what the saved work comes to, for the option that's then saved.
// Nothing runs this. With claims of its own, `change` would be closed to the rules' proofs.
pub fn change_costs_what_was_shown(
  user: User,
  edit db: State,
  edit tx: Tx,
  project_id: Text,
  seen: Seen<ChangePreview>,
  choice: Choice,
  reason: Remark,
) -> ProofOnly<Bool> {
  claim if succeeds {
    any log: Logbook {
      log.is_log_of(old db, project_id) and is_true_of(seen.value, log, choice)
    }
  }

  claim if succeeds {
    (old db).saved_question(project_id, seen.value.number) is some(before)
      and db.saved_question(project_id, seen.value.number)?.latest_option()
        == before.option_for(choice)
  }

  change(user, edit db, edit tx, project_id, seen, choice, reason)
  proof_only(true)
}

fn check_as_seen(db: State, book: Logbook, seen: Seen<ShownQuestion>) {
  claim if succeeds { book.questions.has(seen.value.number) }

  seen.check_unchanged(
    ShownQuestion(db, book, seen.value.number),
    message: "The team has changed its guess or its hours since you looked. Look again, and then answer.",
  )
}

fn check_preview(book: Logbook, seen: Seen<ChangePreview>, choice: Choice) {
  claim if succeeds { is_true_of(seen.value, book, choice) }

  number = seen.value.number
  question = book.question(number)
  effect = book.effect_of_choosing(number, question.option_for(choice))
  seen.check_unchanged(
    ChangePreview { number, answer_count: question.answer_count(), effect },
    message: "The answer or its hours have changed since you looked. Look again, and then decide.",
  )
}

spec fn is_true_of(preview: ChangePreview, book: Logbook, choice: Choice) -> Bool {
  opaque

  book.questions.get(preview.number) is some(question)
    and preview.answer_count == question.answer_count()
    and book.has_effect(preview.number, question.option_for(choice), preview.effect)
}

fn check_reason(reason: Remark) {
  claim succeeds == not likeness.is_blank(reason)

  if likeness.is_blank(reason) { fail calls.invalid("Give a reason.", field: "reason") }
}

// Typing out an option as an answer of one's own would send the work that's built on it to rework.
fn check_choice(question: Question, choice: Choice) {
  claim succeeds == fits(choice, question)

  options = question.options()
  option = match choice {
    :option(option) => option
    :other(text) => {
      alike = options.find_where(it => likeness.repeats(text, it)) else return

      // Options may differ only in their capitals, so name the very one if it's there.
      options.find_where(it => likeness.as_shown(it) == likeness.as_shown(text)) else alike
    }
  }

  if not (0 <= option < options.size) { fail calls.invalid("Choose one of the possible answers.") }
  if question.latest_option() == option { fail calls.invalid("That's already the answer.") }
  if choice is :other(_) {
    fail calls.invalid("That's answer {wording.letter(option)}. Choose it from the list instead.")
  }
}

spec fn fits(choice: Choice, question: Question) -> Bool {
  opaque

  match choice {
    :option(option) => 0 <= option < question.options().size and question.latest_option() != option
    :other(text) => question.options().all(option => not likeness.repeats(text, option))
  }
}
