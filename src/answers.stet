// The client's answer to a question.
import calls { Seen }
import server/backend { Tx, User }
import server/private_rows { Private }
import ../share/standing { Choice }
import ../share/wording { Remark, Wording }
import ./access
import ./likeness
import ./logbook { Logbook }
import ./questions
import ./records { Answer, Work }
import ./shown_questions { ShownQuestion }
import ./state { State }

// An answer is final, so it's refused if the guess or the hours aren't those that the client saw.
export mutation give(
  user: User,
  edit db: State,
  edit tx: Tx,
  project_id: Text,
  seen: Seen<ShownQuestion>,
  choice: Choice,
  note: Remark,
) {
  viewer = access.viewer(db, user, project_id, :answer)
  number = seen.value.number
  var question = viewer.open_question(db, number)
  book = Logbook(db, viewer)
  check_as_seen(db, book, seen)
  check_choice(question.wording, choice)
  at = time_of_answer(number, book.work, tx.now)
  question.status = :answered(Answer { choice, note, author_id: user.id, at })
  db.questions.put((project_id, number), Private(project_id, question))
}

fn check_as_seen(db: State, book: Logbook, seen: Seen<ShownQuestion>) {
  claim if succeeds { book.questions.has(seen.value.number) }

  seen.check_unchanged(
    ShownQuestion(db, book, seen.value.number),
    message: "The team has changed its guess or its hours since you looked. Look again, and then answer.",
  )
}

// This is `now`, unless the clock has been set back. An answer that seemed to come before the work
// that was waiting on it would leave that work free to be deleted.
fn time_of_answer(number: Int, all_work: Map<Text, Work>, now: Moment) -> Moment {
  claim result >= now
  claim every id: Text {
    if all_work.get(id) is some(work) and work.is_built_on(number) { work.logged_at <= result }
  }

  claim result == now or any id: Text {
    all_work.get(id) is some(work) and work.is_built_on(number) and work.logged_at == result
  }

  var latest = now
  for _, work in all_work {
    if work.is_built_on(number) and work.logged_at > latest { latest = work.logged_at }
  }

  latest
}

// Typing out an option as an answer of one's own would send the work that's built on it to rework.
fn check_choice(asked: Wording, choice: Choice) {
  claim succeeds == match choice {
    :option(option) => 0 <= option < asked.options.size
    :other(text) => asked.options.all(option => not likeness.repeats(text, option))
  }

  match choice {
    :option(option) => questions.check_option(asked, option)
    :other(text) => {
      alike = asked.options.find_where(it => likeness.repeats(text, it)) else return

      // Options may differ only in their capitals, so name the very one if it's there.
      same = asked.options.find_where(it => likeness.as_shown(it) == likeness.as_shown(text))
      fail calls.invalid(
        "That's answer {wording.letter(same else alike)}. Choose it from the list instead."
      )
    }
  }
}
