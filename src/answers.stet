// The client's answer to a question.
import calls { Seen }
import unicode
import server/backend { Tx, User }
import server/private_rows { Private }
import ../share/standing { Choice }
import ../share/wording { Remark, Wording }
import ./access
import ./logbook { Logbook }
import ./questions
import ./records { Answer }
import ./shown_questions { ShownQuestion }
import ./state { State }

// An answer is final, so it's refused if the guess or the hours aren't those that the client saw.
export mutation give(
  user: User,
  edit db: State,
  edit tx: Tx,
  project_id: Text,
  seen: Seen<ShownQuestion>,
  choice: Choice,
  note: Remark,
) {
  viewer = access.viewer(db, user, project_id, :answer)
  number = seen.value.number
  var question = viewer.open_question(db, number)
  seen.check_unchanged(
    ShownQuestion(db, Logbook(db, viewer), number),
    message: "The team has changed its guess or its hours since you looked. Look again, and then answer.",
  )
  check_choice(question.wording, choice)
  question.status = :answered(Answer { choice, note, author_id: user.id, at: tx.now })
  db.questions.put((project_id, number), Private(project_id, question))
}

// Typing out an option as an answer of one's own would send the work that's built on it to rework.
fn check_choice(asked: Wording, choice: Choice) {
  match choice {
    :option(option) => questions.check_option(asked, option)
    :other(text) => {
      if asked.options.find_where(it => unicode.trim(it) == unicode.trim(text)) is some(option) {
        fail calls.invalid(
          "That's answer {wording.letter(option)}. Choose it from the list instead."
        )
      }
    }
  }
}
