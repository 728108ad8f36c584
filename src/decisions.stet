// The questions that are closed, which are the project's record of what was decided.
import fields
import server/backend { User }
import ../share/hours { Hours }
import ./access
import ./logbook { Logbook }
import ./shown_questions { shown_answers }
import ./state { State }

pub table Outcome | label: Str {
  guessed_right   | "Guessed right"
  guessed_wrong   | "Guessed wrong"
  withdrawn       | "Withdrawn"
}

// `outcome` goes by the first answer, and the rest by the latest. `lost` is the question's rework.
// `label` is such as "Q2". The table can only search for what's in a field.
pub data Decision {
  key number: Int,
  label: Text,
  title: Text,
  outcome: Outcome,
  is_changed: Bool = false,
  answer: Text = "",
  author: Text = "",
  address: Text = "",
  answered_at: Moment? = none,
  lost: Hours = 0,
}

pub Decision is fields.Fields

export query list(user: User, db: State, project_id: Text) -> List<Decision> {
  latest_first(db, Logbook(db, access.viewer(db, user, project_id, :see)))
}

// The withdrawn questions come last.
pub fn latest_first(db: State, book: Logbook) -> List<Decision> {
  lost = book.rework_by_question()
  var decisions = List<Decision>()
  for number, question in book.questions {
    label: Text = "Q{number}"
    title = question.wording.title
    match question.status {
      :open => {}
      :withdrawn => decisions.push(Decision { number, label, title, outcome: :withdrawn })
      :answered(_) => {
        answers = shown_answers(db, question)
        (first, answer) = (answers[0], answers[answers.size - 1])
        decisions.push(Decision {
          number,
          label,
          title,
          outcome: if first.verdict is :confirmed { :guessed_right } else { :guessed_wrong },
          is_changed: answers.size > 1,
          answer: answer.text,
          author: answer.author,
          address: answer.address,
          answered_at: answer.at,
          lost: lost.get(number) else 0,
        })
      }
    }
  }

  decisions
    .sorted_by(decision => {
      (
        decision.answered_at else Moment.epoch(),
        book.question(decision.number).answer()?.turn else 0,
      )
    })
    .reversed()
}
