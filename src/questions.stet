// What the team does with a question.
import calls
import unicode
import server/backend { Tx, User }
import server/private_rows { Private }
import ../share/wording { Remark, Wording }
import ./access
import ./records { Pick, Question }
import ./state { State }

// Returns the question's number. `guess` is the position of the option that the team proceeds on.
export mutation ask(
  user: User,
  edit db: State,
  edit tx: Tx,
  project_id: Text,
  wording: Wording,
  guess: Int,
  reason: Remark,
) -> Int {
  _ = access.viewer(db, user, project_id, :build)
  if Set.of(wording.options.map(option => Text(unicode.trim(option)))).size < wording.options.size {
    fail calls.invalid("Two of the possible answers are the same.")
  }

  check_option(wording, guess)
  pick = Pick { option: guess, reason, author_id: user.id, at: tx.now }
  question = Question { wording, asker_id: user.id, asked_at: tx.now, guess: pick }
  number = db.questions.count_under(project_id) + 1
  db.questions.insert((project_id, number), Private(project_id, question))
  number
}

pub fn check_option(wording: Wording, option: Int) {
  if not (0 <= option < wording.options.size) {
    fail calls.invalid("Choose one of the possible answers.")
  }
}
