// What the tests that run no server share. They build a State by hand, and may try a change against
// `State.rules`. helpers.tests has what the scenes share.
import server/members
import server/private_rows { Private }
import server/saved_state
import ../share/standing { Choice }
import ../share/wording { Remark }
import ./helpers { portal, worded }
import ./records { Answer, Pick, Question }
import ./state { Project, Seat, State, database }

// Project "p" has a lead, a developer, a client, and a lead who has been removed.
pub fn staffed() -> State {
  var db = State {}
  db.projects.insert("p", Project { settings: portal() })
  db.seats.insert(("p", "lead"), Seat { part: :lead })
  db.seats.insert(("p", "dev"), Seat { part: :developer })
  db.seats.insert(("p", "client"), Seat { part: :client })
  db.seats.insert(("p", "gone"), Seat { part: :lead, is_removed: true })
  db
}

// Returns the name of the rule that stops `user_id` from making this edit, or none if it's allowed.
pub fn broken_rule(
  before: State,
  user_id: Str,
  role: Int = 0,
  now: Moment = Moment.epoch(),
  change: fn(edit State),
) -> Text? {
  rule_broken_in(saved_state.fake_tx(user_id, now, role), before, change)
}

pub fn rule_broken_in(take tx: saved_state.Tx, before: State, change: fn(edit State)) -> Text? {
  var after = copy before
  change(edit after)
  saved_state.run_rules(before, after, edit tx)
  tx.broken_rule.map(rule => "{rule.text()}")
}

// Adds an account, and returns its id.
pub fn add_account(edit tx: saved_state.Tx, name: Str, is_disabled: Bool) -> Text {
  added = members.add_account(edit tx, "{name}@example.com", members.no_password(), database)
  if is_disabled {
    members.disable(edit tx, added.id, members.allowed_by_app(), database)
  }

  added.id
}

pub fn pick(author_id: Str, option: Int) -> Pick {
  Pick { option, reason: "", author_id, at: Moment.epoch() }
}

pub fn asked_by(asker_id: Str) -> Question {
  Question {
    wording: worded("Color?"),
    asker_id,
    asked_at: Moment.epoch(),
    guess: pick(asker_id, 0),
  }
}

pub fn answered_by(author_id: Str, option: Int) -> Question {
  answer = Answer { choice: :option(option), note: "", author_id, at: Moment.epoch(), turn: 1 }
  Question { ..asked_by("dev"), status: :answered(answer) }
}

pub fn changed(
  question: Question,
  choice: Choice,
  author_id: Str = "client",
  note: Remark = "Why",
) -> Question {
  turn = question.answers().size + 1
  answer = Answer { choice, note, author_id, at: Moment.epoch(), turn }
  Question { ..question, status: :answered(answer), earlier_answers: question.answers() }
}

pub fn put_question(edit db: State, number: Int, question: Question) {
  db.questions.put(("p", number), Private("p", question))
}
