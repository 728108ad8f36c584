// These tests break each rule in `State.rules` on purpose. The mutations never do, so nothing else
// would notice if a rule were weakened or removed.
import ../share/project { Settings }
import ./projects { portal }

// Project "p" has a lead, a developer, a client, and a lead who has been removed.
pub fn staffed() -> State {
  var db = State {}
  db.projects.insert("p", Project { settings: portal() })
  db.seats.insert(("p", "lead"), Seat { part: :lead })
  db.seats.insert(("p", "dev"), Seat { part: :developer })
  db.seats.insert(("p", "client"), Seat { part: :client })
  db.seats.insert(("p", "gone"), Seat { part: :lead, is_removed: true })
  db
}

// Returns the name of the rule that stops `user_id` from making this edit, or none if it's allowed.
pub fn broken_rule(before: State, user_id: Str, role: Int = 0, change: fn(edit State)) -> Text? {
  var after = copy before, tx = saved_state.fake_tx(user_id, Moment.epoch(), role)
  change(edit after)
  saved_state.run_rules(before, after, edit tx)
  tx.broken_rule.map(rule => "{rule.text()}")
}

test "only staff can set someone else's name" {
  expect broken_rule(staffed(), "ann", db => db.names.put("ann", "Ann")) is none
  expect broken_rule(staffed(), "bo", db => db.names.put("ann", "Ann")) is not none
  expect broken_rule(staffed(), "bo", Role.staff.rank(), db => db.names.put("ann", "Ann")) is none
}

test "only a lead can change a project's settings" {
  renamed = Project { settings: Settings { ..portal(), name: "Renamed" } }
  expect broken_rule(staffed(), "lead", db => db.projects.put("p", renamed)) is none
  user_id = each("dev", "client", "gone", "stranger")
  expect broken_rule(staffed(), user_id, db => db.projects.put("p", renamed)) is not none
  expect broken_rule(staffed(), "lead", db => db.projects.remove("p")) is not none
}
