// These tests break each rule in `State.rules` on purpose. The mutations never do, so nothing else
// would notice if a rule were weakened or removed.
import ../share/project { Settings }
import ./helpers { portal }
import ./rule_helpers { add_account, broken_rule, rule_broken_in, staffed }

test "only staff can set someone else's name" {
  expect broken_rule(staffed(), "ann", db => db.names.put("ann", "Ann")) is none
  expect broken_rule(staffed(), "bo", db => db.names.put("ann", "Ann")) is not none
  expect broken_rule(staffed(), "bo", Role.staff.rank(), db => db.names.put("ann", "Ann")) is none
}

test "only a lead can change a project's settings" {
  renamed = Project { settings: Settings { ..portal(), name: "Renamed" } }
  expect broken_rule(staffed(), "lead", db => db.projects.put("p", renamed)) is none
  user_id = each("dev", "client", "gone", "stranger")
  expect broken_rule(staffed(), user_id, db => db.projects.put("p", renamed)) is not none
  expect broken_rule(staffed(), "lead", db => db.projects.remove("p")) is not none
}

test "whoever starts a project is its first lead, and nobody has a place on it before that" {
  (part, project) = (each(Part.all), Project { settings: portal() })
  broken = broken_rule(staffed(), "new", db => {
    db.projects.insert("q", project)
    db.seats.insert(("q", "new"), Seat { part })
  })

  expect (broken is none) == (part is :lead)
  expect broken_rule(staffed(), "new", db => db.projects.insert("q", project)) is not none
  expect broken_rule(staffed(), "new", db => db.seats.insert(("q", "new"), Seat { part }))
    is not none
}

test "nobody changes sides" {
  rule = "nobody changes sides"
  key: (Text, Text) = ("p", each("dev", "gone"))
  expect broken_rule(staffed(), "lead", db => db.seats.put(key, Seat { part: :client })) == rule
  expect broken_rule(staffed(), "lead", db => db.seats.remove(key)) == rule
}

test "only a lead can invite someone" {
  (user_id, sender_id) = (each("lead", "dev", "client", "gone"), each("lead", "dev", "gone"))
  invitation = Invitation { part: :client, sender_id }
  broken = broken_rule(staffed(), user_id, db => db.invitations.put(("p", "a@b.c"), invitation))
  expect (broken is none) == (user_id == "lead" and sender_id == "lead")
}

test "only a lead, or whoever it was sent to, can end an invitation" {
  user_id = each("lead", "dev", "client", "gone", "new")
  var before = staffed()
  before.addresses.put("new", "new@b.c")
  before.invitations.put(("p", "new@b.c"), Invitation { part: :developer, sender_id: "lead" })
  broken = broken_rule(before, user_id, db => db.invitations.remove(("p", "new@b.c")))
  expect (broken is none) == (user_id is "lead" | "new")
}

test "only a lead can give someone a place on a project, or change it" {
  promoted = Seat { part: :lead }
  expect broken_rule(staffed(), "lead", db => db.seats.put(("p", "dev"), promoted)) is none
  (user_id, seated_id) = (each("dev", "client", "gone", "new"), each("dev", "gone", "new"))
  expect broken_rule(staffed(), user_id, db => db.seats.put(("p", seated_id), promoted)) is not none
  expect broken_rule(staffed(), "lead", db => db.seats.put(("p", "new"), promoted)) is not none
}

test "an invitation gives only its own part, to its own address, while its sender is a lead" {
  (address, sender_id, part) = (each("new@b.c", "other@b.c"), each("lead", "gone"), each(Part.all))
  var before = staffed()
  before.addresses.put("new", "new@b.c")
  before.invitations.put(("p", address), Invitation { part: :developer, sender_id })
  broken = broken_rule(before, "new", db => db.seats.put(("p", "new"), Seat { part }))
  expect (broken is none) == (address == "new@b.c" and sender_id == "lead" and part is :developer)
}

test "a saved address is the account's own" {
  expect broken_rule(staffed(), "dev", db => db.addresses.put("dev", "boss@b.c")) is not none
}

test "an invitation whose sender is disabled lets nobody in, and anyone may end it" {
  is_disabled = each(true, false)
  var before = staffed(), tx = saved_state.fake_tx("new", Moment.epoch())
  sender_id = add_account(edit tx, "asha", is_disabled)
  before.seats.put(("p", sender_id), Seat { part: :lead })
  before.addresses.put("new", "new@b.c")
  before.invitations.put(("p", "new@b.c"), Invitation { part: :client, sender_id })
  before.invitations.put(("p", "other@b.c"), Invitation { part: :client, sender_id })
  if each(true, false) {
    broken = rule_broken_in(tx, before, db => db.seats.put(("p", "new"), Seat { part: :client }))
    expect (broken is not none) == is_disabled
  } else {
    broken = rule_broken_in(tx, before, db => db.invitations.remove(("p", "other@b.c")))
    expect (broken is none) == is_disabled
  }
}

test "only a developer makes themselves a lead, and only if the project has no enabled one" {
  (user_id, seated_id) =
    (each("dev", "client", "gone", "new"), each("dev", "client", "gone", "new"))
  is_disabled = each(true, false)
  var before = staffed(), tx = saved_state.fake_tx(user_id, Moment.epoch())
  before.seats.remove(("p", "lead"))
  before.seats.put(("p", add_account(edit tx, "asha", is_disabled)), Seat { part: :lead })
  broken = rule_broken_in(tx, before, db => db.seats.put(("p", seated_id), Seat { part: :lead }))
  expect (broken is none) == (is_disabled and user_id == "dev" and seated_id == "dev")
}
