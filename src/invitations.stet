// Inviting someone to a project. An invitation goes to an address and not to an account, so it can
// be sent before its owner has joined, and tells its sender nothing about who has.
import calls { Seen }
import email { Email }
import server/backend { Tx, User }
import server/members { Members }
import server/rules
import ../share/project { Part, are_on_same_side }
import ./access
import ./account
import ./invitation_mail
import ./state { Invitation, Seat, State, database }

pub data Offer { key project_id: Text, project: Text, sender: Text, part: Part }

pub fn offer(db: State, project_id: Str, invitation: Invitation) -> Offer {
  Offer {
    project_id,
    project: db.projects.get(project_id)?.settings.name
      else panic("an invitation's project exists"),
    sender: account.name_of(db, invitation.sender_id),
    part: invitation.part,
  }
}

export query mine(user: User, db: State) -> List<Offer> {
  // An invitation is all that shows a project to someone who isn't on it.
  claim if succeeds {
    every shown in result {
      db.invitations.row((shown.project_id, db.address_of(user.id))) is not none
    }
  }

  address = db.address_of(user.id)
  db.invitations
    .all_with_key(it => it.address, address)
    .map(row => offer(db, row.key().0, row.value()))
}

// This replaces any earlier invitation to the same address.
export mutation send(
  user: User,
  edit db: State,
  edit tx: Tx,
  project_id: Text,
  email: Email,
  part: Part,
) {
  _ = access.viewer(db, user, project_id, :manage)
  address = "{email}".lower_ascii()
  if tx.members.by_name(address) is some(invitee)
      and db.seats.get((project_id, invitee.id)) is some(seat) {
    if not seat.is_removed {
      fail calls.invalid("They're already on this project.", field: "email")
    }

    check_same_side(seat, part)
  }

  db.invitations.put((project_id, address), Invitation { part, sender_id: user.id })
  invitation_mail.add(edit db, edit tx, project_id, address)
}

export mutation withdraw(user: User, edit db: State, project_id: Text, address: Text) {
  _ = access.viewer(db, user, project_id, :manage)
  db.invitations.remove((project_id, address))
}

export mutation accept(user: User, edit db: State, edit tx: Tx, seen: Seen<Offer>) {
  (project_id, address) = (seen.value.project_id, db.address_of(user.id))
  invitation = access.invitation(db, tx.members, project_id, address)
  seen.check_unchanged(offer(db, project_id, invitation))
  if db.seats.get((project_id, user.id)) is some(seat) {
    if not seat.is_removed { fail calls.invalid("You're already on this project.") }
    check_same_side(seat, invitation.part)
  }

  db.invitations.remove((project_id, address))
  db.seats.put((project_id, user.id), Seat { part: invitation.part })
}

export mutation decline(user: User, edit db: State, project_id: Text) {
  db.invitations.remove((project_id, db.address_of(user.id)))
}

// For an account that has been disabled. This covers every project.
pub fn end_all_from(edit db: State, accounts: Members, sender_id: Str) {
  require account.is_disabled(accounts, sender_id)

  for key in db.invitations.all_with_key(it => it.sender, sender_id).keys() {
    db.invitations.remove(key)
  }
}

// Earlier releases saved invitations whose senders were disabled, so main calls this before
// serving.
pub fn end_those_of_disabled_senders() {
  database.change(rules.no_caller(), (db, tx) => {
    for sender_id in db.invitations.all().map(row => row.value().sender_id) {
      if account.is_disabled(tx.members, sender_id) { end_all_from(edit db, tx.members, sender_id) }
    }
  })
}

// Otherwise a developer could come back as the client, and confirm their own guesses.
fn check_same_side(earlier: Seat, part: Part) {
  if not are_on_same_side(earlier.part, part) {
    fail calls.invalid("Nobody can be on both the team's side and the client's side of a project.")
  }
}
