// The people on a project, and what its leads do to their places.
import calls
import server/backend { Request, Tx, User }
import server/members { Members }
import ../share/project { Part }
import ./access { Viewer }
import ./account
import ./state { Seat, State, database }

pub data Teammate {
  key id: Text,
  name: Text,
  address: Text,
  part: Part,
  is_disabled: Bool,
  may_change: Bool,
}

pub data Invitee { key address: Text, part: Part }
pub data Team { people: List<Teammate>, invited: List<Invitee>, may_take_over: Bool }

// A query that takes `db` can't read the accounts.
export query list(user: User, request: Request, project_id: Text) -> Team {
  accounts = database.members()
  database.read(request, db => team_for(user, db, accounts, project_id))
}

// Everyone sees everyone's address, so that it's plain who is answering for the client.
pub fn team_for(user: User, db: State, accounts: Members, project_id: Str) -> Team {
  viewer = access.viewer(db, user, project_id, :see)
  people = viewer.people(db).map(((id, part)) => Teammate {
    id,
    name: account.name_of(db, id),
    address: db.address_of(id),
    part,
    is_disabled: account.is_disabled(accounts, id),
    may_change: viewer.may(:manage) and id != user.id,
  })

  Team {
    people: people.sorted_by(person => (Int(person.part), person.name)),
    invited: viewer.invitations(db).map(((address, sent)) => Invitee { address, part: sent.part }),
    may_take_over: viewer.may_take_over(db, accounts),
  }
}

// The disabled leads keep their places.
export mutation take_over(user: User, edit db: State, edit tx: Tx, project_id: Text) {
  if not access.viewer(db, user, project_id, :build).may_take_over(db, tx.members) {
    fail calls.forbidden("This project has a lead who can sign in, so nobody can take it over.")
  }

  db.seats.put((project_id, user.id), Seat { part: :lead })
}

export mutation set_lead(
  user: User,
  edit db: State,
  project_id: Text,
  person_id: Text,
  is_lead: Bool,
) {
  viewer = access.viewer(db, user, project_id, :manage)
  if viewer.seat_to_change(db, person_id).part is :client {
    fail calls.invalid("The client can't be one of the team's leads or developers.")
  }

  db.seats.put((project_id, person_id), Seat { part: if is_lead { :lead } else { :developer } })
  if not is_lead { drop_invitations_from(edit db, viewer, person_id) }
}

// Their questions and their work stay.
export mutation remove(user: User, edit db: State, edit tx: Tx, project_id: Text, person_id: Text) {
  viewer = access.viewer(db, user, project_id, :manage)
  seat = viewer.seat_to_change(db, person_id)
  db.seats.put((project_id, person_id), Seat { ..seat, is_removed: true })
  drop_invitations_from(edit db, viewer, person_id)
  tx.withhold_stored_responses(person_id)
}

fn drop_invitations_from(edit db: State, viewer: Viewer, sender_id: Str) {
  for (address, invitation) in viewer.invitations(db) {
    if invitation.sender_id == sender_id { db.invitations.remove((viewer.project_id, address)) }
  }
}
