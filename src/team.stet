// The people on a project, and what its leads do to their places.
import calls
import server/backend { Tx, User }
import ../share/project { Part }
import ./access { Viewer }
import ./account
import ./state { Seat, State }

pub data Teammate { key id: Text, name: Text, address: Text, part: Part, may_change: Bool }
pub data Invitee { key address: Text, part: Part }
pub data Team { people: List<Teammate>, invited: List<Invitee> }

// Everyone sees everyone's address, so that it's plain who is answering for the client.
export query list(user: User, db: State, project_id: Text) -> Team {
  viewer = access.viewer(db, user, project_id, :see)
  people = viewer.people(db).map(((id, part)) => Teammate {
    id,
    name: account.name_of(db, id),
    address: db.address_of(id),
    part,
    may_change: viewer.may(:manage) and id != user.id,
  })

  Team {
    people: people.sorted_by(person => (Int(person.part), person.name)),
    invited: viewer.invitations(db).map(((address, sent)) => Invitee { address, part: sent.part }),
  }
}

export mutation set_lead(
  user: User,
  edit db: State,
  project_id: Text,
  person_id: Text,
  is_lead: Bool,
) {
  viewer = access.viewer(db, user, project_id, :manage)
  if viewer.seat_to_change(db, person_id).part is :client {
    fail calls.invalid("The client can't be one of the team's leads or developers.")
  }

  db.seats.put((project_id, person_id), Seat { part: if is_lead { :lead } else { :developer } })
  if not is_lead { drop_invitations_from(edit db, viewer, person_id) }
}

// Their questions and their work stay.
export mutation remove(user: User, edit db: State, edit tx: Tx, project_id: Text, person_id: Text) {
  viewer = access.viewer(db, user, project_id, :manage)
  seat = viewer.seat_to_change(db, person_id)
  db.seats.put((project_id, person_id), Seat { ..seat, is_removed: true })
  drop_invitations_from(edit db, viewer, person_id)
  tx.withhold_stored_responses(person_id)
}

fn drop_invitations_from(edit db: State, viewer: Viewer, sender_id: Str) {
  for (address, invitation) in viewer.invitations(db) {
    if invitation.sender_id == sender_id { db.invitations.remove((viewer.project_id, address)) }
  }
}
