// How projects and their people may change. Each function compares the State before a change with
// the one after it, and `State.rules` runs them all.
import server/members { Members }
import ../share/project { are_on_same_side }
import ./account
import ./state { Seat, State }

pub fn leads_change_settings(before: State, after: State, user_id: Str) -> Bool {
  after.projects.all_changes(before.projects, (id, old_project, new_project) => {
    new_project is not none and (old_project is none or before.part_of(id, user_id) == :lead)
  })
}

// With `leads_give_seats`, which keeps a lead from changing their own seat, a lead is always left.
pub fn starters_lead(before: State, after: State, user_id: Str) -> Bool {
  after.projects.all_changes(before.projects, (id, old_project, _) => {
    old_project is not none or after.part_of(id, user_id) == :lead
  })
}

// A seat is never deleted either, since that would forget its side.
pub fn sides_are_kept(before: State, after: State) -> Bool {
  after.seats.all_changes(before.seats, (_, old_seat, new_seat) => {
    was = old_seat else return true
    new_seat is some(seat) and are_on_same_side(was.part, seat.part)
  })
}

// Only a lead, or whoever it was sent to, can end an invitation, unless its sender is disabled.
pub fn leads_invite(before: State, after: State, user_id: Str, accounts: Members) -> Bool {
  after.invitations.all_changes(before.invitations, ((project_id, address), was, sent) => {
    is_lead = before.part_of(project_id, user_id) == :lead
    if sent is some(invitation) { return is_lead and invitation.sender_id == user_id }
    is_lead
      or address == before.address_of(user_id)
      or (was is some(ended) and account.is_disabled(accounts, ended.sender_id))
  })
}

// A lead may change the seat of anyone else who's on the project. People take their own seats, by
// starting the project or by accepting a lead's invitation to their address. A developer makes
// themselves a lead only while the project has no enabled one.
pub fn leads_give_seats(before: State, after: State, user_id: Str, accounts: Members) -> Bool {
  after.seats.all_changes(before.seats, ((project_id, seated_id), _, new_seat) => {
    if before.part_of(project_id, seated_id) is not none {
      if seated_id != user_id { return before.part_of(project_id, user_id) == :lead }
      return before.part_of(project_id, user_id) == :developer
        and new_seat == Seat { part: :lead }
        and not before.has_enabled_lead(project_id, accounts)
    }

    is_invited = before.invitations.get((project_id, before.address_of(user_id)))
        is some(invitation)
      and new_seat?.part == invitation.part
      and before.part_of(project_id, invitation.sender_id) == :lead
    is_starting = not before.projects.has(project_id) and after.projects.has(project_id)
    seated_id == user_id and (is_invited or is_starting)
  })
}

pub fn disabled_senders_let_nobody_in(before: State, after: State, accounts: Members) -> Bool {
  after.seats.all_changes(before.seats, ((project_id, seated_id), _, _) => {
    if before.part_of(project_id, seated_id) is not none { return true }
    if not before.projects.has(project_id) { return true }
    before.invitations.get((project_id, before.address_of(seated_id))) is some(invitation)
      and not account.is_disabled(accounts, invitation.sender_id)
  })
}
