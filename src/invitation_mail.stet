// The mail that tells someone that they've been invited to a project.
import calls
import json { Json }
import time
import server/backend { Tx }
import server/jobs
import server/members { Members }
import ./invitations
import ./outbox { Mail }
import ./state { DayCount, State }

// Anyone can start a project, so without a limit anyone could use this server to send spam.
pub const max_per_day = 50

data Invited { project_id: Text, address: Text }
Invited is Json { is_saved = true }

data InvitationMails {}

InvitationMails is jobs.Queue {
  name = "invitation mails"
  Value = Invited
}

pub fn add(edit db: State, edit tx: Tx, project_id: Str, address: Str) {
  day = time.date(tx.now)
  sent = if db.invitations_sent.get(tx.user_id) is some(last) and last.day == day {
    last.count
  } else {
    0
  }

  if sent >= max_per_day {
    fail calls.invalid("You've sent {max_per_day} invitations today. Send the rest tomorrow.")
  }

  db.invitations_sent.put(tx.user_id, DayCount { day, count: sent + 1 })
  InvitationMails {}.add(edit tx, project_id, Invited { project_id, address })
}

// Runs until the server stops.
pub fn send_all() { outbox.send_all(InvitationMails {}, write) }

// Returns none if the invitation has been accepted or withdrawn meanwhile.
fn write(db: State, _accounts: Members, invited: Invited, site_url: Href) -> Mail? {
  invitation = try db.invitations.get((invited.project_id, invited.address))
  offer = invitations.offer(db, invited.project_id, invitation)
  Mail {
    to: invited.address,
    subject: "You're invited to a project",
    text: """
      {offer.sender} has invited you to {offer.project} as a {offer.part.name}, on Working on a Guess. It's where the team's questions, its guesses and the client's answers are kept.

      To accept, sign in or create an account with this email address:
      {site_url}

      If you didn't expect this email, ignore it.
      """,
  }
}
