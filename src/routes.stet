// The server's routes.
import server/backend
import server/http
import ./account
import ./account_mail
import ./projects
import ./answers
import ./board
import ./change_mail
import ./comments
import ./decisions
import ./invitation_mail
import ./invitations
import ./morning_mail
import ./people
import ./questions
import ./reset
import ./rework
import ./state { database }
import ./team
import ./work
import ./work_log
import ./work_sheet

// To keep one user from filling the server, add `calls_per_tenant` (`stet doc OVERLOAD`).
pub fn config() -> http.Config {
  http.Config {
    logged_params: ["id"],  // The log shows each mutation's id, so it mustn't be a secret.
  }
}

// A file's add_routes serves its queries and mutations.
pub fn add(edit router: backend.Router) {
  account.add_routes(edit router)
  projects.add_routes(edit router)
  answers.add_routes(edit router)
  board.add_routes(edit router)
  comments.add_routes(edit router)
  decisions.add_routes(edit router)
  invitations.add_routes(edit router)
  people.add_routes(edit router)
  questions.add_routes(edit router)
  reset.add_routes(edit router)
  rework.add_routes(edit router)
  team.add_routes(edit router)
  work.add_routes(edit router)
  work_log.add_routes(edit router)
  work_sheet.add_download(edit router)
  backend.add_sign_out(edit router, database)
  router.background(() => account_mail.send_codes(database))
  router.background(() => account_mail.send_links(database))
  router.background(() => change_mail.send_all())
  router.background(() => invitation_mail.send_all())
  router.background(() => morning_mail.queue_when_due())
  router.background(() => morning_mail.send_all())
}

// Says who sent each request.
pub fn identify(request: backend.Credentials) -> backend.Identity {
  backend.identify(request, database.members())
}
