// The mail that tells the team that the client has changed an answer.
import json { Json }
import server/backend { Tx }
import server/jobs
import server/members { Members }
import ../share/hours { Hours }
import ../share/project { Part }
import ../share/wording
import ./access
import ./account
import ./outbox { Mail }
import ./shown_questions { ShownAnswer, shown_answers }
import ./state { State }
import ./tally { Effect }

// `position` is the new answer's, among its question's. The hours are those that the client saw,
// which can't be worked out later. An earlier release's notice has no `back_to_redo`.
data Notice {
  project_id: Text,
  user_id: Text,
  number: Int,
  position: Int,
  to_rework: Hours,
  to_safe: Hours,
  to_at_risk: Hours,
  back_to_redo: Hours? = none,
}

Notice is Json { is_saved = true }

data ChangeMails {}

ChangeMails is jobs.Queue {
  name = "change mails"
  Value = Notice
}

pub fn add(
  edit tx: Tx,
  people: [(Text, Part)],
  project_id: Text,
  number: Int,
  position: Int,
  effect: Effect,
) {
  Effect { to_rework, to_safe, to_at_risk, back_to_redo } = effect
  for (user_id, part) in people {
    if part is :client or account.is_disabled(tx.members, user_id) { continue }
    notice = Notice {
      project_id,
      user_id,
      number,
      position,
      to_rework,
      to_safe,
      to_at_risk,
      back_to_redo,
    }

    ChangeMails {}.add(edit tx, project_id, notice)
  }
}

// Runs until the server stops.
pub fn send_all() { outbox.send_all(ChangeMails {}, write) }

// Returns none if they've been removed or disabled meanwhile.
fn write(db: State, accounts: Members, notice: Notice, site_url: Href) -> Mail? {
  viewer = try access.mail_reader(db, accounts, notice.user_id, notice.project_id, :team)
  question = viewer.question(db, notice.number) catch _ { panic("a question is never deleted") }
  answers = shown_answers(db, question)
  (was, answer) = (answers[notice.position - 1], answers[notice.position])
  link: Href = "{site_url}/projects/{viewer.project_id}/questions/{notice.number}"
  put_back =
    notice.back_to_redo.map(it => "Redone work that goes back to redo: {hours.text(it)}\n") else ""
  Mail {
    to: db.address_of(viewer.user_id),
    subject: "The client has changed the answer to Q{notice.number}",
    text: """
      {answer.author} ({answer.address}) has changed an answer on {viewer.settings(db).name}.

      Q{notice.number}: {question.wording.title}
      Old answer: {lettered(was)}
      New answer: {lettered(answer)}

      Goes to rework: {hours.text(notice.to_rework)}
      Becomes safe: {hours.text(notice.to_safe)}
      Goes back to being at risk: {hours.text(notice.to_at_risk)}
      {put_back}
      Reason: {answer.note}

      See the work at {link}
      """,
  }
}

fn lettered(answer: ShownAnswer) -> Text { "{wording.letter(answer.option)}, {answer.text}" }
