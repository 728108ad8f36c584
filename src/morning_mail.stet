// The mail that a client wakes up to, on the morning after the team has asked something.
import json { Json }
import server/backend { Tx }
import server/jobs
import server/members { Members }
import ../share/hours
import ../share/project { Settings }
import ./access { Viewer }
import ./account
import ./local_time
import ./logbook { Logbook }
import ./outbox { Mail }
import ./state { MorningMail, State, database }
import ./tally { Stake }

const max_listed = 10

data Recipient { project_id: Text, user_id: Text }
Recipient is Json { is_saved = true }

data MorningMails {}

MorningMails is jobs.Queue {
  name = "morning mails"
  Value = Recipient
}

// All of a night's questions share one mail.
pub fn schedule(edit db: State, viewer: Viewer, now: Moment) {
  if db.morning_mails.has(viewer.project_id) { return }
  due = local_time.next_morning(viewer.settings(db).client_place, now)
  db.morning_mails.put(viewer.project_id, MorningMail { due })
}

// Call this once the client's time zone has changed.
pub fn reschedule(edit db: State, viewer: Viewer, now: Moment) {
  if not db.morning_mails.has(viewer.project_id) { return }
  db.morning_mails.remove(viewer.project_id)
  schedule(edit db, viewer, now)
}

// This and `send_all` run until the server stops.
pub fn queue_when_due() {
  jobs.when_due(database, db => db.morning_mails.times(it => it.due), queue_for_clients)
}

fn queue_for_clients(edit db: State, edit tx: Tx, project_id: Str) {
  db.morning_mails.remove(project_id)
  for (_, user_id) in db.seats.all().under(project_id).keys() {
    if db.part_of(project_id, user_id) == :client and not account.is_disabled(tx.members, user_id) {
      MorningMails {}.add(edit tx, project_id, Recipient { project_id, user_id })
    }
  }
}

pub fn send_all() { outbox.send_all(MorningMails {}, write) }

// Returns none if they've been removed or disabled meanwhile, or if nothing is left to answer.
fn write(db: State, accounts: Members, recipient: Recipient, site_url: Href) -> Mail? {
  viewer = try access.mail_reader(db, accounts, recipient.user_id, recipient.project_id, :client)
  book = Logbook(db, viewer)
  ranking = book.ranking()
  if ranking.is_empty() { return none }
  link: Href = "{site_url}/projects/{viewer.project_id}"
  Mail {
    to: db.address_of(viewer.user_id),
    subject: "{ranking.size.with_noun("question", "questions")} for you, with {hours.text(book.totals().at_risk)} at risk",
    text: "{summary(viewer.settings(db), book, ranking)}Answer at {link}\n",
  }
}

fn summary(settings: Settings, book: Logbook, ranking: [Stake]) -> Text {
  var text = "Good morning. The {settings.name} team is working on these guesses.\n\n"
  for stake in ranking[..min(ranking.size, max_listed)] {
    question = book.question(stake.question)
    text.add("Q{stake.question}, {hours.text(stake.hours)} at stake: {question.wording.title}\n")
    text.add("Proceeding on: {question.wording.options[question.guess.option]}\n\n")
  }

  if ranking.size > max_listed { text.add("And {ranking.size - max_listed} more.\n\n") }
  text
}
