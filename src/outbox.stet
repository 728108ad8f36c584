// Sends the app's own mail.
import error
import smtp
import server/jobs
import server/mail
import server/members { Members }
import ./mail_settings { Mailer }
import ./state { State, database }

pub data Mail { to: Text, subject: Text, text: Text }

// Sends a mail for each of the queue's jobs, until the server stops. `write` is called afresh at
// each try, so a mail has only what its reader may see then. It returns none if no mail is due now.
pub fn send_all<Q: jobs.Queue>(
  queue: Q,
  write: concurrent fn(State, Members, Q.Value, Href) -> Mail?,
) {
  queue.run_calls(database, :one_peer, job => {
    site_url = mail_settings.site_url()
    written = write(database.state(), database.members(), job.value, site_url) else return
    mailer = mail_settings.mailer()
    address = smtp.Address.parse_international(written.to)
      else fail jobs.give_up(error.other("bad address"))
    send(mailer, "Working on a Guess", address, written.subject, written.text)
  })
}

// Call this in a job's handler. If it fails, the job is tried again later.
pub fn send(mailer: Mailer, sender_name: Str, address: smtp.Address, subject: Str, text: Str) {
  message = smtp.Mail {
    sender: smtp.Mailbox { name: sender_name, address: mailer.sender },
    to: [smtp.Mailbox { name: "", address }],
    subject,
    text,
  }

  with mail.Transport = mailer.relay { jobs.require_sent(mail.try_send("", message)) }
}
