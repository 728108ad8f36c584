// Sends the app's own mail. Each letter is written as it's sent, from what its reader may see then.
import error
import smtp
import server/jobs
import server/mail
import ./mail_settings

pub data Letter { to: Text, subject: Text, text: Text }

// Call this in a job's handler. If it fails, the job is tried again later.
pub fn send(letter: Letter) {
  mailer = mail_settings.mailer()
  address =
    smtp.Address.parse_international(letter.to) else fail jobs.give_up(error.other("bad address"))
  message = smtp.Mail {
    sender: smtp.Mailbox { name: "Working on a Guess", address: mailer.sender },
    to: [smtp.Mailbox { name: "", address }],
    subject: letter.subject,
    text: letter.text,
  }

  with mail.Transport = mailer.relay { jobs.require_sent(mail.try_send("", message)) }
}
