// Sending the mail that waits in a queue, whatever it's about.
import error
import smtp
import server/jobs
import server/mail
import server/members { Member }
import ./mail_settings { Mailer }
import ./state { database }

// Calls `send` for each of a queue's jobs until the server stops. sign_in_mail.stet logs what's
// wrong with the settings.
pub fn keep_sending<Q: jobs.Queue>(
  queue: Q,
  send: concurrent fn(Mailer, jobs.Job<Q.Value>) fails error.Error,
) {
  mailer = mail_settings.mailer() catch _ { return }

  // Otherwise a long outage or a full mailbox would leave someone untold for good.
  options = jobs.Options { give_up: :not_ever }
  queue.run_calls(database, :one_peer, job => send(mailer, job), options)
}

// Makes one try at a job's mail.
pub fn mail_to(mailer: Mailer, account: Member, subject: Text, text: Text, idempotency_key: Str) {
  address = smtp.Address.parse_international(account.name)
    else fail jobs.give_up(error.other("bad address"))
  message = smtp.Mail {
    sender: smtp.Mailbox { name: "The complaints desk", address: mailer.sender },
    to: [smtp.Mailbox { name: "", address }],
    subject,
    text,
  }

  jobs.require_sent(mail.try_send_smtp(mailer.relay, idempotency_key, message))
}
