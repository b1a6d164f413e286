// Mail that tells people when it's their turn. A mailbox may be shared, so a notice has only the
// complaint's reference and a link, and nothing that anyone wrote.
import json { Json }
import smtp
import server/backend { Tx }
import server/jobs
import server/mail
import ./complaint { Complaint }
import ./mail_settings { Mailer }
import ./outbox
import ./state { database, State }

pub table News  | subject: Str {
  needs_handler | "A complaint needs a handler"
  assigned      | "A complaint has been assigned to you"
  findings      | "There are findings on your complaint"
  closed        | "Your complaint has its final outcome"
  questions     | "There are questions about your complaint"
  replied       | "The member has replied about a complaint"
  no_reply      | "The time to reply about a complaint has ended"
  stuck         | "No handler is eligible for a complaint"
}

data Notice { news: News, complaint_id: Text, person_id: Text }

Notice is Json { is_saved = true }

data Notices {}

Notices is jobs.Queue {
  name = "notices"
  Value = Notice
}

// Call this in the change that moves a complaint on.
pub fn announce(db: State, edit tx: Tx, id: Str, filed: Complaint) {
  (news, person_ids) = who_is_next(db, filed)
  tell_except_actor(edit tx, id, news, person_ids)
}

// Whoever made this change is left out, since they know of it.
pub fn tell_except_actor(edit tx: Tx, id: Str, news: News, person_ids: [Text]) {
  tell_including_actor(edit tx, id, news, person_ids.filter(it => it != tx.user_id))
}

pub fn tell_including_actor(edit tx: Tx, id: Str, news: News, person_ids: [Text]) {
  for person_id in person_ids {
    Notices {}.add(edit tx, person_id, Notice { news, complaint_id: id, person_id })
  }
}

fn who_is_next(db: State, filed: Complaint) -> (News, List<Text>) {
  match filed.phase() {
    :awaiting_findings => {
      news: News = if db.handler_of(filed) is none { :needs_handler } else { :assigned }
      (news, db.handler_or_eligible_ids(filed))
    }
    :awaiting_answers => (:findings, [filed.member_id])
    :closed => (:closed, [filed.member_id])
  }
}

// ## Sending

// Runs until the server stops.
pub fn keep_sending() {
  site_url = mail_settings.site_url() catch _ { return }  // sign_in_mail.stet logs why.
  outbox.keep_sending(Notices {}, (mailer, job) => send(mailer, site_url, job))
}

fn send(mailer: Mailer, site_url: Href, job: jobs.Job<Notice>) {
  claim before mail.try_send_smtp(_, _, sent) {
    last State.may_be_told(_, told, id) returned true
      and id == job.value.complaint_id
      and sent.cc.is_empty()
      and sent.bcc.is_empty()
      and every mailbox in sent.to {
        smtp.Address.parse_international(told.name) == mailbox.address
      }
  }

  Notice { news, complaint_id, person_id } = job.value
  account = database.members().get(person_id) else return

  // They may have been named or removed while this was waiting to be sent.
  if not database.state().may_be_told(account, complaint_id) { return }

  link: Href = "{site_url}/complaints/{complaint_id}"
  text: Text = "{news.subject}. To read it, sign in:\n\n{link}\n"
  outbox.mail_to(mailer, account, "{news.subject} ({complaint_id})", text, job.idempotency_key)
}
