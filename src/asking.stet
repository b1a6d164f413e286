// Asking the member before ruling. Each mutation takes the `round` that its form was written for,
// counting from the complaint's first, so that a form which was left open can't be taken for
// another.
import calls { Seen }
import server/backend { Tx }
import server/jobs
import ../share/procedure { Question, Reply }
import ./deciding { moved_on }
import ./notices
import ./state { State, database }

const asked_since =
  "Other questions have been asked since you wrote this. Read them before you go on."

export mutation ask(
  edit db: State,
  edit tx: Tx,
  id: Text,
  stage: Seen<Int>,
  round: Seen<Int>,
  questions: List<Question>,
) {
  filed = db.complaint_to_hear(tx, id)
  stage.check_unchanged(filed.stage(), message: moved_on)
  round.check_unchanged(filed.rounds.size + 1, message: asked_since)
  asked = filed.with_round(tx.user_id, questions, tx.now)
  db.put_complaint(id, asked)
  db.put_reminder(id, asked.rounds[filed.rounds.size].reply_by())
  notices.tell(edit tx, id, :questions, [filed.member_id])
}

export mutation send_replies(
  edit db: State,
  edit tx: Tx,
  id: Text,
  round: Seen<Int>,
  replies: List<Reply>,
) {
  filed = db.complaint_as_member(tx, id)
  round.check_unchanged(filed.rounds.size, message: asked_since)
  db.put_complaint(id, filed.with_replies(replies, tx.now))
  notices.tell(edit tx, id, :replied, db.hearers_of(filed))
}

// Tells handlers when the member's time has ended with no reply, until the server stops.
pub fn report_silences() {
  jobs.when_due(database, db => db.reminder_times(), report_silence)
}

// A reply leaves its reminder, and this may run late, so there may be nobody to tell.
fn report_silence(edit db: State, edit tx: Tx, id: Str) {
  db.remove_reminder(id)
  notices.tell(edit tx, id, :no_reply, db.hearers_awaiting_reply(id))
}
