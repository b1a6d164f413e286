// Asking the member before ruling. Each mutation takes the `round` that its form was written for,
// counting from the complaint's first, so that a form which was left open can't be taken for
// another.
import calls { Seen }
import server/backend { Tx }
import server/jobs
import ../share/procedure { Question, Reply }
import ./changes
import ./deciding { moved_on }
import ./notices
import ./state { State, database }
import ./steps

const asked_since =
  "Other questions have been asked since you wrote this. Read them before you go on."

export mutation ask(
  edit db: State,
  edit tx: Tx,
  id: Text,
  stage: Seen<Int>,
  round: Seen<Int>,
  questions: List<Question>,
) {
  spec saved = old db.saved_complaint(id)
  claim succeeds
    == (saved is some(was)
      and old db.is_open_to(tx.user_id, tx.role, id)
      and was.handler_id == tx.user_id
      and was.conflict_of(tx.user_id) is none
      and stage.value == was.stage()
      and round.value == was.rounds.size + 1
      and not changes.has_time_to_reply(was, tx.now)
      and steps.are_fair_questions(was, questions))
  claim if succeeds {
    db.saved_complaint(id) is some(updated)
      and updated.rounds.size == round.value
      and updated.rounds.last()?.questions == questions
  }

  // Asking never costs the member their say. It decides nothing, and they have the whole week.
  claim if succeeds {
    saved is some(was)
      and db.saved_complaint(id) is some(updated)
      and updated.points == was.points
      and every at: Moment {
        if at < tx.now + 168h { changes.has_time_to_reply(updated, at) }
      }
  }

  filed = db.complaint_to_hear(tx, id)
  stage.check_unchanged(filed.stage(), message: moved_on)
  round.check_unchanged(filed.rounds.size + 1, message: asked_since)
  asked = filed.with_round(tx.user_id, questions, tx.now)
  db.put_complaint(id, asked)
  db.put_reminder(id, asked.rounds[filed.rounds.size].reply_by())
  notices.tell_except_actor(edit tx, id, :questions, [filed.member_id])
}

export mutation send_replies(
  edit db: State,
  edit tx: Tx,
  id: Text,
  round: Seen<Int>,
  replies: List<Reply>,
) {
  spec saved = old db.saved_complaint(id)
  claim succeeds
    == (saved is some(was)
      and old db.is_open_to(tx.user_id, tx.role, id)
      and was.member_id == tx.user_id
      and round.value == was.rounds.size
      and steps.are_fair_replies(was, replies))
  claim if succeeds {
    db.saved_complaint(id) is some(updated)
      and updated.rounds.size == round.value
      and steps.saves_replies(updated, replies, tx.now)
  }

  // A reply decides nothing, and never leaves the handler waiting.
  claim if succeeds {
    saved is some(was)
      and db.saved_complaint(id) is some(updated)
      and updated.points == was.points
      and not changes.has_time_to_reply(updated, tx.now)
  }

  filed = db.complaint_as_member(tx, id)
  round.check_unchanged(filed.rounds.size, message: asked_since)
  db.put_complaint(id, filed.with_replies(replies, tx.now))
  notices.tell_except_actor(edit tx, id, :replied, db.handler_or_eligible_ids(filed))
}

// Tells handlers when the member's time has ended with no reply, until the server stops.
pub fn report_silences() {
  jobs.when_due(database, db => db.reminder_times(), report_silence)
}

// A reply leaves its reminder, and this may run late, so there may be nobody to tell.
fn report_silence(edit db: State, edit tx: Tx, id: Str) {
  db.remove_reminder(id)
  notices.tell_except_actor(edit tx, id, :no_reply, db.handlers_awaiting_reply(id))
}
