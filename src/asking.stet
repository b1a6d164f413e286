// Asking the member before ruling. Each mutation takes the `round` that its form was written for,
// counting from the complaint's first, so that a form which was left open can't be taken for
// another.
import calls { Seen }
import server/backend { Tx }
import ../share/procedure { Question, Reply }
import ./deciding { moved_on }
import ./state { State }

const asked_since =
  "Other questions have been asked since you wrote this. Read them before you go on."

export mutation ask(
  edit db: State,
  edit tx: Tx,
  id: Text,
  stage: Seen<Int>,
  round: Seen<Int>,
  questions: List<Question>,
) {
  filed = db.complaint_to_hear(tx, id)
  stage.check_unchanged(filed.stage(), message: moved_on)
  round.check_unchanged(filed.rounds.size + 1, message: asked_since)
  db.put_complaint(id, filed.with_round(tx.user_id, questions, tx.now))
}

export mutation send_replies(
  edit db: State,
  edit tx: Tx,
  id: Text,
  round: Seen<Int>,
  replies: List<Reply>,
) {
  filed = db.complaint_as_member(tx, id)
  round.check_unchanged(filed.rounds.size, message: asked_since)
  db.put_complaint(id, filed.with_replies(replies, tx.now))
}
