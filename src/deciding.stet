// Deciding a complaint's points. Each mutation takes the `stage` that its form was written for, so
// that a form which was left open can't be taken for a later stage's.
import calls { Seen }
import server/backend { Tx }
import ../share/procedure { Answer, Ruling }
import ./notices
import ./state { State }

const moved_on = "This complaint has moved to another stage. Read it again before you go on."

export mutation issue_findings(
  edit db: State,
  edit tx: Tx,
  id: Text,
  stage: Seen<Int>,
  rulings: List<Ruling>,
) {
  filed = db.complaint_to_hear(tx, id)
  stage.check_unchanged(filed.stage(), message: moved_on)
  heard = filed.with_findings(tx.user_id, rulings, tx.now)
  db.put_complaint(id, heard)
  notices.announce(db, edit tx, id, heard)
}

export mutation answer_findings(
  edit db: State,
  edit tx: Tx,
  id: Text,
  stage: Seen<Int>,
  answers: List<Answer>,
) {
  filed = db.complaint_as_member(tx, id)
  stage.check_unchanged(filed.stage(), message: moved_on)
  if filed.phase() != :awaiting_answers {
    fail calls.invalid("There are no findings waiting for your answer.")
  }

  answered = filed.with_answers(answers, tx.now)
  db.put_complaint(id, answered)
  notices.announce(db, edit tx, id, answered)
}
