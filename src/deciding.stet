// Deciding a complaint's points. Each mutation takes the `stage` that its form was written for, so
// that a form which was left open can't be taken for a later stage's.
import calls { Seen }
import server/backend { Tx }
import ../share/procedure { Answer, Ruling }
import ./changes
import ./notices
import ./state { State }
import ./steps
import ./stuck

pub const moved_on = "This complaint has moved to another stage. Read it again before you go on."
const replied_since = "The member has replied, and your page hadn't shown it yet. Read the reply, and then send your findings again."

// `replied` is how many rounds the page had shown a reply to. One from an older release shows none.
export mutation issue_findings(
  edit db: State,
  edit tx: Tx,
  id: Text,
  stage: Seen<Int>,
  rulings: List<Ruling>,
  // allow(unchecked-edit): this default is refused once there's any reply.
  replied: Seen<Int> = Seen.of(0),
) {
  spec saved = old db.saved_complaint(id)
  claim succeeds
    == (saved is some(was)
      and old db.is_open_to(tx.user_id, tx.role, id)
      and was.handler_id == tx.user_id
      and was.conflict_of(tx.user_id) is none
      and stage.value == was.stage()
      and not changes.has_time_to_reply(was, tx.now)
      and replied.value == was.rounds.count(it => it.response is not none)
      and steps.are_fair_rulings(was, tx.user_id, rulings))
  claim if succeeds {
    saved is some(was)
      and db.saved_complaint(id) is some(updated)
      and every ruling in rulings { steps.saves_ruling(was, updated, ruling, tx.user_id, tx.now) }
  }

  filed = db.complaint_to_hear(tx, id)
  stage.check_unchanged(filed.stage(), message: moved_on)
  filed.check_no_round_is_open(tx.now)
  replied.check_unchanged(filed.rounds_replied(), message: replied_since)
  heard = filed.with_findings(tx.user_id, rulings, tx.now)
  db.put_complaint(id, heard)
  notices.announce(db, edit tx, id, heard)
}

export mutation answer_findings(
  edit db: State,
  edit tx: Tx,
  id: Text,
  stage: Seen<Int>,
  answers: List<Answer>,
) {
  spec saved = old db.saved_complaint(id)
  claim succeeds
    == (saved is some(was)
      and old db.is_open_to(tx.user_id, tx.role, id)
      and was.member_id == tx.user_id
      and was.phase() == :awaiting_answers
      and stage.value == was.stage()
      and steps.are_fair_answers(was, answers))
  claim if succeeds {
    saved is some(was)
      and db.saved_complaint(id) is some(updated)
      and every answer in answers { steps.saves_answer(was, updated, answer, tx.now) }
  }

  claim if succeeds { stuck.reports_new_spells(old db, db) }

  filed = db.complaint_as_member(tx, id)
  stage.check_unchanged(filed.stage(), message: moved_on)
  if filed.phase() != :awaiting_answers {
    fail calls.invalid("There are no findings waiting for your answer.")
  }

  answered = filed.with_answers(answers, tx.now)
  db.put_complaint(id, answered)
  notices.announce(db, edit tx, id, answered)
  stuck.announce(db, edit tx, id, filed, answered)
}
