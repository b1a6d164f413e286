// Who is eligible to hear a complaint at its present stage, and giving it to one of them.
import calls { Seen }
import server/backend { Now, Tx, User }
import ./complaint { Complaint, Conflict }
import ./notices
import ./roles
import ./state { State }

// What a choice of handler rests on. If it changes before the choice arrives, that's refused.
pub data Assignment { id: Text, stage: Int, handler_id: Text? }

// A handler is eligible if they have no conflict.
pub data Candidate { key id: Text, name: Text, is_me: Bool, conflict: Conflict? }

pub data Bench { assignment: Assignment, candidates: List<Candidate>, may_assign: Bool }

export query bench(user: User, db: State, now: Now, id: Text) -> Bench {
  claim succeeds == db.is_open_to(user.id, user.role, id)

  // It lists just the handlers, each with whatever bars them from this complaint.
  claim if succeeds {
    every handler_id: Text {
      result.candidates.any(it => it.id == handler_id) == db.handlers.has(handler_id)
    }
  }

  claim if succeeds {
    db.saved_complaint(id) is some(saved) and every candidate in result.candidates {
      candidate.conflict == saved.conflict_of(candidate.id)
    }
  }

  filed = db.open_complaint(user, id)
  candidates = db.handlers.all().keys().map(it => Candidate {
    id: it,
    name: db.name_of(it),
    is_me: it == user.id,
    conflict: filed.conflict_of(it),
  })

  Bench {
    assignment: assignment_of(db, id, filed),
    candidates: candidates.sorted_by(it => (not it.is_me, it.name.lower_ascii())),
    may_assign: db.may_assign(user, filed, now),
  }
}

// With no `handler_id`, this hands the complaint back for someone else to take.
export mutation assign(edit db: State, edit tx: Tx, seen: Seen<Assignment>, handler_id: Text?) {
  // An eligible handler can always give an unassigned complaint to any eligible handler.
  claim if old db.saved_complaint(seen.value.id) is some(was)
      and handler_id is some(chosen)
      and was.phase() == :awaiting_findings
      and was.handler_id is none
      and seen.value.handler_id is none
      and seen.value.stage == was.stage()
      and roles.is_handler_or_above(tx.role)
      and was.conflict_of(tx.user_id) is none
      and old db.handlers.has(chosen)
      and was.conflict_of(chosen) is none {
    succeeds
  }

  claim if succeeds {
    db.saved_complaint(seen.value.id) is some(updated) and updated.handler_id == handler_id
  }

  id = seen.value.id
  filed = db.complaint_to_assign(tx, id)
  seen.check_unchanged(assignment_of(db, id, filed))
  if handler_id is some(chosen) { check_eligible(db, filed, chosen) }
  assigned = Complaint { ..filed, handler_id }
  db.put_complaint(id, assigned)
  notices.announce(db, edit tx, id, assigned)
}

fn assignment_of(db: State, id: Str, filed: Complaint) -> Assignment {
  Assignment { id, stage: filed.stage(), handler_id: db.handler_of(filed) }
}

fn check_eligible(db: State, filed: Complaint, handler_id: Str) {
  claim succeeds == (db.handlers.has(handler_id) and filed.conflict_of(handler_id) is none)

  if not db.handlers.has(handler_id) { fail calls.invalid("That person isn't a handler.") }
  if filed.conflict_of(handler_id) is some(conflict) { fail calls.invalid(explain(conflict)) }
}

table explain(conflict: Conflict) -> Str {
  :is_named   => "Nobody can hear a complaint that names them."
  :complained => "Nobody can hear their own complaint."
  :has_ruled  => "Nobody can rule on a point twice."
}
