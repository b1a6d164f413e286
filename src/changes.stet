// How a saved complaint may change, for `State.rules` and `State.invariants`. Most of these compare
// it as it `was` with how it is once `updated`. They read its fields and call none of the code that
// they judge, so that one slip can't change both.
import ./complaint { Complaint }
import ./point { Point }
import ./round { Round }

// Words, questions, replies, findings, appeals and names are only ever added.
pub fn keeps_the_record(was: Complaint, updated: Complaint) -> Bool {
  updated.member_id == was.member_id
    and updated.title == was.title
    and updated.filed_at == was.filed_at
    and was.subject_ids.all(id => updated.subject_ids.has(id))
    and all_points(was, updated, (earlier, later) => {
      later.grievance == earlier.grievance
        and later.remedy == earlier.remedy
        and later.findings.starts_with(earlier.findings)
        and later.appeals.starts_with(earlier.appeals)
    })
    and all_rounds(was, updated, (earlier, later) => {
      later.stage == earlier.stage
        and later.handler_id == earlier.handler_id
        and later.asked_at == earlier.asked_at
        and later.questions == earlier.questions
        and (earlier.response is none or later.response == earlier.response)
    })
}

pub fn keeps_settled_points(was: Complaint, updated: Complaint) -> Bool {
  all_points(was, updated, (earlier, later) => not is_settled(earlier) or later == earlier)
}

pub fn adds_no_answer(was: Complaint, updated: Complaint) -> Bool {
  all_points(was, updated, (earlier, later) => {
    later.appeals.size == earlier.appeals.size and later.accepted_at == earlier.accepted_at
  })
}

pub fn adds_no_finding(was: Complaint, updated: Complaint) -> Bool {
  all_points(was, updated, (earlier, later) => later.findings.size == earlier.findings.size)
}

// Every point that awaited a finding has one more, in this handler's name, and no other point has.
pub fn is_full_hearing(was: Complaint, updated: Complaint, handler_id: Str) -> Bool {
  all_points(was, updated, (earlier, later) => {
    count = earlier.findings.size
    if count > earlier.appeals.size { return later.findings.size == count }
    later.findings.size == count + 1 and later.findings[count].handler_id == handler_id
  })
}

// There's one more round, in this handler's name. It's the first or second of its stage, and each
// of its questions is on a point that awaits that stage's finding.
pub fn is_fair_round(was: Complaint, updated: Complaint, handler_id: Str, at: Moment) -> Bool {
  if updated.rounds.size != was.rounds.size + 1 { return false }
  added = updated.rounds[was.rounds.size]
  added.handler_id == handler_id
    and added.asked_at == at
    and added.response is none
    and was.rounds.count(it => it.stage == added.stage) < 2
    and not added.questions.is_empty()
    and added.questions.all(question => {
      1 <= question.number <= updated.points.size
        and is_unheard(updated.points[question.number - 1])
    })
    and is_at_stage(updated, added.stage)
}

pub fn adds_no_reply(was: Complaint, updated: Complaint) -> Bool {
  all_rounds(was, updated, (earlier, later) => later.response == earlier.response)
}

// Only the latest round has a new reply, which is dated `at`, and came before its stage's findings.
pub fn is_fair_reply(was: Complaint, updated: Complaint, at: Moment) -> Bool {
  latest = updated.rounds.last() else return false
  updated.rounds.size == was.rounds.size
    and updated.rounds.starts_with(was.rounds[..was.rounds.size - 1])
    and latest.response?.at == at
    and is_at_stage(was, latest.stage)
}

// The latest questions are under seven days old, and have had neither a reply nor findings.
pub fn has_time_to_reply(filed: Complaint, at: Moment) -> Bool {
  filed.rounds.last() is some(latest)
    and latest.response is none
    and at < latest.asked_at + 168h
    and is_at_stage(filed, latest.stage)
}

// It awaits findings, and this is the highest stage that any of its points has reached.
fn is_at_stage(filed: Complaint, stage: Int) -> Bool {
  filed.points.any(is_unheard)
    and filed.points.any(point => point.appeals.size + 1 == stage)
    and filed.points.all(point => point.appeals.size < stage)
}

fn is_unheard(point: Point) -> Bool { point.findings.size == point.appeals.size }

// It isn't a choice when a handler lets go of a complaint, or loses it by being named.
pub fn chooses_handler(was: Complaint, updated: Complaint, user_id: Str) -> Bool {
  match (was.handler_id, updated.handler_id) {
    (some(leaver_id), none) => leaver_id != user_id and not updated.subject_ids.has(leaver_id)
    else => updated.handler_id != was.handler_id
  }
}

// If it has a handler, there's something for them to rule on, and nothing that bars them.
pub fn has_fit_handler(filed: Complaint) -> Bool {
  id = filed.handler_id else return true
  id != filed.member_id
    and not filed.subject_ids.has(id)
    and filed.points.any(point => point.findings.size == point.appeals.size)
    and filed.points.all(
      point => is_settled(point) or point.findings.all(it => it.handler_id != id)
    )
}

// The points in dispute have all had as many findings and appeals as each other. Any that are
// settled were left behind at an earlier stage.
pub fn is_in_step(filed: Complaint) -> Bool {
  filed.points.all(
    point => is_settled(point) or filed.points.all(other => keeps_pace(point, other))
  )
}

fn keeps_pace(disputed: Point, other: Point) -> Bool {
  if is_settled(other) { return other.appeals.size < disputed.appeals.size }
  other.appeals.size == disputed.appeals.size and other.findings.size == disputed.findings.size
}

fn is_settled(point: Point) -> Bool { point.accepted_at is not none or point.findings.size == 3 }

fn all_points(was: Complaint, updated: Complaint, holds: fn(Point, Point) -> Bool) -> Bool {
  if was.points.size != updated.points.size { return false }
  for i, earlier in was.points {
    if not holds(earlier, updated.points[i]) { return false }
  }

  true
}

// Tests each round that there was. It's false if one has been removed.
fn all_rounds(was: Complaint, updated: Complaint, holds: fn(Round, Round) -> Bool) -> Bool {
  if updated.rounds.size < was.rounds.size { return false }
  for i, earlier in was.rounds {
    if not holds(earlier, updated.rounds[i]) { return false }
  }

  true
}
