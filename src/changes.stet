// How a saved complaint may change, for `State.rules` and `State.invariants`. Most of these compare
// it as it `was` with how it is `now`. They read its fields and call none of the code that they
// judge, so that one slip can't change both.
import ./complaint { Complaint }
import ./point { Point }

// Words, findings, appeals and names are only ever added.
pub fn keeps_the_record(was: Complaint, now: Complaint) -> Bool {
  now.member_id == was.member_id
    and now.title == was.title
    and now.filed_at == was.filed_at
    and was.subject_ids.all(id => now.subject_ids.has(id))
    and all_points(was, now, (earlier, later) => {
      later.grievance == earlier.grievance
        and later.remedy == earlier.remedy
        and later.findings.starts_with(earlier.findings)
        and later.appeals.starts_with(earlier.appeals)
    })
}

pub fn keeps_settled_points(was: Complaint, now: Complaint) -> Bool {
  all_points(was, now, (earlier, later) => not is_settled(earlier) or later == earlier)
}

pub fn adds_no_answer(was: Complaint, now: Complaint) -> Bool {
  all_points(was, now, (earlier, later) => {
    later.appeals.size == earlier.appeals.size and later.accepted_at == earlier.accepted_at
  })
}

pub fn adds_no_finding(was: Complaint, now: Complaint) -> Bool {
  all_points(was, now, (earlier, later) => later.findings.size == earlier.findings.size)
}

// Every point that awaited a finding has one more, in this handler's name, and no other point has.
pub fn is_full_hearing(was: Complaint, now: Complaint, handler_id: Str) -> Bool {
  all_points(was, now, (earlier, later) => {
    count = earlier.findings.size
    if count > earlier.appeals.size { return later.findings.size == count }
    later.findings.size == count + 1 and later.findings[count].handler_id == handler_id
  })
}

// It isn't a choice when a handler lets go of a complaint, or loses it by being named.
pub fn chooses_handler(was: Complaint, now: Complaint, user_id: Str) -> Bool {
  match (was.handler_id, now.handler_id) {
    (some(leaver_id), none) => leaver_id != user_id and not now.subject_ids.has(leaver_id)
    else => now.handler_id != was.handler_id
  }
}

// If it has a handler, there's something for them to rule on, and nothing that bars them.
pub fn has_fit_handler(filed: Complaint) -> Bool {
  id = filed.handler_id else return true
  id != filed.member_id
    and not filed.subject_ids.has(id)
    and filed.points.any(point => point.findings.size == point.appeals.size)
    and filed.points.all(
      point => is_settled(point) or point.findings.all(it => it.handler_id != id)
    )
}

// The points in dispute have all had as many findings and appeals as each other. Any that are
// settled were left behind at an earlier stage.
pub fn is_in_step(filed: Complaint) -> Bool {
  filed.points.all(
    point => is_settled(point) or filed.points.all(other => keeps_pace(point, other))
  )
}

fn keeps_pace(disputed: Point, other: Point) -> Bool {
  if is_settled(other) { return other.appeals.size < disputed.appeals.size }
  other.appeals.size == disputed.appeals.size and other.findings.size == disputed.findings.size
}

fn is_settled(point: Point) -> Bool { point.accepted_at is not none or point.findings.size == 3 }

fn all_points(was: Complaint, now: Complaint, holds: fn(Point, Point) -> Bool) -> Bool {
  if was.points.size != now.points.size { return false }
  for i, earlier in was.points {
    if not holds(earlier, now.points[i]) { return false }
  }

  true
}
