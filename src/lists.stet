// The lists of complaints: a member's own, and the handlers' desk.
import server/backend { Now, User }
import ./case_file { Progress, progress_of }
import ./point { Point }
import ./state { State }

pub data Summary {
  key id: Text,
  title: Text,
  member: Text,
  filed_at: Moment,
  progress: Progress,
  marks: List<Mark>,
  is_with_me: Bool,
  is_free_to_take: Bool,
}

// How one point was settled, if it has been.
pub type Mark = open | upheld | rejected

// The complaints that the user has made, newest first.
export query mine(user: User, db: State, now: Now) -> List<Summary> {
  claim succeeds and every id: Text {
    result.any(it => it.id == id)
      == (db.is_open_to(user.id, user.role, id) and db.is_made_by(user.id, id))
  }

  db.own_complaint_ids(user)
    .map(id => summarize(db, user, id, now))
    .sorted_by(it => it.filed_at)
    .reversed()
}

// Other people's complaints, starting with the one that has waited longest. A member gets none.
export query desk(user: User, db: State, now: Now) -> List<Summary> {
  claim succeeds and every id: Text {
    result.any(it => it.id == id)
      == (db.is_open_to(user.id, user.role, id) and not db.is_made_by(user.id, id))
  }

  db.others_complaint_ids(user)
    .map(id => summarize(db, user, id, now))
    .sorted_by(it => it.progress.moved_at)
}

fn summarize(db: State, user: User, id: Text, now: Moment) -> Summary {
  claim succeeds == db.is_open_to(user.id, user.role, id)
  claim if succeeds { result.id == id }

  filed = db.open_complaint(user, id)
  Summary {
    id,
    title: filed.title,
    member: db.name_of(filed.member_id),
    filed_at: filed.filed_at,
    progress: progress_of(db, filed, now),
    marks: filed.points.map(mark_of),
    is_with_me: state.may_hear(user, filed),
    is_free_to_take: db.handler_of(filed) is none and db.may_assign(user, filed, now),
  }
}

fn mark_of(point: Point) -> Mark {
  if not point.is_settled() { return :open }
  if point.findings.last()?.verdict == :rejected { :rejected } else { :upheld }
}
