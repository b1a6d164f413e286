// One complaint, as it's shown to someone who may open it.
import server/backend { Now, User }
import ../share/procedure { Phase, Standing, Verdict }
import ../share/wording { Remedy }
import ./complaint { Complaint }
import ./point { Appeal, Point }
import ./state { State }

pub data CaseFile {
  id: Text,
  title: Text,
  member: Text,
  is_mine: Bool,
  may_hear: Bool,
  subjects: List<Text>,
  filed_at: Moment,
  progress: Progress,
  points: List<ShownPoint>,
}

pub data Progress {
  phase: Phase,
  stage: Int,
  handler: Text?,
  moved_at: Moment,
  due_at: Moment?,
  is_overdue: Bool,
}

pub data ShownPoint {
  key number: Int,
  grievance: Text,
  remedy: Remedy,
  standing: Standing,
  findings: List<ShownFinding>,
  accepted_at: Moment?,
}

pub data ShownFinding {
  key stage: Int,
  handler: Text,
  verdict: Verdict,
  reason: Text,
  at: Moment,
  appeal: Appeal?,
}

export query open(user: User, db: State, now: Now, id: Text) -> CaseFile {
  claim succeeds == db.is_open_to(user.id, user.role, id)

  // People rule on a point and answer it by the number that they're shown here.
  claim if succeeds {
    db.saved_complaint(id) is some(saved)
      and result.id == id
      and result.progress.phase == saved.phase()
      and result.progress.stage == saved.stage()
      and result.points.size == saved.points.size
      and every i, shown in result.points {
        shown.number == i + 1 and shows(shown, saved.points[i])
      }
  }

  filed = db.open_complaint(user, id)
  CaseFile {
    id,
    title: filed.title,
    member: db.name_of(filed.member_id),
    is_mine: filed.member_id == user.id,
    may_hear: state.may_hear(user, filed),
    subjects: filed.subject_ids.map(it => db.name_of(it)),
    filed_at: filed.filed_at,
    progress: progress_of(db, filed, now),
    points: List.filled_by(filed.points.size, i => show_point(db, i + 1, filed.points[i])),
  }
}

pub fn progress_of(db: State, filed: Complaint, now: Moment) -> Progress {
  Progress {
    phase: filed.phase(),
    stage: filed.stage(),
    handler: db.handler_of(filed).map(id => db.name_of(id)),
    moved_at: filed.last_moved_at(),
    due_at: filed.due_at(),
    is_overdue: filed.is_overdue(now),
  }
}

spec fn shows(shown: ShownPoint, saved: Point) -> Bool {
  opaque  // This keeps the proofs in privacy.stet quick.

  shown.grievance == saved.grievance
    and shown.remedy == saved.remedy
    and shown.standing == saved.standing()
    and shown.findings.size == saved.findings.size
    and every i, finding in shown.findings {
      finding.stage == i + 1
        and finding.verdict == saved.findings[i].verdict
        and finding.reason == saved.findings[i].reason
        and finding.appeal == saved.appeals.get(i)
    }
}

fn show_point(db: State, number: Int, point: Point) -> ShownPoint {
  ShownPoint {
    number,
    grievance: point.grievance,
    remedy: point.remedy,
    standing: point.standing(),
    findings: List.filled_by(point.findings.size, i => show_finding(db, point, i)),
    accepted_at: point.accepted_at,
  }
}

fn show_finding(db: State, point: Point, index: Int) -> ShownFinding {
  finding = point.findings[index]
  ShownFinding {
    stage: index + 1,
    handler: db.name_of(finding.handler_id),
    verdict: finding.verdict,
    reason: finding.reason,
    at: finding.at,
    appeal: point.appeals.get(index),
  }
}
