// The outcome letter, which is put together from the latest finding on every point.
import calls
import server/backend { User }
import ../share/procedure { Standing, Verdict }
import ./point { Point }
import ./state { State }

pub data Letter {
  title: Text,
  member: Text,
  filed_at: Moment,
  dated: Moment,
  is_final: Bool,
  outcomes: List<Outcome>,
}

pub data Outcome {
  key number: Int,
  grievance: Text,
  remedy_sought: Text,
  stage: Int,
  handler: Text,
  verdict: Verdict,
  reason: Text,
  standing: Standing,
}

export query assemble(user: User, db: State, id: Text) -> Letter {
  // Whoever can open the complaint gets a letter, once every point has a finding.
  claim succeeds
    == (db.is_open_to(user.id, user.role, id)
      and db.saved_complaint(id) is some(saved)
      and every point in saved.points { point.findings.size > 0 })

  // It has every saved point, in order, each with its last finding.
  claim if succeeds {
    db.saved_complaint(id) is some(saved)
      and result.title == saved.title
      and result.member == db.name_of(saved.member_id)
      and result.filed_at == saved.filed_at
      and result.outcomes.size == saved.points.size
      and every i, outcome in result.outcomes {
        outcome.number == i + 1 and reports(db, outcome, saved.points[i])
      }
  }

  // It calls itself final exactly when nothing in it can change.
  claim if succeeds {
    result.is_final == every outcome in result.outcomes { outcome.standing is :accepted | :final }
  }

  filed = db.open_complaint(user, id)
  if filed.points.any(it => it.findings.is_empty()) {
    fail calls.not_found("There will be a letter once the first findings are issued.")
  }

  Letter {
    title: filed.title,
    member: db.name_of(filed.member_id),
    filed_at: filed.filed_at,
    dated: filed.last_moved_at(),
    is_final: filed.phase() == :closed,
    outcomes: List.filled_by(filed.points.size, i => outcome_of(db, i + 1, filed.points[i])),
  }
}

spec fn reports(db: State, outcome: Outcome, saved: Point) -> Bool {
  opaque  // This keeps the proofs in privacy.stet quick.

  saved.findings.last() is some(latest)
    and outcome.grievance == saved.grievance
    and outcome.remedy_sought == saved.remedy
    and outcome.stage == saved.findings.size
    and outcome.handler == db.name_of(latest.handler_id)
    and outcome.verdict == latest.verdict
    and outcome.reason == latest.reason
    and outcome.standing == saved.standing()
}

fn outcome_of(db: State, number: Int, point: Point) -> Outcome {
  latest = point.findings.last() else panic("a letter waits for a finding on every point")
  Outcome {
    number,
    grievance: point.grievance,
    remedy_sought: point.remedy,
    stage: point.findings.size,
    handler: db.name_of(latest.handler_id),
    verdict: latest.verdict,
    reason: latest.reason,
    standing: point.standing(),
  }
}
