// One numbered point of a complaint, and its way up the stages.
import ../share/procedure { Choice, Standing, Verdict, final_stage }
import ../share/wording { Grievance, Reason, Remedy }

pub data Finding { handler_id: Text, verdict: Verdict, reason: Reason, at: Moment }
pub data Appeal { grounds: Reason, at: Moment }

// `findings` has one for each stage so far, and `appeals[i]` is against `findings[i]`.
pub data Point {
  grievance: Grievance,
  remedy: Remedy,
  findings: List<Finding> = [],
  appeals: List<Appeal> = [],
  accepted_at: Moment? = none,
}
  // A point moves up only when it's appealed, and there's no appeal from the final stage.
  where appeals.size <= findings.size <= appeals.size + 1
    and appeals.size < final_stage
    and (accepted_at is none or findings.size > appeals.size)
    and are_by_different_handlers(findings)

fn are_by_different_handlers(findings: [Finding]) -> Bool {
  match findings {
    [] | [_] => true
    [first, second] => first.handler_id != second.handler_id
    [first, second, third] => first.handler_id != second.handler_id
      and third.handler_id != first.handler_id
      and third.handler_id != second.handler_id
    else => false
  }
}

// No Point that has two findings by one person can be made, saved or loaded.
pub proof fn nobody_rules_twice(point: Point) {
  claim every i in 0..point.findings.size {
    every j in 0..i { point.findings[i].handler_id != point.findings[j].handler_id }
  }
}

pub fn Point.stage(self) -> Int { @appeals.size + 1 }

pub fn Point.standing(self) -> Standing {
  claim match result {
    :awaiting_finding => @findings.size == @appeals.size
    :awaiting_answer => @appeals.size < @findings.size < 3 and @accepted_at is none
    :accepted => @accepted_at is not none
    :final => @findings.size == 3 and @accepted_at is none
  }

  if @accepted_at is not none { return :accepted }
  if @findings.size == final_stage { return :final }
  if @findings.size == @appeals.size { :awaiting_finding } else { :awaiting_answer }
}

pub fn Point.is_settled(self) -> Bool {
  claim result == (@accepted_at is not none or @findings.size == 3)

  @standing() is :accepted | :final
}

pub fn Point.was_heard_by(self, handler_id: Str) -> Bool {
  @findings.any(it => it.handler_id == handler_id)
}

pub fn Point.with_finding(self, finding: Finding) -> Point {
  require @standing() == :awaiting_finding and not @was_heard_by(finding.handler_id)
  claim never panics

  Point { ..self, findings: @findings + [finding] }
}

pub fn Point.with_choice(self, choice: Choice, at: Moment) -> Point {
  require @standing() == :awaiting_answer
  claim never panics
  claim match choice {
    :accept => result.standing() == :accepted and result.stage() == @stage()
    :appeal(_) => result.standing() == :awaiting_finding and result.stage() == @stage() + 1
  }

  match choice {
    :accept => Point { ..self, accepted_at: at }
    :appeal(grounds) => Point { ..self, appeals: @appeals + [Appeal { grounds, at }] }
  }
}
