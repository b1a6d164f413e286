// A complaint, and the two steps that move it on: a handler's findings and the member's answers.
// Before the findings, there may be questions. Who may take a step is decided in access.stet.
import calls
import ../share/procedure {
  Answer, Phase, Question, Reply, Ruling, Standing, days_for_findings, max_points, rounds_per_stage,
}
import ../share/wording { Title }
import ./changes
import ./point { Finding, Point }
import ./round { Response, Round }
import ./steps

// Whether it's closed isn't saved, but follows from its points, so the two can't disagree.
pub data Complaint {
  member_id: Text,
  title: Title,
  filed_at: Moment,
  subject_ids: List<Text>,  // the people whom it's about
  points: List<Point>,
  handler_id: Text? = none,  // whoever is to make the next findings
  rounds: List<Round> = [],  // of questions, at every stage, oldest first
} where 1 <= points.size <= max_points

pub fn Complaint.phase(self) -> Phase {
  // A complaint is closed exactly when every point is accepted or finally decided.
  claim (result == :closed)
    == every point in @points { point.accepted_at is not none or point.findings.size == 3 }

  // Otherwise, it's waiting for what each of its points in dispute is.
  claim if changes.is_in_step(self) {
    every point in @points {
      match point.standing() {
        :awaiting_finding => result == :awaiting_findings
        :awaiting_answer => result == :awaiting_answers
        :accepted | :final => true
      }
    }
  }

  if @has_point(:awaiting_finding) { return :awaiting_findings }
  if @has_point(:awaiting_answer) { :awaiting_answers } else { :closed }
}

fn Complaint.has_point(self, standing: Standing) -> Bool {
  @points.any(it => it.standing() == standing)
}

// The stage that its points in dispute are all at, or else the one at which it closed.
pub fn Complaint.stage(self) -> Int {
  claim if changes.is_in_step(self) {
    every point in @points { point.is_settled() or result == point.appeals.size + 1 }
  }

  claim 1 <= result <= 3

  @points.map(it => it.stage()).max() else panic("a complaint has at least one point")
}

// When it entered its present phase.
pub fn Complaint.last_moved_at(self) -> Moment {
  var latest = @filed_at
  for point in @points {
    for step in [point.findings.last()?.at, point.appeals.last()?.at, point.accepted_at] {
      if step is some(at) and at > latest { latest = at }
    }
  }

  latest
}

// This is a target, and missing it decides nothing. A change of handler doesn't put it back, but a
// round of questions does, unless it came too late. While one is open, this is as late as it can
// be.
pub fn Complaint.due_at(self) -> Moment? {
  if @phase() != :awaiting_findings { return none }
  stage = @stage()
  var due_at = @last_moved_at() + 24h * days_for_findings
  for round in @rounds {
    if round.stage == stage and round.asked_at <= due_at { due_at += round.time_open() }
  }

  due_at
}

pub fn Complaint.is_overdue(self, now: Moment) -> Bool {
  @due_at() is some(due_at) and now > due_at
}

// ## Who can hear it

pub type Conflict = is_named | complained | has_ruled

// Returns why this person can't hear the points that are still in dispute, or none if they can.
pub fn Complaint.conflict_of(self, person_id: Str) -> Conflict? {
  claim (result is none)
    == (not @subject_ids.has(person_id) and person_id != @member_id and every point in @points {
      point.is_settled() or every finding in point.findings { finding.handler_id != person_id }
    })

  if @subject_ids.has(person_id) { return :is_named }
  if person_id == @member_id { return :complained }
  if @points.any(it => not it.is_settled() and it.was_heard_by(person_id)) { return :has_ruled }
  none
}

// Takes everyone whom it's now about. If its handler is among them, they lose it.
pub fn Complaint.naming(self, subject_ids: [Text]) -> Complaint {
  names_handler = @handler_id is some(id) and subject_ids.has(id)
  Complaint { ..self, subject_ids, handler_id: if names_handler { none } else { @handler_id } }
}

// ## Asking the member

pub fn Complaint.rounds_left(self) -> Int {
  stage = @stage()
  rounds_per_stage - @rounds.count(it => it.stage == stage)
}

pub fn Complaint.rounds_replied(self) -> Int { @rounds.count(it => it.response is not none) }

// The round that the member can still reply to, in time or late. Findings or another round end it.
pub fn Complaint.pending_round(self) -> read Round? {
  latest = try @rounds.last()
  if latest.response is not none or latest.stage != @stage() { return none }
  if @phase() == :awaiting_findings { latest } else { none }
}

// When the member's time to reply ends, or none if no round is open.
pub fn Complaint.reply_by(self, now: Moment) -> Moment? {
  claim (result is not none) == changes.has_time_to_reply(self, now)
  claim if result is some(end) { end == @rounds[@rounds.size - 1].asked_at + 168h }

  pending = try @pending_round()
  if pending.is_late(now) { none } else { pending.reply_by() }
}

pub fn Complaint.check_no_round_is_open(self, now: Moment) {
  if @reply_by(now) is not none {
    fail calls.invalid("The member still has time to reply to the questions.")
  }
}

// Takes one question each on one or more of the points that await a finding.
pub fn Complaint.with_round(self, handler_id: Str, questions: [Question], at: Moment) -> Complaint {
  @check_no_round_is_open(at)
  if @rounds_left() <= 0 {
    fail calls.invalid("This stage has had its {rounds_per_stage} rounds of questions.")
  }

  if questions.is_empty() { fail calls.invalid("Ask about at least one point.") }
  numbers = questions.map(it => it.number)
  if not numbers.all(it => @awaits_finding(it)) or Set.of(numbers).size < numbers.size {
    fail calls.invalid(
      "You can ask one question on each point that awaits a finding, and on no other."
    )
  }

  asked = Round { stage: @stage(), handler_id, asked_at: at, questions }
  Complaint { ..self, rounds: @rounds + [asked] }
}

fn Complaint.awaits_finding(self, number: Int) -> Bool {
  1 <= number <= @points.size and @points[number - 1].standing() == :awaiting_finding
}

// Takes one reply to each of the pending round's questions, and no other.
pub fn Complaint.with_replies(self, replies: [Reply], at: Moment) -> Complaint {
  // `stet prove --thorough` needs this to show that a reply keeps to `State.rules`.
  claim if succeeds { changes.keeps_the_record(self, result) }

  pending =
    @pending_round() else fail calls.invalid("There are no questions waiting for your reply.")
  is_complete = replies.size == pending.questions.size
    and pending.questions.all(question => replies.any(it => it.number == question.number))
  if not is_complete {
    fail calls.invalid("Reply to each of the questions, and to nothing else.")
  }

  var rounds = copy @rounds
  rounds[rounds.size - 1].response = Response { replies, at }
  Complaint { ..self, rounds }
}

// ## Moving it on

// Takes one ruling for each point that awaits a finding, and none for any other.
pub fn Complaint.with_findings(self, handler_id: Str, rulings: [Ruling], at: Moment) -> Complaint {
  claim if succeeds { result.phase() != :awaiting_findings }
  claim if succeeds { changes.keeps_the_record(self, result) }
  claim if succeeds { changes.keeps_settled_points(self, result) }
  claim if succeeds { changes.adds_no_answer(self, result) }
  claim if succeeds { changes.is_full_hearing(self, result, handler_id) }
  claim if succeeds and changes.is_in_step(self) { changes.is_in_step(result) }
  claim never panics
  claim succeeds == steps.are_fair_rulings(self, handler_id, rulings)
  claim if succeeds {
    every ruling in rulings { steps.saves_ruling(self, result, ruling, handler_id, at) }
  }

  proof steps.counting_is_enough(rulings.map(it => it.number), @points, :awaiting_finding)
  if rulings.size != @points.count(it => it.standing() == :awaiting_finding) { refuse_rulings() }
  points = List.filled_by(@points.size, i => ruled(@points[i], i + 1, handler_id, rulings, at))
  prove rulings.all_distinct(it => it.number)
  prove every ruling in rulings {
    @points.get(ruling.number - 1)?.standing() == :awaiting_finding
  }

  Complaint { ..self, points, handler_id: none }
}

fn ruled(point: Point, number: Int, handler_id: Str, rulings: [Ruling], at: Moment) -> Point {
  if point.standing() != :awaiting_finding { return point }
  if point.was_heard_by(handler_id) {
    fail calls.forbidden("You've already ruled on point {number}.")
  }

  ruling = rulings.first_where(it => it.number == number) else refuse_rulings()
  point.with_finding(Finding { handler_id, verdict: ruling.verdict, reason: ruling.reason, at })
}

fn refuse_rulings() -> never {
  fail calls.invalid("Give one finding on each point that's in dispute, and on no other.")
}

// Takes one answer for each point that awaits one, and none for any other.
pub fn Complaint.with_answers(self, answers: [Answer], at: Moment) -> Complaint {
  claim if succeeds { not result.has_point(:awaiting_answer) }
  claim if succeeds { changes.keeps_the_record(self, result) }
  claim if succeeds { changes.keeps_settled_points(self, result) }
  claim if succeeds { changes.adds_no_finding(self, result) }
  claim if succeeds and changes.is_in_step(self) { changes.is_in_step(result) }
  claim never panics
  claim succeeds == steps.are_fair_answers(self, answers)
  claim if succeeds {
    every answer in answers { steps.saves_answer(self, result, answer, at) }
  }

  proof steps.counting_is_enough(answers.map(it => it.number), @points, :awaiting_answer)
  if answers.size != @points.count(it => it.standing() == :awaiting_answer) { refuse_answers() }
  points = List.filled_by(@points.size, i => answered(@points[i], i + 1, answers, at))
  prove every i, point in @points {
    if point.standing() == :awaiting_answer {
      any answer in answers {
        answer.number == i + 1 and steps.is_answered(point, points[i], answer.choice, at)
      }
    }
  }

  prove answers.all_distinct(it => it.number)
  prove every answer in answers {
    @points.get(answer.number - 1)?.standing() == :awaiting_answer
  }

  Complaint { ..self, points }
}

fn answered(point: Point, number: Int, answers: [Answer], at: Moment) -> Point {
  claim succeeds
    == (point.standing() != :awaiting_answer or answers.map(it => it.number).has(number))
  claim if succeeds {
    if point.standing() == :awaiting_answer {
      any answer in answers {
        answer.number == number and steps.is_answered(point, result, answer.choice, at)
      }
    } else {
      identical(result, point)
    }
  }

  if point.standing() != :awaiting_answer { return point }
  answer = answers.first_where(it => it.number == number) else refuse_answers()
  point.with_choice(answer.choice, at)
}

fn refuse_answers() -> never {
  fail calls.invalid("Accept or appeal each finding that awaits your answer, and no other.")
}
