import ./point { accepted, appealed, heard_by }

// A complaint by Ann about Sam.
pub fn anns_complaint(points: List<Point>) -> Complaint {
  Complaint {
    member_id: "ann",
    title: "The tap",
    filed_at: Moment.epoch(),
    subject_ids: ["sam"],
    points,
  }
}

pub fn reject(number: Int) -> Ruling { Ruling { number, verdict: :rejected, reason: "Not shown." } }

pub fn uphold(number: Int) -> Ruling {
  Ruling { number, verdict: :upheld("We'll put it right."), reason: "It's admitted." }
}

pub fn accept(number: Int) -> Answer { Answer { number, choice: :accept } }
pub fn appeal(number: Int) -> Answer { Answer { number, choice: :appeal("Look again.") } }

const hour_one = Moment.epoch() + 1h

test "the member, the subject and an earlier handler can't hear an appeal" {
  filed = anns_complaint([accepted(heard_by(["hal"])), appealed(heard_by(["hal", "ida"]))])
  expect filed.conflict_of("ann") == :complained and filed.conflict_of("sam") == :is_named
  expect filed.conflict_of(each("hal", "ida")) == :has_ruled
  expect filed.conflict_of("joe") is none
}

test "findings have to cover the points in dispute exactly, in any order" {
  (settled, disputed) = (accepted(heard_by(["hal"])), appealed(heard_by(["hal"])))
  filed = anns_complaint([settled, disputed, disputed])
  wrong: List<List<Int>> = [[], [2], [2, 2], [1, 2], [1, 2, 3], [2, 4], [2, 3, 3], [0, -1]]
  for numbers in wrong {
    expect filed.with_findings("ida", numbers.map(reject), hour_one) fails _
  }

  expect filed.with_findings("hal", [reject(2), reject(3)], hour_one) fails _

  heard = filed.with_findings("ida", [uphold(3), reject(2)], hour_one)
  expect heard.points[0] == settled
  expect heard.points[1].findings[1].verdict is :rejected
  expect heard.points[2].findings[1].verdict is :upheld(_)
}

test "answers have to cover the new findings exactly" {
  filed = anns_complaint([accepted(heard_by(["hal"])), heard_by(["hal", "ida"])])
  wrong: List<List<Int>> = [[], [1], [1, 2], [2, 2], [3]]
  for numbers in wrong {
    expect filed.with_answers(numbers.map(appeal), hour_one) fails _
  }

  expect filed.with_answers([appeal(2)], hour_one).stage() == 3
}

test "answers go by their numbers, and a point can't be both accepted and appealed" {
  filed = anns_complaint(List.filled(2, heard_by(["hal"])))
  expect filed.with_answers([appeal(2), accept(1)], hour_one).points.map(it => it.standing())
    == [Standing.accepted, :awaiting_finding]
  expect filed.with_answers([accept(1), appeal(1)], hour_one) fails _
  expect filed.with_answers([accept(1), accept(2), appeal(1)], hour_one) fails _
}

test "each point goes as far as the member takes it, and the last to settle closes the complaint" {
  last_stages = [each(1..=3), each(1..=3), each(1..=3)]
  var filed = anns_complaint(List.filled(3, heard_by([]))), now = Moment.epoch()
  for stage in 1..=3 {
    disputed = [1, 2, 3].filter(number => last_stages[number - 1] >= stage)
    if disputed.is_empty() { break }
    expect filed.phase() == :awaiting_findings and filed.stage() == stage
    expect filed.last_moved_at() == now
    now += 1h
    filed = filed.with_findings("handler {stage}", disputed.map(reject), now)
    if stage == 3 { break }

    expect filed.phase() == :awaiting_answers
    now += 1h
    answers = disputed.map(it => if last_stages[it - 1] == stage { accept(it) } else { appeal(it) })
    filed = filed.with_answers(answers, now)
  }

  expect filed.phase() == :closed and filed.last_moved_at() == now
  expect filed.points.map(it => it.findings.size) == last_stages
}
