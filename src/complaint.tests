import ./support/samples {
  accept, accepted, appeal, appealed, heard_by, mias_complaint, question, reject, reply, uphold,
}

const hour_one = Moment.epoch() + 1h

test "the member, the subject and an earlier handler can't hear an appeal" {
  filed = mias_complaint([accepted(heard_by(["hal"])), appealed(heard_by(["hal", "ida"]))])
  expect filed.conflict_of("mia") == :complained and filed.conflict_of("bea") == :is_named
  expect filed.conflict_of(each("hal", "ida")) == :has_ruled
  expect filed.conflict_of("joe") is none
}

test "findings have to cover the points in dispute exactly, in any order" {
  (settled, disputed) = (accepted(heard_by(["hal"])), appealed(heard_by(["hal"])))
  filed = mias_complaint([settled, disputed, disputed])
  wrong: List<List<Int>> = [[], [2], [2, 2], [1, 2], [1, 2, 3], [2, 4], [2, 3, 3], [0, -1]]
  for numbers in wrong {
    expect filed.with_findings("ida", numbers.map(reject), hour_one) fails _
  }

  expect filed.with_findings("hal", [reject(2), reject(3)], hour_one) fails _

  heard = filed.with_findings("ida", [uphold(3), reject(2)], hour_one)
  expect heard.points[0] == settled
  expect heard.points[1].findings[1].verdict is :rejected
  expect heard.points[2].findings[1].verdict is :upheld(_)
}

test "answers have to cover the new findings exactly" {
  filed = mias_complaint([accepted(heard_by(["hal"])), heard_by(["hal", "ida"])])
  wrong: List<List<Int>> = [[], [1], [1, 2], [2, 2], [3]]
  for numbers in wrong {
    expect filed.with_answers(numbers.map(appeal), hour_one) fails _
  }

  expect filed.with_answers([appeal(2)], hour_one).stage() == 3
}

test "answers go by their numbers, and a point can't be both accepted and appealed" {
  filed = mias_complaint(List.filled(2, heard_by(["hal"])))
  expect filed.with_answers([appeal(2), accept(1)], hour_one).points.map(it => it.standing())
    == [Standing.accepted, :awaiting_finding]
  expect filed.with_answers([accept(1), appeal(1)], hour_one) fails _
  expect filed.with_answers([accept(1), accept(2), appeal(1)], hour_one) fails _
}

test "each point goes as far as the member takes it, and the last to settle closes the complaint" {
  last_stages = [each(1..=3), each(1..=3), each(1..=3)]
  var filed = mias_complaint(List.filled(3, heard_by([]))), now = Moment.epoch()
  for stage in 1..=3 {
    disputed = [1, 2, 3].filter(number => last_stages[number - 1] >= stage)
    if disputed.is_empty() { break }
    expect filed.phase() == :awaiting_findings and filed.stage() == stage
    expect filed.last_moved_at() == now
    now += 1h
    filed = filed.with_findings("handler {stage}", disputed.map(reject), now)
    if stage == 3 { break }

    expect filed.phase() == :awaiting_answers
    now += 1h
    answers = disputed.map(it => if last_stages[it - 1] == stage { accept(it) } else { appeal(it) })
    filed = filed.with_answers(answers, now)
  }

  expect filed.phase() == :closed and filed.last_moved_at() == now
  expect filed.points.map(it => it.findings.size) == last_stages
}

// ## Questions

test "a round has one question each on some of the points that await a finding" {
  disputed = appealed(heard_by(["hal"]))
  filed = mias_complaint([accepted(heard_by(["hal"])), disputed, disputed])
  wrong: List<List<Int>> = [[], [1], [1, 2], [2, 2], [2, 3, 2], [4], [0], [Int.min_value()]]
  for numbers in wrong {
    expect filed.with_round("ida", numbers.map(question), hour_one) fails _
  }

  questions = [question(3)]
  expect filed.with_round("ida", questions, hour_one).rounds
    == [Round { stage: 2, handler_id: "ida", asked_at: hour_one, questions }]
  expect mias_complaint([heard_by(["hal"])]).with_round("ida", [question(1)], hour_one) fails _
}

test "replies have to cover a round's questions exactly, in any order, and come once" {
  unasked = mias_complaint(List.filled(3, heard_by([])))
  expect unasked.with_replies([], hour_one) fails _

  asked = unasked.with_round("hal", [1, 3].map(question), hour_one)
  wrong: List<List<Int>> = [[], [1], [1, 1], [1, 2], [1, 2, 3], [1, 3, 3]]
  for numbers in wrong {
    expect asked.with_replies(numbers.map(reply), hour_one) fails _
  }

  replies = [3, 1].map(reply)
  replied = asked.with_replies(replies, hour_one)
  expect replied.rounds[0].response == Response { replies, at: hour_one }
  expect replied.reply_by(hour_one) is none
  expect replied.with_replies(replies, hour_one) fails _
}

test "a round is open for just seven days, and a stage has two" {
  (once, week_one) =
    (mias_complaint([heard_by([])]).with_round("hal", [question(1)], hour_one), hour_one + 168h)
  expect once.reply_by(week_one - 1ms) == week_one and once.reply_by(week_one) is none
  expect once.with_round("hal", [question(1)], week_one - 1ms) fails _

  twice = once.with_round("ida", [question(1)], week_one)
  expect twice.with_round("joe", [question(1)], week_one + 168h) fails _
  expect twice.with_replies([reply(1)], week_one).rounds.map(it => it.response is none)
    == [true, false]
}

test "findings end a round for good, even if the clock is set back, and an appeal has its own two" {
  asked = mias_complaint([heard_by([])]).with_round("hal", [question(1)], hour_one)
  heard = asked.with_findings("hal", [reject(1)], hour_one + 168h)
  on_appeal = heard.with_answers([appeal(1)], hour_one + 169h)
  for later in [heard, on_appeal] {
    expect later.reply_by(hour_one) is none
    expect later.with_replies([reply(1)], hour_one + 170h) fails _
  }

  expect on_appeal.rounds_left() == 2
}
