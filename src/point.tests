pub fn rejection_by(handler_id: Str) -> Finding {
  Finding { handler_id, verdict: :rejected, reason: "It's dry.", at: Moment.epoch() }
}

pub fn appealed(point: Point) -> Point { point.with_choice(:appeal("It's wet."), Moment.epoch()) }
pub fn accepted(point: Point) -> Point { point.with_choice(:accept, Moment.epoch()) }

// A point that these handlers have rejected in turn. The last finding hasn't been answered.
pub fn heard_by(handler_ids: [Str]) -> Point {
  var point = Point { grievance: "It leaks.", remedy: "Mend it." }
  for i, handler_id in handler_ids {
    if i > 0 { point = appealed(point) }
    point = point.with_finding(rejection_by(handler_id))
  }

  point
}

test "each appeal takes a point up a stage, and the third finding is final" {
  expect heard_by([]).standing() == :awaiting_finding
  expect heard_by(["hal"]).standing() == :awaiting_answer
  expect appealed(heard_by(["hal"])).stage() == 2
  expect accepted(heard_by(["hal", "ida"])).standing() == :accepted
  expect heard_by(["hal", "ida", "joe"]).standing() == :final
}

test "findings are by different handlers only if no two share one" {
  ids: List<Text> = ["hal", each("hal", "ida"), each("hal", "ida", "joe")]
  expect are_by_different_handlers(ids.map(id => rejection_by(id)))
    == (ids == ["hal", "ida", "joe"])
}
