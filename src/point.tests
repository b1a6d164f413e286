import ./support/samples { accepted, appealed, heard_by, rejection_by }

test "each appeal takes a point up a stage, and the third finding is final" {
  expect heard_by([]).standing() == :awaiting_finding
  expect heard_by(["hal"]).standing() == :awaiting_answer
  expect appealed(heard_by(["hal"])).stage() == 2
  expect accepted(heard_by(["hal", "ida"])).standing() == :accepted
  expect heard_by(["hal", "ida", "joe"]).standing() == :final
}

test "findings are by different handlers only if no two share one" {
  ids: List<Text> = ["hal", each("hal", "ida"), each("hal", "ida", "joe")]
  expect are_by_different_handlers(ids.map(id => rejection_by(id)))
    == (ids == ["hal", "ida", "joe"])
}
