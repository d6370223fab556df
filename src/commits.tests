import ./helpers { blocked, checkpoints, first_plan, of, start, with_plan }

test "a commit releases only the members that are still needed" {
  var ledger = with_plan(), survey = blocked()
  survey.pool.free = of("sim")
  expect ledger.commit(first_plan(), checkpoints(), survey, start)
    == [Release { session: "b", checkpoint: "b.chk", activity: 1 }]
  expect ledger.parkings.keys() == ["b"]
}

test "use during the save stops the commit" {
  var ledger = with_plan(), survey = blocked()
  survey.sessions["a"].activity = 2
  expect ledger.commit(first_plan(), checkpoints(), survey, start) fails :activity
  expect ledger.parkings.is_empty()
}

test "a member with no save stops the commit" {
  var ledger = with_plan()
  expect ledger.commit(
    first_plan(),
    Map.of_pairs([("a", "a.chk")]),
    blocked(),
    start,
  ) fails :not_saved
}
