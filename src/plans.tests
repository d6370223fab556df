import ./helpers { round_of, survey_of }

// Returns the new plans, as in "w: a b, x: c".
fn Ledger.planned(edit self, survey: Survey) -> Text {
  plans = @make_plans(round_of(survey, busy: []))
  plans
    .map(plan => "{plan.waiter.session}: {plan.members.map(it => it.session).sorted().join(" ")}")
    .join(", ")
}

fn first_plans(survey: Survey) -> Text {
  var ledger = Ledger {}
  ledger.planned(survey)
}

test "nobody is parked unless a waiter is short of something" {
  expect first_plans(survey_of([("a", "sim")], [])) == ""
  expect first_plans(survey_of([("a", "sim")], [("w", "sim")], free: "sim")) == ""
  expect first_plans(survey_of([("a", "sim")], [("w", "")])) == ""
}

test "free licenses make up the rest" {
  survey = survey_of([("a", "sim"), ("b", "wave")], [("w", "sim wave")], free: "wave")
  expect first_plans(survey) == "w: a"
}

test "a waiter who can't be helped doesn't hold up the next, or keep a free license from them" {
  survey = survey_of([("a", "sim")], [("w", "sim wave lint"), ("x", "sim wave")], free: "wave")
  expect first_plans(survey) == "x: a"
}

test "a session is idle from the limit on" {
  var survey = survey_of([("a", "sim")], [("w", "sim")])
  survey.sessions["a"].idle_seconds = 1799
  expect first_plans(survey) == ""
  survey.sessions["a"].idle_seconds = 1800
  expect first_plans(survey) == "w: a"
}

test "a session that's waiting, parked or unknown to the tools isn't chosen" {
  expect first_plans(survey_of([("a", "sim")], [("w", "sim"), ("a", "wave")])) == ""

  var survey = survey_of([("a", "sim")], [("w", "sim")])
  survey.sessions["a"].state = :parked
  expect first_plans(survey) == ""
  survey.sessions.clear()
  expect first_plans(survey) == ""
}

test "a session isn't chosen while an earlier job on it is still running" {
  var ledger = Ledger {}
  expect ledger.make_plans(round_of(survey_of([("a", "sim")], [("w", "sim")]), busy: ["a"]))
    .is_empty()
}

test "two waiters get plans at once, with no session in both, and only once" {
  survey = survey_of([("a", "sim"), ("b", "sim")], [("w", "sim"), ("x", "sim"), ("y", "sim")])
  var ledger = Ledger {}
  expect ledger.planned(survey) == "w: a, x: b"
  expect ledger.planned(survey) == ""
}

test "one free license isn't promised to two waiters" {
  idle = [("a", "sim"), ("b", "sim")]
  expect first_plans(survey_of(idle, [("w", "sim wave"), ("x", "sim wave")], free: "wave"))
    == "w: a"
  expect first_plans(survey_of(idle, [("w", "wave"), ("x", "sim wave")], free: "wave")) == ""
}

test "someone ahead is no threat to a plan if they have their own, or lack what's promised" {
  idle = [("a", "sim"), ("b", "sim"), ("c", "wave")]
  expect first_plans(survey_of(idle, [("w", "sim"), ("x", "sim wave")])) == "w: a, x: b c"

  queue = [("w", "sim lint"), ("v", "wave lint"), ("x", "sim wave")]
  expect first_plans(survey_of(idle, queue, free: "lint")) == "w: a, x: b c"
}

test "a waiter whom another plan's surplus may help waits for it" {
  var survey = survey_of([("a", "sim sim"), ("b", "sim")], [("w", "sim"), ("x", "sim")])
  survey.sessions["a"].idle_seconds = 7200
  expect first_plans(survey) == "w: a"
}
