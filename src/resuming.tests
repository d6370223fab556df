import ./helpers { blocked, committed, of, park, round_of, start, survey_of }

// a and b have been asked to give up one sim license each.
fn two_asked() -> Ledger {
  var ledger = committed()
  ledger.parkings["b"].licenses = of("sim")
  ledger
}

// Reviews a poll in which a and b are parked, and c is idle with another sim license.
fn Ledger.resumed(edit self, queue: [(Str, Str)], free: Str) -> List<Text> {
  var survey = survey_of([("a", ""), ("b", ""), ("c", "sim")], queue, free)
  for id in ["a", "b"] { park(edit survey, id) }
  @review(round_of(survey, busy: []))
    .filter_map(job => if job is :resume(it) { copy it.session } else { none })
}

test "one free license goes to whoever asked first" {
  var ledger = two_asked()
  ledger.request_resume("b", start)
  ledger.request_resume("a", start + 1s)
  ledger.request_resume("b", start + 2s)
  expect ledger.resumed([], free: "sim") == ["b"]
}

test "a resume doesn't take a license that a waiter is about to get" {
  var ledger = two_asked()
  ledger.request_resume("a", start)
  expect ledger.resumed([("x", "sim")], free: "sim").is_empty()
}

test "nobody is parked to undo a failed plan" {
  var ledger = two_asked()
  ledger.call_off(1, :not_released)
  expect ledger.resumed([], free: "").is_empty() and ledger.plans.is_empty()
}

test "a session that never let go can't be resumed" {
  var ledger = two_asked()
  ledger.call_off(1, :not_released)
  expect ledger.request_resume("a", start) fails :not_parked
}
