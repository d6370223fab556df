// What the ledger does about a session whose entry can't be read.
import ./helpers {
  blocked, checkpoints, first_plan, handed_over, of, park, round_of, start, survey_of, with_plan,
}
import ./ledger { Ledger, Release, Resume }
import ./notices { Notice }
import ./services { Flaw, with_flaw }

test "whatever is wrong with an entry, its session isn't chosen or cleared" (flaw: Flaw) {
  var ledger = Ledger {}
  survey = with_flaw(survey_of([("a", "sim"), ("b", "sim")], [("w", "sim")]), "a", flaw)
  expect ledger.review(round_of(survey, busy: [])) is [job] and job.sessions() == ["b"]

  ledger = with_plan()
  expect ledger.commit(
    first_plan(),
    checkpoints(),
    with_flaw(blocked(), "a", flaw),
    start,
  ) fails :session_gone
}

test "a plan goes on without an odd member that it no longer needs" (flaw: Flaw) {
  var ledger = with_plan(), survey = with_flaw(blocked(), "a", flaw)
  survey.pool.free = of("sim")
  _ = ledger.review(round_of(survey))
  expect ledger.commit(first_plan(), checkpoints(), survey, start) is [Release { session: "b", .. }]
  expect ledger.outbox["a"].event is :called_off
}

test "an odd session keeps its checkpoint, request and message, and holds up no resume" (
  flaw: Flaw,
) {
  var ledger = handed_over(), survey = survey_of([("a", ""), ("b", "")], [])
  ledger.parkings["b"].licenses = of("sim")
  for id in ["a", "b"] { park(edit survey, id) }
  _ = ledger.review(round_of(survey))
  for at, id in ["a", "b"] { ledger.request_resume(id, start + 1s * at) }

  survey.pool.free = of("sim")
  for time in [1m, 1000h] {
    jobs = ledger.review(round_of(with_flaw(survey, "a", flaw), [], start + time))
    expect jobs is [:resume(Resume { session: "b", .. }, _), :deliver(Notice { session: "a", .. })]
  }

  // Its week of being unlisted starts only now.
  _ = ledger.review(round_of(survey_of([], []), [], start + 2000h))
  expect ledger.review(round_of(survey, [], start + 2001h))[0]
    is :resume(Resume { session: "a", checkpoint: "a.chk" }, _)
}

test "an odd session that was taken to be running keeps its checkpoint too" (flaw: Flaw) {
  var ledger = handed_over(), parked = blocked()
  park(edit parked, "a")
  (odd, unlisted) = (with_flaw(parked, "a", flaw), survey_of([], []))
  for at, survey in [parked, blocked(), unlisted, odd, odd, unlisted, parked] {
    _ = ledger.review(round_of(survey, now: start + 1000h * at))
  }

  expect ledger.parkings["a"].checkpoint == "a.chk"
}
