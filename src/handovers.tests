import ./helpers {
  blocked, checkpoints, committed, first_plan, of, park, round_of, start, with_plan,
}
import ./survey { Session }

// a and b have let go, and someone else has taken their licenses.
fn all_let_go(is_queued: Bool, waiter_holds: Str = "") -> Survey {
  var survey = blocked()
  for id in ["a", "b"] { park(edit survey, id) }
  survey.pool.free.clear()
  survey.pool.held["w"] = of(waiter_holds)
  if not is_queued { survey.pool.queue.clear() }
  survey
}

fn completed() -> Ledger {
  var ledger = committed()
  _ = ledger.review(round_of(all_let_go(is_queued: true)))
  expect ledger.plans.is_empty()
  ledger
}

// Reviews a poll, and returns the sessions that are to come back unasked.
fn Ledger.undone_by(edit self, survey: Survey, now: Moment = start) -> Text {
  _ = @review(round_of(survey, now: now))
  @parkings.filter((_, parking) => parking.return_state.is_undone).keys().sorted().join(" ")
}

test "a plan is undone if its waiter leaves, whether or not it has been completed" {
  var ledger = each(committed(), completed())
  expect ledger.undone_by(all_let_go(is_queued: false)) == "a b"
  expect ledger.outbox["a"] == notices.undone("a-owner", "a", :waiter_gone)
  expect ledger.plans.is_empty() and ledger.handovers.is_empty()
}

test "a waiter who leaves after the --patience time undoes nothing" {
  var ledger = completed()
  (time, undone): (Duration, Str) = each((10m, "a b"), (601s, ""))
  expect ledger.undone_by(all_let_go(is_queued: false), start + time) == undone
  expect ledger.handovers.is_empty()
}

test "a waiter has started only if it holds more of some kind than at the commit" {
  var ledger = with_plan(), survey = blocked()
  survey.pool.held["w"] = of("sim lint")
  _ = ledger.commit(first_plan(), checkpoints(), survey, start)

  (holds, undone): (Str, Str) =
    each(("sim lint", "a b"), ("", "a b"), ("sim sim", ""), ("wave", ""))
  _ = ledger.undone_by(all_let_go(is_queued: each(true, false), waiter_holds: holds))
  expect ledger.undone_by(all_let_go(is_queued: false)) == undone
}

test "a plan for a parked session isn't undone when its tool leaves the service's queue" {
  var ledger = with_plan(), survey = blocked()
  if each(true, false) {
    survey.sessions["w"] = Session { ..survey.sessions["a"], state: :parked }
  } else {
    ledger.parkings["w"] = Parking {
      ..committed().parkings["a"],
      stage: :missing(:unlisted),
      plan: none,
    }
  }

  _ = ledger.commit(first_plan(), checkpoints(), survey, start)
  expect ledger.undone_by(all_let_go(is_queued: false)) == ""
}

test "a session that was given up isn't given back" {
  var ledger = completed()
  ledger.give_up_resuming("a")
  expect ledger.undone_by(all_let_go(is_queued: false)) == "b"
  expect ledger.outbox["a"].event is :not_resumed
}

test "owners aren't told twice that a plan was undone" {
  var ledger = committed()
  ledger.call_off(1, :not_released)
  ledger.outbox.clear()
  expect ledger.undone_by(all_let_go(is_queued: false)) == "a b" and ledger.outbox.is_empty()
}
