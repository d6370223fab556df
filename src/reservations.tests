import ./helpers { blocked, checkpoints, first_plan, of, park, round_of, start, with_plan }

fn promise(patience: Duration = 10m) -> Reserve {
  var ledger = with_plan()
  ledger.begin_reserving(first_plan(), blocked(), patience)
}

fn reserving() -> Ledger {
  var ledger = with_plan()
  _ = ledger.begin_reserving(first_plan(), blocked(), 10m)
  ledger
}

// The service lists w's reservation, with these licenses so far.
fn listing(so_far: Str) -> Survey {
  var survey = blocked()
  survey.pool.reserved["w"] = of(so_far)
  survey
}

fn last_check(survey: Survey, promised: Reserve) -> List<Release> {
  var ledger = reserving()
  ledger.commit(first_plan(), checkpoints(), survey, start, promised: promised)
}

test "a reservation lasts for the --patience time, rounded up, and a minute" {
  (patience, seconds) = each((100ms, 61), (1s, 61), (1s + 1us, 62), (8760h, 31_536_060))
  expect promise(patience).seconds == seconds
}

test "the last check needs the reservation to be listed, and for this waiter" {
  expect last_check(listing(""), promise()).size == 2

  var survey = blocked()
  survey.pool.reserved["x"] = of("")
  expect last_check(survey, promise()) fails Obstacle.not_reserved
}

test "a reservation that ended because its waiter started isn't blamed on the service" {
  var survey = blocked()
  survey.pool.queue.clear()
  expect last_check(survey, promise()) fails Obstacle.waiter_gone
}

test "a free license counts at the last check only if it was set aside" {
  promised = Reserve { ..promise(), needs: of("sim wave lint") }
  var survey = listing("lint")
  survey.pool.queue[0].needs = promised.needs
  expect last_check(survey, promised).size == 2

  survey.pool.reserved["w"] = of("")
  survey.pool.free = of("lint")
  expect last_check(survey, promised) fails Obstacle.not_enough
}

test "a reservation is outdated once a session is let off, or the waiter needs more" {
  var survey = listing("")
  if each(true, false) {
    survey.pool.free = of("sim")
  } else {
    survey.pool.held["a"] = of("sim sim")
    survey.pool.queue[0].needs = of("sim sim wave")
  }

  expect last_check(survey, promise()) fails Outdated {}
}

test "no plan is committed on a reservation that's being canceled" {
  var ledger = with_plan()
  expect ledger.commit(
    first_plan(),
    checkpoints(),
    listing(""),
    start,
    promised: promise(),
  ) fails Outdated {}
}

// Reviews a poll, and returns the waiters whose reservations it has canceled.
fn Ledger.canceled(edit self, survey: Survey, now: Moment = start) -> List<Text> {
  @review(Round { ..round_of(survey, now: now), is_reserving: true })
    .filter_map(job => if job is :unreserve(waiter) { copy waiter } else { none })
}

test "a poll from just before the reserve call doesn't make the reservation a stray" {
  var ledger = reserving()
  expect ledger.canceled(blocked()).is_empty() and ledger.canceled(listing("")).is_empty()
}

test "a completed plan's reservation is left, even after the --patience time, and then forgotten" {
  var ledger = reserving(), survey = listing("sim wave")
  _ = ledger.commit(first_plan(), checkpoints(), listing(""), start, promised: promise())
  for id in ["a", "b"] { park(edit survey, id) }
  survey.pool.free.clear()
  survey.pool.reserved["stray"] = of("")
  for time in [0s, 630s] { expect ledger.canceled(survey, start + time) == ["stray"] }

  survey.pool.reserved.clear()
  expect ledger.canceled(survey).is_empty() and ledger.reserved_by.is_empty()
}

test "undoing an older plan leaves a newer one's reservation" {
  var ledger = reserving()
  ledger.give_back(0)
  expect ledger.canceled(listing("")).is_empty()
}
