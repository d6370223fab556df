import ./helpers { blocked, checkpoints, first_plan, of, start, with_plan }

fn promise() -> Reserve { with_plan().to_reserve(first_plan(), blocked(), 10m) }

// The service lists w's reservation, with these licenses so far.
fn listing(so_far: Str) -> Survey {
  var survey = blocked()
  survey.pool.reserved["w"] = of(so_far)
  survey
}

fn last_check(survey: Survey, promised: Reserve) -> List<Release> {
  var ledger = with_plan()
  ledger.commit(first_plan(), checkpoints(), survey, start, promised: promised)
}

test "a reservation lasts for the --patience time, rounded up, and a minute" {
  (patience, seconds) = each((100ms, 61), (1s, 61), (1s + 1us, 62), (8760h, 31_536_060))
  expect with_plan().to_reserve(first_plan(), blocked(), patience).seconds == seconds
}

test "the last check needs the reservation to be listed, and for this waiter" {
  expect last_check(listing(""), promise()).size == 2

  var survey = blocked()
  survey.pool.reserved["x"] = of("")
  expect last_check(survey, promise()) fails Obstacle.not_reserved
}

test "a reservation that ended because its waiter started isn't blamed on the service" {
  var survey = blocked()
  survey.pool.queue.clear()
  expect last_check(survey, promise()) fails Obstacle.waiter_gone
}

test "a free license counts at the last check only if it was set aside" {
  promised = Reserve { ..promise(), needs: of("sim wave lint") }
  var survey = listing("lint")
  survey.pool.queue[0].needs = promised.needs
  expect last_check(survey, promised).size == 2

  survey.pool.reserved["w"] = of("")
  survey.pool.free = of("lint")
  expect last_check(survey, promised) fails Obstacle.not_enough
}

test "a reservation is outdated once a session is let off, or the waiter needs more" {
  var survey = listing("")
  if each(true, false) {
    survey.pool.free = of("sim")
  } else {
    survey.pool.held["a"] = of("sim sim")
    survey.pool.queue[0].needs = of("sim sim wave")
  }

  expect last_check(survey, promise()) fails Outdated {}
}
