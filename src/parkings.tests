import ./helpers { blocked, committed, of, park, round_of, start, survey_of }

test "nothing is freed, and nobody else is parked, until the service confirms" {
  var ledger = committed()
  var survey = survey_of([("a", "sim"), ("b", "wave"), ("c", "sim wave")], [("w", "sim wave")])
  for id in ["a", "b"] { survey.sessions[id].state = :parked }
  _ = ledger.review(round_of(survey, busy: []))
  expect ledger.parkings["a"].stage is :lingering and ledger.plans.map(plan => plan.number) == [1]
  expect ledger.outbox["a"].event is :parked

  for id in ["a", "b"] { park(edit survey, id) }
  _ = ledger.review(round_of(survey, busy: []))
  expect ledger.parkings["a"].stage is :freed and ledger.plans.is_empty()
}

test "if one member is used instead of letting go, the rest are undone" {
  var ledger = committed(), survey = blocked()
  park(edit survey, "a")
  survey.sessions["b"].activity = 2
  _ = ledger.review(round_of(survey))
  expect ledger.plans.is_empty()
    and ledger.parkings.keys() == ["a"]
    and ledger.parkings["a"].return_state.is_undone
}

test "a release that takes effect after its plan was given up is still noticed" {
  var ledger = committed(), survey = blocked()
  _ = ledger.review(round_of(survey, now: start + 599s))
  expect ledger.plans.size == 1
  _ = ledger.review(round_of(survey, now: start + 10m))
  expect ledger.plans.is_empty()

  park(edit survey, "a")
  _ = ledger.review(round_of(survey, now: start + 1h))
  expect ledger.parkings["a"].stage is :freed and ledger.parkings["a"].return_state.is_undone
}

test "a parked session that the tools leave out is remembered for a week" {
  var ledger = committed(), survey = blocked()
  for id in ["a", "b"] { park(edit survey, id) }
  if each(true, false) { _ = ledger.review(round_of(survey)) }
  _ = ledger.review(round_of(survey_of([], [])))
  _ = ledger.review(round_of(survey_of([], []), now: start + 167h))

  survey.sessions.swap_remove("b")
  _ = ledger.review(round_of(survey, now: start + 168h))
  expect ledger.parkings.keys() == ["a"] and ledger.parkings["a"].stage is :freed
}

test "a session that the tools leave out while it lets go still counts as parked" {
  var ledger = committed(), survey = blocked()
  _ = ledger.review(round_of(survey_of([], [])))
  for id in ["a", "b"] { park(edit survey, id) }
  _ = ledger.review(round_of(survey))
  expect ledger.history.report(none).lines().last() == "Sessions parked: 2"
}

// What a poll shows of a session that was asked to let go.
type Sight = unchanged | unlisted | parked_holding | parked | used_holding | used
type Polls = List<(Sight, Sight)> where it.size <= 6

fn show(edit survey: Survey, id: Str, sight: Sight) {
  if sight is :unchanged | :unlisted or survey.sessions[id].activity == 2 { return }

  is_used = sight is :used_holding | :used
  survey.sessions[id].state = if is_used { :running } else { :parked }
  survey.sessions[id].activity = if is_used { 2 } else { 1 }
  survey.pool.held[id] = if sight is :parked | :used { of("") } else { blocked().held_by(id) }
}

test "each owner's latest message, and the count of parkings, are true to the polls" (
  polls: Polls,
) {
  var ledger = committed(), survey = blocked(), ever_parked = Set<Text>()
  var latest = Map<Text, notices.Event>()
  for at, (of_a, of_b) in polls {
    show(edit survey, "a", of_a)
    show(edit survey, "b", of_b)
    var polled = copy survey
    polled.sessions.retain((id, _) => (if id == "a" { of_a } else { of_b }) is not :unlisted)
    _ = ledger.review(round_of(polled, now: start + 4m * at))
    for id, notice in ledger.outbox { latest[id] = notice.event }

    // A message about a session that isn't listed is dropped, so this takes it as sent.
    for id, parking in ledger.parkings {
      if parking.return_state.is_undone and not polled.sessions.has(id) { latest[id] = :called_off }
    }

    for id, session in polled.sessions {
      event = latest.get(id)
      if session.state is :parked {
        ever_parked.add(id)
        expect event
          == if ledger.parkings[id].return_state.is_undone { :called_off } else { :parked }
      } else if session.activity == 2 {
        expect event == if ever_parked.has(id) { :resumed } else { :called_off }
      } else {
        expect event == if ledger.plans.is_empty() { :called_off } else { none }
      }
    }

    expect ledger.history.days.values().sum(day => day.sessions_parked) == ever_parked.size
  }
}
