import ./helpers {
  blocked, checkpoints, committed, first_plan, of, park, round_of, start, survey_of, with_plan,
}
import ./survey { Session }

test "a commit releases only the members that are still needed" {
  var ledger = with_plan(), survey = blocked()
  survey.pool.free = of("sim")
  expect ledger.commit(first_plan(), checkpoints(), survey, start)
    == [Release { session: "b", checkpoint: "b.chk", activity: 1 }]
  expect ledger.parkings.keys() == ["b"]
}

test "use during the save stops the commit" {
  var ledger = with_plan(), survey = blocked()
  survey.sessions["a"].activity = 2
  expect ledger.commit(first_plan(), checkpoints(), survey, start) fails :activity
  expect ledger.parkings.is_empty()
}

test "a member with no save stops the commit" {
  var ledger = with_plan()
  expect ledger.commit(
    first_plan(),
    Map.of_pairs([("a", "a.chk")]),
    blocked(),
    start,
  ) fails :not_saved
}

test "nothing is freed, and nobody else is parked, until the service confirms" {
  var ledger = committed()
  var survey = survey_of([("a", "sim"), ("b", "wave"), ("c", "sim wave")], [("w", "sim wave")])
  for id in ["a", "b"] { survey.sessions[id].state = :parked }
  _ = ledger.review(round_of(survey, busy: []))
  expect ledger.parkings["a"].stage is :lingering and ledger.plans.map(plan => plan.number) == [1]
  expect ledger.outbox["a"].event is :parked

  for id in ["a", "b"] { park(edit survey, id) }
  _ = ledger.review(round_of(survey, busy: []))
  expect ledger.parkings["a"].stage is :freed and ledger.plans.is_empty()
}

test "a license earns hours only between two polls that both show it given up" {
  var ledger = committed(), survey = blocked()
  survey.sessions["a"].state = :parked
  survey.pool.free = of("sim")
  (first, second) = (each("", "sim", "lint"), each("", "sim", "lint"))
  for holds in [first, second] {
    survey.pool.held["a"] = of(holds)
    survey.pool.held["a"]["wave"] = 0
    _ = ledger.review(Round { ..round_of(survey), elapsed: 1h })
  }

  hours =
    ledger.history.days.values().flat_map(day => day.by_kind.map((kind, it) => "{kind} {it.freed}"))
  expect hours.join(", ") == if first == "" and second == "" { "sim 1" } else { "" }
}

// Where some sim licenses are, or were. A batch job holds them without being known to the tools.
type Whereabouts = free | set_aside | running | batch_job | lingering | given_up
type Lots = List<(Whereabouts, u8)> where it.size <= 6

test "the hours recovered are those that others couldn't have had with nothing parked" (
  lots: Lots,
) {
  var ledger = Ledger {}, survey = survey_of([], [])
  var available = 0, used = 0, given_up = 0
  for at, (whereabouts, number) in lots {
    id = "s{at}"
    lot: Licenses = Map.of_pairs([("sim", u32(number))])
    if whereabouts is :free { survey.pool.free.get_or_insert("sim", 0) += number }
    if whereabouts is :set_aside { survey.pool.reserved[id] = lot }
    if whereabouts is :running | :batch_job | :lingering { survey.pool.held[id] = lot }
    if whereabouts is :running { survey.sessions[id] = blocked().sessions["a"] }
    if whereabouts is :lingering | :given_up {
      survey.sessions[id] = Session { ..blocked().sessions["a"], state: :parked }
      ledger.parkings[id] = Parking { ..committed().parkings["a"], licenses: lot }
    }

    if whereabouts is :free | :set_aside | :running | :batch_job { available += number }
    if whereabouts is :running | :batch_job { used += number }
    if whereabouts is :given_up { given_up += number }
  }

  for _ in 0..2 { _ = ledger.review(Round { ..round_of(survey), elapsed: 1h }) }

  available_anyway = max(available - given_up, 0)
  earned = ledger.history.days.values().flat_map(day => day.by_kind.values())
  expect earned.sum(it => it.freed) == F64(available - available_anyway)
  expect earned.sum(it => it.reused) == F64(max(used - available_anyway, 0))
}

test "if one member is used instead of letting go, the rest are undone" {
  var ledger = committed(), survey = blocked()
  park(edit survey, "a")
  survey.sessions["b"].activity = 2
  _ = ledger.review(round_of(survey))
  expect ledger.plans.is_empty()
    and ledger.parkings.keys() == ["a"]
    and ledger.parkings["a"].return_state.is_undone
}

test "a release that takes effect after its plan was given up is still noticed" {
  var ledger = committed(), survey = blocked()
  _ = ledger.review(round_of(survey, now: start + 599s))
  expect ledger.plans.size == 1
  _ = ledger.review(round_of(survey, now: start + 10m))
  expect ledger.plans.is_empty()

  park(edit survey, "a")
  _ = ledger.review(round_of(survey, now: start + 1h))
  expect ledger.parkings["a"].stage is :freed and ledger.parkings["a"].return_state.is_undone
}

test "a parked session that the tools leave out is remembered for a week" {
  var ledger = committed(), survey = blocked()
  for id in ["a", "b"] { park(edit survey, id) }
  if each(true, false) { _ = ledger.review(round_of(survey)) }
  _ = ledger.review(round_of(survey_of([], [])))
  _ = ledger.review(round_of(survey_of([], []), now: start + 167h))

  survey.sessions.swap_remove("b")
  _ = ledger.review(round_of(survey, now: start + 168h))
  expect ledger.parkings.keys() == ["a"] and ledger.parkings["a"].stage is :freed
}

test "a session that the tools leave out while it lets go still counts as parked" {
  var ledger = committed(), survey = blocked()
  _ = ledger.review(round_of(survey_of([], [])))
  for id in ["a", "b"] { park(edit survey, id) }
  _ = ledger.review(round_of(survey))
  expect ledger.history.report(none).lines().last() == "Sessions parked: 2"
}

// What a poll shows of a session that was asked to let go.
type Sight = unchanged | unlisted | parked_holding | parked | used_holding | used
type Polls = List<(Sight, Sight)> where it.size <= 6

fn show(edit survey: Survey, id: Str, sight: Sight) {
  if sight is :unchanged | :unlisted or survey.sessions[id].activity == 2 { return }

  is_used = sight is :used_holding | :used
  survey.sessions[id].state = if is_used { :running } else { :parked }
  survey.sessions[id].activity = if is_used { 2 } else { 1 }
  survey.pool.held[id] = if sight is :parked | :used { of("") } else { blocked().held_by(id) }
}

test "each owner's latest message, and the count of parkings, are true to the polls" (
  polls: Polls,
) {
  var ledger = committed(), survey = blocked(), ever_parked = Set<Text>()
  var latest = Map<Text, notices.Event>()
  for at, (of_a, of_b) in polls {
    show(edit survey, "a", of_a)
    show(edit survey, "b", of_b)
    var polled = copy survey
    polled.sessions.retain((id, _) => (if id == "a" { of_a } else { of_b }) is not :unlisted)
    _ = ledger.review(round_of(polled, now: start + 4m * at))
    for id, notice in ledger.outbox { latest[id] = notice.event }

    // A message about a session that isn't listed is dropped, so this takes it as sent.
    for id, parking in ledger.parkings {
      if parking.return_state.is_undone and not polled.sessions.has(id) { latest[id] = :called_off }
    }

    for id, session in polled.sessions {
      event = latest.get(id)
      if session.state is :parked {
        ever_parked.add(id)
        expect event
          == if ledger.parkings[id].return_state.is_undone { :called_off } else { :parked }
      } else if session.activity == 2 {
        expect event == if ever_parked.has(id) { :resumed } else { :called_off }
      } else {
        expect event == if ledger.plans.is_empty() { :called_off } else { none }
      }
    }

    expect ledger.history.days.values().sum(day => day.sessions_parked) == ever_parked.size
  }
}
