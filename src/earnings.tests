import ./helpers { blocked, committed, of, round_of, survey_of }
import ./survey { Session }

test "a license earns hours only between two polls that both show it given up" {
  var ledger = committed(), survey = blocked()
  survey.sessions["a"].state = :parked
  survey.pool.free = of("sim")
  (first, second) = (each("", "sim", "lint"), each("", "sim", "lint"))
  for holds in [first, second] {
    survey.pool.held["a"] = of(holds)
    survey.pool.held["a"]["wave"] = 0
    _ = ledger.review(Round { ..round_of(survey), elapsed: 1h })
  }

  hours =
    ledger.history.days.values().flat_map(day => day.by_kind.map((kind, it) => "{kind} {it.freed}"))
  expect hours.join(", ") == if first == "" and second == "" { "sim 1" } else { "" }
}

// Where some sim licenses are, or were. A batch job holds them without being known to the tools.
type Whereabouts = free | set_aside | running | batch_job | lingering | given_up
type Lots = List<(Whereabouts, u8)> where it.size <= 6

test "the hours recovered are those that others couldn't have had with nothing parked" (
  lots: Lots,
) {
  var ledger = Ledger {}, survey = survey_of([], [])
  var available = 0, used = 0, given_up = 0
  for at, (whereabouts, number) in lots {
    id = "s{at}"
    lot: Licenses = Map.of_pairs([("sim", u32(number))])
    if whereabouts is :free { survey.pool.free.get_or_insert("sim", 0) += number }
    if whereabouts is :set_aside { survey.pool.reserved[id] = lot }
    if whereabouts is :running | :batch_job | :lingering { survey.pool.held[id] = lot }
    if whereabouts is :running { survey.sessions[id] = blocked().sessions["a"] }
    if whereabouts is :lingering | :given_up {
      survey.sessions[id] = Session { ..blocked().sessions["a"], state: :parked }
      ledger.parkings[id] = Parking { ..committed().parkings["a"], licenses: lot }
    }

    if whereabouts is :free | :set_aside | :running | :batch_job { available += number }
    if whereabouts is :running | :batch_job { used += number }
    if whereabouts is :given_up { given_up += number }
  }

  for _ in 0..2 { _ = ledger.review(Round { ..round_of(survey), elapsed: 1h }) }

  available_anyway = max(available - given_up, 0)
  earned = ledger.history.days.values().flat_map(day => day.by_kind.values())
  expect earned.sum(it => it.freed) == F64(available - available_anyway)
  expect earned.sum(it => it.reused) == F64(max(used - available_anyway, 0))
}
