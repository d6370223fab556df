import ./helpers {
  Lot, blocked, checkpoints, first_plan, of, park, round_of, start, survey_of, with_plan,
}
import ./survey { Pool }

fn expect_called_off(survey: Survey, obstacle: Obstacle) {
  var ledger = with_plan()
  expect ledger.confirm(first_plan(), survey, start) fails obstacle
  _ = ledger.review(round_of(survey))
  expect ledger.plans.is_empty()
  expect ledger.outbox["b"] == notices.called_off("b-owner", "b", obstacle)
  expect ledger.confirm(first_plan(), blocked(), start) fails :ended
}

test "a plan stands while nothing changes" {
  var ledger = with_plan()
  expect ledger.review(round_of(blocked())).is_empty()
  expect ledger.confirm(first_plan(), blocked(), start).size == 2
}

test "any sign of use in one session calls off the whole plan" (sign: u8) {
  var survey = blocked()
  match sign % 4 {
    0 => survey.sessions["a"].activity = 2
    1 => survey.sessions["a"].activity = 0
    2 => survey.sessions["a"].idle_seconds = 5
    else => survey.pool.queue.push(Waiter { session: "a", user: "a-owner", needs: of("lint") })
  }

  expect_called_off(survey, :activity)
}

test "a plan is called off when the waiter or a member is gone" {
  expect_called_off(survey_of([("a", "sim"), ("b", "wave")], []), :waiter_gone)
  expect_called_off(survey_of([("b", "wave")], [("w", "sim wave")]), :session_gone)
}

test "a plan is called off when it would free too little, or isn't needed" {
  idle = [("a", "sim"), ("b", "wave")]
  expect_called_off(survey_of(idle, [("w", "sim wave lint")]), :not_enough)
  expect_called_off(survey_of([("a", ""), ("b", "wave")], [("w", "sim wave")]), :not_enough)
  expect_called_off(survey_of(idle, [("w", "sim wave")], free: "sim wave"), :not_needed)
}

test "a saved plan is refused if a member isn't as it was warned" {
  var warned = first_plan()
  match each(0..3) {
    0 => warned.members.truncate(1)
    1 => warned.members[0].owner = "someone else"
    else => warned.members[0].activity = 0
  }

  var ledger = with_plan()
  expect ledger.confirm(warned, blocked(), start) fails :not_warned
}

test "a member is let off when its license turns up elsewhere" {
  var ledger = with_plan(), survey = blocked()
  survey.pool.free = of("sim")
  expect ledger.confirm(first_plan(), survey, start).map(holder => holder.session) == ["b"]
  expect not ledger.plans[0].has("a") and ledger.outbox.keys() == ["a"]
}

test "a newcomer who's ahead for only part of the warning doesn't stop a plan" {
  var ledger = with_plan()
  overtaken = survey_of([("a", "sim"), ("b", "wave")], [("v", "sim"), ("w", "sim wave")])
  _ = ledger.review(round_of(overtaken))
  expect ledger.confirm(first_plan(), blocked(), start).size == 2

  // But one who arrives during the saves does.
  expect ledger.commit(first_plan(), checkpoints(), overtaken, start) fails :overtaken
}

type Lots = List<Lot> where it.size <= 4

fn named(prefix: Str, lots: Lots) -> List<(Text, Text)> {
  List.filled_by(lots.size, at => ("{prefix}{at}", "{lots[at].words}"))
}

// The service serves each waiter that fits, in order. Returns what's left.
fn after_serving(pool: Pool) -> Pool {
  var after = Pool { ..pool, queue: [] }
  for waiter in pool.queue {
    if waiter.needs.all((kind, number) => number <= count(after.free, kind)) {
      for kind, number in waiter.needs { after.free[kind] -= number }
    } else {
      after.queue.push(waiter)
    }
  }

  after
}

test "a plan goes on just if each of its sessions would help someone to start" (
  idle: Lots,
  needs: Lots,
  ahead: Lots,
  behind: Lots,
) {
  var ledger = Ledger {}
  var survey = survey_of([], [("w", needs.map(lot => lot.words).join(" "))], free: "lint")
  for (id, words) in named("idle", idle) {
    survey.sessions[id] = blocked().sessions["a"]
    survey.pool.held[id] = of(words)
  }

  [:carry_out(plan)] = ledger.review(round_of(survey)) else return
  for (session, words) in named("ahead", ahead) {
    survey.pool.queue.insert(0, Waiter { session, user: "someone", needs: of(words) })
  }

  for (session, words) in named("behind", behind) {
    survey.pool.queue.push(Waiter { session, user: "someone", needs: of(words) })
  }

  var released = copy survey
  for member in plan.members { park(edit released, member.session) }
  unused = after_serving(released.pool).free
  if plan.members.any(member => is_nothing(beyond(survey.held_by(member.session), unused))) {
    expect ledger.confirm(plan, survey, start) fails _
  } else {
    expect ledger.confirm(plan, survey, start).size == plan.members.size
  }
}

test "after a restart the owners are told, and only then warned again" {
  var ledger = with_plan()
  jobs = ledger.review(round_of(blocked(), busy: []))
  expect jobs.size == 2 and ledger.plans.is_empty()

  for job in jobs {
    if job is :deliver(notice) { ledger.mark_delivered(notice) }
  }

  expect ledger.review(round_of(blocked(), busy: [])) is [:carry_out(_)]
}

test "a resting session is left out until its time is up, which is never brought forward" {
  var ledger = Ledger {}
  ledger.rest("a", start + 2h)
  ledger.rest("a", start + 1h)
  expect ledger.review(round_of(blocked(), busy: [], now: start + 119m)).is_empty()
  expect ledger.review(round_of(blocked(), busy: [], now: start + 2h)).size == 1
  expect ledger.kept_until.is_empty()
}
