import json
import ./helpers { Lot, blocked, checkpoints, committed, of, park, round_of, start, survey_of }
import ./licenses { totals }

// As in "w: a b, x: c".
fn in_words(plans: [Plan]) -> Text {
  plans
    .map(plan => "{plan.waiter.session}: {plan.members.map(it => it.session).sorted().join(" ")}")
    .join(", ")
}

// Returns the new plans.
fn Ledger.planned(edit self, survey: Survey) -> Text {
  in_words(@make_plans(round_of(survey, busy: [])))
}

fn first_plans(survey: Survey) -> Text {
  var ledger = Ledger {}
  ledger.planned(survey)
}

test "nobody is parked unless a waiter is short of something" {
  expect first_plans(survey_of([("a", "sim")], [])) == ""
  expect first_plans(survey_of([("a", "sim")], [("w", "sim")], free: "sim")) == ""
  expect first_plans(survey_of([("a", "sim")], [("w", "")])) == ""
}

test "free licenses make up the rest" {
  survey = survey_of([("a", "sim"), ("b", "wave")], [("w", "sim wave")], free: "wave")
  expect first_plans(survey) == "w: a"
}

test "a license that's set aside counts for its own waiter, and for nobody else" {
  var survey = survey_of([("a", "sim")], [("w", "sim wave"), ("x", "sim wave")])
  (owner, plans): (Str, Str) = each(("w", "w: a"), ("x", "x: a"), ("gone", ""))
  survey.pool.reserved[owner] = of("wave")
  var ledger = Ledger {}
  expect ledger.planned(survey) == plans
  expect ledger.plans.all(plan => plan.waiter.needs == of("sim wave"))
}

test "someone ahead keeps no free license of a kind that's set aside for them already" {
  idle = [("a", "sim"), ("b", "lint")]
  var survey = survey_of(idle, [("w", "sim wave"), ("x", "lint wave")], free: "wave")
  survey.pool.reserved["w"] = of("wave")
  expect first_plans(survey) == "w: a, x: b"
}

test "a waiter who can't be helped doesn't hold up the next, or keep a free license from them" {
  survey = survey_of([("a", "sim")], [("w", "sim wave lint"), ("x", "sim wave")], free: "wave")
  expect first_plans(survey) == "x: a"
}

test "a session is idle from the limit on" {
  var survey = survey_of([("a", "sim")], [("w", "sim")])
  survey.sessions["a"].idle_seconds = 1799
  expect first_plans(survey) == ""
  survey.sessions["a"].idle_seconds = 1800
  expect first_plans(survey) == "w: a"
}

test "a session that's waiting, parked or unknown to the tools isn't chosen" {
  expect first_plans(survey_of([("a", "sim")], [("w", "sim"), ("a", "wave")])) == ""

  var survey = survey_of([("a", "sim")], [("w", "sim")])
  survey.sessions["a"].state = :parked
  expect first_plans(survey) == ""
  survey.sessions.clear()
  expect first_plans(survey) == ""
}

test "a session isn't chosen while an earlier job on it is still running" {
  var ledger = Ledger {}
  expect ledger.make_plans(round_of(survey_of([("a", "sim")], [("w", "sim")]), busy: ["a"]))
    .is_empty()
}

test "two waiters get plans at once, with no session in both, and only once" {
  survey = survey_of([("a", "sim"), ("b", "sim")], [("w", "sim"), ("x", "sim"), ("y", "sim")])
  var ledger = Ledger {}
  expect ledger.planned(survey) == "w: a, x: b"
  expect ledger.planned(survey) == ""
}

test "one free license isn't promised to two waiters" {
  idle = [("a", "sim"), ("b", "sim")]
  expect first_plans(survey_of(idle, [("w", "sim wave"), ("x", "sim wave")], free: "wave"))
    == "w: a"
  expect first_plans(survey_of(idle, [("w", "wave"), ("x", "sim wave")], free: "wave")) == ""
}

test "someone ahead is no threat to a plan if they have their own, or lack what's promised" {
  idle = [("a", "sim"), ("b", "sim"), ("c", "wave")]
  expect first_plans(survey_of(idle, [("w", "sim"), ("x", "sim wave")])) == "w: a, x: b c"

  queue = [("w", "sim lint"), ("v", "wave lint"), ("x", "sim wave")]
  expect first_plans(survey_of(idle, queue, free: "lint")) == "w: a, x: b c"
}

test "a waiter whom another plan's surplus may help waits for it" {
  var survey = survey_of([("a", "sim sim"), ("b", "sim")], [("w", "sim"), ("x", "sim")])
  survey.sessions["a"].idle_seconds = 7200
  expect first_plans(survey) == "w: a"
}

// ## After a call-off

// Like `planned`, but for a whole poll, in which every plan's job is running.
fn Ledger.polled(edit self, survey: Survey) -> Text {
  busy = @plans.flat_map(plan => Job.carry_out(plan).sessions())
  jobs = @review(round_of(survey, busy))
  expect not jobs.any(job => job is :resume(_, _))
  in_words(jobs.filter_map(job => if job is :carry_out(plan) { copy plan } else { none }))
}

// The first waiter's plan has been called off, and nobody has been told yet.
fn after_call_off(survey: Survey) -> Ledger {
  var ledger = Ledger {}, earlier = copy survey
  earlier.pool.queue.truncate(1)
  _ = ledger.polled(earlier)
  ledger.call_off(1, :interrupted)
  ledger
}

const big_and_small: [(Str, Str)] = [("big", "sim sim"), ("s1", "sim"), ("s2", "sim")]

test "a plan waits for a called-off member until it's told, or for two polls" {
  survey = survey_of(big_and_small, [("w", "sim sim")])
  var ledger = after_call_off(survey)
  polls = each(1, 2)
  for _ in 0..polls { expect ledger.polled(survey) == "" }

  is_told = polls == 1 or each(true, false)
  if is_told { ledger.mark_delivered(ledger.outbox["big"]) }
  expect ledger.polled(survey) == if is_told { "w: big" } else { "w: s1 s2" }
}

test "a plan waits in the same way for a member that was let off" {
  var ledger = Ledger {}
  idle = [("a", "lint"), ("big", "sim sim wave"), ("s1", "sim"), ("s2", "sim")]
  expect ledger.polled(survey_of(idle, [("w", "lint wave")])) == "w: a big"

  survey = survey_of(idle, [("w", "lint wave"), ("x", "sim sim")], free: "wave")
  _ = ledger.confirm(ledger.plans[0], survey, start)
  expect ledger.polled(survey) == ""
  ledger.mark_delivered(ledger.outbox["big"])
  expect ledger.polled(survey) == "x: big"
}

test "nobody waits for a member that's used, kept, no better, or was called off too long ago" {
  var survey = survey_of(big_and_small, [("w", "sim sim")])
  var ledger = after_call_off(survey)
  match each(0..4) {
    0 => survey.sessions["big"].idle_seconds = 0
    1 => ledger.keep("big", Moment.epoch() + 1h)
    2 => survey.pool.queue[0].needs = of("sim")
    else => for _ in 0..2 { _ = ledger.polled(survey_of(big_and_small, [])) }
  }

  expect ledger.polled(survey).starts_with("w: s1")
}

test "a plan that's put off keeps its free licenses from a session that's waiting to resume" {
  var survey = survey_of(big_and_small + [("b", "wave")], [("w", "sim sim wave")])
  park(edit survey, "b")
  var ledger = after_call_off(survey)
  ledger.parkings["b"] = Parking {
    ..committed().parkings["b"],
    return_state: ReturnState(is_undone: true),
  }

  for plans in ["", "", "w: s1 s2"] { expect ledger.polled(survey) == plans }
}

test "a saved call-off lasts for the polls that it had left" {
  polls_left = each(1, 2)
  var ledger = json.decode_saved<Ledger>("\{\"called_off\": \{\"a\": {polls_left}\}\}")
  for _ in 0..polls_left {
    expect ledger.called_off.has("a")
    _ = ledger.polled(blocked())
    ledger = json.decode_saved<Ledger>(json.encode(ledger))
  }

  expect ledger.called_off.is_empty()
}

test "a damaged count of polls is dropped like one that has run out" {
  var ledger = json.decode_saved<Ledger>(`{"called_off": {"a": -9223372036854775808}}`)
  expect ledger.polled(blocked()) == "w: a b" and ledger.called_off.is_empty()
}

test "one call-off after another doesn't put a plan off for longer" {
  queue = [("w", "sim sim"), ("x", "sim sim lint")]
  survey = survey_of(big_and_small + [("other", "sim sim lint")], queue)
  var ledger = Ledger {}
  expect ledger.polled(survey) == "w: big, x: other"
  ledger.call_off(1, :interrupted)
  for _ in 0..2 { expect ledger.polled(survey) == "" }

  ledger.call_off(2, :interrupted)
  expect ledger.polled(survey) == "w: s1 s2"
}

type Lots = List<Lot> where it.size <= 5

test "if no owner can be reached, everyone has the same plan two polls later as with no wait" (
  idle: Lots,
  behind: Lots,
  free: Lot?,
) {
  var survey = survey_of(
    big_and_small + [("eve", "wave"), ("fay", "wave")],
    [("w", "sim sim wave")],
    free?.words else "",
  )
  for at, lot in idle {
    survey.sessions["idle{at}"] = survey.sessions["big"]
    survey.pool.held["idle{at}"] = of(lot.words)
  }

  for at, lot in behind {
    survey.pool.queue.push(Waiter { session: "x{at}", user: "someone", needs: of(lot.words) })
  }

  var ledger = after_call_off(survey)
  var hasty = Ledger { ..ledger, called_off: Map() }
  _ = hasty.polled(survey)
  for _ in 0..3 { _ = ledger.polled(survey) }

  // The exception is in the next two tests. Someone ahead, who had no plan at first, may get one
  // meanwhile, and take the sessions or the free licenses.
  var latecomers = List<Plan>()
  for waiter in survey.pool.queue {
    plan = ledger.plans.first_where(it => it.waiter == waiter)
    first = hasty.plans.first_where(it => it.waiter == waiter) else {
      if plan is some(late) { latecomers.push(late) }
      continue
    }

    if plan?.members == first.members { continue }
    expect latecomers.any(late => are_rivals(late, first, survey.pool.free))
    break
  }
}

fn are_rivals(one: Plan, other: Plan, free: Licenses) -> Bool {
  one.members.any(member => other.has(member.session))
    or free.any((kind, _) => one.waiter.needs.has(kind) and other.waiter.needs.has(kind))
}

test "a plan doesn't keep a free license from someone ahead who gets a plan later" {
  survey = survey_of(
    big_and_small + [("eve", "wave"), ("fay", "wave"), ("a", "sim sim"), ("b", "sim wave")],
    [("v", "sim sim wave"), ("w", "sim"), ("x", "sim wave lint"), ("y", "sim"), ("z", "sim lint")],
    free: "sim lint",
  )

  var ledger = after_call_off(survey)
  for plans in ["y: s1, z: s2", "", "v: big eve, x: a fay"] {
    expect ledger.polled(survey) == plans
  }

  expect ledger.outbox["s2"] == notices.called_off("s2-owner", "s2", :not_enough)
}

test "a plan that's put off doesn't keep its sessions from someone ahead" {
  idle = [("a", "sim wave"), ("b", "sim wave"), ("c", "sim sim wave"), ("d", "sim wave lint")]
  survey = survey_of(
    big_and_small + [("eve", "wave"), ("fay", "wave")] + idle,
    [
      ("v", "sim sim wave"),
      ("w", "sim wave"),
      ("x", "sim sim wave"),
      ("y", "sim wave"),
      ("z", "sim wave lint"),
    ],
    free: "sim lint",
  )

  // z's plan, of big and eve, is put off. x waits for c's spare sim, with which d would do.
  var ledger = after_call_off(survey)
  expect ledger.polled(survey) == "v: b, w: c, y: d"
  expect ledger.polled(survey) == "x: big eve"
  expect ledger.polled(survey) == "z: fay s1"
}

// ## Waiting for a surplus

test "a surplus license that has come and gone holds up nobody else" {
  var survey = survey_of([("a", "sim sim"), ("b", "wave")], [("w", "sim wave"), ("x", "sim")])
  var ledger = Ledger {}
  expect ledger.polled(survey) == "w: a b"
  _ = ledger.commit(ledger.plans[0], checkpoints(), survey, start)

  // a has let go, and x has started. b is still on its way.
  survey = survey_of([("a", "sim"), ("b", "wave"), ("c", "sim")], [("w", "sim wave"), ("y", "sim")])
  park(edit survey, "a")
  expect ledger.polled(survey) == "y: c"
}

test "nobody waits for the licenses of a member that its plan no longer needs" {
  var ledger = Ledger {}
  idle = [("a", "sim"), ("b", "wave lint"), ("c", "lint")]
  expect ledger.polled(survey_of(idle, [("w", "sim wave"), ("x", "lint")])) == "w: a b"
  expect ledger.polled(survey_of(idle, [("w", "sim wave"), ("x", "lint")], free: "wave")) == "x: c"
}

test "a waiter takes no more of a surplus than it needs for the fewest sessions" {
  idle = [("a", "rare wave lint"), ("b", "sim"), ("c", "sim wave"), ("d", "lint")]
  var survey = survey_of(idle, [("w", "rare"), ("x", "sim wave lint"), ("y", "wave")])
  survey.sessions["b"].idle_seconds = 7200
  expect first_plans(survey) == "w: a"
}

// The fewest of these that together have all that's wanted, by trying every subset.
fn fewest(lots: [Licenses], wanted: Licenses) -> Int? {
  if is_nothing(wanted) { return 0 }
  first = try lots.first()
  with_first = fewest(lots[1..], beyond(wanted, first)).map(number => number + 1)
  [with_first, fewest(lots[1..], wanted)].filter_map(number => number).min()
}

fn is_helped(lots: [Licenses], short: Licenses, surplus: Licenses) -> Bool {
  number = fewest(lots, beyond(short, surplus)) else return false
  number == 0 or (fewest(lots, short) is some(alone) and number < alone)
}

fn together(lots: [Licenses]) -> Licenses {
  Map.of_pairs(totals(lots).map((kind, number) => (copy kind, u32(number))))
}

// Each part of this surplus that spares as many sessions as the whole, with no license to spare.
fn least_helps(lots: [Licenses], short: Licenses, surplus: Licenses) -> List<Licenses> {
  number = fewest(lots, beyond(short, surplus))
  smaller = surplus.keys().map(kind => beyond(surplus, of(kind)))
  as_good = smaller.filter(part => fewest(lots, beyond(short, part)) == number)
  if as_good.is_empty() { return [copy surplus] }
  as_good.flat_map(part => least_helps(lots, short, part))
}

type Pairs = List<(Lot, Lot?)> where it.size <= 5

fn paired(lot: Lot, other: Lot?) -> Licenses { of("{lot.words} {other?.words else ""}") }

test "a waiter waits just if surplus licenses that nobody ahead waits for would spare a session" (
  idle: Pairs,
  queue: Pairs,
  free: Lot?,
) {
  var ledger = Ledger {}, survey = survey_of([], [], free?.words else "")
  for at, (lot, other) in idle {
    survey.sessions["idle{at}"] = blocked().sessions["a"]
    survey.pool.held["idle{at}"] = paired(lot, other)
  }

  for at, (lot, other) in queue {
    survey.pool.queue.push(Waiter { session: "x{at}", user: "someone", needs: paired(lot, other) })
  }

  _ = ledger.make_plans(Round { ..round_of(survey), is_reserving: true })

  // Different licenses may help a waiter equally, so this follows every way to share them out.
  var unchosen = copy survey.pool.held, ways: List<Licenses> = [of("")]
  for place, waiter in survey.pool.queue {
    short = ledger.shortfall(survey.pool.queue, place, survey.pool.free)
    lots = unchosen.values()
    if ledger.plans.first_where(it => it.waiter == waiter) is some(plan) {
      surplus = beyond(together(plan.members.map(it => survey.held_by(it.session))), short)
      ways =
        ways.filter(way => not is_helped(lots, short, way)).map(way => together([way, surplus]))
      unchosen.retain((id, _) => not plan.has(id))
    } else {
      ways.retain(way => is_helped(lots, short, way) or fewest(lots, short) is none)
      ways = ways.flat_map(way => {
        if not is_helped(lots, short, way) { return [copy way] }
        offered = beyond(short, beyond(short, way))
        least_helps(lots, short, offered).map(part => beyond(way, part))
      })
    }

    expect not ways.is_empty()
  }
}
