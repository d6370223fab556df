import json
import ./helpers {
  Lot, awaiting, blocked, committed, handed_over, of, park, round_of, start, survey_of,
}
import ./survey { Session }

// a and b have been asked to give up one sim license each.
fn two_asked() -> Ledger {
  var ledger = handed_over()
  ledger.parkings["b"].licenses = of("sim")
  ledger
}

// Reviews a poll in which a and b are parked, and c is idle with another sim license. `busy` has
// the sessions whose resume calls are unanswered.
fn Ledger.resumed(edit self, queue: [(Str, Str)], free: Str, busy: [Text] = []) -> List<Text> {
  var survey = survey_of([("a", ""), ("b", ""), ("c", "sim")], queue, free)
  for id in ["a", "b"] { park(edit survey, id) }
  @review(Round { ..round_of(survey, busy), awaited: Set.of(busy) })
    .filter_map(job => if job is :resume(it, _) { copy it.session } else { none })
}

test "one free license goes to whoever asked first" {
  var ledger = two_asked()
  ledger.request_resume("b", start)
  ledger.request_resume("a", start + 1s)
  ledger.request_resume("b", start + 2s)
  expect ledger.resumed([], free: "sim") == ["b"]
}

test "sessions whose resumes keep failing take turns at one free license" {
  var ledger = two_asked()
  ledger.request_resume("a", start)
  for _ in 0..77 { expect ledger.resumed([], free: "sim") == ["a"] }

  // The date makes no difference.
  ledger.request_resume("b", start + each(-24h, 0s, 24h))
  for id in ["b", "a", "b", "a"] { expect ledger.resumed([], free: "sim") == [id] }
}

test "a resume doesn't take a license that a waiter is about to get" {
  var ledger = two_asked()
  ledger.request_resume("a", start)
  expect ledger.resumed([("x", "sim")], free: "sim").is_empty()
}

test "a session is resumed once its own reservation covers it, whoever is ahead" {
  var ledger = two_asked(), survey = survey_of([("a", ""), ("b", "")], [("x", "sim")])
  for at, id in ["a", "b"] {
    park(edit survey, id)
    ledger.request_resume(id, start + 1s * at)
  }

  survey.pool.reserved["b"] = of("")
  expect ledger.review(round_of(survey, busy: [])).is_empty()
  survey.pool.reserved["b"] = of("sim")
  expect ledger.review(round_of(survey, busy: [])) is [:resume(Resume { session: "b", .. }, _)]
}

test "nobody is parked to undo a failed plan" {
  var ledger = two_asked()
  ledger.call_off(1, :not_released)
  expect ledger.resumed([], free: "").is_empty() and ledger.plans.is_empty()
}

test "nobody is parked for a session if one whose plan was only undone would get the license" {
  var ledger = two_asked()
  ledger.call_off(1, :not_released)
  expect ledger.resumed([], free: "sim") == ["b"]

  // That try fails, which puts b behind a.
  ledger.request_resume("b", start)
  expect ledger.resumed([], free: "").is_empty() and ledger.plans.is_empty()
}

test "a session that never let go can't be resumed" {
  var ledger = two_asked()
  ledger.call_off(1, :not_released)
  expect ledger.request_resume("a", start) fails :not_parked
}

test "a resume hasn't failed while it runs, or its tool is queued for a license or out of reach" {
  var ledger = two_asked()
  ledger.request_resume("a", start)
  expect ledger.resumed([], free: "sim") == ["a"]

  var parked = survey_of([("a", "")], [])
  park(edit parked, "a")
  queued = Survey { ..parked, pool: survey_of([], [("a", "sim")]).pool }
  rounds = [
    awaiting("a", parked),
    round_of(queued, busy: []),
    round_of(survey_of([], []), busy: []),
  ]
  for round in rounds {
    _ = ledger.review(round)
    expect ledger.parkings["a"].return_state.setback is none
  }

  expect ledger.resumed([], free: "sim") == ["a"] and ledger.outbox["a"].event is :not_resumed
}

test "a session that's being resumed keeps its license, and isn't asked twice at once" {
  var ledger = two_asked()
  ledger.request_resume("a", start)
  ledger.request_resume("b", start + 1s)
  expect ledger.resumed([], free: "sim") == ["a"]
  expect ledger.resumed([], free: "sim", busy: ["a"]).is_empty()
}

test "a session that was asked for goes before one whose plan was only undone" {
  var ledger = two_asked()
  ledger.call_off(1, :not_released)
  expect ledger.resumed([], free: "").is_empty()
  ledger.request_resume("b", start + 1h)
  expect ledger.resumed([], free: "sim") == ["b"]
}

test "a session that was given up isn't tried until its owner asks, and then starts afresh" {
  var ledger = two_asked()
  ledger.parkings["a"].return_state.undo()
  for _ in 0..2 { expect ledger.resumed([], free: "sim") == ["a"] }
  ledger.give_up_resuming("a")
  expect ledger.resumed([], free: "sim").is_empty()
  expect ledger.outbox["a"] == notices.cannot_restore("a-owner", "a", "a.chk")

  ledger.request_resume("a", start)
  for _ in 0..2 { expect ledger.resumed([], free: "sim") == ["a"] }
  expect ledger.outbox["a"] == notices.try_failed("a-owner", "a", "a.chk")
}

type Listing = as_parked | as_running | unlisted
type Listings = List<Listing> where it.size <= 6
type Ending = worked | failed | given_up

// A site with one sim license, which a holds if it's running.
fn Listing.survey(self) -> Survey {
  var survey = survey_of([("a", "sim")], [])
  if self is not :as_running { park(edit survey, "a") }
  if self is :unlisted { survey.sessions.clear() }
  survey
}

test "nothing is settled until a resume call has ended, whatever the polls show meanwhile" (
  meanwhile: Listings,
  ending: Ending,
) {
  var ledger = handed_over(), previous = Listing.as_parked, hours = 0.0
  ledger.request_resume("a", start)
  ledger.plans.clear()
  expect ledger.review(round_of(previous.survey(), busy: [])) is [:resume(_, none)]

  for at, listing in meanwhile {
    round = Round { ..awaiting("a", listing.survey()), now: start + 100h * at, elapsed: 1h }
    expect ledger.review(round).is_empty() and ledger.outbox.is_empty()
    expect ledger.parkings["a"].checkpoint == "a.chk"
      and ledger.parkings["a"].return_state.request == :asked(start)
    if previous is :as_parked and listing is :as_parked { hours += 1.0 }
    previous = listing
  }

  has_worked = ending is :worked
  if ending is :given_up { ledger.give_up_resuming("a") }
  var outcome = if has_worked { Listing.as_running.survey() } else { Listing.as_parked.survey() }
  if has_worked { outcome.sessions["a"].activity = 2 }
  _ = ledger.review(Round { ..round_of(outcome, [], start + 600h), elapsed: 1h })
  if previous is :as_parked and not has_worked { hours += 1.0 }

  days = ledger.history.days.values()
  expect ledger.outbox["a"].event == if has_worked { :resumed } else { :not_resumed }
  expect ledger.parkings.has("a") != has_worked
  expect days.sum(day => day.sessions_parked) == 1
  expect days.flat_map(day => day.by_kind.values()).sum(it => it.freed) == hours
}

table Gap      | time: Duration {
  one_poll     | 15s
  half_timeout | 5m
  half_week    | 84h
}

data Glimpse { listing: Listing, is_used: Bool, after: Gap }
type Glimpses = List<Glimpse> where it.size <= 8

// Whether the polls so far prove that a isn't parked. That always takes two of them.
fn is_surely_gone(glimpses: [Glimpse]) -> Bool {
  var now = start, has_changed = false
  var running_since: Moment? = none, unlisted_since: Moment? = none
  for glimpse in glimpses {
    now += glimpse.after.time
    if glimpse.listing is not :unlisted { unlisted_since = none }
    match glimpse.listing {
      :as_parked => (has_changed, running_since) = (true, none)
      :unlisted => unlisted_since = unlisted_since else now
      // Until it has changed, its release may still be on the way.
      :as_running => if has_changed or glimpse.is_used { running_since = running_since else now }
    }

    if glimpse.listing is :as_running and now - (running_since else now) >= 10m { return true }
    if now - (unlisted_since else now) >= 168h { return true }
  }

  false
}

test "a parked session can be had back unless polls over a long enough time have said otherwise" (
  glimpses: Glimpses,
) {
  var ledger = Ledger { ..handed_over(), plans: [] }, now = start
  for glimpse in glimpses {
    now += glimpse.after.time
    var survey = glimpse.listing.survey()
    if glimpse.is_used and survey.sessions.has("a") { survey.sessions["a"].activity = 2 }
    _ = ledger.review(round_of(survey, [], now))
    ledger = json.decode_saved<Ledger>(json.encode(ledger))
  }

  parked = round_of(Listing.as_parked.survey(), [], now + 1000h)
  expect not ledger.review(parked).any(job => job is :resume(_, _))
  if is_surely_gone(glimpses) {
    expect ledger.request_resume("a", now) fails :not_parked
  } else {
    ledger.request_resume("a", now)
    expect ledger.review(parked) is [:resume(Resume { session: "a", checkpoint: "a.chk" }, _)]
    expect ledger.history.report(none).ends_with("Sessions parked: 1")
  }
}

fn Ledger.sees(edit self, listings: [Listing]) {
  for listing in listings { _ = @review(round_of(listing.survey(), busy: [])) }
}

test "a session that has fallen back isn't resumed for an old request, or to undo its plan" {
  var ledger = committed(), survey = blocked()
  park(edit survey, "a")
  if each(true, false) { ledger.request_resume("a", start) }
  stale = Survey { ..survey, sessions: blocked().sessions }
  for polled in [survey, stale, survey] { _ = ledger.review(round_of(polled)) }
  expect ledger.plans.size == 1

  // Either b has taken too long to let go, or w has left.
  survey.pool.queue.clear()
  jobs = ledger.review(round_of(survey, [], start + each(11m, 1m)))
  expect not jobs.any(job => job is :resume(_, _))
  expect ledger.outbox["a"] == notices.fell_back("a-owner", "a", "a.chk")
}

test "a session falls back during a newer plan's warning, but not once it's asked to let go" {
  var ledger = Ledger { ..handed_over(), plans: [] }
  ledger.sees([:as_parked, :as_running])
  ledger.outbox.clear()
  ledger.kept_until.clear()
  var survey = survey_of([("a", "sim")], [("x", "sim")])
  [:carry_out(plan)] = ledger.review(round_of(survey, busy: [])) else panic("a is idle")

  is_asked = each(true, false)
  if is_asked {
    _ = ledger.commit(plan, Map.of_pairs([("a", "new.chk")]), survey, start)
  }

  park(edit survey, "a")
  _ = ledger.review(round_of(survey))
  expect ledger.outbox["a"]
    == if is_asked {
      notices.parked("a-owner", "a", "new.chk")
    } else {
      notices.fell_back("a-owner", "a", "a.chk")
    }

  expect ledger.history.report(none).ends_with(if is_asked { "parked: 2" } else { "parked: 1" })
}

// a's resume has got a 422, and its owner has been told.
fn rejected() -> Ledger {
  var ledger = handed_over()
  ledger.request_resume("a", start)
  ledger.plans.clear()
  ledger.sees([:as_parked])
  ledger.give_up_resuming("a")
  ledger.outbox.clear()
  ledger
}

test "after a 422, no run of lists tells the owner that the resume worked" (listings: Listings) {
  var ledger = rejected()
  for at, listing in listings {
    ledger.sees([listing])
    may_have_missed_it = listings[..at].has(:unlisted)
    if ledger.outbox.get("a") is some(notice) {
      expect notice.event is :not_resumed and may_have_missed_it
    }
  }
}

test "an owner who asks again before the list has caught up with a 422 hears that it's still parked" {
  var ledger = rejected()
  ledger.request_resume("a", start)
  ledger.sees([:as_running])
  expect ledger.outbox.is_empty()
  ledger.sees([:as_parked])
  expect ledger.outbox["a"].event is :not_resumed
}

test "new activity after a 422 means a restore by hand only once the list has caught up" {
  var ledger = rejected(), survey = Listing.as_running.survey()
  has_caught_up = each(true, false)
  if has_caught_up { ledger.sees([:as_parked]) }
  survey.sessions["a"].activity = 2
  _ = ledger.review(round_of(survey))
  expect ledger.outbox.get("a")?.event == if has_caught_up { :resumed } else { none }
}

test "a poll that began before a 422 doesn't take the session as running" {
  var ledger = two_asked()
  ledger.request_resume("a", start)
  expect ledger.resumed([], free: "sim") == ["a"]
  _ = ledger.review(awaiting("a", each(Listing.all).survey()))

  ledger.give_up_resuming("a")
  _ = ledger.review(awaiting("a", Listing.as_running.survey()))
  expect ledger.resumed([], free: "sim").is_empty()
  expect ledger.parkings["a"].checkpoint == "a.chk" and ledger.outbox["a"].event is :not_resumed
}

test "a session that's listed as running in mid-restore keeps its license, but gets no plan" {
  var ledger = two_asked()
  ledger.request_resume("a", start)
  ledger.parkings["b"].return_state.undo()
  expect ledger.resumed([], free: "sim") == ["a"]

  var survey = survey_of([("a", ""), ("b", ""), ("c", "sim")], [], free: each("sim", ""))
  park(edit survey, "b")
  expect ledger.review(awaiting("a", survey)).is_empty()
}

test "a message that outlasts the resume call doesn't put off the verdict" {
  var ledger = two_asked()
  ledger.request_resume("a", start)
  expect ledger.resumed([], free: "sim") == ["a"]

  listing = each(Listing.as_parked, :as_running)
  _ = ledger.review(round_of(listing.survey(), busy: ["a"]))
  expect ledger.outbox["a"].event == if listing is :as_running { :resumed } else { :not_resumed }
}

test "asking again keeps a session's place, and a stalled one ahead doesn't deny it a plan" {
  var ledger = two_asked()
  for id in ["a", "b"] { ledger.request_resume(id, start) }
  expect ledger.resumed([], free: "sim") == ["b"] and ledger.resumed([], free: "sim") == ["a"]
  expect ledger.resumed([], free: "").is_empty() and ledger.plans.is_empty()

  // c was in a plan for a while b had the license, and is free again once its owner has been told.
  ledger.mark_delivered(ledger.outbox["c"])
  ledger.request_resume("a", start + 1h)
  expect ledger.resumed([], free: "").is_empty()
  expect ledger.plans.map(plan => plan.waiter.session) == ["a"]
  expect ledger.resumed([], free: "sim") == ["b"] and ledger.resumed([], free: "sim") == ["a"]
}

type Happening = ask | license_comes_free | license_is_taken | fails_once | gives_up | queues(Bool)
type Happenings = List<Happening> where it.size <= 16

test "a session has a plan only if it was asked for since its last failed try" (story: Happenings) {
  var ledger = handed_over(), survey = survey_of([("a", ""), ("c", "sim")], [])
  park(edit survey, "a")
  ledger.request_resume("a", start)
  ledger.plans.clear()

  var is_asked = true, is_wanted = true, is_awaited = false, is_unjudged = false
  for happening in [Happening.license_comes_free] + story {
    var is_news = false
    match happening {
      :ask => {
        ledger.request_resume("a", start)
        (is_asked, is_wanted) = (true, true)
      }
      :license_comes_free => survey.pool.free = of("sim")
      :license_is_taken => survey.pool.free.clear()
      :fails_once => if is_awaited { (is_awaited, is_unjudged) = (false, true) }
      :gives_up => if is_awaited {
        ledger.give_up_resuming("a")
        (is_awaited, is_asked, is_wanted, is_news) = (false, false, false, true)
      }
      :queues(true) => survey.pool.queue = survey_of([], [("a", "sim")]).pool.queue
      :queues(false) => survey.pool.queue.clear()
    }

    is_queued = not survey.pool.queue.is_empty()
    is_free = not survey.pool.free.is_empty()
    if is_unjudged and not is_queued { (is_news, is_asked, is_unjudged) = (is_asked, false, false) }

    var round = if is_awaited { awaiting("a", survey) } else { round_of(survey, busy: []) }
    if not ledger.plans.is_empty() { round.busy.add("c") }
    is_tried = ledger.review(round).any(job => job is :resume(_, _))
    expect is_tried == (is_wanted and is_free and not is_queued and not is_awaited)
    expect ledger.has_plan_for("a") == (is_asked and not is_free)
    expect ledger.outbox.get("a")?.event == if is_news { :not_resumed } else { none }

    if is_tried { is_awaited = true }
    ledger.outbox.clear()
  }
}

data Returner { needs: Lot, can_resume: Bool, asked_at_second: u8? }
type Returners = List<Returner> where it.size <= 5

test "no license stays free that a session could come back with" (team: Returners, free: Lot) {
  var ledger = Ledger {}, survey = survey_of([], [], free.words)
  for at, one in team {
    survey.sessions["{at}"] = Session {
      owner: "a-owner",
      state: :parked,
      idle_seconds: 0,
      activity: 1,
    }

    ledger.parkings["{at}"] = Parking {
      ..committed().parkings["a"],
      licenses: of(one.needs.words),
      return_state: match one.asked_at_second {
        some(second) => ReturnState(:asked(start + 1s * Int(second)))
        none => ReturnState(is_undone: true)
      },
    }
  }

  for _ in 0..=team.size {
    for job in ledger.review(round_of(survey, busy: [])) {
      :resume(resume, _) = job else continue
      one = team[resume.session.to_int() else panic("the ids are positions")]
      expect is_nothing(beyond(of(one.needs.words), survey.pool.free))
      if not one.can_resume { continue }
      survey.sessions[resume.session].state = :running
      survey.pool.free = beyond(survey.pool.free, of(one.needs.words))
    }
  }

  for at, one in team {
    has_room = is_nothing(beyond(of(one.needs.words), survey.pool.free))
    if has_room and survey.sessions["{at}"].state is :parked {
      expect not one.can_resume and ledger.outbox["{at}"].event is :not_resumed
    }
  }
}
