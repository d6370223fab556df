// All that the reclaimer remembers, and the rules for changing it. Nothing here does any I/O.
part line, plans, supply, checks, reservations, commits, parkings, saved_parking, comebacks
part handovers, resuming, requests, outbox, earnings

import json { Json }
import ./choice { Holder }
import ./hours { History }
import ./late_calls { CallsAtPoll, SavedCalls }
import ./licenses { Licenses, Totals, beyond, count, is_nothing, part_in }
import ./notices { Notice, Obstacle }
import ./return_state { LatestTry, Request, ReturnState, Setback, Turn }
import ./survey { Session, Survey, Waiter }

// The maps' keys are session ids.
pub data Ledger {
  polled_at: Moment? = none,
  last_plan_number: Int = 0,
  plans: List<Plan> = [],
  parkings: Map<Text, Parking> = Map(),
  comebacks: Map<Text, Comeback> = Map(),
  handovers: List<Handover> = [],
  // The sessions at the last poll, so that an objection with a typo isn't taken as done.
  seen: Set<Text> = Set(),
  // The sessions whose entries couldn't be read at the last poll, for `status`.
  unreadable: Set<Text> = Set(),
  // Sessions to leave alone, after an objection or a failure.
  kept_until: Map<Text, Moment> = Map(),
  // Notices that haven't been delivered yet.
  outbox: Map<Text, Notice> = Map(),
  // Sessions whose plan was just called off, so that a new plan may wait for them.
  called_off: Map<Text, CallOff> = Map(),
  // Waiters whose plan is waiting for such a session, and how many polls in a row it has.
  put_off: Map<Text, Int> = Map(),
  // The reservations at the last poll, for `status`.
  reservations: Map<Text, Reservation> = Map(),
  // The number of the plan that each waiter's reservation belongs to. Any other is to be canceled.
  reserved_by: Map<Text, Int> = Map(),
  // Waiters for whom a reserve or a cancel could still be carried out, for the next watcher.
  pending_calls: SavedCalls = SavedCalls(),
  // Waiters who get no plan for now, since their licenses couldn't be reserved.
  held_back_until: Map<Text, Moment> = Map(),
  history: History = History {},
}

pub Ledger is Json {
  is_saved = true

  // It once had only cancels, and saved ledgers still have it under that name.
  pending_calls as "pending_cancels"
}

// What the watcher knows at one poll.
pub data Round {
  survey: Survey,
  now: Moment,
  // The time since the poll before, or 0 if that one failed. Hours that nobody saw aren't counted.
  elapsed: Duration = 0s,
  min_idle: Duration,
  // How long the tools and the service may take to show that a plan's sessions have let go, and
  // for how long they're given back if its waiter leaves.
  patience: Duration,
  // How long a session that's listed as running again may still turn out to be parked.
  save_timeout: Duration,
  // The sessions that had a job running when the poll began. Each has one job at a time.
  busy: Set<Text>,
  // Those of them whose resume call hadn't ended yet, by an answer or a timeout.
  awaited: Set<Text>,
  // The watcher has `--reserve`.
  is_reserving: Bool = false,
  late_calls: CallsAtPoll = CallsAtPoll {},
}

// Slow work that the watcher does beside its polling.
pub type Job =
  | carry_out(Plan)
  // It takes along the session's undelivered notice, since it may be due again at every poll.
  | resume(Resume, Notice?)
  | deliver(Notice)
  | unreserve(waiter: Text)

pub fn Job.sessions(self) -> List<Text> {
  match self {
    :carry_out(plan) => plan.members.map(member => member.session)
    :resume(resume, _) => [resume.session]
    :deliver(notice) => [notice.session]
    :unreserve(_) => []
  }
}

// Brings the ledger up to date with a poll, and returns the jobs to start.
pub fn Ledger.review(edit self, round: Round) -> List<Job> {
  // Nobody is warned about a session unless it has been idle for long enough.
  claim every job in result {
    if job is :carry_out(plan) {
      every member in plan.members { is_idle_member(member, round) }
    }
  }

  // Nor for a session whose resume has failed, until it's asked for again.
  claim every job in result {
    if job is :carry_out(plan) { not needs_asking_again(plan.waiter.session, @parkings) }
  }

  // That holds from the poll that shows the failure, and no later poll lifts it.
  claim every id, was in old @parkings {
    has_just_failed = was.has_failed_to_resume(id, round) and is_shown_parked(id, round.survey)
    if has_just_failed or needs_asking_again(id, old @parkings) {
      needs_asking_again(id, @parkings) or not @parkings.has(id)
    }
  }

  // Nor is anyone warned for a waiter who's held back, and no poll cuts that short.
  claim every waiter, until in old @held_back_until {
    if round.now < until {
      @held_back_until.get(waiter) == until and every job in result {
        if job is :carry_out(plan) { plan.waiter.session != waiter }
      }
    }
  }

  // With `--reserve`, just those reservations that belong to no plan are canceled.
  claim every job in result {
    if job is :unreserve(waiter) { round.is_reserving and not @reserved_by.has(waiter) }
  }

  claim every id, _ in round.survey.pool.reserved {
    if round.is_reserving and not @reserved_by.has(id) and not round.late_calls.canceling.has(id) {
      any job in result { job is :unreserve(waiter) and waiter == id }
    }
  }

  // Sessions that were parked for a waiter who has left without starting are to be resumed.
  claim every handover in old @handovers {
    if handover.is_deserted(round) { is_given_back(handover.plan, @parkings) }
  }

  // Nobody's plan is put off for more than two polls in a row.
  claim is_one_poll_later(old @put_off, @put_off)

  // An objection lasts for its whole time.
  claim every id, until in old @kept_until {
    until <= round.now or (@kept_until.get(id) is some(later) and later >= until)
  }

  // No agreement is carried over to a new plan.
  claim @adds_no_agreement_to(old self)

  // Only the service's word makes a license count as freed.
  claim every id, parking in @parkings { parking.agrees_with(id, round.survey) }

  // A parked session's checkpoint is kept, and so is a request to resume it.
  claim every id, was in old @parkings {
    if @parkings.get(id) is some(parking) {
      parking.continues(was)
    } else {
      was.may_leave_record(id, round)
    }
  }

  // One that's taken to be running still has its checkpoint kept aside.
  claim every id, was in old @parkings {
    if not @parkings.has(id) and round.survey.sessions.has(id) {
      is_kept_aside(id, was, round.now, @comebacks)
    }
  }

  // That lasts until it's parked again or a much later poll agrees, or a newer plan has a
  // checkpoint.
  claim every id, was in old @comebacks {
    (old @parkings).has(id) or was.is_followed_in(id, self, round)
  }

  // No poll loses the way back while the answer to a resume is awaited, whatever it shows.
  claim every id, _ in old @parkings {
    if round.awaited.has(id) { @parkings.has(id) }
  }

  // A session that's next for its licenses is resumed, and so is one that its reservation covers.
  claim every id, _ in @parkings {
    if is_next(id, @parkings, round) or @is_provided_for(id, round) {
      any job in result { job is :resume(resume, _) and resume.session == id }
    }
  }

  // Each try is on record, has the licenses that it needs, and uses the session's own checkpoint.
  claim every job in result {
    if job is :resume(resume, _) {
      @parkings.get(resume.session) is some(parking)
        and parking.return_state.latest_try is :unjudged
        and parking.has_room(resume.session, round.survey)
        and parking.checkpoint == resume.checkpoint
    }
  }

  // A session whose try has failed goes behind all the others.
  claim every id, was in old @parkings {
    if was.has_failed_to_resume(id, round) and is_shown_parked(id, round.survey) {
      @parkings.get(id) is some(parking) and every other, rival in old @parkings {
        parking.is_behind(rival) or not @parkings.has(other)
      }
    }
  }

  // Hours are counted once, while the stages are still those of the poll before.
  claim Ledger.count_hours.calls.size == 1
  claim before Ledger.count_hours(ledger, given) {
    identical(ledger.parkings, old @parkings) and identical(given, round)
  }

  @polled_at = round.now
  @seen = Set.of(round.survey.sessions.keys())
  @unreadable = Set.of(round.survey.unreadable.keys())
  @count_hours(round)
  @follow_comebacks(round)
  spec on_record = @parkings
  @follow_parkings(round)
  spec followed = @parkings
  prove every id, was in old @parkings {
    if followed.get(id) is some(parking) {
      parking.continues(was)
    } else {
      was.may_leave_record(id, round)
    }
  }

  prove every id, was in old @comebacks {
    (old @parkings).has(id) or was.is_followed_in(id, self, round)
  }

  @confirm_rejections(round)
  @follow_handovers(round)
  prove have_same_tries(on_record, @parkings)
  prove every id, parking in @parkings { parking.agrees_with(id, round.survey) }
  prove every handover in old @handovers {
    if handover.is_deserted(round) { is_given_back(handover.plan, @parkings) }
  }

  @follow_resumes(round)
  prove every handover in old @handovers {
    if handover.is_deserted(round) { is_given_back(handover.plan, @parkings) }
  }

  prove every id, was in old @parkings {
    if was.has_failed_to_resume(id, round) and is_shown_parked(id, round.survey) {
      @parkings.get(id) is some(parking) and every other, rival in old @parkings {
        parking.is_behind(rival) or not @parkings.has(other)
      }
    }
  }

  @check_plans(round)
  prove @keeps_objections_of(old self)

  @follow_reservations(round.survey)
  @kept_until.retain((_, until) => round.now < until)
  @held_back_until.retain((_, until) => round.now < until)
  @drop_unlisted_notices(round.survey)

  var jobs = @make_plans(round).map(plan => Job.carry_out(plan))
  @age_call_offs()
  resumes = @start_resumes(round)
  prove are_alike(followed, @parkings)
  jobs += resumes.map(resume => Job.resume(resume, @outbox.get(resume.session)))
  jobs += @due_notices(round, resumes).map(notice => Job.deliver(notice))
  cancels = @due_cancels(round)
  @pending_calls.refresh(round.late_calls, cancels)
  jobs + cancels.map(waiter => Job.unreserve(waiter))
}
