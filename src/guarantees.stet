// The conditions that `Ledger.review` and its steps claim. `before` and `after` are parts of the
// ledger on either side of a poll, or of one of its steps.
part of ledger

// ## Plans

// Nobody is warned about a session unless it has been idle for long enough.
spec fn warns_only_idle(jobs: [Job], round: Round) -> Bool {
  every job in jobs {
    if job is :carry_out(plan) {
      every member in plan.members { is_idle_member(member, round) }
    }
  }
}

// Nor for a session whose resume has failed, until it's asked for again.
spec fn plans_for_nobody_stalled(jobs: [Job], parkings: Parkings) -> Bool {
  every job in jobs {
    if job is :carry_out(plan) { not needs_asking_again(plan.waiter.session, parkings) }
  }
}

// Nor for a waiter who's held back, and no poll cuts that short.
spec fn respects_hold_backs(
  before: Map<Text, Moment>,
  after: Map<Text, Moment>,
  jobs: [Job],
  now: Moment,
) -> Bool {
  every waiter, until in before {
    if now < until {
      after.get(waiter) == until and every job in jobs {
        if job is :carry_out(plan) { plan.waiter.session != waiter }
      }
    }
  }
}

// An objection lasts for its whole time.
spec fn keeps_live_objections(
  before: Map<Text, Moment>,
  after: Map<Text, Moment>,
  now: Moment,
) -> Bool {
  every id, until in before {
    until <= now or (after.get(id) is some(later) and later >= until)
  }
}

// ## Parked sessions and their checkpoints

// Only the service's word makes a license count as freed.
spec fn stages_agree_with(parkings: Parkings, survey: Survey) -> Bool {
  every id, parking in parkings { parking.agrees_with(id, survey) }
}

// A parked session's checkpoint is kept, and so is a request to resume it.
spec fn keeps_checkpoints(before: Parkings, after: Parkings, round: Round) -> Bool {
  every id, was in before {
    if after.get(id) is some(parking) {
      parking.continues(was)
    } else {
      was.may_leave_record(id, round)
    }
  }
}

// No poll loses the way back while the answer to a resume is awaited, whatever it shows.
spec fn keeps_awaited(before: Parkings, after: Parkings, round: Round) -> Bool {
  every id, _ in before {
    if round.awaited.has(id) { after.has(id) }
  }
}

// A session that's taken to be running still has its checkpoint kept aside.
spec fn sets_checkpoints_aside(
  before: Parkings,
  after: Parkings,
  comebacks: Map<Text, Comeback>,
  round: Round,
) -> Bool {
  every id, was in before {
    if not after.has(id) and round.survey.sessions.has(id) {
      is_kept_aside(id, was, round.now, comebacks)
    }
  }
}

// That lasts until it's parked again or a much later poll agrees, or a newer plan has a checkpoint.
spec fn follows_comebacks(before: Ledger, after: Ledger, round: Round) -> Bool {
  every id, was in before.comebacks {
    before.parkings.has(id) or was.is_followed_in(id, after, round)
  }
}

// ## Resuming

// Sessions that were parked for a waiter who has left without starting are to be resumed.
spec fn gives_back_deserted(handovers: [Handover], parkings: Parkings, round: Round) -> Bool {
  every handover in handovers {
    if handover.is_deserted(round) { is_given_back(handover.plan, parkings) }
  }
}

// A session has to be asked for again from the poll that shows its failure, and no poll lifts that.
spec fn marks_failures(before: Parkings, after: Parkings, round: Round) -> Bool {
  every id, was in before {
    has_just_failed = was.has_failed_to_resume(id, round) and is_shown_parked(id, round.survey)
    if has_just_failed or needs_asking_again(id, before) {
      needs_asking_again(id, after) or not after.has(id)
    }
  }
}

// A session whose try has failed goes behind all the others.
spec fn sends_failures_back(before: Parkings, after: Parkings, round: Round) -> Bool {
  every id, was in before {
    if was.has_failed_to_resume(id, round) and is_shown_parked(id, round.survey) {
      is_sent_back(id, before, after)
    }
  }
}

// Its turn is later than that of any session that's still on record was.
spec fn is_sent_back(id: Str, before: Parkings, after: Parkings) -> Bool {
  after.get(id) is some(parking)
    and every other, rival in before { parking.turn() > rival.turn() or not after.has(other) }
}

// A session that's next for its licenses is resumed, and so is one that its reservation covers.
spec fn Ledger.resumes_all_due(self, jobs: [Job], round: Round) -> Bool {
  every id, _ in @parkings {
    if is_next(id, @parkings, round) or @is_provided_for(id, round) {
      any job in jobs { job is :resume(resume, _) and resume.session == id }
    }
  }
}

spec fn resumes_only_with_room(jobs: [Job], parkings: Parkings, survey: Survey) -> Bool {
  every job in jobs {
    if job is :resume(resume, _) { is_proper_try(resume, parkings, survey) }
  }
}

// The try is on record, has the licenses that it needs, and uses the session's own checkpoint.
spec fn is_proper_try(resume: Resume, parkings: Parkings, survey: Survey) -> Bool {
  parkings.get(resume.session) is some(parking)
    and parking.return_state.latest_try is :unjudged
    and parking.has_room(resume.session, survey)
    and parking.checkpoint == resume.checkpoint
}

// ## Reservations

// A reservation is canceled only with `--reserve`, and only if it belongs to no plan.
spec fn Ledger.cancels_only_strays(self, jobs: [Job], round: Round) -> Bool {
  every job in jobs {
    if job is :unreserve(waiter) { round.is_reserving and not @reserved_by.has(waiter) }
  }
}

// Each such one is canceled, unless that's under way already.
spec fn Ledger.cancels_all_strays(self, jobs: [Job], round: Round) -> Bool {
  every id, _ in round.survey.pool.reserved {
    if round.is_reserving and not @reserved_by.has(id) and not round.late_calls.canceling.has(id) {
      any job in jobs { job is :unreserve(waiter) and waiter == id }
    }
  }
}
