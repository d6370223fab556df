// Checking that a plan still stands, and calling it off when it doesn't.
part of ledger

pub fn Ledger.plan(self, number: Int) -> Plan? { @plans.first_where(plan => plan.number == number) }

pub fn Ledger.is_kept(self, session: Str, now: Moment) -> Bool {
  @kept_until.get(session) is some(until) and now < until
}

// The session is running, has the same owner, and hasn't been used since its plan was made.
spec fn is_untouched(member: Member, survey: Survey) -> Bool {
  survey.sessions.get(member.session) is some(session)
    and session.state is :running
    and session.owner == member.owner
    and session.activity == member.activity
    and session.idle_seconds >= member.idle_seconds
    and every waiter in survey.pool.queue { waiter.session != member.session }
}

spec fn Ledger.has_objection(self, session: Str, now: Moment) -> Bool {
  any id, until in @kept_until { id == session and until > now }
}

// Nothing about this member stops its plan. It may be unreadable, since it's then let off.
spec fn Ledger.is_no_obstacle(self, member: Member, survey: Survey, now: Moment) -> Bool {
  (is_untouched(member, survey) or survey.unreadable.has(member.session))
    and not @has_objection(member.session, now)
}

// That's so of each of the plan's members, and each is as it was when its owner was warned.
spec fn Ledger.may_go_on(self, plan: Plan, warned: Plan, survey: Survey, now: Moment) -> Bool {
  every member in plan.members {
    warned.members.has(member) and @is_no_obstacle(member, survey, now)
  }
}

pub spec fn Ledger.keeps_objections_of(self, earlier: Ledger) -> Bool {
  every id, until in earlier.kept_until { @kept_until.get(id) is some(later) and later >= until }
}

// How many licenses of a kind the service says that a session holds.
spec fn listed(session: Str, kind: Str, survey: Survey) -> Int {
  if survey.pool.held.get(session) is some(held) { count(held, kind) } else { 0 }
}

// How many licenses of a kind the service says that it has set aside for a session.
spec fn set_aside(session: Str, kind: Str, survey: Survey) -> Int {
  if survey.pool.reserved.get(session) is some(reserved) { count(reserved, kind) } else { 0 }
}

spec fn total_listed(sessions: [Text], kind: Str, survey: Survey) -> Int {
  sessions.sum(session => listed(session, kind, survey))
}

// With these sessions' licenses, and the free ones that those ahead leave, the waiter at this place
// would have this many of a kind beyond its needs.
spec fn Ledger.margin(
  self,
  sessions: [Text],
  line: [Waiter],
  place: Int,
  kind: Str,
  survey: Survey,
) -> Int {
  waiter = line.get(place) else return 0
  @free_after(line[..place], survey.pool.free, kind)
    + total_listed(sessions, kind, survey)
    - count(waiter.needs, kind)
}

// This waiter is in the service's queue, or is parked and has been asked back. These sessions free
// all that it needs, and wouldn't without any one of them.
spec fn Ledger.is_just_enough(self, sessions: [Text], waiter: Str, survey: Survey) -> Bool {
  line = @line_less_reserved(survey)
  place = line.find_where(other => other.session == waiter) else return false
  is_asked_back = is_shown_parked(waiter, survey)
    and @parkings.get(waiter)?.return_state.request is some(:asked(_))
  (place < survey.pool.queue.size or is_asked_back)
    and (every kind: Text { @margin(sessions, line, place, kind, survey) >= 0 })
    and every session in sessions {
      any kind: Text {
        listed(session, kind, survey) > @margin(sessions, line, place, kind, survey)
      }
    }
}

fn check_untouched(member: Member, survey: Survey) {
  session = survey.sessions.get(member.session) else fail Obstacle.session_gone
  if session.state is not :running or session.owner != member.owner { fail Obstacle.session_gone }

  was_used = session.activity != member.activity or session.idle_seconds < member.idle_seconds
  if was_used or survey.is_queued(member.session) { fail Obstacle.activity }
}

// Returns the members that the waiter still needs, with what they hold now. The plan has to do
// without one whose entry can't be read.
fn Ledger.still_needed(self, plan: Plan, survey: Survey, now: Moment) -> List<Holder> {
  claim if succeeds {
    every member in plan.members { @is_no_obstacle(member, survey, now) }
  }

  claim if succeeds {
    every holder in result {
      plan.has(holder.session) and not survey.unreadable.has(holder.session)
    }
  }

  claim if succeeds {
    @is_just_enough(result.map(holder => holder.session), plan.waiter.session, survey)
  }

  claim if succeeds { not needs_asking_again(plan.waiter.session, @parkings) }
  claim if succeeds { choice.are_distinct(result) }
  claim if succeeds {
    every holder in result { identical(holder.holds, survey.held_by(holder.session)) }
  }

  for member in plan.members {
    if not survey.unreadable.has(member.session) { check_untouched(member, survey) }
    if @is_kept(member.session, now) { fail Obstacle.objection }
  }

  if not @may_have_plan(plan.waiter.session, survey) { fail Obstacle.waiter_gone }
  line = @line_less_reserved(survey)
  place =
    line.find_where(waiter => waiter.session == plan.waiter.session) else fail Obstacle.waiter_gone
  short = @shortfall(line, place, survey.pool.free)
  if is_nothing(short) { fail Obstacle.not_needed }

  holders = plan.holders(survey)
  if not choice.covers(holders, short) {
    fail if holders.size < plan.members.size { Obstacle.session_gone } else { Obstacle.not_enough }
  }

  needed = choice.trim(holders, short)
  prove every holder in needed { identical(holder.holds, survey.held_by(holder.session)) }
  spec sessions = needed.map(holder => holder.session)
  prove every kind: Text {
    choice.held(needed, kind) == total_listed(sessions, kind, survey)
  }

  prove every kind: Text { @margin(sessions, line, place, kind, survey) >= 0 }
  prove every holder in needed {
    every kind: Text {
      listed(holder.session, kind, survey) == count(holder.holds, kind)
        and count(holder.holds, kind) <= choice.held(needed, kind)
    }
  }

  prove every holder in needed {
    any kind: Text {
      listed(holder.session, kind, survey) > @margin(sessions, line, place, kind, survey)
    }
  }

  needed
}

// Checks a plan before its next step, and lets off any members that it can now do without.
// `warned` is the plan as it was when its owners were warned, and `awaited` has the sessions whose
// resume calls are unanswered.
pub fn Ledger.confirm(
  edit self,
  warned: Plan,
  survey: Survey,
  now: Moment,
  awaited: Set<Text> = Set(),
  is_reserving: Bool = false,
) -> List<Holder> {
  claim if succeeds {
    any plan in old @plans {
      plan.number == warned.number
        and (every holder in result { plan.has(holder.session) })
        and (old self).may_go_on(plan, warned, survey, now)
    }
  }

  claim if succeeds {
    any plan in old @plans {
      plan.number == warned.number
        and (old self).is_just_enough(
          result.map(holder => holder.session),
          plan.waiter.session,
          survey,
        )
    }
  }

  claim if succeeds { choice.are_distinct(result) }
  claim if succeeds {
    every holder in result { identical(holder.holds, survey.held_by(holder.session)) }
  }

  claim if succeeds {
    every holder in result { not survey.unreadable.has(holder.session) }
  }

  claim if succeeds {
    any plan in @plans {
      plan.number == warned.number and every member in plan.members {
        any holder in result { holder.session == member.session }
      }
    }
  }

  claim if succeeds and (old self).plan(warned.number) is some(plan) {
    not has_failed_since_asked(plan.waiter.session, @parkings, survey, awaited)
  }

  at = @plans.find_where(plan => plan.number == warned.number) else fail Obstacle.ended
  if not @plans[at].members.all(member => warned.members.has(member)) { fail Obstacle.not_warned }

  needed = @still_needed(@plans[at], survey, now)

  // A try that has ended since the last poll has either failed, or left no need for the plan.
  waiter = @plans[at].waiter.session
  if @parkings.get(waiter) is some(parking) and parking.is_try_over(waiter, survey, awaited) {
    fail Obstacle.waiter_gone
  }

  // This isn't checked at every poll, since someone who's ahead may be gone by the warning's end.
  if not is_reserving and @is_overtaken(needed, waiter, survey) { fail Obstacle.overtaken }

  members = copy @plans[at].members
  @plans[at].members.retain(member => needed.any(holder => holder.session == member.session))
  for member in members {
    if not @plans[at].has(member.session) {
      @called_off[member.session] = CallOff {}
      @tell(notices.called_off(member.owner, member.session, :not_needed))
    }
  }

  needed
}

// Any members that were asked to let go are to be resumed, since part of a plan is no use to its
// waiter. This does nothing if the plan has ended already.
pub fn Ledger.call_off(edit self, number: Int, obstacle: Obstacle) {
  claim if (old self).plan(number) is some(ended) and ended.committed_at is not none {
    every member in ended.members {
      if @parkings.get(member.session) is some(parking) { parking.is_undone_or_fell_back() }
    }
  }

  claim have_same_tries(old @parkings, @parkings)
  claim are_alike(old @parkings, @parkings)
  claim @adds_no_agreement_to(old self)

  at = @plans.find_where(plan => plan.number == number) else return
  plan = @plans.remove(at)
  @abandon_reservation(number)
  for member in plan.members {
    // Its owner has been told that it's parked, and only they may have it resumed.
    if @parkings.get(member.session)?.return_state.has_fallen_back() == true { continue }

    @called_off[member.session] = CallOff {}
    if plan.committed_at is none {
      @tell(notices.called_off(member.owner, member.session, obstacle))
    } else if @parkings.has(member.session) {  // Otherwise it's back in use, and its owner was told.
      @parkings[member.session].return_state.undo()
      @tell(notices.undone(member.owner, member.session, obstacle))
    }
  }
}

fn Ledger.check_plans(edit self, round: Round) {
  claim @adds_no_agreement_to(old self)
  claim @keeps_objections_of(old self)
  claim have_same_tries(old @parkings, @parkings)
  claim are_alike(old @parkings, @parkings)

  for plan in copy @plans {
    if plan.committed_at is some(at) {
      @settle(plan, at, round)
      continue
    }

    // If its task is gone, as after a restart, nobody knows whether the owners were warned.
    if not plan.members.all(member => round.busy.has(member.session)) {
      @call_off(plan.number, :interrupted)
      continue
    }

    _ = @still_needed(plan, round.survey, round.now) catch obstacle {
      @call_off(plan.number, obstacle)
    }
  }
}

// Leaves a session out of new plans for a while. It never shortens an owner's objection.
pub fn Ledger.rest(edit self, session: Str, until: Moment) {
  claim every id, before in old @kept_until {
    @kept_until.get(id) is some(after) and after >= before
  }

  if not @is_kept(session, until) { @kept_until[session] = until }
}
