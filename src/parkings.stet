// Sessions that have been asked to let go. What became of each is learned only from later polls,
// since a request that failed may still have worked, and one that worked may not have freed
// anything.
part of ledger

// A session that the tools leave out may only be out of their reach, so its checkpoint is kept.
const remember_missing_for = 168h

pub type Stage =
  | asked      // The tool hasn't let go, as far as we know.
  | lingering  // The tool has let go, but the license service still counts its licenses as held.
  | freed
  | restoring                    // The tools list it as running, but its resume call is unanswered.
  | missing(Absence)             // The tool has let go, but the poll doesn't show the session.
  | missing_when_asked(Absence)  // That happened before any poll showed it parked.

// A session's entry is gone from the tools' list, or is there but can't be read.
pub type Absence = unlisted | unreadable

pub data Parking {
  owner: Text,
  licenses: Licenses,
  checkpoint: Text,
  activity: Int,
  stage: Stage,
  since: Moment,      // when it reached this stage
  plan: Int? = none,  // the number of the plan that parked it, which older ledgers don't have
  return_state: ReturnState = ReturnState(),
}

pub type Parkings = Map<Text, Parking>  // by session

// The tools say that the session is parked, and the service lists no license as held by it.
spec fn is_confirmed_free(id: Str, survey: Survey) -> Bool {
  is_shown_parked(id, survey) and every kind: Text { listed(id, kind, survey) == 0 }
}

spec fn is_shown_parked(id: Str, survey: Survey) -> Bool {
  survey.sessions.get(id) is some(session) and session.state is :parked
}

fn parked_stage(id: Str, survey: Survey) -> Stage {
  if is_nothing(survey.held_by(id)) { :freed } else { :lingering }
}

// Returns none once the session is taken to be running: it's listed so, no release can still take
// effect, and no resume call is unanswered.
fn next_stage(id: Str, parking: Parking, round: Round) -> Stage? {
  claim (result is some(:freed)) == is_confirmed_free(id, round.survey)
  claim (result is some(:freed | :lingering)) == is_shown_parked(id, round.survey)

  survey = round.survey
  session = survey.sessions.get(id) else {
    absence: Absence = if survey.unreadable.has(id) { :unreadable } else { :unlisted }
    return if parking.was_seen_parked() { :missing(absence) } else { :missing_when_asked(absence) }
  }

  match session.state {
    :parked => parked_stage(id, survey)
    :running if round.awaited.has(id) => :restoring
    :running => {
      if parking.was_seen_parked() or session.activity != parking.activity { none } else { :asked }
    }
  }
}

pub fn Parking.has_let_go(self) -> Bool { @stage is :lingering | :freed | :restoring }

fn Parking.was_seen_parked(self) -> Bool { @has_let_go() or @stage is :missing(_) }

// A session counts as parked just when the tools say so, and as freed just when the service agrees.
spec fn Parking.agrees_with(self, id: Str, survey: Survey) -> Bool {
  (@stage is :freed) == is_confirmed_free(id, survey)
    and (@stage is :freed | :lingering) == is_shown_parked(id, survey)
}

// Undoing its plan has marked it to be resumed, unless only its owner may have that done.
spec fn Parking.is_undone_or_fell_back(self) -> Bool {
  @return_state.is_undone or @return_state.request is :given_up(:fell_back)
}

// It has all that it had for the way back, and is still wanted back if it was.
spec fn Parking.continues(self, was: Parking) -> Bool {
  @owner == was.owner
    and @plan == was.plan
    and @checkpoint == was.checkpoint
    and identical(@licenses, was.licenses)
    and (was.return_state.request is not :asked(_)
      or @return_state.request == was.return_state.request)
    and (@return_state.is_undone or not was.return_state.is_undone)
}

// The same sessions are on record, at the same stages, and none has lost anything.
pub spec fn are_alike(before: Parkings, after: Parkings) -> Bool {
  (every id, _ in after { before.has(id) }) and every id, was in before {
    after.get(id) is some(parking) and parking.stage == was.stage and parking.continues(was)
  }
}

// It's running after being parked or used, or the tools have left it out for a week. Neither counts
// while its resume call is unanswered.
spec fn Parking.may_leave_record(self, id: Str, round: Round) -> Bool {
  if round.awaited.has(id) { return false }

  session = round.survey.sessions.get(id)
    else return (@stage is :missing(:unlisted) | :missing_when_asked(:unlisted))
      and not round.survey.unreadable.has(id)
      and round.now - @since >= 168h

  session.state is :running
    and (@stage is :lingering | :freed | :restoring | :missing(_) or session.activity != @activity)
}

fn Ledger.follow_parkings(edit self, round: Round) {
  claim @keeps_objections_of(old self)
  claim have_same_tries(old @parkings, @parkings)
  claim identical(@handovers, old @handovers)
  claim stages_agree_with(@parkings, round.survey)
  claim keeps_checkpoints(old @parkings, @parkings, round)
  claim sets_checkpoints_aside(old @parkings, @parkings, @comebacks, round)
  claim every id, was in old @comebacks {
    (old @parkings).has(id) or is_kept_aside(id, was.parking, was.since, @comebacks)
  }

  earlier = copy @parkings
  for id, parking in earlier {
    invariant keeps_checkpoints(earlier, @parkings, round)
    invariant sets_checkpoints_aside(earlier, @parkings, @comebacks, round)
    invariant every other, was in old @comebacks {
      earlier.has(other) or is_kept_aside(other, was.parking, was.since, @comebacks)
    }

    invariant every other, was in earlier {
      if _rest.has(other) { @parkings.get(other) is some(same) and identical(same, was) }
    }

    invariant every other, seen in @parkings {
      _rest.has(other) or seen.agrees_with(other, round.survey)
    }

    match next_stage(id, parking, round) {
      none => @begin_comeback(id, parking, round)
      some(stage) if stage != parking.stage => @enter_stage(id, parking, stage, round.now)
      some(_) => if parking.is_long_gone(id, round) { @parkings.swap_remove(id) }
    }
  }
}

fn Ledger.enter_stage(edit self, id: Str, was: Parking, stage: Stage, now: Moment) {
  @parkings[id] = Parking { ..was, stage, since: now }
  if not was.was_seen_parked() and @parkings[id].has_let_go() { @history.count_parking(now) }
  if was.is_to_announce(stage) { @tell(was.parked_notice(id)) }
}

// Its owner is told that it's parked when a poll first shows that, or when it's listed again.
fn Parking.is_to_announce(self, next: Stage) -> Bool {
  if @return_state.is_wanted() { return false }

  match next {
    :lingering | :freed => not @was_seen_parked() or @may_have_missed_notice()
    :missing(:unreadable) => @may_have_missed_notice()
    :asked | :restoring | :missing(:unlisted) | :missing_when_asked(_) => false
  }
}

fn Parking.is_long_gone(self, id: Str, round: Round) -> Bool {
  not round.survey.has_entry(id)
    and not round.awaited.has(id)
    and round.now - @since >= remember_missing_for
}

// A notice is dropped while its session is unlisted.
fn Parking.may_have_missed_notice(self) -> Bool { @stage is :missing(:unlisted) }

fn Parking.parked_notice(self, id: Str) -> Notice {
  match @return_state.request {
    :given_up(:fell_back) => notices.fell_back(@owner, id, @checkpoint)
    :given_up(:cannot_restore) => notices.cannot_restore(@owner, id, @checkpoint)
    :not_asked | :asked(_) => notices.parked(@owner, id, @checkpoint)
  }
}

// A committed plan keeps its waiter from getting another until the tools and the service both show
// that its members have let go. Either may show it first.
fn Ledger.settle(edit self, plan: Plan, committed_at: Moment, round: Round) {
  // A member whose tool may still let go stays in its plan, or else will be brought back.
  claim every member in plan.members {
    if (old self).plan(plan.number) == plan
        and plan.committed_at is not none
        and @parkings.get(member.session) is some(parking)
        and (parking.stage is :asked | :missing_when_asked(_)) {
      parking.is_undone_or_fell_back() or identical(@plans, old @plans)
    }
  }

  holding = plan.members.filter(member => {
    (@parkings.get(member.session) is some(parking) and not parking.was_seen_parked())
      or not is_nothing(round.survey.held_by(member.session))
  })

  if holding.is_empty() { return @plans.retain(other => other.number != plan.number) }

  is_back_in_use = holding.any(member => not @parkings.has(member.session))
  if is_back_in_use or round.now - committed_at >= round.patience {
    for member in holding { @rest(member.session, round.now + round.min_idle) }
    @call_off(plan.number, :not_released)
  }
}

// Whether a session is parked or on its way. One that was asked for a plan that has since ended is
// only remembered in case the request is still carried out.
pub fn Ledger.is_parking(self, session: Str) -> Bool {
  parking = @parkings.get(session) else return false
  parking.stage is not :asked
    or @plans.any(plan => plan.committed_at is not none and plan.has(session))
}

// Whether this plan has still to ask the session to let go.
pub fn Ledger.is_about_to_park(self, plan: Plan, session: Str) -> Bool {
  plan.committed_at is none and plan.has(session) and not @is_parking(session)
}
