// What a poll does to the ledger. guarantees.stet spells out the conditions in its claims.
part of ledger

// Brings the ledger up to date with a poll, and returns the jobs to start.
pub fn Ledger.review(edit self, round: Round) -> List<Job> {
  // Plans.
  claim warns_only_idle(result, round)
  claim plans_for_nobody_stalled(result, @parkings)
  claim respects_hold_backs(old @held_back_until, @held_back_until, result, round.now)
  claim is_one_poll_later(old @put_off, @put_off)
  claim keeps_live_objections(old @kept_until, @kept_until, round.now)
  claim @adds_no_agreement_to(old self)

  // Parked sessions and their checkpoints.
  claim stages_agree_with(@parkings, round.survey)
  claim keeps_checkpoints(old @parkings, @parkings, round)
  claim keeps_awaited(old @parkings, @parkings, round)
  claim sets_checkpoints_aside(old @parkings, @parkings, @comebacks, round)
  claim follows_comebacks(old self, self, round)

  // Resuming.
  claim gives_back_deserted(old @handovers, @parkings, round)
  claim marks_failures(old @parkings, @parkings, round)
  claim sends_failures_back(old @parkings, @parkings, round)
  claim @resumes_all_due(result, round)
  claim resumes_only_with_room(result, @parkings, round.survey)

  // Reservations.
  claim @cancels_only_strays(result, round)
  claim @cancels_all_strays(result, round)

  // Hours are counted once, while the stages are still those of the poll before.
  claim Ledger.count_hours.calls.size == 1
  claim before Ledger.count_hours(ledger, given) {
    identical(ledger.parkings, old @parkings) and identical(given, round)
  }

  @note_poll(round)
  @count_hours(round)

  // Every later step relies on the new stages, and none of them changes one.
  @follow_sessions(round)
  spec followed = @parkings

  // A waiter that has left or whose try has failed loses its plan, so those are noticed first.
  @follow_handovers(round)
  @follow_resumes(round)
  prove sends_failures_back(old @parkings, @parkings, round)
  @check_plans(round)
  prove gives_back_deserted(old @handovers, @parkings, round)

  // These come after the call-offs, which end reservations and add notices.
  @follow_reservations(round.survey)
  @drop_unlisted_notices(round.survey)
  @forget_expired(round.now)

  // New plans come before call-offs are aged, and before any resume can take a free license.
  var jobs = @make_plans(round).map(plan => Job.carry_out(plan))
  @age_call_offs()

  // A resume takes its session's notice along, so the other notices are chosen after it.
  resumes = @start_resumes(round)
  prove are_alike(followed, @parkings)
  jobs += resumes.map(resume => Job.resume(resume, @outbox.get(resume.session)))
  jobs += @due_notices(round, resumes).map(notice => Job.deliver(notice))

  cancels = @due_cancels(round)
  @pending_calls.refresh(round.late_calls, cancels)
  jobs + cancels.map(waiter => Job.unreserve(waiter))
}

// The other commands read these.
fn Ledger.note_poll(edit self, round: Round) {
  @polled_at = round.now
  @seen = Set.of(round.survey.sessions.keys())
  @unreadable = Set.of(round.survey.unreadable.keys())
}

// Settles which sessions are parked on record, and at what stage.
fn Ledger.follow_sessions(edit self, round: Round) {
  claim stages_agree_with(@parkings, round.survey)
  claim keeps_checkpoints(old @parkings, @parkings, round)
  claim sets_checkpoints_aside(old @parkings, @parkings, @comebacks, round)
  claim follows_comebacks(old self, self, round)
  claim @keeps_objections_of(old self)
  claim every id, was in old @parkings {
    if @parkings.get(id) is some(parking) { parking.has_same_tries_as(was) }
  }

  // The comebacks go first, so that one which begins at this poll isn't followed until the next.
  @follow_comebacks(round)
  @follow_parkings(round)
  @confirm_rejections(round)
}

fn Ledger.forget_expired(edit self, now: Moment) {
  @kept_until.retain((_, until) => now < until)
  @held_back_until.retain((_, until) => now < until)
}
