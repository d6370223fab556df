// Giving back the sessions that were parked for a waiter who then left without starting.
part of ledger

// A committed plan whose waiter hasn't started yet. It may outlast the plan, which ends as soon as
// its members have let go.
pub data Handover {
  plan: Int,
  waiter: Text,
  held: Licenses,  // what the waiter held at the commit
  committed_at: Moment,
}

// A plan for a parked session has none, even if its tool is in the service's queue.
fn Ledger.begin_handover(edit self, plan: Plan, survey: Survey, now: Moment) {
  waiter = plan.waiter.session
  was_parked = @parkings.get(waiter) is some(parking) and parking.was_seen_parked()
  if was_parked or survey.is_parked(waiter) { return }

  held = survey.held_by(waiter)
  @handovers.push(Handover { plan: plan.number, waiter, held, committed_at: now })
}

fn Handover.is_over(self, round: Round) -> Bool {
  claim result
    == (round.now - @committed_at > round.patience
      or any kind: Text { listed(@waiter, kind, round.survey) > count(@held, kind) })

  has_started = not is_nothing(beyond(round.survey.held_by(@waiter), @held))
  has_started or round.now - @committed_at > round.patience
}

// Within `--patience`, the waiter has gone from the service's queue, and has gained no license.
spec fn Handover.is_deserted(self, round: Round) -> Bool {
  round.now - @committed_at <= round.patience
    and (every waiter in round.survey.pool.queue { waiter.session != @waiter })
    and every kind: Text { listed(@waiter, kind, round.survey) <= count(@held, kind) }
}

// Each session that this plan parked is to be resumed, unless its tool can't restore it.
spec fn is_given_back(plan: Int, parkings: Parkings) -> Bool {
  every _, parking in parkings {
    if parking.plan == plan {
      parking.return_state.is_undone or parking.return_state.request is :given_up(_)
    }
  }
}

fn Ledger.follow_handovers(edit self, round: Round) {
  claim gives_back_deserted(old @handovers, @parkings, round)

  // Nothing is undone while each waiter is still waiting, or has started.
  claim (any handover in old @handovers { handover.is_deserted(round) })
    or (identical(@parkings, old @parkings) and identical(@plans, old @plans))

  claim have_same_tries(old @parkings, @parkings)
  claim are_alike(old @parkings, @parkings)
  claim @keeps_objections_of(old self)
  claim @adds_no_agreement_to(old self)

  earlier = replace(edit @handovers, [])
  for at, handover in earlier {
    invariant gives_back_deserted(earlier[..at], @parkings, round)

    if handover.is_over(round) { continue }
    if round.survey.is_queued(handover.waiter) {
      @handovers.push(handover)
    } else {
      @give_back(handover.plan)
    }
  }
}

// Undoes a plan, whether or not it has been completed.
fn Ledger.give_back(edit self, number: Int) {
  claim is_given_back(number, @parkings)
  claim @adds_no_agreement_to(old self)
  claim have_same_tries(old @parkings, @parkings)
  claim are_alike(old @parkings, @parkings)

  @call_off(number, :waiter_gone)
  @abandon_reservation(number)
  var news = List<Notice>()
  for id, edit parking in @parkings {
    state = parking.return_state
    if parking.plan != number or state.is_undone or state.is_given_up() { continue }
    parking.return_state.undo()
    news.push(notices.undone(parking.owner, id, :waiter_gone))
  }

  for notice in news { @tell(notice) }
}
