// Giving back the sessions that were parked for a waiter who then left without starting.
part of ledger

// A committed plan whose waiter hasn't started yet. It may outlast the plan, which ends as soon as
// its members have let go.
pub data Handover {
  plan: Int,
  waiter: Text,
  held: Licenses,  // what the waiter held at the commit
  committed_at: Moment,
}

// A plan for a parked session has none, even if its tool is in the service's queue.
fn Ledger.begin_handover(edit self, plan: Plan, survey: Survey, now: Moment) {
  waiter = plan.waiter.session
  if survey.is_parked(waiter) or @parkings.get(waiter)?.stage is some(:restoring) { return }
  held = survey.held_by(waiter)
  @handovers.push(Handover { plan: plan.number, waiter, held, committed_at: now })
}

fn Handover.is_over(self, round: Round) -> Bool {
  has_started = not is_nothing(beyond(round.survey.held_by(@waiter), @held))
  has_started or round.now - @committed_at > round.patience
}

fn Ledger.follow_handovers(edit self, round: Round) {
  for handover in replace(edit @handovers, []) {
    if handover.is_over(round) { continue }
    if round.survey.is_queued(handover.waiter) {
      @handovers.push(handover)
    } else {
      @give_back(handover.plan)
    }
  }
}

// Undoes a plan, whether or not it has been completed.
fn Ledger.give_back(edit self, number: Int) {
  @call_off(number, :waiter_gone)
  @abandon_reservation(number)
  for id, parking in @parkings.filter((_, parking) => parking.plan == number) {
    if parking.is_undone or parking.is_given_up { continue }
    @parkings[id].is_undone = true
    @tell(notices.undone(parking.owner, id, :waiter_gone))
  }
}
