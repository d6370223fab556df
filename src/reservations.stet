// Having the license service set aside what a plan frees, so that only its waiter can take it.
part of ledger

// What the service is asked to promise.
pub data Reserve is Json { session: Text, needs: Licenses, from: List<Text>, seconds: Int }

// The plan's sessions or its waiter's needs have changed since it reserved, so it has to do so
// again.
pub data Outdated {}

fn Ledger.waiter(self, session: Str, survey: Survey) -> Waiter? {
  @waiters(survey).first_where(waiter => waiter.session == session)
}

// Returns what to reserve for the sessions that are still in a plan.
pub fn Ledger.to_reserve(self, warned: Plan, survey: Survey, patience: Duration) -> Reserve {
  plan = @plan(warned.number) else fail Obstacle.ended
  waiter = @waiter(warned.waiter.session, survey) else fail Obstacle.waiter_gone
  Reserve {
    session: waiter.session,
    needs: waiter.needs,
    from: plan.members.map(member => member.session).sorted(),
    seconds: patience.round_up(1s).seconds() + 60,
  }
}

// Fails unless the waiter is sure to have all that it needs, once these sessions let go.
fn Ledger.check_reservation(self, promised: Reserve, holders: [Holder], survey: Survey) {
  waiter = @waiter(promised.session, survey) else fail Obstacle.waiter_gone
  so_far = survey.pool.reserved.get(promised.session) else fail Obstacle.not_reserved

  sessions = holders.map(holder => copy holder.session).sorted()
  if promised.from != sessions or promised.needs != waiter.needs { fail Outdated {} }
  if not choice.covers(holders, beyond(waiter.needs, so_far)) { fail Obstacle.not_enough }
}

// Its licenses couldn't be reserved, and trying again at once would only warn people for nothing.
pub fn Ledger.is_held_back(self, waiter: Str, now: Moment) -> Bool {
  @held_back_until.get(waiter) is some(until) and now < until
}
