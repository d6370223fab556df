// Having the license service set aside what a plan frees, so that only its waiter can take it.
part of ledger

// What the service is asked to promise.
pub data Reserve is Json { session: Text, needs: Licenses, from: List<Text>, seconds: Int }

// A reservation that the service lists. A stray one's needs may not be known.
pub data Reservation { so_far: Licenses, needs: Licenses? }

// The plan's sessions or its waiter's needs have changed, so it has to reserve again.
pub data Outdated {}

// Returns what to reserve for the sessions that are still in a plan. From now on the waiter's
// reservation is this plan's, and no poll has it canceled.
pub fn Ledger.begin_reserving(
  edit self,
  warned: Plan,
  survey: Survey,
  patience: Duration,
) -> Reserve {
  plan = @plan(warned.number) else fail Obstacle.ended
  waiter = @waiter(warned.waiter.session, survey) else fail Obstacle.waiter_gone
  @reserved_by[waiter.session] = warned.number
  Reserve {
    session: waiter.session,
    needs: waiter.needs,
    from: plan.members.map(member => member.session).sorted(),
    seconds: patience.round_up(1s).seconds() + 60,
  }
}

// The service lists this reservation, which is for all that its waiter needs now. What it has so
// far covers that, together with these sessions, each of which it names.
spec fn Ledger.is_covered(self, promised: Reserve, sessions: [Text], survey: Survey) -> Bool {
  survey.pool.reserved.has(promised.session)
    and (every session in sessions { promised.from.has(session) })
    and any waiter in @line(survey) {
      waiter.session == promised.session and every kind: Text {
        coming = set_aside(waiter.session, kind, survey) + total_listed(sessions, kind, survey)
        count(waiter.needs, kind) <= min(coming, count(promised.needs, kind))
      }
    }
}

// Fails unless the waiter is sure to have all that it needs, once these sessions let go.
fn Ledger.check_reservation(self, promised: Reserve, holders: [Holder], survey: Survey) {
  proved require every holder in holders { identical(holder.holds, survey.held_by(holder.session)) }
  claim if succeeds {
    @is_covered(promised, holders.map(holder => holder.session), survey)
  }

  waiter = @waiter(promised.session, survey) else fail Obstacle.waiter_gone
  so_far = survey.pool.reserved.get(promised.session) else fail Obstacle.not_reserved

  // It's being canceled, if the waiter's resume was given up and then asked for again meanwhile.
  if not @reserved_by.has(promised.session) { fail Outdated {} }

  sessions = holders.map(holder => copy holder.session).sorted()
  if promised.from != sessions or promised.needs != waiter.needs { fail Outdated {} }
  if not choice.covers(holders, beyond(waiter.needs, so_far)) { fail Obstacle.not_enough }
  prove every kind: Text {
    choice.held(holders, kind) == total_listed(holders.map(holder => holder.session), kind, survey)
  }

  prove every kind: Text { count(waiter.needs, kind) == count(promised.needs, kind) }
  prove every kind: Text {
    count(beyond(waiter.needs, so_far), kind) <= choice.held(holders, kind)
  }

  prove every kind: Text {
    count(waiter.needs, kind)
      <= set_aside(waiter.session, kind, survey) + choice.held(holders, kind)
  }
}

fn Ledger.follow_reservations(edit self, survey: Survey) {
  // A plan keeps its reservation while it's under way, and then for as long as it's listed.
  claim every waiter, number in old @reserved_by {
    if survey.pool.reserved.has(waiter) or any plan in @plans { plan.number == number } {
      @reserved_by.get(waiter) == number
    }
  }

  waiters = @line(survey)
  earlier = replace(edit @reservations, Map())
  for id, so_far in survey.pool.reserved {
    needs = waiters.first_where(waiter => waiter.session == id)?.needs else earlier.get(id)?.needs
    @reservations[id] = Reservation { so_far, needs }
  }

  under_way = Set.of(@plans.map(plan => plan.number))
  @reserved_by.retain((waiter, number) => under_way.has(number) or survey.pool.reserved.has(waiter))
}

// The next poll that lists this plan's reservation has it canceled.
fn Ledger.abandon_reservation(edit self, number: Int) {
  @reserved_by.retain((_, owner) => owner != number)
}

fn Ledger.is_to_cancel(self, waiter: Str, round: Round) -> Bool {
  round.is_reserving and not @reserved_by.has(waiter)
}

// Returns the waiters whose reservations are to be canceled now.
fn Ledger.due_cancels(self, round: Round) -> List<Text> {
  claim every waiter in result { round.is_reserving and not @reserved_by.has(waiter) }
  claim every id, _ in round.survey.pool.reserved {
    if round.is_reserving and not @reserved_by.has(id) and not round.late_calls.canceling.has(id) {
      result.has(id)
    }
  }

  round.survey.pool.reserved.keys()
    .filter(waiter => @is_to_cancel(waiter, round) and not round.late_calls.canceling.has(waiter))
}

// Its licenses couldn't be reserved, and trying again at once would only warn people for nothing.
pub fn Ledger.hold_back(edit self, waiter: Str, until: Moment) { @held_back_until[waiter] = until }

fn Ledger.is_held_back(self, waiter: Str, now: Moment) -> Bool {
  @held_back_until.get(waiter) is some(until) and now < until
}
