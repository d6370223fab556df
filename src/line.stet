// The line is everyone who wants licenses: the service's queue, which it serves first, and then the
// parked sessions that are wanted back.
part of ledger

fn Ledger.line(self, survey: Survey) -> List<Waiter> {
  claim identical(result, survey.pool.queue + @returning(survey))

  survey.pool.queue + @returning(survey)
}

// The same, with only what each needs beyond its reservation.
fn Ledger.line_less_reserved(self, survey: Survey) -> List<Waiter> {
  // A license that's set aside counts for its own waiter, and for nobody else.
  spec waiters = @line(survey)
  claim result.size == waiters.size
  claim every place, waiter in waiters {
    result[place].session == waiter.session and every kind: Text {
      count(result[place].needs, kind)
        == max(count(waiter.needs, kind) - set_aside(waiter.session, kind, survey), 0)
    }
  }

  less_reserved(@line(survey), survey.pool.reserved)
}

fn less_reserved(waiters: [Waiter], reserved: Map<Text, Licenses>) -> List<Waiter> {
  claim result.size == waiters.size
  claim every place, waiter in waiters {
    result[place].session == waiter.session and every kind: Text {
      own = if reserved.get(waiter.session) is some(so_far) { count(so_far, kind) } else { 0 }
      count(result[place].needs, kind) == max(Int(count(waiter.needs, kind)) - own, 0)
    }
  }

  waiters.map(waiter => Waiter {
    ..waiter,
    needs: beyond(waiter.needs, reserved.get(waiter.session) else Licenses()),
  })
}

fn Ledger.waiter(self, session: Str, survey: Survey) -> Waiter? {
  @line(survey).first_where(waiter => waiter.session == session)
}

// The parked sessions that are wanted back, as waiters. Those whose owners have asked come first,
// in the order of asking, except that one whose resume fails goes to the back. One whose tool has
// joined the service's queue is on its way already. One that's being restored keeps its place,
// since its tool may not have taken its licenses yet.
fn Ledger.returning(self, survey: Survey) -> List<Waiter> {
  claim every id, parking in @parkings {
    if parking.is_returning(id, survey) {
      any waiter in result { waiter.session == id }
    }
  }

  claim every waiter in result {
    @parkings.get(waiter.session) is some(parking)
      and parking.is_returning(waiter.session, survey)
      and every kind: Text {
        count(waiter.needs, kind) == parking.lacks(waiter.session, kind, survey)
      }
  }

  claim every j in 0..result.size {
    every i in 0..j {
      result[i].session != result[j].session
        and @parkings.get(result[i].session) is some(ahead)
        and @parkings.get(result[j].session) is some(behind)
        and ahead.turn() <= behind.turn()
    }
  }

  wanted = @parkings
    .filter(
      (id, parking) => (survey.is_parked(id) or parking.stage is :restoring)
        and parking.return_state.is_wanted()
        and not survey.is_queued(id)
    )
    .into_list()
    .sorted_by(((_, parking)) => parking.place_in_line())

  wanted.map(((id, parking)) => Waiter {
    session: id,
    user: parking.owner,
    needs: beyond(parking.licenses, survey.held_by(id)),
  })
}

fn Parking.place_in_line(self) -> (Int, Bool, Moment) {
  turn = if @return_state.setback is some(setback) { Int(setback.turn) } else { 0 }
  requested_at = @return_state.requested_at()
  (turn, requested_at is none, requested_at else @since)
}

// How many free licenses of a kind are left, once each of these waiters who can start already or
// has a plan has taken what it needs.
spec fn Ledger.free_after(self, waiters: [Waiter], free: Licenses, kind: Str) -> Int {
  claim 0 <= result <= count(free, kind)
  claim result == count(free, kind) or any waiter in waiters { count(waiter.needs, kind) > 0 }

  last = waiters.last() else return count(free, kind)
  earlier = waiters[..waiters.size - 1]
  can_start = every other, number in last.needs { number <= @free_after(earlier, free, other) }
  has_plan = @put_off.has(last.session)
    or any plan in @plans { plan.waiter.session == last.session }
  left = @free_after(earlier, free, kind)
  if can_start or has_plan { max(left - count(last.needs, kind), 0) } else { left }
}

// Returns what the waiter at this place in the line needs beyond the free licenses. Those ahead of
// it come first if they can start already or have a plan, so no free license is counted twice.
fn Ledger.shortfall(self, line: [Waiter], place: Size, free: Licenses) -> Licenses {
  // It never counts on more than the service calls free.
  claim every kind: Text {
    count(line[place].needs, kind) <= Int(count(free, kind)) + count(result, kind)
  }

  // Nor on less than those ahead leave.
  claim every kind: Text {
    count(result, kind)
      == max(count(line[place].needs, kind) - @free_after(line[..place], free, kind), 0)
  }

  var spare = copy free
  for at, ahead in line[..place] {
    invariant every kind: Text { count(spare, kind) == @free_after(line[..at], free, kind) }

    if is_nothing(beyond(ahead.needs, spare)) or @has_plan_for(ahead.session) {
      spare = beyond(spare, ahead.needs)
    }
  }

  beyond(line[place].needs, spare)
}
