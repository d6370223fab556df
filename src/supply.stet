// What there is to share out among the waiters at one poll.
part of ledger

// Each waiter in the line takes its part before the next.
data Supply {
  idle: List<Holder>,    // the sessions that can be warned now
  untold: List<Holder>,  // those that can't, until their owners have heard of a call-off
  surplus: Totals,       // what plans will free beyond their own waiters' needs
}

fn Ledger.supply(self, line: [Waiter], round: Round) -> Supply {
  holders = @idle_holders(round)
  Supply {
    idle: holders.filter(holder => @can_warn(holder.session, round)),
    untold: holders.filter(
      holder => @called_off.has(holder.session) and not @can_warn(holder.session, round)
    ),
    surplus: @surplus_coming(line, round.survey),
  }
}

fn Supply.take_surplus(edit self, share: Licenses) {
  for kind, number in share { @surplus[kind] -= number }
}

fn Supply.take_sessions(edit self, chosen: [Holder], short: Licenses) {
  add_surplus(edit @surplus, chosen, short)
  @idle.retain(holder => not chosen.any(member => member.session == holder.session))
}

// A session that's queued for a license only looks idle.
fn Ledger.is_available(self, session: Str, round: Round) -> Bool {
  not round.survey.is_queued(session)
    and not @is_kept(session, round.now)
    and not @plans.any(plan => plan.has(session))
}

// A session with an undelivered notice has an owner who may be out of reach, and who mustn't get
// that notice after a new warning.
fn Ledger.can_warn(self, session: Str, round: Round) -> Bool {
  not @outbox.has(session) and not round.busy.has(session)
}

// The tools say that it has been unused for the `--idle` time, and it isn't waiting for a license.
spec fn is_long_idle(id: Str, round: Round) -> Bool {
  round.survey.sessions.get(id) is some(session)
    and session.state is :running
    and Duration.from_seconds(session.idle_seconds) >= round.min_idle
    and every waiter in round.survey.pool.queue { waiter.session != id }
}

fn Ledger.idle_holders(self, round: Round) -> List<Holder> {
  claim choice.are_distinct(result)
  claim every holder in result { is_long_idle(holder.session, round) }

  round.survey.sessions.filter_map((id, session) => {
    holds = try round.survey.pool.held.get(id)
    is_idle =
      session.state is :running and Duration.from_seconds(session.idle_seconds) >= round.min_idle
    if not is_idle or not @is_available(id, round) { return none }
    Holder { session: id, holds, idle_seconds: session.idle_seconds }
  })
}

// What the plans have still to free beyond their waiters' needs. It's worked out at each poll,
// since a member may have let go already, or no longer be needed.
fn Ledger.surplus_coming(self, line: [Waiter], survey: Survey) -> Totals {
  var surplus = Totals()
  for plan in @plans {
    place = line.find_where(waiter => waiter.session == plan.waiter.session)
    short = place.map(at => @shortfall(line, at, survey.pool.free)) else Licenses()
    holders = plan.holders(survey)
    leaving = if plan.committed_at is none { choice.trim(holders, short) } else { holders }
    add_surplus(edit surplus, leaving, short)
  }

  surplus
}

fn add_surplus(edit surplus: Totals, holders: [Holder], short: Licenses) {
  for kind, number in choice.holdings(holders) {
    surplus.get_or_insert(kind, 0) += max(number - count(short, kind), 0)
  }
}
