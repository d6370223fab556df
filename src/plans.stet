// Making plans. A plan is a set of idle sessions that together would let one waiter start.
part of ledger

// After a call-off, it takes one poll for the plan's job to end, and one to tell its owners.
const max_polls_put_off = 2

// A session in a plan, as it was when the plan was made.
pub data Member { session: Text, owner: Text, activity: Int, idle_seconds: u32 }

pub type Plan {
  pub number: Int,
  pub waiter: Waiter,
  pub readonly members: List<Member>,
  // The sessions whose owners have given up the rest of this plan's warning time.
  pub agreed: Set<Text> = Set(),
  // When the members were cleared to let go. From then on it's too late to object.
  pub committed_at: Moment? = none,
}
  // No session is listed twice, or its licenses would count twice.
  // allow(slow-guard): a plan has no more members than the licenses that one waiter needs
  claim every j in 0..@members.size {
    every i in 0..j { @members[i].session != @members[j].session }
  }

// Older ledgers have each plan's surplus. It's skipped, since it's now worked out at each poll.
pub Plan is Json { removed = ["surplus"] }

pub fn Plan.has(self, session: Str) -> Bool { @members.any(member => member.session == session) }

// One that's put off counts, or those behind could take the free licenses that it will need.
fn Ledger.has_plan_for(self, waiter: Str) -> Bool {
  @put_off.has(waiter) or @plans.any(plan => plan.waiter.session == waiter)
}

// Whether one of these sessions would be parked for nothing, because others would be served before
// the intended waiter and leave it too little. Those ahead who have a plan are left to that.
// It doesn't apply with `--reserve`, since a reservation beats the queue.
fn Ledger.is_overtaken(self, holders: [Holder], intended: Str, survey: Survey) -> Bool {
  line = @line_less_reserved(survey)
  place = line.find_where(waiter => waiter.session == intended) else panic("it's waiting")
  var free = copy survey.pool.free
  var released = choice.holdings(holders)
  var wasted = copy released
  for at, waiter in line {
    short = beyond(waiter.needs, free)
    if at < place and @has_plan_for(waiter.session) {
      free = beyond(free, waiter.needs)
    } else if short.all((kind, number) => number <= (released.get(kind) else 0)) {
      if at == place { return false }

      free = beyond(free, waiter.needs)
      for kind, number in short {
        released[kind] -= number
        if @is_waiting(waiter.session, survey) { wasted[kind] -= number }
      }
    }
  }

  holders.any(holder => holder.holds.all((kind, number) => number <= wasted[kind]))
}

// A session that's queued for a license only looks idle.
fn Ledger.is_available(self, session: Str, round: Round) -> Bool {
  not round.survey.is_queued(session)
    and not @is_kept(session, round.now)
    and not @plans.any(plan => plan.has(session))
}

// A session with an undelivered notice has an owner who may be out of reach, and who mustn't get
// that notice after a new warning.
fn Ledger.can_warn(self, session: Str, round: Round) -> Bool {
  not @outbox.has(session) and not round.busy.has(session)
}

// The tools say that it has been unused for the `--idle` time, and it isn't waiting for a license.
spec fn is_long_idle(id: Str, round: Round) -> Bool {
  round.survey.sessions.get(id) is some(session)
    and session.state is :running
    and Duration.from_seconds(session.idle_seconds) >= round.min_idle
    and every waiter in round.survey.pool.queue { waiter.session != id }
}

// The member is just as this poll shows it, and has been unused for the `--idle` time.
spec fn is_idle_member(member: Member, round: Round) -> Bool {
  is_untouched(member, round.survey)
    and Duration.from_seconds(member.idle_seconds) >= round.min_idle
}

fn Ledger.idle_holders(self, round: Round) -> List<Holder> {
  claim choice.are_distinct(result)
  claim every holder in result { is_long_idle(holder.session, round) }

  round.survey.sessions.filter_map((id, session) => {
    holds = try round.survey.pool.held.get(id)
    is_idle =
      session.state is :running and Duration.from_seconds(session.idle_seconds) >= round.min_idle
    if not is_idle or not @is_available(id, round) { return none }
    Holder { session: id, holds, idle_seconds: session.idle_seconds }
  })
}

// Each waiter who's put off now has been for one poll more than before, and for two at most.
spec fn is_one_poll_later(before: Map<Text, Int>, after: Map<Text, Int>) -> Bool {
  every waiter, polls in after { polls == (before.get(waiter) else 0) + 1 and polls <= 2 }
}

// Makes a plan for each waiter whom idle sessions could unblock, in the line's order, and returns
// the new plans. One is put off if a better one needs an owner who's still to hear of a call-off.
// Those behind then go on as if it had been made, so that it can still be made later.
fn Ledger.make_plans(edit self, round: Round) -> List<Plan> {
  claim every plan in result {
    every member in plan.members { is_idle_member(member, round) }
  }

  claim every plan in result { not needs_asking_again(plan.waiter.session, @parkings) }
  claim every plan in result {
    if @held_back_until.get(plan.waiter.session) is some(until) { until <= round.now }
  }

  claim is_one_poll_later(old @put_off, @put_off)
  claim @adds_no_agreement_to(old self)

  survey = round.survey
  holders = @idle_holders(round)
  var idle = holders.filter(holder => @can_warn(holder.session, round))
  untold = holders.filter(
    holder => @called_off.has(holder.session) and not @can_warn(holder.session, round)
  )
  waiters = @line(survey)
  line = @line_less_reserved(survey)
  var surplus = @surplus_coming(line, survey)
  was_put_off = replace(edit @put_off, Map())
  var made = List<Plan>()
  for place, waiter in line {
    invariant choice.are_distinct(idle)
    invariant every holder in idle { is_long_idle(holder.session, round) }

    if @has_plan_for(waiter.session) or not @may_have_plan(waiter.session, survey) { continue }
    if @is_held_back(waiter.session, round.now) { continue }
    short = @shortfall(line, place, survey.pool.free)
    if is_nothing(short) { continue }
    best = choice.choose(idle, short)

    // Another plan's surplus can't be counted on, but it may save parking someone, so wait for it.
    // A plan that was put off is past that point.
    polls_waited = was_put_off.get(waiter.session) else 0
    if polls_waited == 0
        and choice.helpful_part(idle, short, best, part_in(short, surplus)) is some(help) {
      for kind, number in help { surplus[kind] -= number }
      continue
    }

    chosen = best else continue
    if not round.is_reserving and @is_overtaken(chosen, waiter.session, survey) { continue }

    is_worth_waiting = polls_waited < max_polls_put_off
      and @is_better_with(untold, idle, short, waiter.session, round)
    add_surplus(edit surplus, chosen, short)
    idle.retain(holder => not chosen.any(member => member.session == holder.session))
    if is_worth_waiting {
      @put_off[waiter.session] = polls_waited + 1
      continue
    }

    @last_plan_number += 1
    plan = Plan {
      number: @last_plan_number,
      waiter: waiters[place],
      members: chosen.map(holder => as_member(holder, survey)),
    }

    @plans.push(plan)
    made.push(plan)
  }

  made
}

// Whether this waiter's plan would have one of the `untold` sessions, if they could be warned.
fn Ledger.is_better_with(
  self,
  untold: [Holder],
  idle: [Holder],
  short: Licenses,
  waiter: Str,
  round: Round,
) -> Bool {
  not untold.is_empty()
    and choice.choose(idle + untold, short) is some(best)
    and best.any(holder => untold.has(holder))
    and (round.is_reserving or not @is_overtaken(best, waiter, round.survey))
}

fn Ledger.age_call_offs(edit self) {
  @called_off.retain((_, polls_left) => polls_left > 1)
  for _, edit polls_left in @called_off { polls_left -= 1 }
}

fn as_member(holder: Holder, survey: Survey) -> Member {
  session = survey.sessions[holder.session]
  Member {
    session: holder.session,
    owner: session.owner,
    activity: session.activity,
    idle_seconds: session.idle_seconds,
  }
}

// The members whose entries can be read, with what they hold now.
fn Plan.holders(self, survey: Survey) -> List<Holder> {
  claim choice.are_distinct(result)

  @members.filter(member => not survey.unreadable.has(member.session)).map(member => Holder {
    session: member.session,
    holds: survey.held_by(member.session),
    idle_seconds: member.idle_seconds,
  })
}

// What the plans have still to free beyond their waiters' needs. It's worked out at each poll,
// since a member may have let go already, or no longer be needed.
fn Ledger.surplus_coming(self, line: [Waiter], survey: Survey) -> Map<Text, Int> {
  var surplus = Map<Text, Int>()
  for plan in @plans {
    place = line.find_where(waiter => waiter.session == plan.waiter.session)
    short = place.map(at => @shortfall(line, at, survey.pool.free)) else Licenses()
    holders = plan.holders(survey)
    leaving = if plan.committed_at is none { choice.trim(holders, short) } else { holders }
    add_surplus(edit surplus, leaving, short)
  }

  surplus
}

fn add_surplus(edit surplus: Map<Text, Int>, holders: [Holder], short: Licenses) {
  for kind, number in choice.holdings(holders) {
    surplus.get_or_insert(kind, 0) += max(number - count(short, kind), 0)
  }
}
