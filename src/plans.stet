// Making plans. A plan is a set of idle sessions that together would let one waiter start.
part of ledger

// A session in a plan, as it was when the plan was made.
pub data Member { session: Text, owner: Text, activity: Int, idle_seconds: u32 }

pub data Plan {
  number: Int,
  waiter: Waiter,
  members: List<Member>,
  // The kinds of which the members hold more than the waiter is short of.
  surplus: List<Text>,
}

pub fn Plan.has(self, session: Str) -> Bool { @members.any(member => member.session == session) }

fn Ledger.has_plan_for(self, waiter: Str) -> Bool {
  @plans.any(plan => plan.waiter.session == waiter)
}

// Returns what the waiter at this place in the queue needs beyond the free licenses. Those ahead of
// it come first if they can start already or have a plan, so no free license is counted twice.
fn Ledger.shortfall(self, queue: [Waiter], place: Size, free: Licenses) -> Licenses {
  var spare = copy free
  for ahead in queue[..place] {
    if is_nothing(beyond(ahead.needs, spare)) or @has_plan_for(ahead.session) {
      spare = beyond(spare, ahead.needs)
    }
  }

  beyond(queue[place].needs, spare)
}

// A session that's queued for a license only looks idle.
fn Ledger.idle_holders(self, survey: Survey, min_idle: Duration) -> List<Holder> {
  survey.sessions.filter_map((id, session) => {
    is_idle = session.state is :running and session.idle_seconds >= min_idle.seconds()
    if not is_idle or survey.is_queued(id) or @plans.any(plan => plan.has(id)) { return none }
    Holder { session: id, holds: try survey.pool.held.get(id), idle_seconds: session.idle_seconds }
  })
}

// Makes a plan for each waiter whom idle sessions could unblock, in the queue's order. The sessions
// in `busy` have a job running, and are left out. Returns the new plans.
fn Ledger.make_plans(edit self, survey: Survey, min_idle: Duration, busy: Set<Text>) -> List<Plan> {
  var idle = @idle_holders(survey, min_idle).filter(holder => not busy.has(holder.session))
  var made = List<Plan>()
  queue = survey.pool.queue
  for place, waiter in queue {
    if @has_plan_for(waiter.session) { continue }
    short = @shortfall(queue, place, survey.pool.free)

    // Another plan's surplus can't be counted on, but it may save parking someone, so wait for it.
    is_help_coming = @plans.any(plan => plan.surplus.any(kind => short.has(kind)))
    if is_nothing(short) or is_help_coming { continue }

    chosen = choice.choose(idle, short) else continue
    @last_plan_number += 1
    plan = Plan {
      number: @last_plan_number,
      waiter,
      members: chosen.map(holder => as_member(holder, survey)),
      surplus: surplus_kinds(chosen, short),
    }

    idle.retain(holder => not plan.has(holder.session))
    @plans.push(plan)
    made.push(plan)
  }

  made
}

fn as_member(holder: Holder, survey: Survey) -> Member {
  session = survey.sessions[holder.session]
  Member {
    session: holder.session,
    owner: session.owner,
    activity: session.activity,
    idle_seconds: session.idle_seconds,
  }
}

fn surplus_kinds(holders: [Holder], short: Licenses) -> List<Text> {
  kinds = Set.of(holders.flat_map(holder => holder.holds.keys())).keys()
  kinds.filter(kind => choice.total(holders, kind) > count(short, kind))
}
