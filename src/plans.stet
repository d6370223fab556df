// Making plans. A plan is a set of idle sessions that together would let one waiter start.
part of ledger

// After a call-off, it takes one poll for the plan's job to end, and one to tell its owners.
const max_polls_put_off = 2

// A session in a plan, as it was when the plan was made.
pub data Member { session: Text, owner: Text, activity: Int, idle_seconds: u32 }

pub type Plan {
  pub number: Int,
  pub waiter: Waiter,
  pub readonly members: List<Member>,
  // The sessions whose owners have given up the rest of this plan's warning time.
  pub agreed: Set<Text> = Set(),
  // When the members were cleared to let go. From then on it's too late to object.
  pub committed_at: Moment? = none,
}
  // No session is listed twice, or its licenses would count twice.
  // allow(slow-guard): a plan has no more members than the licenses that one waiter needs
  claim every j in 0..@members.size {
    every i in 0..j { @members[i].session != @members[j].session }
  }

// Older ledgers have each plan's surplus. It's skipped, since it's now worked out at each poll.
pub Plan is Json { removed = ["surplus"] }

pub fn Plan.has(self, session: Str) -> Bool { @members.any(member => member.session == session) }

// One that's put off counts, or those behind could take the free licenses that it will need.
fn Ledger.has_plan_for(self, waiter: Str) -> Bool {
  @put_off.has(waiter) or @plans.any(plan => plan.waiter.session == waiter)
}

// Whether one of these sessions would be parked for nothing, because others would be served before
// the intended waiter and leave it too little. Those ahead who have a plan are left to that.
// It doesn't apply with `--reserve`, since a reservation beats the queue.
fn Ledger.is_overtaken(self, holders: [Holder], intended: Str, survey: Survey) -> Bool {
  line = @line_less_reserved(survey)
  place = line.find_where(waiter => waiter.session == intended) else panic("it's waiting")
  var free = copy survey.pool.free
  var released = choice.holdings(holders)
  var wasted = copy released
  for at, waiter in line {
    short = beyond(waiter.needs, free)
    if at < place and @has_plan_for(waiter.session) {
      free = beyond(free, waiter.needs)
    } else if short.all((kind, number) => number <= (released.get(kind) else 0)) {
      if at == place { return false }

      free = beyond(free, waiter.needs)
      for kind, number in short {
        released[kind] -= number
        if @is_waiting(waiter.session, survey) { wasted[kind] -= number }
      }
    }
  }

  holders.any(holder => holder.holds.all((kind, number) => number <= wasted[kind]))
}

// The member is just as this poll shows it, and has been unused for the `--idle` time.
spec fn is_idle_member(member: Member, round: Round) -> Bool {
  is_untouched(member, round.survey)
    and Duration.from_seconds(member.idle_seconds) >= round.min_idle
}

// Each waiter who's put off now has been for one poll more than before, and for two at most.
spec fn is_one_poll_later(before: Map<Text, Int>, after: Map<Text, Int>) -> Bool {
  every waiter, polls in after { polls == (before.get(waiter) else 0) + 1 and polls <= 2 }
}

// Makes a plan for each waiter whom idle sessions could unblock, in the line's order, and returns
// the new plans.
fn Ledger.make_plans(edit self, round: Round) -> List<Plan> {
  claim every plan in result {
    every member in plan.members { is_idle_member(member, round) }
  }

  claim every plan in result { not needs_asking_again(plan.waiter.session, @parkings) }
  claim every plan in result {
    if @held_back_until.get(plan.waiter.session) is some(until) { until <= round.now }
  }

  claim is_one_poll_later(old @put_off, @put_off)
  claim @adds_no_agreement_to(old self)

  whole_needs = @line(round.survey)
  line = @line_less_reserved(round.survey)
  var supply = @supply(line, round), made = List<Plan>()
  was_put_off = replace(edit @put_off, Map())
  for place, waiter in line {
    invariant choice.are_distinct(supply.idle)
    invariant every holder in supply.idle { is_long_idle(holder.session, round) }

    if not @may_get_new_plan(waiter.session, round) { continue }
    short = @shortfall(line, place, round.survey.pool.free)
    polls_waited = was_put_off.get(waiter.session) else 0
    match @decide(waiter.session, short, polls_waited, supply, round) {
      :no_plan => {}
      :wait_for_surplus(share) => supply.take_surplus(share)
      // Those behind go on as if the plan had been made, so that it still can be.
      :put_off(chosen) => {
        supply.take_sessions(chosen, short)
        @put_off[waiter.session] = polls_waited + 1
      }
      :warn(chosen) => {
        supply.take_sessions(chosen, short)
        made.push(@add_plan(whole_needs[place], chosen, round.survey))
      }
    }
  }

  made
}

fn Ledger.may_get_new_plan(self, waiter: Str, round: Round) -> Bool {
  not @has_plan_for(waiter)
    and @may_have_plan(waiter, round.survey)
    and not @is_held_back(waiter, round.now)
}

type Decision = no_plan | wait_for_surplus(Licenses) | put_off(List<Holder>) | warn(List<Holder>)

// What to do for a waiter who's short of these licenses, and has been put off for this many polls.
fn Ledger.decide(
  self,
  waiter: Str,
  short: Licenses,
  polls_waited: Int,
  supply: Supply,
  round: Round,
) -> Decision {
  if is_nothing(short) { return :no_plan }
  best = choice.choose(supply.idle, short)

  // Another plan's surplus can't be counted on, but it may save parking someone, so wait for it.
  // A plan that was put off is past that point.
  if polls_waited == 0 {
    offered = part_in(short, supply.surplus)
    if choice.helpful_part(supply.idle, short, best, offered) is some(share) {
      return :wait_for_surplus(share)
    }
  }

  chosen = best else return :no_plan
  if not round.is_reserving and @is_overtaken(chosen, waiter, round.survey) { return :no_plan }

  is_worth_waiting =
    polls_waited < max_polls_put_off and @is_better_with_untold(waiter, short, supply, round)
  if is_worth_waiting { :put_off(chosen) } else { :warn(chosen) }
}

// Whether this waiter's plan would have one of the untold sessions, if they could be warned.
fn Ledger.is_better_with_untold(
  self,
  waiter: Str,
  short: Licenses,
  supply: Supply,
  round: Round,
) -> Bool {
  not supply.untold.is_empty()
    and choice.choose(supply.idle + supply.untold, short) is some(best)
    and best.any(holder => supply.untold.has(holder))
    and (round.is_reserving or not @is_overtaken(best, waiter, round.survey))
}

fn Ledger.add_plan(edit self, waiter: Waiter, chosen: [Holder], survey: Survey) -> Plan {
  proved require choice.are_distinct(chosen)

  @last_plan_number += 1
  members = chosen.map(holder => as_member(holder, survey))
  plan = Plan { number: @last_plan_number, waiter, members }
  @plans.push(plan)
  plan
}

// How many polls there have been since a session's plan was called off.
pub data CallOff { polls: Int = 0 }

// Saved ledgers have the number of polls that are left.
pub CallOff is StandIn {
  fn stand_in(self) -> Int { max_polls_put_off - @polls }

  // A call-off that is on record counts for the next poll, even if its number is damaged.
  fn from_stand_in(take polls_left: Int) -> CallOff? {
    CallOff { polls: max_polls_put_off - max(polls_left, 1) }
  }
}

fn Ledger.age_call_offs(edit self) {
  for _, edit call_off in @called_off { call_off.polls += 1 }
  @called_off.retain((_, call_off) => call_off.polls < max_polls_put_off)
}

fn as_member(holder: Holder, survey: Survey) -> Member {
  session = survey.sessions[holder.session]
  Member {
    session: holder.session,
    owner: session.owner,
    activity: session.activity,
    idle_seconds: session.idle_seconds,
  }
}

// The members whose entries can be read, with what they hold now.
fn Plan.holders(self, survey: Survey) -> List<Holder> {
  claim choice.are_distinct(result)

  @members.filter(member => not survey.unreadable.has(member.session)).map(member => Holder {
    session: member.session,
    holds: survey.held_by(member.session),
    idle_seconds: member.idle_seconds,
  })
}
