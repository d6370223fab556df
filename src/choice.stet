// Chooses which idle sessions to park, so that together they give up all that a waiter is short of.
import ./licenses { Licenses, beyond, count, is_nothing }

pub data Holder { session: Text, holds: Licenses, idle_seconds: u32 }

// Finding the fewest sessions takes exponential time at worst, and polling stops meanwhile.
const max_search_steps = 100_000

pub spec fn held(holders: [Holder], kind: Str) -> Int {
  holders.sum(holder => Int(count(holder.holds, kind)))
}

pub spec fn are_enough(holders: [Holder], short: Licenses) -> Bool {
  every kind, number in short { number <= held(holders, kind) }
}

// Without this one, the rest would fall short.
pub spec fn is_needed_in(holders: [Holder], one: Holder, short: Licenses) -> Bool {
  any kind, number in short { number > held(holders, kind) - count(one.holds, kind) }
}

pub fn total(holders: [Holder], kind: Str) -> Int {
  claim result == held(holders, kind)

  holders.sum(holder => Int(count(holder.holds, kind)))
}

pub fn covers(holders: [Holder], short: Licenses) -> Bool {
  claim result == are_enough(holders, short)

  for kind, number in short {
    if number > total(holders, kind) { return false }
  }

  true
}

// Returns the sessions to park, or none if even all of them wouldn't be enough. It picks as few as
// it can, and among equally few, those that have been idle longest in total.
pub fn choose(idle: [Holder], short: Licenses, max_steps: Int = max_search_steps) -> List<Holder>? {
  claim (result is not none) == are_enough(idle, short)

  if not covers(idle, short) { return none }

  useful = idle
    .filter(holder => short.any((kind, _) => count(holder.holds, kind) > 0))
    .sorted_by(holder => -Int(holder.idle_seconds))
  proposal = search(useful, short, max_steps) else useful
  trim(proposal.reversed(), short)
}

// Leaves out each session that the rest can do without. Earlier ones are left out first.
pub fn trim(holders: [Holder], short: Licenses) -> List<Holder> {
  claim if are_enough(holders, short) { are_enough(result, short) }
  claim every holder in result {
    any given in holders { identical(holder, given) }
  }

  claim every holder in result { is_needed_in(result, holder, short) }

  var kept = List<Holder>()
  for at, holder in holders {
    invariant if are_enough(holders, short) {
      every kind, number in short { number <= held(kept, kind) + held(holders[at..], kind) }
    }

    invariant every one in kept {
      any kind, number in short {
        number > held(kept, kind) + held(holders[at..], kind) - count(one.holds, kind)
      }
    }

    is_needed =
      short.any((kind, number) => number > total(kept, kind) + total(holders[at + 1..], kind))
    if is_needed { kept.push(holder) }
  }

  kept
}

// A set of sessions, by their positions, and what would still be missing if they were parked.
data Pick { positions: List<Int>, idle_seconds: Int, missing: Licenses }

fn Pick.is_better_than(self, other: Pick) -> Bool {
  (@positions.size, -@idle_seconds) < (other.positions.size, -other.idle_seconds)
}

// Adds one session at a time, and keeps the best pick for each amount that could still be missing.
// If that takes too many steps, it returns the best whole pick so far, if there's one.
fn search(holders: [Holder], short: Licenses, max_steps: Int) -> List<Holder>? {
  kinds = short.keys()
  var best = Map<List<u32>, Pick>(), steps = 0
  best[short.values()] = Pick { positions: [], idle_seconds: 0, missing: short }

  for at, holder in holders {
    steps += best.size
    if steps > max_steps { break }

    for before in best.values() {
      pick = Pick {
        positions: before.positions + [at],
        idle_seconds: before.idle_seconds + holder.idle_seconds,
        missing: beyond(before.missing, holder.holds),
      }

      key = kinds.map(kind => count(pick.missing, kind))
      if best.get(key) is some(rival) and not pick.is_better_than(rival) { continue }
      best[key] = pick
    }
  }

  winner = try best.values().first_where(pick => is_nothing(pick.missing))
  winner.positions.map(at => holders[at])
}
