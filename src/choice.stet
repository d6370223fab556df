// Chooses which idle sessions to park, so that together they give up all that a waiter is short of.
import ./licenses { Licenses, Totals, beyond, count, is_nothing, part_in, totals }

pub data Holder { session: Text, holds: Licenses, idle_seconds: u32 }

// Finding the fewest sessions takes exponential time at worst, and polling stops meanwhile.
const max_search_steps = 100_000

pub spec fn held(holders: [Holder], kind: Str) -> Int {
  holders.sum(holder => Int(count(holder.holds, kind)))
}

pub spec fn are_enough(holders: [Holder], short: Licenses) -> Bool {
  every kind, number in short { number <= held(holders, kind) }
}

// Without this one, the rest would fall short.
pub spec fn is_needed_in(holders: [Holder], one: Holder, short: Licenses) -> Bool {
  any kind, number in short { number > held(holders, kind) - count(one.holds, kind) }
}

pub spec fn are_distinct(holders: [Holder]) -> Bool {
  every j in 0..holders.size {
    every i in 0..j { holders[i].session != holders[j].session }
  }
}

pub spec fn are_among(holders: [Holder], given: [Holder]) -> Bool {
  every holder in holders {
    any one in given { identical(holder, one) }
  }
}

pub fn total(holders: [Holder], kind: Str) -> Int {
  claim result == held(holders, kind)

  holders.sum(holder => Int(count(holder.holds, kind)))
}

pub fn covers(holders: [Holder], short: Licenses) -> Bool {
  claim result == are_enough(holders, short)

  for kind, number in short {
    if number > total(holders, kind) { return false }
  }

  true
}

// Returns the sessions to park, or none if even all of them wouldn't be enough. It picks as few as
// it can, and among equally few, those that have been idle longest in total.
pub fn choose(idle: [Holder], short: Licenses, max_steps: Int = max_search_steps) -> List<Holder>? {
  claim (result is not none) == are_enough(idle, short)
  claim if result is some(chosen) { are_among(chosen, idle) }
  claim if result is some(chosen) and are_distinct(idle) { are_distinct(chosen) }

  if not covers(idle, short) { return none }

  useful = idle.filter(holder => short.any((kind, _) => count(holder.holds, kind) > 0))
  idlest_first = useful.sorted_by(holder => -Int(holder.idle_seconds))
  prove are_among(idlest_first, idle)
  prove if are_distinct(idle) { are_distinct(idlest_first) }
  proposal = search(idlest_first, short, max_steps) else idlest_first
  trim(proposal.reversed(), short)
}

pub fn holdings(holders: [Holder]) -> Totals { totals(holders.map(holder => copy holder.holds)) }

// Returns the licenses among those `offered` that would save parking sessions for a waiter, with
// none to spare. `chosen` is what it takes without them, if any sessions will do.
pub fn helpful_part(
  idle: [Holder],
  short: Licenses,
  chosen: List<Holder>?,
  offered: Licenses,
) -> Licenses? {
  if is_nothing(offered) { return none }
  rest = beyond(short, offered)
  if is_nothing(rest) { return short }

  size_alone = try chosen?.size
  if size_alone == 1 { return none }
  fewest = try choose(idle, rest)
  if fewest.size >= size_alone { return none }

  // As few other sessions may need less help, which leaves more for the next waiter.
  var help = not_held(fewest, short)
  for kind in help.keys() {
    while help.has(kind) {
      less = beyond(help, Map.of_pairs([(kind, 1)]))
      others = choose(idle, beyond(short, less)) else panic("they're enough with no help")
      if others.size > fewest.size { break }
      help = not_held(others, short)
    }
  }

  help
}

fn not_held(holders: [Holder], short: Licenses) -> Licenses {
  beyond(short, part_in(short, holdings(holders)))
}

// Leaves out each session that the rest can do without. Earlier ones are left out first.
pub fn trim(holders: [Holder], short: Licenses) -> List<Holder> {
  claim if are_enough(holders, short) { are_enough(result, short) }
  claim are_among(result, holders)
  claim if are_distinct(holders) { are_distinct(result) }
  claim every holder in result { is_needed_in(result, holder, short) }

  var kept = List<Holder>()
  for at, holder in holders {
    invariant if are_enough(holders, short) {
      every kind, number in short { number <= held(kept, kind) + held(holders[at..], kind) }
    }

    invariant every one in kept {
      any kind, number in short {
        number > held(kept, kind) + held(holders[at..], kind) - count(one.holds, kind)
      }
    }

    is_needed =
      short.any((kind, number) => number > total(kept, kind) + total(holders[at + 1..], kind))
    if is_needed { kept.push(holder) }
  }

  kept
}

// A set of sessions, by their positions, and what would still be missing if they were parked.
type Pick { positions: List<Int>, idle_seconds: Int, missing: Licenses }
  claim every j in 0..@positions.size {
    every i in 0..j { @positions[i] < @positions[j] }
  }

fn Pick.is_better_than(self, other: Pick) -> Bool {
  (@positions.size, -@idle_seconds) < (other.positions.size, -other.idle_seconds)
}

// Adds one session at a time, idlest first, and keeps the best pick for each amount that could
// still be missing. If that takes too many steps, it returns the best whole pick so far, if there's
// one.
fn search(holders: [Holder], short: Licenses, max_steps: Int) -> List<Holder>? {
  claim if result is some(found) { are_among(found, holders) }
  claim if result is some(found) and are_distinct(holders) { are_distinct(found) }

  kinds = short.keys()
  var best = Map<List<u32>, Pick>(), steps = 0
  best[short.values()] = Pick { positions: [], idle_seconds: 0, missing: short }

  // Once a session has improved no pick, a less idle one with the same to give never will.
  var exhausted = Set<List<u32>>()

  for at, holder in holders {
    invariant every _, pick in best {
      every position in pick.positions { position < at }
    }

    steps += best.size
    if steps > max_steps { break }

    share = kinds.map(kind => min(count(holder.holds, kind), count(short, kind)))
    if exhausted.has(share) { continue }

    var has_improved = false
    for before in best.values() {
      pick = Pick {
        positions: before.positions + [at],
        idle_seconds: before.idle_seconds + holder.idle_seconds,
        missing: beyond(before.missing, holder.holds),
      }

      key = kinds.map(kind => count(pick.missing, kind))
      if best.get(key) is some(rival) and not pick.is_better_than(rival) { continue }
      best[key] = pick
      has_improved = true
    }

    if not has_improved { exhausted.add(share) }
  }

  winner = try best.values().first_where(pick => is_nothing(pick.missing))
  winner.positions.map(at => holders[at])
}
