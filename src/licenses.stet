// Counts of licenses, by kind.

// A kind that isn't listed has a count of 0.
pub type Licenses = Map<Text, u32>

// The sum of several lots of licenses. The service may give any u32 for each, so a sum needs an
// Int.
pub type Totals = Map<Text, Int>

pub fn count(licenses: Licenses, kind: Str) -> u32 {
  claim if licenses.has(kind) { result == licenses[kind] } else { result == 0 }

  licenses.get(kind) else 0
}

pub fn is_nothing(licenses: Licenses) -> Bool { licenses.all((_, number) => number == 0) }

// Returns what `wanted` has beyond `taken`. It lists no kind with a count of 0.
pub fn beyond(wanted: Licenses, taken: Licenses) -> Licenses {
  claim every kind: Text {
    count(result, kind) == max(Int(count(wanted, kind)) - count(taken, kind), 0)
  }

  var rest = Licenses()
  for kind, number in wanted {
    if number > count(taken, kind) { rest[kind] = number - count(taken, kind) }
  }

  rest
}

// Returns as much of `wanted` as these totals have.
pub fn part_in(wanted: Licenses, sums: Totals) -> Licenses {
  var part = Licenses()
  for kind, number in wanted {
    if sums.get(kind) is some(sum) and sum > 0 { part[kind] = u32(min(Int(number), sum)) }
  }

  part
}

pub fn totals(lots: [Licenses]) -> Totals {
  var sums = Totals()
  for lot in lots {
    for kind, number in lot { sums.get_or_insert(kind, 0) += number }
  }

  sums
}

// For example, "2 sim + 1 wave".
pub fn describe(licenses: Licenses) -> Text {
  if is_nothing(licenses) { return "no licenses" }
  kinds = licenses.keys().filter(kind => count(licenses, kind) > 0).sorted()
  kinds.map(kind => "{count(licenses, kind)} {kind}").join(" + ")
}

expect describe(Map.of_pairs([("wave", 1), ("lint", 0), ("sim", 2)])) == "2 sim + 1 wave"
expect describe(Licenses()) == "no licenses"
