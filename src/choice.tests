import ./helpers { of }

fn holder(session: Str, holds: Str, idle_seconds: u32 = 0) -> Holder {
  Holder { session, holds: of(holds), idle_seconds }
}

fn chosen(idle: [Holder], short: Str) -> Text? {
  choose(idle, of(short))
    .map(holders => holders.map(each_one => each_one.session).sorted().join(" "))
}

test "holdings are combined, and a session that wouldn't help is left alone" {
  idle = [holder("a", "sim"), holder("b", "lint", 9999), holder("c", "wave")]
  expect chosen(idle, "sim wave") == "a c"
}

test "nobody is chosen if the waiter would still be short" {
  expect chosen([holder("a", "sim"), holder("b", "wave")], "sim sim wave") is none
  expect chosen([], "sim") is none
}

test "one session is better than two that have been idle for longer" {
  idle = [holder("a", "sim", 900), holder("b", "wave", 900), holder("c", "sim wave", 1)]
  expect chosen(idle, "sim wave") == "c"
}

test "the largest holder isn't always among the fewest" {
  idle = [holder("big", "a b d e"), holder("x", "a b c"), holder("y", "d e f")]
  expect chosen(idle, "a b c d e f") == "x y"
}

test "of equal sessions, the one that has been idle longest goes" {
  expect chosen([holder("a", "sim", 5), holder("b", "sim", 7), holder("c", "sim", 6)], "sim") == "b"
}

test "a search that's too large still gives a plan with nobody to spare" {
  idle = List.filled_by(60, i => holder("s{i.zero_pad(2)}", "kind{i % 30}", u32(i)))
  short = List.filled_by(30, i => "kind{i}").join(" ")
  expect chosen(idle, short) == List.filled_by(30, i => "s{i + 30}").join(" ")
}

test "a search that's cut short keeps the best that it has found" {
  idle = [
    holder("a", "sim", 9),
    holder("b", "wave", 8),
    holder("c", "sim wave", 7),
    holder("d", "sim", 1),
  ]
  expect choose(idle, of("sim wave"), max_steps: 7) == [idle[2]]
}

type Few = u32 where it <= 3
data Counts { sim: Few, wave: Few, lint: Few }
type Team = List<(Counts, u8)> where it.size <= 7

fn Counts.licenses(self) -> Licenses {
  Map.of_pairs([("sim", u32(@sim)), ("wave", u32(@wave)), ("lint", u32(@lint))])
}

fn is_enough(holders: [Holder], short: Counts) -> Bool {
  ["sim", "wave", "lint"].all(
    kind => holders.sum(it => Int(it.holds[kind])) >= short.licenses()[kind]
  )
}

fn cost(holders: [Holder]) -> (Int, Int) {
  (holders.size, -holders.sum(it => Int(it.idle_seconds)))
}

fn as_holders(team: Team) -> List<Holder> {
  List.filled_by(team.size, i => Holder {
    session: "s{i}",
    holds: team[i].0.licenses(),
    idle_seconds: team[i].1,
  })
}

test "the choice is as good as the best of all subsets" (team: Team, short: Counts) {
  idle = as_holders(team)
  var subsets: List<List<Holder>> = [[]]
  for next in idle { subsets += subsets.map(subset => subset + [next]) }

  best = subsets.filter(subset => is_enough(subset, short)).map(subset => cost(subset)).min()
  choice = choose(idle, short.licenses())
  expect choice.map(holders => cost(holders)) == best
  if choice is some(holders) { expect is_enough(holders, short) }
}

test "with no time to search, everyone who's chosen is still needed" (team: Team, short: Counts) {
  holders = choose(as_holders(team), short.licenses(), max_steps: 0) else return
  expect is_enough(holders, short)
  for one in holders {
    expect not is_enough(holders.filter(it => it.session != one.session), short)
  }
}
