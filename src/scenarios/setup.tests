// The tests in this folder run the real main against the fake site, on a simulated disk, network
// and clock. This is what they share.
import time
import server/scenarios {
  CommandResult, HostProcess, Peers, becomes_true, peer_address, run_command, start_command, wait,
}
import ../helpers { of }
import ../ledger { Reserve }
import ../main
import ../survey { Waiter }
import ./site { Reply, Site }

with scenarios
with Peers = Site {}

// ## Sites

// w is waiting for the licenses of a and b. c's is no use to it.
pub fn at_site(story: fn()) {
  variables: [Str] = [
    "RECLAIMER_DIR=data",
    "LICENSE_URL={peer_address("licenses")}",
    "TOOLS_URL={peer_address("tools")}",
    "NOTIFY_URL={peer_address("messenger")}",
  ]
  Peers.add_idle("a", "sim")
  Peers.add_idle("b", "wave")
  Peers.add_idle("c", "lint")
  Peers.enqueue("w", "sim wave")
  scenarios.run(main.main, autostart: false, settings: variables, story)
}

// cy-1 is waiting for the one license of ann-1.
pub fn at_small_site(story: fn()) {
  at_site(() => {
    Peers.tools.clear()
    Peers.pool.held.clear()
    Peers.pool.queue = [Waiter { session: "cy-1", user: "cy", needs: of("sim") }]
    Peers.add_idle("ann-1", "sim")
    story()
  })
}

// cy needs 3 sim + 1 wave. The best plan is ann and bob, and the next best is ann and eve.
pub fn at_larger_site(story: fn()) {
  at_site(() => {
    Peers.tools.clear()
    Peers.pool.held.clear()
    Peers.pool.queue.clear()
    Peers.add_idle("ann", "sim sim sim")
    for id in ["bob", "eve"] { Peers.add_idle(id, "wave") }
    for id in ["s1", "s2", "s3"] { Peers.add_idle(id, "sim") }
    Peers.tools["eve"].last_used += 1h
    Peers.enqueue("cy", "sim sim sim wave")
    story()
  })
}

// ## The watcher

pub const quick_options = "--idle 1m --warning 20s --poll 10s --patience 1m --save-timeout 20s"

// Runs `watch` with these options, and tells the site which rules it's to be held to.
pub fn start_watcher(options: Str = "") -> ignorable HostProcess {
  words = options.words().list()
  warning = words.find("--warning").map(at => words[at + 1]) else "5m"
  Peers.warning = time.parse_duration(warning) else panic("not a duration")
  Peers.is_reserving = words.has("--reserve")
  start_command("watch {options}")
}

pub fn reserve_if(is_reserving: Bool) -> Str {
  if is_reserving { "--reserve" } else { "" }
}

pub fn kill(watcher: HostProcess) {
  watcher.signal(:kill)
  _ = watcher.wait_for_exit(1s)
}

// Kills the watcher, and starts another with the same options.
pub fn restart(watcher: HostProcess) -> ignorable HostProcess {
  kill(watcher)
  start_watcher(watcher.words()[2..].join(" "))  // The first two words are "main watch".
}

// ## Steps that several files share

// Starts the watcher, and returns five seconds after ann's warning.
pub fn warn_ann(options: Str = "--warning 60s --poll 1s") -> ignorable HostProcess {
  watcher = start_watcher(options)
  expect becomes_true(1s, () => Peers.told("ann-1") == "warning")
  wait(5s)
  watcher
}

// ann-1 is parked for cy, who then finishes.
pub fn park_ann(options: Str = "") -> ignorable HostProcess {
  watcher = start_watcher("--warning 1s --poll 1s {options}")
  wait(5s)
  expect Peers.parked() == "ann-1" and Peers.waiting() == ""
  Peers.check_in("cy-1")
  watcher
}

pub fn expect_agrees(id: Str) {
  Peers.tools[id].has_agreed = true
  expect run_command("agree {id}")
    == CommandResult { stdout: "Session {id} will be parked as soon as possible.\n" }
}

pub const refusal = Reply { status: 500, has_effect: false }

pub fn leave_stray(session: Str, needs: Str) {
  Peers.begin_reservation(Reserve { session, needs: of(needs), from: [], seconds: 1_000_000 })
}

// The kinds of call that the license service and the tools have had, in order.
pub fn calls() -> Text { Peers.calls.map(call => "{call.cut(' ').0}").join(" ") }

pub fn status_rows() -> List<Text> {
  run_command("status").stdout.lines()[2..].map(line => "{line}")
}

// The site checks that each resume has the session's checkpoint.
pub fn expect_ann_comes_back_only_if_asked() {
  earlier = calls()
  wait(10s)
  expect calls() == earlier
  expect status_rows().has("ann-1  parked, which freed 1 sim; saved as ann-1-0.chk")

  expect run_command("resume ann-1").exit_code == 0
  wait(3s)
  expect Peers.parked() == "" and Peers.told("ann-1").ends_with(" resumed")
  expect run_command("report").stdout.ends_with("Sessions parked: 1\n")
}
