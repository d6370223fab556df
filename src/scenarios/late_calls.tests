// A `/reserve` or an `/unreserve` that the service carries out late.
import server/scenarios { Peers, becomes_true, power_loss, run_command, wait }
import ../helpers { of }
import ./setup {
  at_site, at_small_site, calls, expect_agrees, leave_stray, refusal, restart, start_watcher,
  warn_ann,
}
import ./site { Reply, Site }

with scenarios
with Peers = Site {}

test "a slow cancel holds up no other waiter, and doesn't hit the next plan's reservation" {
  at_site(() => {
    Peers.enqueue("x", "lint")
    Peers.enqueue("y", "sim")
    Peers.tools["b"].release_time = 1m
    leave_stray("w", "sim wave")

    // The longer one is carried out well after its call has timed out.
    Peers.next_cancels = [Reply { delay: each(8s, 35s) }]
    start_watcher("--reserve --warning 2s --poll 1s")
    wait(5s)
    expect Peers.waiting() == "w y"
    wait(2m)
    expect Peers.waiting() == "y" and Peers.calls.count(call => call == "unreserve w") == 1
  })
}

test "a cancel that a kill cut off doesn't hit the reservation of a plan that's agreed to" {
  at_site(() => {
    Peers.enqueue("x", "sim")
    Peers.tools["b"].release_time = 1m
    leave_stray("w", "sim wave")
    Peers.next_cancels = [Reply { delay: 29s }]
    var watcher = start_watcher("--warning 60s --poll 1s --reserve")

    // By the later time, the call has timed out, and a second one has removed the stray.
    wait(each(500ms, 15s))
    for _ in 0..each(1, 2) {
      Peers.messages.clear()
      watcher = restart(watcher)
      expect becomes_true(5s, () => Peers.told("b") == "called_off warning")
    }

    for id in ["a", "b"] { expect_agrees(id) }
    wait(31s)
    expect Peers.parked() == "a"
    wait(2m)
    expect Peers.waiting() == "x"
  })
}

test "a cancel that was answered before a restart holds up no plan that's agreed to" {
  at_small_site(() => {
    leave_stray("cy-1", "sim")
    restart(warn_ann("--warning 60s --poll 1s --reserve"))
    expect becomes_true(5s, () => Peers.told("ann-1") == "warning called_off warning")
    expect_agrees("ann-1")
    wait(2s)
    expect calls() == "unreserve save reserve release"
  })
}

test "a called-off plan's slow reserve call doesn't replace the next plan's reservation" {
  at_small_site(() => {
    Peers.pool.queue[0].needs = of("sim wave")
    for (id, holds) in [("ann-1", "sim wave"), ("bob-1", "sim"), ("eve-1", "wave")] {
      Peers.add_idle(id, holds)
    }

    Peers.tools["bob-1"].release_time = 7s
    Peers.tools["eve-1"].release_time = 8s
    delay = each(6s, 20s)
    Peers.next_reserves = [Reply { delay, done_after: delay }]
    warn_ann("--warning 60s --poll 1s --reserve")
    expect_agrees("ann-1")
    expect becomes_true(1s, () => calls() == "save reserve")
    expect run_command("keep ann-1").exit_code == 0

    expect becomes_true(
      2s,
      () => Peers.told("bob-1") == "warning" and Peers.told("eve-1") == "warning",
    )
    Peers.enqueue("dee-1", "sim")
    for id in ["bob-1", "eve-1"] { expect_agrees(id) }
    wait(47s)
    expect Peers.parked() == "bob-1 eve-1" and Peers.waiting() == "dee-1"
  })
}

type CallEnd = gateway_error | hang_up | timeout | call_off | kill | term | two_kills | power_cut

type Lateness = Int where 0 <= it <= 29

// The first cancel or reserve for w ends in this way, and is carried out that many seconds later.
// The site checks that it hits no newer reservation.
fn expect_late_call_is_harmless(is_cancel: Bool, end: CallEnd, seconds: Lateness) {
  at_site(() => {
    done_after = 1s * seconds + if end is :timeout { 10s } else { 0s }
    reply = match end {
      :gateway_error => Reply { status: 504, done_after }
      :hang_up => Reply { status: 0, done_after }
      else => Reply { delay: 1h, done_after }
    }

    if is_cancel {
      leave_stray("w", "sim wave")
      Peers.next_cancels = [reply]
    } else {
      Peers.next_reserves = [reply]
    }

    var watcher = start_watcher("--reserve --warning 1s --poll 2s --patience 8s")
    expect becomes_true(2s, () => calls().ends_with("reserve"))
    if end is :call_off { _ = run_command("keep a --for 100ms") }
    if end is :power_cut { power_loss() }
    if end is :term {
      watcher.signal(:term)
      _ = watcher.wait_for_exit(1s)
    }

    if end is :two_kills {
      watcher = restart(watcher)
      wait(3s)
    }

    if end is :kill | :term | :two_kills | :power_cut { restart(watcher) }
    wait(45s)
    expect Peers.parked() == "a b" and Peers.waiting() == ""
  })
}

test "however a call ends, it can be carried out within the limit and do no harm" (
  is_cancel: Bool,
  end: CallEnd,
  seconds: Lateness,
) {
  set_time_limit(120s)
  expect_late_call_is_harmless(is_cancel, end, seconds)
}

test "a call that's carried out at the end of the limit does no harm" {
  expect_late_call_is_harmless(each(true, false), each(CallEnd.all), 29)
}

test "a call that was answered holds up no plan, even if a kill comes before the next poll" {
  at_site(() => {
    match each(0..3) {
      0 => leave_stray("w", "sim wave")
      1 => Peers.next_reserves = [refusal]
      else => Peers.next_reserves = [Reply { has_effect: false }]
    }

    watcher = start_watcher("--reserve --warning 1s --poll 5s --patience 1s")
    expect becomes_true(2s, () => calls().ends_with("reserve"))
    wait(500ms)
    restart(watcher)
    wait(12s)
    expect Peers.waiting() == ""
  })
}
