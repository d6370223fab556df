// What becomes of the sessions of a plan that's called off, or that lets them off.
import server/scenarios { Peers, becomes_true, run_command, wait }
import ../helpers { of }
import ./setup { at_larger_site, at_site, at_small_site, calls, reserve_if, restart, start_watcher }
import ./site { Reply, Site }

with scenarios
with Peers = Site {}

test "owners hear of a call-off without waiting for a slow save, which isn't held against them" {
  at_site(() => {
    Peers.tools["a"].save_ms = 540_000
    start_watcher()
    wait(6m)
    _ = run_command("keep b")
    wait(31s)
    expect Peers.told("a") == "warning called_off"
    expect not run_command("status").stdout.contains("a  left alone")
  })
}

test "after a call-off, the next plan may have the same members, who get a whole new warning" {
  at_larger_site(() => {
    if each(true, false) {
      Peers.tools["bob"].cannot_save = true
      start_watcher()
      wait(5m)
    } else {
      start_watcher()
      wait(1m)
      expect run_command("keep bob").exit_code == 0
    }

    expect becomes_true(46s, () => Peers.told("eve") == "warning")
    wait(299s)
    expect Peers.parked() == ""
    wait(1m)
    expect Peers.parked() == "ann eve" and Peers.waiting() == ""
    expect Peers.told("ann") == "warning called_off warning parked"
  })
}

type Upset = objection | use | objection_and_restart | other_waiter

type Milliseconds = Int where 1000 <= it <= 55_000

// bob's warning takes 9 s, the wait 20 s and ann's save 30 s.
fn expect_fewest_after(upset: Upset, at: Milliseconds) {
  at_larger_site(() => {
    Peers.tools["bob"].message_ms = 9000
    Peers.tools["ann"].save_ms = 30_000
    watcher = start_watcher("--warning 20s --poll 2s")
    wait(1ms * at)

    match upset {
      :objection | :objection_and_restart => _ = run_command("keep bob")
      :use => Peers.touch("bob")
      :other_waiter => {
        Peers.pool.queue.clear()
        Peers.enqueue("di", "sim sim sim")
      }
    }

    if upset is :objection_and_restart { restart(watcher) }

    // One poll finds the plan called off, and the next plan may take two more.
    wait(6.5s)
    expect Peers.told("ann") == "warning called_off warning" and Peers.told("s1") == ""
  })
}

test "however and whenever a plan is called off, the next has the fewest sessions" (
  upset: Upset,
  at: Milliseconds,
) {
  set_time_limit(120s)
  expect_fewest_after(upset, at)
}

test "a slow warning or save in a called-off plan doesn't keep its members out of the next" {
  expect_fewest_after(each(Upset.all), each(1000, 35_000))
}

test "an owner who can't be told of a call-off holds up the next plan for just two polls" {
  at_larger_site(() => {
    start_watcher()
    wait(65s)
    delay_ms = each(0, 600_000)
    Peers.tools["ann"].is_unreachable = true
    Peers.tools["ann"].message_ms = delay_ms
    expect run_command("keep bob").exit_code == 0

    // The polls are at 75 s, 90 s and 105 s.
    wait(41s)
    expect ["eve", "s1", "s2", "s3"].all(id => Peers.told(id) == "warning")
    wait(6m)
    expect Peers.parked() == "eve s1 s2 s3" and Peers.told("ann") == "warning"
  })
}

// ## Sessions that are let off

// ann-1 and bob-1 are warned for cy-1, who needs only the wave of bob's wave + lint.
fn warn_ann_and_bob(is_reserving: Bool = false) {
  Peers.add_idle("bob-1", "wave lint")
  Peers.pool.queue[0].needs = of("sim wave")
  start_watcher("--warning 3s --poll 1s {reserve_if(is_reserving)}")
  wait(1s)
}

test "a session that's let off its plan doesn't wait for the others' saves" {
  at_small_site(() => {
    Peers.tools["ann-1"].save_ms = 25_000
    warn_ann_and_bob()
    Peers.pool.free = of("wave")
    expect becomes_true(3s, () => calls() == "save")
    Peers.enqueue("dee-1", "lint")
    wait(3s)
    expect Peers.told("bob-1") == "warning called_off warning"
    wait(7s)
    expect Peers.waiting() == "cy-1"
    wait(16s)
    expect Peers.waiting() == "" and Peers.told("bob-1") == "warning called_off warning parked"
  })
}

type Holdup = save | release | reserve

type Tenths = Int where 1 <= it <= 90

// The old plan may end at any point of the new one.
test "whatever its old plan still waits for, a session that's let off goes its own way" (
  holdup: Holdup,
  tenths: Tenths,
  is_reserving: Bool,
) {
  set_time_limit(120s)
  at_small_site(() => {
    // The wave comes free before the first check if the save is slow, and otherwise before the
    // last.
    Peers.tools["ann-1"].save_ms = if holdup is :save { 100 * tenths } else { 1000 }
    Peers.tools["ann-1"].ignores_next_release = holdup is :release
    if holdup is :reserve {
      Peers.next_reserves = [Reply {}, Reply { delay: 100ms * tenths }]
    }

    warn_ann_and_bob(is_reserving or holdup is :reserve)
    if holdup is not :save { wait(2.5s) }
    Peers.pool.free = of("wave")
    wait(if holdup is :save { 2.2s } else { 700ms })
    Peers.enqueue("dee-1", "lint")

    wait(2.8s)
    expect Peers.told("bob-1") == "warning called_off warning"
    wait(10s)
    expect Peers.waiting() == "" and Peers.told("bob-1") == "warning called_off warning parked"
    expect Peers.told("ann-1") == "warning parked"
  })
}
