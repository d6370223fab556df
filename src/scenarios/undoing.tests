// Plans that break down after the commit, so that their sessions are given back.
import server/scenarios { HostProcess, Peers, run_command, wait }
import ./setup { at_site, restart, start_watcher }
import ./site { Site }

with scenarios
with Peers = Site {}

test "if one tool refuses to let go, the others are put back" {
  at_site(() => {
    Peers.tools["b"].refuses_release = true
    start_watcher()
    wait(7m)
    expect Peers.parked() == "" and Peers.told("a").ends_with("resumed")
    expect Peers.told("b") == "warning called_off"
  })
}

test "the service has the --patience time to confirm" {
  at_site(() => {
    Peers.tools["b"].lingers = true
    start_watcher("--patience 2m")
    wait(415s)
    expect Peers.parked() == "a b"
    wait(30s)
    expect Peers.parked() == ""
  })
}

test "licenses that the service never frees get nobody else parked meanwhile, and the plan is undone" {
  at_site(() => {
    Peers.tools["b"].lingers = true
    start_watcher()
    wait(6m)
    Peers.add_idle("d", "wave")
    wait(9m)
    expect Peers.parked() == "a b" and Peers.told("d") == ""

    // a's license is still of use, now with d's.
    wait(7m)
    expect Peers.parked() == "a d" and Peers.waiting() == ""
  })
}

// ## Waiters who leave

test "if the waiter leaves as the first release arrives, both sessions are given back" {
  at_site(() => {
    Peers.queue_after_release = []
    release_time = each(0s, 20s)
    Peers.tools["b"].release_time = release_time
    start_watcher(each("--reserve", ""))
    wait(6m)
    expect Peers.pool.reserved.is_empty()
    expect Peers.parked() == ""
    for id in ["a", "b"] {
      expect Peers.told(id) == "warning called_off resumed"
      expect Peers.has_heard(id, "called off: the colleague is no longer waiting.")
    }
  })
}

test "sessions stay parked if their waiter starts, and finishes five polls later" {
  at_site(() => {
    start_watcher(each("--reserve", ""))
    wait(380s)
    Peers.check_in("w")
    wait(2m)
    expect Peers.parked() == "a b" and Peers.told("a") == "warning parked"
  })
}

// a and b are parked for w, but x has taken a's license while b was letting go.
fn lose_first_license(options: Str) -> ignorable HostProcess {
  Peers.enqueue("x", "sim")
  Peers.tools["b"].release_time = 75s
  watcher = start_watcher(options)
  wait(7m)
  expect Peers.parked() == "a b" and Peers.waiting() == "w"
  watcher
}

test "a completed plan is undone if its waiter leaves in time, even across a restart" {
  at_site(() => {
    watcher = lose_first_license("")
    (time, news): (Duration, Str) = each((7m, " called_off resumed"), (9m, ""))
    wait(time)
    Peers.pool.queue.clear()
    Peers.check_in("x")
    restart(watcher)
    wait(1m)
    for id in ["a", "b"] { expect Peers.told(id) == "warning parked{news}" }
  })
}

test "a session that has since been parked for someone else isn't given back" {
  at_site(() => {
    lose_first_license("--idle 1m --patience 1h")
    Peers.pool.queue[0].needs["rare"] = 1
    Peers.check_in("x")
    _ = run_command("resume a")
    wait(1m)
    Peers.enqueue("y", "sim")
    wait(7m)
    Peers.pool.queue.clear()
    Peers.check_in("y")
    wait(1m)
    expect Peers.parked() == "a" and Peers.told("a") == "warning parked resumed warning parked"
  })
}
