// Warning, saving and letting go.
import server/scenarios { Peers, move_clock, run_command, set_peer, wait }
import ../helpers { of }
import ./setup { at_site, at_small_site, reserve_if, start_watcher }
import ./site { Site }

with scenarios
with Peers = Site {}

test "idle sessions are warned, saved and parked, and the waiter starts" {
  at_site(() => {
    start_watcher()
    wait(295s)
    expect Peers.told("a") == "warning" and Peers.saves == 0
    expect Peers.messages.first_where(notice => notice.session == "a")?.text
      == "Your session a is idle, and w-owner is waiting for its licenses. It will be saved and parked in 5 minutes, unless you use it or run: reclaimer keep a (or, to have it parked sooner: reclaimer agree a)"

    wait(1m)
    expect Peers.parked() == "a b" and Peers.waiting() == ""
    expect Peers.told("a") == "warning parked" and Peers.told("c") == ""
  })
}

test "nobody is warned before the --idle time has passed" {
  at_site(() => {
    Peers.tools["b"].last_used = Moment.epoch() + 24h
    start_watcher("--idle 4m")
    wait(235s)
    expect Peers.messages.is_empty()
    wait(25s)
    expect Peers.told("a") == "warning" and Peers.told("b") == "warning"
  })
}

test "a waiter's own idle session may be parked for it" {
  at_small_site(() => {
    Peers.add_idle("ann-1", "wave")
    Peers.add_idle("cy-old", "sim")
    Peers.tools["cy-old"].owner = "cy"
    start_watcher()
    wait(6m)
    expect Peers.told("cy-old") == "warning parked" and Peers.waiting() == ""
  })
}

test "setting the date doesn't shorten a warning" {
  at_site(() => {
    start_watcher()
    wait(1m)
    move_clock(each(24h, -24h))
    wait(230s)
    expect Peers.saves == 0
    wait(20s)
    expect Peers.parked() == "a b"
  })
}

test "activity cancels the whole plan, even after the last poll or during the save" {
  at_site(() => {
    Peers.tools["a"].save_ms = 60_000
    start_watcher()
    wait(each(1m, 299s, 330s))
    Peers.touch("b")
    wait(8m)
    expect Peers.parked() == ""
    expect Peers.told("a") == "warning called_off" and Peers.told("b") == "warning called_off"
  })
}

test "if one session fails to save or takes too long, none lets go, and another is tried" {
  at_site(() => {
    if each(true, false) {
      Peers.tools["b"].cannot_save = true
    } else {
      Peers.tools["b"].save_ms = 90_000
    }

    start_watcher("--save-timeout 1m")
    wait(9m)
    expect Peers.saves == 2 and Peers.parked() == "" and Peers.told("a") == "warning called_off"

    Peers.add_idle("d", "wave")
    wait(6m)
    expect Peers.parked() == "a d" and Peers.waiting() == ""
  })
}

test "an owner who can't be warned isn't parked" {
  at_site(() => {
    Peers.tools["b"].is_unreachable = true
    start_watcher()
    wait(9m)
    expect Peers.saves == 0 and Peers.told("a").ends_with("called_off")
  })
}

test "nobody is parked while a service can't be asked, and work goes on afterward" {
  at_site(() => {
    service = each("licenses", "tools")
    watcher = start_watcher()
    wait(4m)
    set_peer(service, each(:down, :stall, :status(500)))
    wait(5m)
    expect Peers.saves == 0
    name = if service == "tools" { "the tools" } else { "the license service" }
    expect watcher.stderr().contains("can't poll: {name}: ")

    set_peer(service, :ok)
    wait(7m)
    expect Peers.parked() == "a b" and Peers.told("a") == "warning called_off warning parked"
  })
}

test "a slow save holds up no other plan" {
  at_site(() => {
    Peers.tools["a"].save_ms = 540_000
    start_watcher()
    wait(6m)
    Peers.enqueue("x", "lint")
    wait(6m)
    expect Peers.parked() == "c" and Peers.waiting() == "w"
    wait(3m)
    expect Peers.parked() == "a b c" and Peers.waiting() == ""
  })
}

test "a session whose licenses are freed before the tools list it as parked is still on its way" {
  at_site(() => {
    Peers.tools["a"].is_listed_as_running = true
    start_watcher()
    wait(6m)
    expect Peers.parked() == "a b" and Peers.waiting() == ""
    expect run_command("keep a").exit_code == 1
    expect run_command("status").stdout.contains("a  asked to let go of 1 sim")
    expect run_command("resume a").exit_code == 0

    Peers.tools["a"].is_listed_as_running = false
    Peers.check_in("w")
    wait(1m)
    expect Peers.parked() == "b"
  })
}

test "a release that's lost is sent again, and one that only seems to fail undoes nothing" {
  at_site(() => {
    if each(true, false) {
      Peers.tools["b"].ignores_next_release = true
    } else {
      Peers.tools["b"].status_after_release = 500
    }

    start_watcher()
    wait(6m)
    expect Peers.waiting() == ""
    expect Peers.told("a") == "warning parked" and Peers.told("b") == "warning parked"
  })
}

// ## Several waiters

test "a plan is called off if someone ahead of its waiter would take only part of it" {
  at_site(() => {
    start_watcher()
    wait(1m)
    Peers.enqueue("v", "sim")
    Peers.pool.queue.reverse()
    wait(5m)
    expect Peers.parked() == "" and Peers.told("b") == "warning called_off"

    wait(6m)
    expect Peers.parked() == "a" and Peers.waiting() == "w"
  })
}

test "one free license doesn't make waiters go one at a time" {
  at_small_site(() => {
    Peers.pool.queue.clear()
    Peers.pool.free = of("wave")
    for at in 1..=8 {
      Peers.add_idle("ann-{at}", "sim wave")
      Peers.enqueue("cy-{at}", "sim wave")
    }

    is_reserving = each(true, false)
    start_watcher("--warning 10s --poll 1s {reserve_if(is_reserving)}")
    wait(2s)
    expect Peers.messages.count(notice => notice.event is :warning) == 8
    wait(13s)
    if is_reserving { expect Peers.waiting() == "" }
  })
}

test "one surplus license holds up just one waiter" {
  at_small_site(() => {
    for at, (id, holds) in [("ann-1", "sim sim"), ("bob-1", "sim"), ("eve-1", "sim")] {
      Peers.add_idle(id, holds)
      Peers.tools[id].last_used += 1h * at
    }

    for id in ["dee-1", "fay-1"] { Peers.enqueue(id, "sim") }
    start_watcher("--warning 10s --poll 1s --reserve")
    wait(2s)
    expect Peers.has_heard("ann-1", "cy is waiting")
    expect Peers.has_heard("bob-1", "fay-1-owner is waiting")
    wait(13s)
    expect Peers.waiting() == "" and Peers.told("eve-1") == ""
  })
}
