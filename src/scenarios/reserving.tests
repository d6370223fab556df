// Reservations, which `watch --reserve` makes and cancels.
import server/scenarios { Peers, becomes_true, run_command, wait }
import ../helpers { of }
import ../survey { Waiter }
import ./setup { at_site, calls, leave_stray, refusal, restart, start_watcher }
import ./site { Reply, Site }

with scenarios
with Peers = Site {}

test "a reservation keeps the first license from someone behind the waiter" {
  at_site(() => {
    Peers.enqueue("x", "sim")
    Peers.tools["b"].release_time = 75s
    start_watcher("--reserve")
    wait(330s)
    expect calls() == "save save reserve release release"
    expect Peers.reserve_bodies
      == [`{"session":"w","needs":{"sim":1,"wave":1},"from":["a","b"],"seconds":660}`]
    expect Peers.parked() == "a" and Peers.waiting() == "w x"
    expect run_command("status").stdout.ends_with("\nw  reserved 1 sim of 1 sim + 1 wave\n")

    wait(2m)
    expect Peers.parked() == "a b" and Peers.waiting() == "x" and Peers.calls.size == 5
    expect not run_command("status").stdout.contains("reserved")
  })
}

test "a free license is set aside at once, for the plan that counted on it" {
  at_site(() => {
    Peers.pool.free = of("sim")
    Peers.enqueue("x", "sim lint")
    Peers.tools["b"].save_ms = 150_000
    Peers.tools["b"].release_time = 1m
    start_watcher("--reserve")
    wait(6m)
    expect Peers.waiting() == "w" and Peers.reserve_bodies[0].contains(`"from":["a","c"]`)

    wait(2m)
    expect Peers.reserve_bodies[1].contains(`"from":["b"]`)
    expect Peers.pool.reserved["w"] == of("sim") and Peers.pool.free["sim"] == 0
    wait(1m)
    expect Peers.waiting() == "" and ["a", "b", "c"].all(id => Peers.told(id) == "warning parked")
  })
}

test "if the last check lets a session off, the plan reserves again for the rest" {
  at_site(() => {
    Peers.tools["b"].save_ms = 60_000
    start_watcher("--reserve")
    wait(330s)
    Peers.pool.free = of("sim")
    wait(1m)
    expect calls() == "save save reserve reserve release"
    expect Peers.reserve_bodies[1].contains(`"from":["b"]`)
    expect Peers.waiting() == "" and Peers.told("a") == "warning called_off"
  })
}

test "if the waiter needs more by the last check, the plan reserves that too" {
  at_site(() => {
    Peers.add_idle("a", "sim sim")
    Peers.tools["b"].save_ms = 60_000
    Peers.tools["b"].release_time = 30s
    Peers.enqueue("x", "sim")
    start_watcher("--reserve")
    wait(330s)
    Peers.pool.queue[0].needs = of("sim sim wave")
    wait(2m)
    expect calls() == "save save reserve reserve release release" and Peers.waiting() == "x"
  })
}

fn each_failed_reserve() -> Reply {
  each(refusal, Reply { delay: 1h, has_effect: false }, Reply { has_effect: false })
}

test "if reserving fails, nobody lets go, and the waiter is held back even across a restart" {
  at_site(() => {
    Peers.next_reserves = [each_failed_reserve()]
    watcher = start_watcher("--reserve")
    wait(6m)
    expect calls() == "save save reserve"
    for id in ["a", "b"] {
      expect Peers.has_heard(id, "the licenses couldn't be reserved")
    }

    shown = run_command("status").stdout
    expect shown.contains("\nw  no plan until 2027-03-01T09:15:")
    expect shown.ends_with("Z, as its licenses couldn't be reserved\n")

    restart(watcher)
    wait(535s)
    expect Peers.told("a") == "warning called_off" and Peers.told("b") == "warning called_off"
    wait(35s)
    expect Peers.told("a") == "warning called_off warning"
  })
}

test "the sessions of a waiter who's held back may serve another" {
  at_site(() => {
    Peers.next_reserves = [each_failed_reserve()]
    start_watcher("--reserve")
    wait(6m)
    Peers.enqueue("x", "sim")
    wait(6m)
    expect Peers.parked() == "a" and Peers.waiting() == "w"
  })
}

test "a reservation beats someone ahead in the queue, who would take only part of the plan" {
  at_site(() => {
    start_watcher("--reserve")
    wait(1m)
    Peers.enqueue("v", "sim")
    Peers.pool.queue.reverse()
    wait(5m)
    expect Peers.parked() == "a b" and Peers.waiting() == "v"
  })
}

// a (sim) and then b (sim + wave) have each had a failed try. Nothing is free, u0 (sim) and u1
// (wave) are idle, and only b is asked for again. x joins the queue as the first release arrives.
fn ask_again_behind_failed_session(options: Str) {
  Peers.add_idle("b", "sim wave")
  Peers.pool.queue[0].needs = of("sim sim wave")
  start_watcher(options)
  wait(6m)
  for at, id in ["a", "b"] {
    Peers.tools[id].botches_resume = (500, 20_000 * at)
    _ = run_command("resume {id}")
  }

  Peers.check_in("w")
  expect becomes_true(20s, () => calls().ends_with("resume resume"))
  Peers.pool.free.clear()
  wait(1m)

  Peers.add_idle("u0", "sim")
  Peers.add_idle("u1", "wave")
  Peers.calls.clear()
  Peers.tools["b"].botches_resume = none
  Peers.queue_after_release = [Waiter { session: "x", user: "x-owner", needs: of("sim") }]
  expect run_command("resume b").exit_code == 0
}

test "a session that's asked back gets a reservation, and is resumed whoever is ahead" {
  at_site(() => {
    ask_again_behind_failed_session("--reserve")
    wait(7m)
    expect calls() == "save save reserve release release resume"
    expect Peers.parked() == "a u0 u1" and Peers.waiting() == "x"
  })
}

test "if that resume fails, its reservation is canceled, and isn't used for another try" {
  at_site(() => {
    ask_again_behind_failed_session("--reserve")
    status: u16 = each(500, 422)
    Peers.tools["b"].botches_resume = (status, 0)
    Peers.next_cancels = [refusal]
    wait(7m)
    expect calls() == "save save reserve release release resume unreserve unreserve"
    expect Peers.parked() == "a b u0 u1" and Peers.waiting() == ""
  })
}

test "without --reserve, a failed session that's ahead still keeps that plan from being made" {
  at_site(() => {
    ask_again_behind_failed_session("")
    wait(7m)
    expect Peers.told("u0") == "" and Peers.told("u1") == ""
  })
}

// ## Canceling

test "an undone plan's reservation is canceled in the end, and only then is its session resumed" {
  at_site(() => {
    Peers.tools["b"].refuses_release = true
    Peers.next_cancels = List.filled(3, refusal)
    watcher = start_watcher("--reserve")
    wait(5m)
    expect becomes_true(1m, () => Peers.next_cancels.size == 1)
    restart(watcher)
    wait(2m)
    expect calls().ends_with("release unreserve unreserve unreserve unreserve resume")
    expect Peers.parked() == ""
  })
}

test "a reservation that a kill leaves behind is canceled, and the plan starts over" {
  at_site(() => {
    Peers.next_reserves = [Reply { delay: 9s }]
    watcher = start_watcher("--reserve")
    wait(305s)
    expect Peers.pool.reserved.has("w")
    restart(watcher)
    wait(310s)
    expect calls() == "save save reserve unreserve"

    wait(1m)
    expect calls() == "save save reserve unreserve save save reserve release release"
    expect Peers.waiting() == ""
    for id in ["a", "b"] { expect Peers.told(id) == "warning called_off warning parked" }
  })
}

test "an objection or a timeout during the reserve call has the reservation canceled" {
  at_site(() => {
    is_objection = each(true, false)
    Peers.next_reserves = [Reply { delay: if is_objection { 6s } else { 1h } }]
    start_watcher("--reserve")
    wait(305s)
    if is_objection { expect run_command("keep b").exit_code == 0 }
    wait(1m)
    expect calls() == "save save reserve unreserve" and Peers.pool.reserved.is_empty()
  })
}

test "without --reserve, not even a stray reservation is canceled" {
  at_site(() => {
    leave_stray("x", "sim")
    start_watcher()
    wait(6m)
    expect calls() == "save save release release"
  })
}

test "a cancel that gets no answer is sent again" {
  at_site(() => {
    leave_stray("x", "sim")
    Peers.next_cancels = [Reply { status: 0, has_effect: false }, Reply { delay: 1h }]
    start_watcher("--reserve")
    wait(35s)
    expect calls() == "unreserve unreserve unreserve" and Peers.pool.reserved.is_empty()
  })
}

test "a reservation that can't be canceled is replaced by its waiter's next plan" {
  at_site(() => {
    Peers.pool.free = of("sim")
    leave_stray("w", "sim wave")
    Peers.next_cancels = List.filled(99, refusal)
    Peers.tools["b"].release_time = 40s
    start_watcher("--reserve")
    wait(6m)
    expect calls().ends_with(" reserve release") and Peers.waiting() == "" and Peers.told("a") == ""
  })
}
