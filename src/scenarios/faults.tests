// Kills, power cuts, full disks and failing services.
import unix
import server/scenarios {
  CommandResult, Peers, power_loss, run_command, set_disk_fault, set_peer, wait,
}
import ./setup {
  at_site, at_small_site, kill, quick_options, reserve_if, restart, start_watcher, status_rows,
  warn_ann,
}
import ./site { Site }

with scenarios
with Peers = Site {}

// Everyone else goes home, and each parked session's owner asks for it back.
fn expect_all_come_back() {
  Peers.pool.queue.clear()
  for id in Peers.pool.held.keys() {
    if not Peers.tools.has(id) { Peers.check_in(id) }
  }

  for id in Peers.parked().words() { expect run_command("resume {id}").exit_code == 0 }
  wait(1m)
  expect Peers.parked() == ""
}

test "whatever fails, the waiter starts in the end, and parked sessions can be had back" {
  set_time_limit(120s)
  at_site(() => {
    watcher = simulate(() => {
      process = start_watcher(quick_options)
      wait(35s)
      process
    })

    // The recovery is most of each run, so fewer polls here leave time to try every fault.
    kill(watcher)
    start_watcher(quick_options.replace("--poll 10s", "--poll 20s"))
    wait(5m)
    expect Peers.parked() == "a b" and Peers.waiting() == ""
    expect_all_come_back()
  })
}

test "whatever fails around a reservation, nobody stays parked for nothing, and none is left" {
  set_time_limit(120s)
  at_site(() => {
    Peers.enqueue("x", "sim")
    Peers.tools["b"].release_time = 5s
    watcher =
      start_watcher("--reserve --idle 1m --warning 1s --poll 20s --patience 1m --save-timeout 20s")
    wait(900ms)
    simulate(() => wait(2s))

    restart(watcher)
    wait(4m)

    // If w's plan broke down, x may have had a plan of its own.
    expect (Peers.parked(), Peers.waiting()) is ("a b", "x") | ("a", "w")
    expect Peers.pool.reserved.is_empty()
    expect_all_come_back()
  })
}

test "whatever fails around an agreement, it doesn't count after a restart" {
  set_time_limit(120s)
  at_small_site(() => {
    Peers.tools["ann-1"].save_ms = 540_000
    watcher = warn_ann("--idle 10s --warning 1h --poll 20s")
    simulate(() => {
      _ = run_command("agree ann-1")
      wait(6s)
    })

    wait(30s)  // The agreed save may reach its tool this late.
    restart(watcher)
    saves = Peers.saves
    wait(1m)
    expect Peers.saves == saves and Peers.told("ann-1").ends_with("called_off warning")
    expect status_rows() == ["ann-1  about to be parked, as cy needs 1 sim"]
  })
}

test "whatever fails once the waiter has left, the sessions are given back" {
  set_time_limit(120s)
  at_site(() => {
    Peers.queue_after_release = []
    watcher = start_watcher("--reserve --warning 1s --poll 20s --save-timeout 20s")
    wait(15s)
    simulate(() => wait(10s))

    restart(watcher)
    wait(90s)
    expect Peers.parked() == "" and Peers.pool.reserved.is_empty()
    for id in ["a", "b"] { expect Peers.has_heard(id, "no longer waiting") }
  })
}

test "whatever fails during the resumes, the session that can come back does" {
  set_time_limit(120s)
  at_site(() => {
    Peers.pool.queue.clear()
    Peers.add_idle("d", "sim")
    Peers.enqueue("x", "sim")
    Peers.enqueue("y", "sim")
    Peers.tools["a"].botches_resume = (500, 0)
    watcher = start_watcher("--warning 1s --poll 10s --save-timeout 20s")
    wait(15s)
    for id in ["a", "d"] { expect run_command("resume {id}").exit_code == 0 }
    Peers.check_in("x")
    simulate(() => wait(20s))

    kill(watcher)
    start_watcher(quick_options)
    wait(1m)
    expect Peers.parked() == "a" and Peers.told("a").ends_with("not_resumed")
    expect Peers.told("d").ends_with(" resumed")
  })
}

test "a signal or a kill at any moment of the release leaves no plan half done" {
  at_site(() => {
    signal = each(unix.SignalKind.term, :kill)
    watcher = start_watcher(quick_options)
    wait(20s + 10ms * each(0..30))
    watcher.signal(signal)
    _ = watcher.wait_for_exit(1m)
    if signal is :term { expect Peers.parked() is "" | "a b" }

    Peers.pool.queue.clear()
    start_watcher(quick_options)
    wait(2m)
    expect Peers.parked() is "" | "a b"
    expect_all_come_back()
  })
}

test "nothing lets go unless that's on record, and the watcher outlasts a full disk" {
  at_site(() => {
    Peers.tools["a"].save_ms = 60_000
    start_watcher()
    wait(330s)
    set_disk_fault(:full)
    wait(2m)
    expect Peers.parked() == ""

    set_disk_fault(:ok)
    wait(8m)
    expect Peers.parked() == "a b"
  })
}

// ## Drawn days

table Who {
  a
  b
  c
}

type Step =
  | pass(u8)
  | use(Who)
  | object(Who)
  | agree(Who, Who)
  | ask_back(Who)
  | arrive(Who, Who)
  | leave
  | finish_work
  | spoil_saves(Who, Bool)
  | spoil_resumes(Who)
  | slow_releases(Who)
  | garble(Who, Bool)
  | repeat_old_list
  | be_flaky(Bool)
  | cut_power

type Story = List<Step> where it.size <= 12

fn Who.kind(self) -> Str {
  match self {
    :a => "sim"
    :b => "wave"
    :c => "lint"
  }
}

fn set_all_peers(is_flaky: Bool) {
  for peer in ["licenses", "tools", "messenger"] {
    set_peer(peer, if is_flaky { :flaky(20) } else { :ok }, optional: true)
  }
}

test "the site's rules hold through any day" (story: Story, is_reserving: Bool) {
  set_time_limit(120s)
  at_site(() => {
    var watcher = start_watcher("{quick_options} {reserve_if(is_reserving)}"), has_repeated = false
    for at, step in story {
      wait(7s)
      match step {
        :pass(seconds) => wait(1s * (Int(seconds) % 60))
        :use(who) => if not Peers.tools[who.name].is_parked { Peers.touch(who.name) }
        :object(who) => if run_command("keep {who.name}")
            is CommandResult { exit_code: 0, stderr: "", .. } {
          Peers.tools[who.name].has_objection = true
        }
        :agree(first, second) => for who in [first, second] {
          if run_command("agree {who.name}").exit_code == 0 {
            Peers.tools[who.name].has_agreed = true
          }
        }
        :ask_back(who) => _ = run_command("resume {who.name}")
        :arrive(first, second) => Peers.enqueue("x{at}", "{first.kind()} {second.kind()}")
        :leave => if not Peers.pool.queue.is_empty() { _ = Peers.pool.queue.remove(0) }
        :slow_releases(who) => Peers.tools[who.name].release_time = 25s
        :finish_work =>
          Peers.check_in(Peers.pool.held.keys().first_where(id => not Peers.tools.has(id)) else "")
        :spoil_saves(who, is_spoiled) => Peers.tools[who.name].cannot_save = is_spoiled
        :spoil_resumes(who) => Peers.tools[who.name].botches_resume = (500, 0)
        :garble(who, true) => Peers.tools[who.name].garbling = ("state", "mood")
        :garble(who, false) => Peers.tools[who.name].garbling = none
        // Just once, since two that are --save-timeout apart are past README.md's limit.
        :repeat_old_list => if not has_repeated and Peers.list_before_release != "" {
          Peers.is_next_list_stale = true
          has_repeated = true
        }
        :be_flaky(is_flaky) => set_all_peers(is_flaky)
        :cut_power => {
          power_loss()
          watcher = restart(watcher)
        }
      }
    }

    set_all_peers(false)
    for who in Who.all {
      Peers.tools[who.name].botches_resume = none
      Peers.tools[who.name].garbling = none
    }

    wait(1m)
    Peers.pool.queue.clear()
    wait(2m)
    expect_all_come_back()
  })
}
