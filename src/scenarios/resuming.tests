// The `resume` command, and restores that take time.
import server/scenarios {
  CommandResult, Peers, becomes_true, move_clock, run_command, set_disk_fault, wait,
}
import ./setup {
  at_site, at_small_site, calls, expect_ann_comes_back_only_if_asked, kill, park_ann, quick_options,
  restart, start_watcher, status_rows,
}
import ./site { Restore, Site }

with scenarios
with Peers = Site {}

test "a parked session is resumed on request, once its licenses are free" {
  at_site(() => {
    start_watcher()
    wait(6m)
    expect run_command("resume a")
      == CommandResult { stdout: "Session a will be resumed as soon as its licenses are free.\n" }
    wait(5m)
    expect Peers.parked() == "a b"

    Peers.check_in("w")
    wait(1m)
    expect Peers.parked() == "b" and Peers.told("a") == "warning parked resumed"
    expect run_command("resume a")
      == CommandResult { exit_code: 1, stderr: "reclaimer: no such session is parked\n" }
  })
}

test "an owner who resumes before the service has freed anything hears that it's running again" {
  at_site(() => {
    Peers.tools["b"].lingers = true
    start_watcher()
    wait(6m)
    _ = run_command("resume b")
    wait(1m)
    expect Peers.told("b") == "warning parked resumed"
  })
}

test "an owner who wants a session back is a waiter too" {
  at_site(() => {
    start_watcher()
    wait(6m)
    Peers.add_idle("d", "sim")
    _ = run_command("resume a")
    wait(6m)
    expect Peers.parked() == "b d" and Peers.told("d") == "warning parked"
  })
}

test "nobody is parked for a session that was asked back, and has been closed since the last poll" {
  at_site(() => {
    start_watcher("--poll 2m")
    wait(7m)
    Peers.add_idle("d", "sim")
    _ = run_command("resume a")
    wait(330s)
    expect Peers.told("d") == "warning" and Peers.parked() == "a b"

    Peers.tools.swap_remove("a")
    wait(2m)
    expect Peers.parked() == "b" and Peers.told("d") == "warning called_off"
  })
}

test "a parked session is forgotten a week after the tools stop listing it, and not before" {
  at_small_site(() => {
    park_ann()
    move_clock(24h * 5)
    tool = Peers.tools.swap_remove("ann-1") else panic("it's listed")
    wait(2s)

    is_remembered = each(true, false)
    move_clock(24h * if is_remembered { 6 } else { 8 })
    wait(2s)
    expect status_rows()
      == if is_remembered {
        ["ann-1  no longer listed by the tools; saved as ann-1-0.chk"]
      } else {
        ["No session is warned, parked or kept."]
      }

    Peers.tools["ann-1"] = tool
    wait(2s)
    expect run_command("resume ann-1").exit_code == if is_remembered { 0 } else { 1 }
    wait(2s)
    expect Peers.parked() == if is_remembered { "" } else { "ann-1" }
  })
}

// a is parked and asked back, and its tool has listed it as running for all but the last 20 s or so
// of a restore that will end with this status.
fn begin_restore(status: u16) {
  start_watcher()
  wait(6m)
  Peers.tools["a"].next_restore = Restore { time: 155s, status }
  _ = run_command("resume a")
  Peers.check_in("w")
  wait(140s)
  expect Peers.parked() == "b" and Peers.told("a") == "warning parked"
}

test "a session whose restore ends in a 422 can be asked for again" {
  at_site(() => {
    begin_restore(422)
    expect run_command("status").stdout
      .contains("a  being restored; saved as a-0.chk; waiting to resume\n")
    expect run_command("keep a").exit_code == 1

    wait(2m)
    expect Peers.parked() == "a b" and Peers.told("a") == "warning parked not_resumed"
    expect run_command("resume a").exit_code == 0

    wait(1m)
    expect Peers.parked() == "b" and Peers.told("a") == "warning parked not_resumed resumed"
    expect run_command("report").stdout.ends_with("Sessions parked: 2\n")
  })
}

test "a restore is judged after its answer, and tried again if it failed" {
  at_site(() => {
    (status, news): (u16, Str) = each((200, "resumed"), (500, "not_resumed resumed"))
    begin_restore(status)
    wait(2m)
    expect Peers.parked() == "b" and Peers.told("a") == "warning parked {news}"
    expect run_command("report").stdout.ends_with("Sessions parked: 2\n")
  })
}

test "a restore that outlasts its call's timeout, or the watcher, is taken to have worked" {
  at_site(() => {
    watcher = start_watcher("--save-timeout 1m")
    wait(6m)
    Peers.tools["a"].next_restore = Restore { time: 9m, status: 200 }
    _ = run_command("resume a")
    Peers.check_in("w")
    wait(50s)
    expect Peers.told("a") == "warning parked"

    if each(true, false) {
      kill(watcher)
      start_watcher(quick_options)
    }

    wait(45s)
    expect Peers.told("a") == "warning parked resumed"
  })
}

test "a full disk during a message doesn't end the wait for a restore" {
  at_site(() => {
    start_watcher()
    wait(1m)
    Peers.tools["a"].is_unreachable = true
    wait(305s)

    // The `parked` message goes out beside the resume, and its delivery can't be recorded.
    Peers.tools["a"].is_unreachable = false
    Peers.tools["a"].message_ms = 5000
    Peers.tools["a"].next_restore = Restore { time: 1m, status: 422 }
    _ = run_command("resume a")
    Peers.check_in("w")
    expect becomes_true(20s, () => Peers.parked() == "b")
    set_disk_fault(:full)
    wait(7s)
    set_disk_fault(:ok)
    wait(2m)
    expect Peers.told("a").ends_with("parked not_resumed")
    expect run_command("resume a").exit_code == 0
  })
}

// ## Sessions that only seem to be running

test "a list that lags behind a 422 neither loses the way back nor says that the resume worked" {
  at_small_site(() => {
    park_ann()
    Peers.tools["ann-1"].next_restore = Restore { time: 2s, status: 422, lag: 2s }
    _ = run_command("resume ann-1")
    wait(7s)
    expect calls() == "save release resume"
    expect_ann_comes_back_only_if_asked()
    expect Peers.told("ann-1") == "warning parked not_resumed resumed"
  })
}

test "a restore that fails after a restarted watcher has seen it running can be asked for again" {
  at_small_site(() => {
    var watcher = park_ann()
    Peers.tools["ann-1"].next_restore = Restore { time: 10s, status: 422, lag: 2s }
    _ = run_command("resume ann-1")
    for _ in 0..each(1, 2) {
      wait(3s)
      watcher = restart(watcher)
    }

    wait(12s)
    expect calls() == "save release resume"
    expect Peers.told("ann-1") == "warning parked resumed not_resumed"
    expect_ann_comes_back_only_if_asked()
  })
}

test "one stale list doesn't lose the way back" {
  at_small_site(() => {
    park_ann()
    Peers.is_next_list_stale = true
    wait(3s)
    expect calls() == "save release" and Peers.told("ann-1") == "warning parked resumed not_resumed"
    expect_ann_comes_back_only_if_asked()
  })
}

test "a resumed session counts as running at once, and is forgotten after the --save-timeout" {
  at_small_site(() => {
    park_ann("--save-timeout 5s")
    _ = run_command("resume ann-1")
    expect becomes_true(2.1s, () => Peers.told("ann-1") == "warning parked resumed")
    expect not run_command("status").stdout.contains("parked")
    expect run_command("keep ann-1") is CommandResult { exit_code: 0, stderr: "", .. }
    expect run_command("resume ann-1").exit_code == 1

    wait(10s)
    Peers.tools["ann-1"].is_parked = true
    wait(5s)
    expect Peers.told("ann-1") == "warning parked resumed"
    expect run_command("resume ann-1").exit_code == 1
  })
}
