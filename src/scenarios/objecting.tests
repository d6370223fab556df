// The `keep` command.
import tasks
import server/scenarios { CommandResult, Peers, run_command, wait }
import ./setup { at_site, at_small_site, start_watcher }
import ./site { Site }

with scenarios
with Peers = Site {}

test "an objection cancels the plan, even during the save, and lasts for its time" {
  at_site(() => {
    Peers.tools["a"].save_ms = 60_000
    start_watcher()
    wait(each(1m, 330s))
    expect run_command("keep b --for 20m").stdout
      .starts_with("Session b won't be parked before 2027")
    wait(9m)
    wait(9m)
    expect Peers.parked() == "" and Peers.told("a") == "warning called_off"

    wait(9m)
    expect Peers.parked() == "a b"
  })
}

test "an objection that runs out before the next poll still cancels the plan" {
  at_site(() => {
    start_watcher()
    wait(245s)
    expect run_command("keep b --for 1s").exit_code == 0
    wait(5m)
    expect Peers.saves == 0 and Peers.told("b") == "warning called_off warning"
  })
}

test "a later objection replaces an earlier one's time, even with a shorter one" {
  at_small_site(() => {
    Peers.pool.queue.clear()
    start_watcher("--warning 3s --poll 1s")
    wait(500ms)
    for time in ["2h", "2s"] { expect run_command("keep ann-1 --for {time}").exit_code == 0 }
    Peers.enqueue("cy-1", "sim")
    wait(2s)
    expect Peers.messages.is_empty()
    wait(1s)
    expect Peers.told("ann-1") == "warning" and Peers.waiting() == "cy-1"
    wait(3s)
    expect Peers.waiting() == ""
  })
}

test "an objection that can't be honored says so" {
  at_site(() => {
    start_watcher()
    wait(6m)
    expect run_command("keep a") == CommandResult {
      exit_code: 1,
      stderr: "reclaimer: it has been asked to let go already, so use `reclaimer resume`\n",
    }

    expect run_command("keep typo") == CommandResult {
      exit_code: 1,
      stderr: "reclaimer: no such session was there at the last poll\n",
    }
  })
}

test "an objection just after a plan broke down says that the session may have let go" {
  at_site(() => {
    Peers.tools["b"].refuses_release = true
    start_watcher("--poll 2m")
    wait(305s)
    expect Peers.parked() == "a"
    expect run_command("keep a").stderr.contains("If it did, it will be resumed")
    wait(2m)
    expect Peers.parked() == ""
  })
}

test "objections at the last moment either stop the plan or are refused" {
  at_site(() => {
    start_watcher("--warning 2s --poll 1s")
    wait(2s + 10ms * each(0..30))
    codes = tasks.map(["a", "b"], session => run_command("keep {session}").exit_code)
    wait(5s)
    expect Peers.parked() == if codes.has(0) { "" } else { "a b" }
  })
}
