// Sessions whose entries in the tools' list can't be read.
import server/scenarios { CommandResult, HostProcess, Peers, run_command, wait }
import ./setup {
  at_small_site, expect_ann_comes_back_only_if_asked, park_ann, restart, status_rows,
}
import ./site { Site }

with scenarios
with Peers = Site {}

fn garble_each_way(id: Str) {
  state = if Peers.tools[id].is_parked { "parked" } else { "running" }
  garbling: (Text, Text) = each(("{state}", "starting"), ("\"{id}-owner\"", "null"))
  Peers.tools[id].garbling = garbling
}

fn times_named(watcher: HostProcess, id: Str) -> Int {
  watcher.stderr().lines().count(line => line.contains(id))
}

test "an odd entry affects only its own session, which the status and the log name" {
  at_small_site(() => {
    Peers.add_idle("odd-1", "sim")
    Peers.tools["ann-1"].last_used += 1h
    garble_each_way("odd-1")
    watcher = park_ann()
    expect status_rows().has("odd-1  the tools' entry can't be read")
    expect_ann_comes_back_only_if_asked()
    expect Peers.told("odd-1") == ""
    expect times_named(watcher, "odd-1") == 1

    Peers.tools["odd-1"].garbling = none
    wait(2s)
    expect not run_command("status").stdout.contains("odd-1")
  })
}

test "an odd session can't be kept, and is logged each time that it turns odd and after a restart" {
  at_small_site(() => {
    Peers.add_idle("odd-1", "lint")
    garble_each_way("odd-1")
    watcher = park_ann()
    expect run_command("keep odd-1") == CommandResult {
      exit_code: 1,
      stderr: "reclaimer: no such session was there at the last poll\n",
    }

    expect times_named(watcher, "odd-1") == 1

    garbling = Peers.tools["odd-1"].garbling.take()
    wait(3s)
    Peers.tools["odd-1"].garbling = garbling
    wait(3s)
    expect times_named(watcher, "odd-1") == 2

    next_watcher = restart(watcher)
    wait(3s)
    expect times_named(next_watcher, "odd-1") == 1
  })
}

test "a waiter starts even if its own entry is odd" {
  at_small_site(() => {
    Peers.add_idle("cy-1", "")
    garble_each_way("cy-1")
    park_ann()
  })
}

test "a parked session whose entry is odd for five polls can still be resumed" {
  at_small_site(() => {
    park_ann()
    garble_each_way("ann-1")
    wait(5s)
    expect status_rows() == ["ann-1  the tools' entry can't be read; saved as ann-1-0.chk"]

    Peers.tools["ann-1"].garbling = none
    expect_ann_comes_back_only_if_asked()
    expect Peers.told("ann-1") == "warning parked resumed"
  })
}
