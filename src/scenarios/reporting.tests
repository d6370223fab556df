// The `status` and `report` commands.
import server/scenarios { Peers, run_command, set_peer, wait }
import ./setup { at_site, start_watcher }
import ./site { Site }

with scenarios
with Peers = Site {}

test "the status shows what is happening to each session" {
  at_site(() => {
    Peers.tools["b"].lingers = true
    watcher = start_watcher()
    wait(6m)
    Peers.enqueue("x", "lint")
    wait(20s)
    _ = run_command("resume a")
    lines = run_command("status").stdout.lines().map(line => "{line}")
    expect lines[0].starts_with("The watcher is running. Last good poll: 2027-03-01T09:06:1")
    expect lines[2..] == [
      "a  parked, which freed 1 sim; saved as a-0.chk; waiting to resume",
      "b  parked, but the service hasn't freed 1 wave; saved as b-0.chk",
      "c  about to be parked, as x-owner needs 1 lint",
    ]

    watcher.signal(:kill)
    _ = run_command("keep c")
    after = run_command("status").stdout
    expect after.starts_with("The watcher ISN'T RUNNING.")
    expect after.contains("\nc  left alone until 2027-03-01T11:06:2")
  })
}

test "the report counts only the hours that the service confirmed" {
  at_site(() => {
    Peers.tools["b"].lingers = true
    start_watcher("--poll 5s --patience 1h")
    wait(305s)

    // a's license lies unused for six minutes, and then both are used for nine.
    wait(6m)
    Peers.check_in("b")
    wait(9m + 5s)
    set_peer("licenses", :down)
    wait(9m)
    set_peer("licenses", :ok)
    wait(5s)
    expect run_command("report").stdout == """
      License  Hours freed  Hours used by others
      sim             0.25                  0.15
      wave            0.15                  0.15
      Total           0.40                  0.30

      Sessions parked: 2

      """
    expect run_command("report --since 2028-01-01").stdout.ends_with("0.00\n\nSessions parked: 0\n")
  })
}

test "a license that one session after another gives up is counted once" {
  at_site(() => {
    Peers.pool.queue.clear()
    Peers.enqueue("w", "sim")
    start_watcher("--poll 5s")
    wait(6m)

    // w has had the site's only sim license for a minute, and now it's idle too.
    Peers.add_idle("w", "sim")
    Peers.enqueue("x", "sim")
    wait(7m)
    wait(7m)
    expect Peers.parked() == "a w"
    expect run_command("report").stdout.lines()[1] == "sim             0.25                  0.25"
  })
}

test "the report counts a license that's set aside as freed, but not as used" {
  at_site(() => {
    Peers.pool.held["a"]["sim"] = 3600
    Peers.pool.queue[0].needs["sim"] = 3600
    Peers.tools["b"].release_time = 5m
    start_watcher("--reserve")
    wait(5m + 150s)
    row = run_command("report").stdout.lines()[1].words().map(word => "{word}")
    expect row[0] == "sim" and (row[1].to_float() else 0.0) > 120.0 and row[2] == "0.00"
  })
}
