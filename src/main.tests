// What all the commands share. The other tests of the whole program are in scenarios/, by subject.
import server/scenarios { CommandResult, Peers, read_file, run_command, wait, write_file }
import ./scenarios/setup { at_site, start_watcher }
import ./scenarios/site { Site }

with scenarios
with Peers = Site {}

test "only one watcher runs at a time" {
  at_site(() => {
    start_watcher()
    wait(1s)
    expect run_command("watch")
      == CommandResult { exit_code: 1, stderr: "reclaimer: another reclaimer is watching data\n" }
  })
}

test "a duration in an option is from 100ms to a year" {
  at_site(() => {
    start_watcher()
    wait(1s)
    (time, exit_code): (Str, Int) = each(("100ms", 0), ("8760h", 0), ("99ms", 2), ("8761h", 2))
    expect run_command("keep a --for {time}").exit_code == exit_code
    expect run_command("watch --poll 99ms").exit_code == 2
  })
}

test "a missing or damaged ledger is reported, and never replaced" {
  at_site(() => {
    expect run_command(each("status", "report", "keep a", "agree a", "resume a")).exit_code == 1

    write_file("data/ledger.json", `{"plans": [`)
    run = run_command(each("watch", "status", "keep a"))
    expect run.exit_code == 1 and run.stderr.contains("is damaged")
    expect read_file("data/ledger.json") == `{"plans": [`
  })
}

// Changes the ledger behind the watcher's back, so that its plan has another session in b's place.
fn replace_member_b(id: Str) {
  saved = read_file("data/ledger.json") else panic("the watcher has saved")
  write_file(
    "data/ledger.json",
    saved.replace(`"session": "b"`, "\"session\": \"{id}\"").replace("b-owner", "{id}-owner"),
  )
}

test "a saved plan that lists a session twice counts as damage" {
  at_site(() => {
    start_watcher()
    wait(1m)
    replace_member_b("a")
    wait(6m)
    expect Peers.saves == 0 and run_command("status").stderr.contains("is damaged")
  })
}

test "a session that turns up in a saved plan isn't parked on another's warning" {
  at_site(() => {
    Peers.add_idle("d", "wave")
    start_watcher("--poll 9m")
    wait(1m)
    expect Peers.told("b") == "warning" and Peers.told("d") == ""
    replace_member_b("d")
    wait(6m)
    expect Peers.saves == 0 and Peers.parked() == ""
  })
}
