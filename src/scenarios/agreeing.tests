// The `agree` command.
import tasks
import server/scenarios {
  CommandResult, HostProcess, Peers, becomes_true, read_file, run_command, wait,
}
import ../helpers { of }
import ./setup {
  at_larger_site, at_site, at_small_site, calls, expect_agrees, kill, reserve_if, start_watcher,
  status_rows, warn_ann,
}
import ./site { Site }

with scenarios
with Peers = Site {}

fn expect_cannot_agree(id: Str) {
  expect run_command("agree {id}")
    == CommandResult { exit_code: 1, stderr: "reclaimer: no such session is about to be parked\n" }
}

test "an owner who agrees is parked without the rest of the warning time" {
  at_small_site(() => {
    is_reserving = each(false, true)
    warn_ann("--warning 60s --poll 1s {reserve_if(is_reserving)}")
    expect Peers.messages[0].text.ends_with(
      "unless you use it or run: reclaimer keep ann-1 (or, to have it parked sooner: reclaimer agree ann-1)"
    )

    expect_agrees("ann-1")
    wait(2s)
    expect calls() == if is_reserving { "save reserve release" } else { "save release" }
    expect Peers.parked() == "ann-1" and Peers.waiting() == ""
    wait(2m)
    expect Peers.told("ann-1") == "warning parked"
  })
}

// Returns two seconds after ann has agreed. Her save takes ten.
fn begin_agreed_save() -> ignorable HostProcess {
  Peers.tools["ann-1"].save_ms = 10_000
  watcher = warn_ann()
  expect_agrees("ann-1")
  wait(2s)
  expect calls() == "save"
  watcher
}

test "agreeing again during the save changes nothing" {
  at_small_site(() => {
    begin_agreed_save()
    expect status_rows() == ["ann-1  about to be parked, as cy needs 1 sim; its owner has agreed"]
    expect_agrees("ann-1")
    wait(2m)
    expect calls() == "save release"
  })
}

test "an owner who has agreed can still object, and agreeing doesn't take that back" {
  at_small_site(() => {
    begin_agreed_save()
    expect run_command("keep ann-1").exit_code == 0
    rows = status_rows()
    expect rows is [row] and row.starts_with("ann-1  left alone until 2027-03-01T11:00:")
    expect_cannot_agree("ann-1")

    wait(2m)
    expect Peers.told("ann-1") == "warning called_off" and calls() == "save"
    expect_cannot_agree("ann-1")
    expect status_rows() == rows
  })
}

test "an objection stands when it's made at the same moment as an agreement" {
  at_small_site(() => {
    Peers.tools["ann-1"].save_ms = 10_000
    warn_ann()
    verbs = each(["agree", "keep"], ["keep", "agree"])
    _ = simulate(only: [], () => tasks.map(verbs, verb => run_command("{verb} ann-1")))
    wait(15s)
    expect Peers.told("ann-1") == "warning called_off" and Peers.parked() == ""
    expect status_rows() is [row] and row.starts_with("ann-1  left alone until 2027-03-01T11:00:")
  })
}

test "using a session after agreeing still cancels its plan" {
  at_small_site(() => {
    begin_agreed_save()
    Peers.touch("ann-1")
    wait(2m)
    expect Peers.told("ann-1") == "warning called_off" and calls() == "save"
  })
}

test "a restart ends an agreement, even one that's given while no watcher runs" {
  at_small_site(() => {
    watcher = begin_agreed_save()
    kill(watcher)
    if each(false, true) { expect_agrees("ann-1") }

    start_watcher("--warning 60s --poll 1s")
    expect becomes_true(5s, () => Peers.told("ann-1") == "warning called_off warning")
    expect status_rows() == ["ann-1  about to be parked, as cy needs 1 sim"]
    wait(59s)
    expect Peers.saves == 1
    wait(2s)
    expect Peers.saves == 2
  })
}

test "an agreement doesn't count for another waiter's warning" {
  at_small_site(() => {
    begin_agreed_save()
    Peers.pool.queue.clear()
    expect becomes_true(5s, () => Peers.told("ann-1") == "warning called_off")
    Peers.enqueue("dee-1", "sim")
    expect becomes_true(5s, () => Peers.told("ann-1") == "warning called_off warning")
    wait(30s)
    expect Peers.saves == 1

    expect_agrees("ann-1")
    wait(2s)
    expect Peers.saves == 2
  })
}

test "a session that fails to save after its owner agreed is left alone for the --idle time" {
  at_small_site(() => {
    Peers.tools["ann-1"].cannot_save = true
    warn_ann()
    expect_agrees("ann-1")
    wait(2m)
    expect Peers.told("ann-1") == "warning called_off" and calls() == "save"
    expect status_rows() is [row] and row.starts_with("ann-1  left alone until 2027-03-01T09:30:0")
  })
}

test "one owner's agreement takes none of another's time" {
  at_site(() => {
    start_watcher()
    wait(5s)
    expect_agrees(each("a", "b"))
    wait(294s)
    expect Peers.saves == 0
    wait(5s)
    expect Peers.parked() == "a b"
  })
}

test "an owner with two sessions in a plan has to agree for each" {
  at_small_site(() => {
    Peers.add_idle("ann-2", "wave")
    for id in ["ann-1", "ann-2"] { Peers.tools[id].owner = "ann" }
    Peers.pool.queue[0].needs = of("sim wave")
    warn_ann()
    expect_agrees("ann-1")
    wait(3s)
    expect Peers.saves == 0
    expect_agrees("ann-2")
    expect becomes_true(2s, () => Peers.waiting() == "")
  })
}

test "a plan goes on within a poll once all its owners have agreed, even at the same moment" {
  at_site(() => {
    start_watcher()
    wait(each(1s, 8s, 16s))
    _ = tasks.map(["a", "b"], id => expect_agrees(id))
    wait(15s)
    expect Peers.parked() == "a b" and Peers.waiting() == ""
  })
}

test "an agreement doesn't follow a session into the next plan for the same waiter" {
  at_larger_site(() => {
    start_watcher()
    wait(5s)
    expect_agrees("ann")
    expect run_command("keep bob").exit_code == 0
    expect becomes_true(46s, () => Peers.told("eve") == "warning")
    expect_agrees("eve")
    wait(299s)
    expect Peers.saves == 0
  })
}

test "agreeing doesn't stand in for a warning that the messenger hasn't accepted" {
  at_small_site(() => {
    is_unreachable = each(false, true)
    Peers.tools["ann-1"].is_unreachable = is_unreachable
    Peers.tools["ann-1"].message_ms = 8000
    start_watcher("--warning 60s --poll 1s")
    wait(1s)
    expect_agrees("ann-1")
    wait(6s)
    expect calls() == ""
    wait(2s)
    expect calls() == if is_unreachable { "" } else { "save release" }
  })
}

test "an agreed plan goes before an earlier waiter's, whose owner keeps the whole time" {
  at_small_site(() => {
    is_reserving = each(false, true)
    start_watcher(reserve_if(is_reserving))
    wait(5s)
    Peers.add_idle("bob-1", "sim")
    Peers.enqueue("dee-1", "sim")
    wait(15s)
    expect_agrees("bob-1")
    wait(4m)
    expect Peers.parked() == "bob-1"
    expect Peers.waiting() == if is_reserving { "cy-1" } else { "dee-1" }
    wait(3m)
    expect Peers.parked() == "ann-1 bob-1" and Peers.waiting() == ""
  })
}

test "the status shows whose owner has agreed, and agreeing twice is the same as once" {
  at_site(() => {
    start_watcher()
    wait(65s)
    expect_agrees("b")
    saved = read_file("data/ledger.json")
    expect_agrees("b")
    expect read_file("data/ledger.json") == saved
    expect status_rows() == [
      "a  about to be parked, as w-owner needs 1 sim + 1 wave",
      "b  about to be parked, as w-owner needs 1 sim + 1 wave; its owner has agreed",
    ]
  })
}

test "agreeing is refused before the warning, for an unknown session and once it's parked" {
  at_small_site(() => {
    Peers.pool.queue.clear()
    start_watcher("--warning 60s --poll 1s")
    wait(5s)
    for id in ["ann-1", "nobody-1"] { expect_cannot_agree(id) }

    Peers.enqueue("cy-1", "sim")
    expect becomes_true(2s, () => Peers.told("ann-1") == "warning")
    wait(59s)
    expect Peers.saves == 0
    wait(5s)
    expect Peers.parked() == "ann-1"
    expect_cannot_agree("ann-1")
  })
}

test "agreeing after an objection or the commit records nothing" {
  at_site(() => {
    Peers.tools["a"].release_time = 5m
    start_watcher()
    wait(65s)
    if each(true, false) { expect run_command("keep a").exit_code == 0 } else { wait(5m) }

    saved = read_file("data/ledger.json")
    for id in ["a", "b", "c", "w"] { expect_cannot_agree(id) }
    expect read_file("data/ledger.json") == saved
  })
}
