// What all the commands share. The other tests of the whole program are in scenarios/, by subject.
import unix
import server/scenarios {
  CommandResult, Peers, power_loss, read_file, run_command, set_disk_fault, set_peer, wait,
  write_file,
}
import ./scenarios/setup {
  at_site, at_small_site, expect_ann_comes_back_only_if_asked, kill, park_ann, quick_options,
  reserve_if, restart, start_watcher, status_rows, warn_ann,
}
import ./scenarios/site { Site }

with scenarios
with Peers = Site {}

test "only one watcher runs at a time" {
  at_site(() => {
    start_watcher()
    wait(1s)
    expect run_command("watch")
      == CommandResult { exit_code: 1, stderr: "reclaimer: another reclaimer is watching data\n" }
  })
}

test "the report counts only the hours that the service confirmed" {
  at_site(() => {
    Peers.tools["b"].lingers = true
    start_watcher("--poll 5s --patience 1h")
    wait(305s)

    // a's license lies unused for six minutes, and then both are used for nine.
    wait(6m)
    Peers.check_in("b")
    wait(9m + 5s)
    set_peer("licenses", :down)
    wait(9m)
    set_peer("licenses", :ok)
    wait(5s)
    expect run_command("report").stdout == """
      License  Hours freed  Hours used by others
      sim             0.25                  0.15
      wave            0.15                  0.15
      Total           0.40                  0.30

      Sessions parked: 2

      """
    expect run_command("report --since 2028-01-01").stdout.ends_with("0.00\n\nSessions parked: 0\n")
  })
}

test "a license that one session after another gives up is counted once" {
  at_site(() => {
    Peers.pool.queue.clear()
    Peers.enqueue("w", "sim")
    start_watcher("--poll 5s")
    wait(6m)

    // w has had the site's only sim license for a minute, and now it's idle too.
    Peers.add_idle("w", "sim")
    Peers.enqueue("x", "sim")
    wait(7m)
    wait(7m)
    expect Peers.parked() == "a w"
    expect run_command("report").stdout.lines()[1] == "sim             0.25                  0.25"
  })
}

test "the status shows what is happening to each session" {
  at_site(() => {
    Peers.tools["b"].lingers = true
    watcher = start_watcher()
    wait(6m)
    Peers.enqueue("x", "lint")
    wait(20s)
    _ = run_command("resume a")
    lines = run_command("status").stdout.lines().map(line => "{line}")
    expect lines[0].starts_with("The watcher is running. Last good poll: 2027-03-01T09:06:1")
    expect lines[2..] == [
      "a  parked, which freed 1 sim; saved as a-0.chk; waiting to resume",
      "b  parked, but the service hasn't freed 1 wave; saved as b-0.chk",
      "c  about to be parked, as x-owner needs 1 lint",
    ]

    watcher.signal(:kill)
    _ = run_command("keep c")
    after = run_command("status").stdout
    expect after.starts_with("The watcher ISN'T RUNNING.")
    expect after.contains("\nc  left alone until 2027-03-01T11:06:2")
  })
}

test "a missing or damaged ledger is reported, and never replaced" {
  at_site(() => {
    expect run_command(each("status", "report", "keep a", "agree a", "resume a")).exit_code == 1

    write_file("data/ledger.json", `{"plans": [`)
    run = run_command(each("watch", "status", "keep a"))
    expect run.exit_code == 1 and run.stderr.contains("is damaged")
    expect read_file("data/ledger.json") == `{"plans": [`
  })
}

// Changes the ledger behind the watcher's back, so that its plan has another session in b's place.
fn replace_member_b(id: Str) {
  saved = read_file("data/ledger.json") else panic("the watcher has saved")
  write_file(
    "data/ledger.json",
    saved.replace(`"session": "b"`, "\"session\": \"{id}\"").replace("b-owner", "{id}-owner"),
  )
}

test "a saved plan that lists a session twice counts as damage" {
  at_site(() => {
    start_watcher()
    wait(1m)
    replace_member_b("a")
    wait(6m)
    expect Peers.saves == 0 and run_command("status").stderr.contains("is damaged")
  })
}

test "a session that turns up in a saved plan isn't parked on another's warning" {
  at_site(() => {
    Peers.add_idle("d", "wave")
    start_watcher("--poll 9m")
    wait(1m)
    expect Peers.told("b") == "warning" and Peers.told("d") == ""
    replace_member_b("d")
    wait(6m)
    expect Peers.saves == 0 and Peers.parked() == ""
  })
}

test "the report counts a license that's set aside as freed, but not as used" {
  at_site(() => {
    Peers.pool.held["a"]["sim"] = 3600
    Peers.pool.queue[0].needs["sim"] = 3600
    Peers.tools["b"].release_time = 5m
    start_watcher("--reserve")
    wait(5m + 150s)
    row = run_command("report").stdout.lines()[1].words().map(word => "{word}")
    expect row[0] == "sim" and (row[1].to_float() else 0.0) > 120.0 and row[2] == "0.00"
  })
}

fn garble_each_way(id: Str) {
  state = if Peers.tools[id].is_parked { "parked" } else { "running" }
  garbling: (Text, Text) = each(("{state}", "starting"), ("\"{id}-owner\"", "null"))
  Peers.tools[id].garbling = garbling
}

test "an odd entry affects only its own session, which the status and the log name" {
  at_small_site(() => {
    Peers.add_idle("odd-1", "sim")
    Peers.tools["ann-1"].last_used += 1h
    garble_each_way("odd-1")
    watcher = park_ann()
    expect status_rows().has("odd-1  the tools' entry can't be read")
    expect_ann_comes_back_only_if_asked()
    expect Peers.told("odd-1") == ""
    expect watcher.stderr().lines().count(line => line.contains("odd-1")) == 1

    Peers.tools["odd-1"].garbling = none
    wait(2s)
    expect not run_command("status").stdout.contains("odd-1")
  })
}

test "a waiter starts even if its own entry is odd" {
  at_small_site(() => {
    Peers.add_idle("cy-1", "")
    garble_each_way("cy-1")
    park_ann()
  })
}

test "a parked session whose entry is odd for five polls can still be resumed" {
  at_small_site(() => {
    park_ann()
    garble_each_way("ann-1")
    wait(5s)
    expect status_rows() == ["ann-1  the tools' entry can't be read; saved as ann-1-0.chk"]

    Peers.tools["ann-1"].garbling = none
    expect_ann_comes_back_only_if_asked()
    expect Peers.told("ann-1") == "warning parked resumed"
  })
}

// Everyone else goes home, and each parked session's owner asks for it back.
fn expect_all_come_back() {
  Peers.pool.queue.clear()
  for id in Peers.pool.held.keys() {
    if not Peers.tools.has(id) { Peers.check_in(id) }
  }

  for id in Peers.parked().words() { expect run_command("resume {id}").exit_code == 0 }
  wait(1m)
  expect Peers.parked() == ""
}

test "whatever fails, the waiter starts in the end, and parked sessions can be had back" {
  set_time_limit(120s)
  at_site(() => {
    watcher = simulate(() => {
      process = start_watcher(quick_options)
      wait(35s)
      process
    })

    // The recovery is most of each run, so fewer polls here leave time to try every fault.
    kill(watcher)
    start_watcher(quick_options.replace("--poll 10s", "--poll 20s"))
    wait(5m)
    expect Peers.parked() == "a b" and Peers.waiting() == ""
    expect_all_come_back()
  })
}

test "whatever fails around a reservation, nobody stays parked for nothing, and none is left" {
  set_time_limit(120s)
  at_site(() => {
    Peers.enqueue("x", "sim")
    Peers.tools["b"].release_time = 5s
    watcher =
      start_watcher("--reserve --idle 1m --warning 1s --poll 20s --patience 1m --save-timeout 20s")
    wait(900ms)
    simulate(() => wait(2s))

    restart(watcher)
    wait(4m)

    // If w's plan broke down, x may have had a plan of its own.
    expect (Peers.parked(), Peers.waiting()) is ("a b", "x") | ("a", "w")
    expect Peers.pool.reserved.is_empty()
    expect_all_come_back()
  })
}

test "whatever fails around an agreement, it doesn't count after a restart" {
  set_time_limit(120s)
  at_small_site(() => {
    Peers.tools["ann-1"].save_ms = 540_000
    watcher = warn_ann("--idle 10s --warning 1h --poll 20s")
    simulate(() => {
      _ = run_command("agree ann-1")
      wait(6s)
    })

    wait(30s)  // The agreed save may reach its tool this late.
    restart(watcher)
    saves = Peers.saves
    wait(1m)
    expect Peers.saves == saves and Peers.told("ann-1").ends_with("called_off warning")
    expect status_rows() == ["ann-1  about to be parked, as cy needs 1 sim"]
  })
}

test "whatever fails once the waiter has left, the sessions are given back" {
  set_time_limit(120s)
  at_site(() => {
    Peers.queue_after_release = []
    watcher = start_watcher("--reserve --warning 1s --poll 20s --save-timeout 20s")
    wait(15s)
    simulate(() => wait(10s))

    restart(watcher)
    wait(90s)
    expect Peers.parked() == "" and Peers.pool.reserved.is_empty()
    for id in ["a", "b"] { expect Peers.has_heard(id, "no longer waiting") }
  })
}

test "whatever fails during the resumes, the session that can come back does" {
  set_time_limit(120s)
  at_site(() => {
    Peers.pool.queue.clear()
    Peers.add_idle("d", "sim")
    Peers.enqueue("x", "sim")
    Peers.enqueue("y", "sim")
    Peers.tools["a"].botches_resume = (500, 0)
    watcher = start_watcher("--warning 1s --poll 10s --save-timeout 20s")
    wait(15s)
    for id in ["a", "d"] { expect run_command("resume {id}").exit_code == 0 }
    Peers.check_in("x")
    simulate(() => wait(20s))

    kill(watcher)
    start_watcher(quick_options)
    wait(1m)
    expect Peers.parked() == "a" and Peers.told("a").ends_with("not_resumed")
    expect Peers.told("d").ends_with(" resumed")
  })
}

test "a signal or a kill at any moment of the release leaves no plan half done" {
  at_site(() => {
    signal = each(unix.SignalKind.term, :kill)
    watcher = start_watcher(quick_options)
    wait(20s + 10ms * each(0..30))
    watcher.signal(signal)
    _ = watcher.wait_for_exit(1m)
    if signal is :term { expect Peers.parked() is "" | "a b" }

    Peers.pool.queue.clear()
    start_watcher(quick_options)
    wait(2m)
    expect Peers.parked() is "" | "a b"
    expect_all_come_back()
  })
}

test "nothing lets go unless that's on record, and the watcher outlasts a full disk" {
  at_site(() => {
    Peers.tools["a"].save_ms = 60_000
    start_watcher()
    wait(330s)
    set_disk_fault(:full)
    wait(2m)
    expect Peers.parked() == ""

    set_disk_fault(:ok)
    wait(8m)
    expect Peers.parked() == "a b"
  })
}

table Who {
  a
  b
  c
}

type Step =
  | pass(u8)
  | use(Who)
  | object(Who)
  | agree(Who, Who)
  | ask_back(Who)
  | arrive(Who, Who)
  | leave
  | finish_work
  | spoil_saves(Who, Bool)
  | spoil_resumes(Who)
  | slow_releases(Who)
  | garble(Who, Bool)
  | repeat_old_list
  | be_flaky(Bool)
  | cut_power

type Story = List<Step> where it.size <= 12

fn Who.kind(self) -> Str {
  match self {
    :a => "sim"
    :b => "wave"
    :c => "lint"
  }
}

fn set_all_peers(is_flaky: Bool) {
  for peer in ["licenses", "tools", "messenger"] {
    set_peer(peer, if is_flaky { :flaky(20) } else { :ok }, optional: true)
  }
}

test "the site's rules hold through any day" (story: Story, is_reserving: Bool) {
  set_time_limit(120s)
  at_site(() => {
    var watcher = start_watcher("{quick_options} {reserve_if(is_reserving)}"), has_repeated = false
    for at, step in story {
      wait(7s)
      match step {
        :pass(seconds) => wait(1s * (Int(seconds) % 60))
        :use(who) => if not Peers.tools[who.name].is_parked { Peers.touch(who.name) }
        :object(who) => if run_command("keep {who.name}")
            is CommandResult { exit_code: 0, stderr: "", .. } {
          Peers.tools[who.name].has_objection = true
        }
        :agree(first, second) => for who in [first, second] {
          if run_command("agree {who.name}").exit_code == 0 {
            Peers.tools[who.name].has_agreed = true
          }
        }
        :ask_back(who) => _ = run_command("resume {who.name}")
        :arrive(first, second) => Peers.enqueue("x{at}", "{first.kind()} {second.kind()}")
        :leave => if not Peers.pool.queue.is_empty() { _ = Peers.pool.queue.remove(0) }
        :slow_releases(who) => Peers.tools[who.name].release_time = 25s
        :finish_work =>
          Peers.check_in(Peers.pool.held.keys().first_where(id => not Peers.tools.has(id)) else "")
        :spoil_saves(who, is_spoiled) => Peers.tools[who.name].cannot_save = is_spoiled
        :spoil_resumes(who) => Peers.tools[who.name].botches_resume = (500, 0)
        :garble(who, true) => Peers.tools[who.name].garbling = ("state", "mood")
        :garble(who, false) => Peers.tools[who.name].garbling = none
        // Just once, since two that are --save-timeout apart are past README.md's limit.
        :repeat_old_list => if not has_repeated and Peers.list_before_release != "" {
          Peers.is_next_list_stale = true
          has_repeated = true
        }
        :be_flaky(is_flaky) => set_all_peers(is_flaky)
        :cut_power => {
          power_loss()
          watcher = restart(watcher)
        }
      }
    }

    set_all_peers(false)
    for who in Who.all {
      Peers.tools[who.name].botches_resume = none
      Peers.tools[who.name].garbling = none
    }

    wait(1m)
    Peers.pool.queue.clear()
    wait(2m)
    expect_all_come_back()
  })
}
