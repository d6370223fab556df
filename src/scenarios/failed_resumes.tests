// Sessions whose tools don't restore them.
import server/scenarios { HostProcess, Peers, run_command, wait }
import ./setup { at_site, kill, quick_options, restart, start_watcher }
import ./site { Site }

with scenarios
with Peers = Site {}

test "the owner hears of a session that can't be restored, and may ask again after a restart" {
  at_site(() => {
    watcher = start_watcher()
    wait(6m)
    Peers.check_in("w")
    Peers.tools["a"].cannot_restore = true
    _ = run_command("resume a")
    wait(2m)
    expect Peers.told("a") == "warning parked not_resumed"

    watcher.signal(:term)
    expect watcher.wait_for_exit(1s) == 143
    Peers.tools["a"].cannot_restore = false
    expect run_command("resume a").stderr
      == "reclaimer: that needs the watcher, which isn't running\n"
    start_watcher()
    wait(1m)
    expect Peers.parked() == "b"
  })
}

// a and d, with one sim each, are parked and asked back in that order. One sim comes free.
fn compete_for_one_license() -> ignorable HostProcess {
  Peers.add_idle("d", "sim")
  Peers.enqueue("x", "sim")
  watcher = start_watcher("--save-timeout 1m")
  wait(6m)
  expect Peers.parked() == "a b d"

  for id in ["a", "d"] { expect run_command("resume {id}").exit_code == 0 }
  Peers.check_in("x")
  watcher
}

test "a resume that fails, hangs or does nothing holds up nobody, and its owner is told once" {
  at_site(() => {
    botch: (u16, Int) = each((500, 0), (409, 0), (200, 90_000), (200, 0))
    Peers.tools["a"].botches_resume = botch
    compete_for_one_license()
    wait(3m)
    expect Peers.parked() == "a b" and Peers.told("d") == "warning parked resumed"
    expect Peers.told("a") == "warning parked not_resumed"
    expect run_command("status").stdout
      .contains("a-0.chk; waiting to resume, after a failed try; nobody will be parked for it\n")

    // The request stands, however often it fails.
    Peers.check_in("w")
    wait(5m)
    Peers.tools["a"].botches_resume = none
    wait(2m)
    expect Peers.parked() == "b" and Peers.told("a") == "warning parked not_resumed resumed"
  })
}

test "a resume that a kill cuts off counts as a failed try" {
  at_site(() => {
    Peers.tools["a"].botches_resume = (200, 90_000)
    watcher = compete_for_one_license()
    wait(30s)
    expect Peers.parked() == "a b d"

    kill(watcher)
    start_watcher(quick_options)
    wait(5s)
    expect Peers.parked() == "a b" and Peers.told("a") == "warning parked not_resumed"
  })
}

test "a session's resumes and its messages don't hold each other up" {
  at_site(() => {
    Peers.tools["a"].botches_resume = (500, 0)
    start_watcher()
    wait(6m)
    Peers.check_in("w")
    Peers.tools["a"].is_unreachable = true
    _ = run_command("resume a")
    wait(2m)

    if each(true, false) {
      Peers.tools["a"].is_unreachable = false
      wait(1m)
      expect Peers.parked() == "a b"
        and Peers.messages.last()?.text
          == "The tool was asked to restore your session a, which was saved as a-0.chk, but hasn't done so. It will be asked again, though other sessions may go first, and nobody will be parked for it. To ask again, run: reclaimer resume a"
    } else {
      Peers.tools["a"].botches_resume = none
      wait(1m)
      expect Peers.parked() == "b" and Peers.told("a") == "warning parked"
    }
  })
}

fn newcomer_takes_sim(id: Str) {
  Peers.enqueue(id, "sim")
  Peers.serve()
  expect Peers.waiting() == ""
}

// Every resume of a gets a 500. u0 has been parked for it, and a newcomer has taken that license.
// u1 and u2 are idle too.
fn ask_back_broken_session() -> ignorable HostProcess {
  watcher = start_watcher(quick_options)
  wait(1m)
  for at in 0..3 {
    Peers.add_idle("u{at}", "sim")
    Peers.tools["u{at}"].last_used += 1h * at
  }

  Peers.tools["a"].botches_resume = (500, 0)
  _ = run_command("resume a")
  wait(2m)
  newcomer_takes_sim("n0")
  wait(2m)
  expect Peers.parked() == "a b u0" and Peers.told("a") == "warning parked not_resumed"
  watcher
}

test "nobody else is parked for a session whose resume has failed, but it's still tried" {
  at_site(() => {
    restart(ask_back_broken_session())
    wait(2m)
    expect Peers.told("u1") == "" and Peers.told("u2") == ""
    expect run_command("status").stdout
      .contains("a-0.chk; waiting to resume, after a failed try; nobody will be parked for it\n")

    Peers.tools["a"].botches_resume = none
    Peers.check_in("w")
    wait(1m)
    expect Peers.parked() == "b u0" and Peers.told("a") == "warning parked not_resumed resumed"
  })
}

test "asking again makes a session a waiter until its next failed try" {
  at_site(() => {
    watcher = ask_back_broken_session()
    expect run_command("resume a").exit_code == 0
    expect run_command("status").stdout.contains("a-0.chk; waiting to resume, after a failed try\n")
    if each(true, false) { restart(watcher) }
    wait(2m)
    newcomer_takes_sim("n1")
    wait(2m)
    expect Peers.parked() == "a b u0 u1" and Peers.told("u2") == ""
    expect Peers.told("a") == "warning parked not_resumed not_resumed"
  })
}

test "a failed try calls off the plan for its session, even if no poll comes before the last check" {
  at_site(() => {
    start_watcher("--warning 20s --poll 2m")
    wait(3m)
    Peers.add_idle("d", "sim")
    Peers.tools["d"].save_ms = 20_000

    // The call is made at the next poll, and d is warned at the one after. It fails during d's
    // warning, or during its save.
    delay_ms = each(130_000, 150_000)
    Peers.tools["a"].botches_resume = (500, delay_ms)
    _ = run_command("resume a")
    Peers.check_in("w")
    wait(2m)
    newcomer_takes_sim("n0")
    wait(8m)
    expect Peers.parked() == "a b" and Peers.told("d") == "warning called_off"
    expect Peers.saves == if delay_ms < 140_000 { 2 } else { 3 }
  })
}

test "a session whose first resume call is still unanswered may have someone parked for it" {
  at_site(() => {
    start_watcher()
    wait(6m)
    Peers.add_idle("d", "sim")
    Peers.tools["a"].botches_resume = (500, 540_000)
    _ = run_command("resume a")
    Peers.check_in("w")
    wait(20s)
    newcomer_takes_sim("n0")
    wait(6m)
    expect Peers.parked() == "a b d"
  })
}
