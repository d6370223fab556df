// The command line, and the rules about what the whole program may do to a session.
import cli
import io
import settings
import sockets
import system { unquoted_line }
import time { Date }
import ./hours { History }
import ./ledger { Ledger, Refusal, are_alike }
import ./services { Services }
import ./status
import ./store { Store }
import ./watcher { Period, WatchOptions, Watcher }

// The order of a plan's steps. First come the warning and the wait, then the saves, and then any
// reservation.
claim before Watcher.sit_out_warning(_, _) inside Watcher.park { Watcher.warn_owners returned _ }
claim before Services.save(_, _, _) inside Watcher.park { Watcher.sit_out_warning returned _ }
claim before Services.reserve(_, _) inside Watcher.park { Watcher.save_all returned _ }

// The last check uses a poll that began after the saves had ended.
claim before Ledger.commit(_, _, _, survey, _, _, _) inside Watcher.park {
  Watcher.save_all returned _
    and after Watcher.save_all(_, _) returned _ {
      any Services.survey(_) returned polled { identical(polled, survey) }
    }
}

// And after the service had answered each call to reserve.
claim before Ledger.commit(_, _, _, survey, _, _, _) inside Watcher.park {
  after Services.reserve(_, _) returned _ {
    any Services.survey(_) returned polled { identical(polled, survey) }
  }
}

// A session is asked to let go only if that check cleared it, and its checkpoint is on disk.
claim before Services.release(_, release) inside Watcher.park {
  (any Ledger.commit(_, _, _, _, _, _, _) returned releases { releases.has(release) })
    and after Ledger.commit(_, _, _, _, _, _, _) returned _ {
      any Store.save(_, saved) returned _ {
        saved.parkings.get(release.session)?.checkpoint == release.checkpoint
      }
    }
}

// By then it has saved, and no save in its plan has failed.
claim before Services.release(_, release) inside Watcher.park {
  Services.save never failed
    and any Services.save(_, session, _) returned checkpoint {
      session == release.session and checkpoint == release.checkpoint
    }
}

// So has every other session that was cleared. `Ledger.commit` claims that those are the whole
// plan.
claim before Services.release(_, _) inside Watcher.park {
  every Ledger.commit(_, _, _, _, _, _, _) returned releases {
    every cleared in releases {
      any Services.save(_, session, _) returned _ { session == cleared.session }
    }
  }
}

// No change to the ledger loses a parked session, its checkpoint, a request for it or an objection.
// These four may, and each has its own claims about when.
claim before Store.save(_, changed) inside Store.change, Store.become_watcher {
  (any Ledger.review(ledger, _) returned _ { identical(ledger, changed) })
    or (any Ledger.commit(ledger, _, _, _, _, _, _) returned _ { identical(ledger, changed) })
    or (any Ledger.keep(ledger, _, _) returned _ { identical(ledger, changed) })
    or (any Ledger.give_up_resuming(ledger, _) returned _ { identical(ledger, changed) })
    or every Store.load(_) returned loaded {
      are_alike(loaded.parkings, changed.parkings) and changed.keeps_objections_of(loaded)
    }
}

// Those four start from what was saved.
claim before Ledger.review(ledger, _) inside Store.change { is_as_loaded(ledger) }
claim before Ledger.commit(ledger, _, _, _, _, _, _) inside Store.change { is_as_loaded(ledger) }
claim before Ledger.keep(ledger, _, _) inside Store.change { is_as_loaded(ledger) }
claim before Ledger.give_up_resuming(ledger, _) inside Store.change { is_as_loaded(ledger) }

spec fn is_as_loaded(ledger: Ledger) -> Bool {
  any Store.load(_) returned loaded { identical(loaded, ledger) }
}

// Only a poll touches the checkpoints of sessions that are taken to be running.
claim before Store.save(_, changed) inside Store.change, Store.become_watcher {
  (any Ledger.review(ledger, _) returned _ { identical(ledger, changed) })
    or every Store.load(_) returned loaded { identical(loaded.comebacks, changed.comebacks) }
}

// Only `agree` gives a plan an agreement, so a new plan starts with none.
claim before Store.save(_, changed) inside Store.change, Store.become_watcher {
  (any Ledger.agree(ledger, _) returned _ { identical(ledger, changed) })
    or every Store.load(_) returned loaded { changed.adds_no_agreement_to(loaded) }
}

claim never uses Ledger.agree except [agree]

// A ledger is only started afresh if there's none, and nothing else writes to the folder.
claim before Store.save(_, _) inside Store.change, Store.become_watcher {
  Store.load returned _ or last io.exists returned false
}

claim never uses files except [files.read, io.lock, io.make_folders, Store.save]

// Hours are earned in just one place.
claim never uses History.add except [Ledger.count_hours]

// There's no other way to touch a session, so none can be killed.
claim never uses programs

claim never uses network except [
  Services.survey,
  Services.notify,
  Services.save,
  Services.reserve,
  Services.unreserve,
  Services.release,
  Services.resume,
]

// Parks idle tool sessions when colleagues are waiting for their licenses. RECLAIMER_DIR names the
// folder that all the commands share.
data Options { command: Command }

type Command =
  | watch(WatchOptions)        // poll LICENSE_URL and TOOLS_URL, and warn owners through NOTIFY_URL
  | keep(session: Text, Keep)  // object to a session being parked
  | agree(session: Text)       // give up the rest of a session's warning time
  | resume(session: Text)      // bring a parked session back
  | status                     // list the sessions that are warned, parked or kept
  | report(Report)             // show the license-hours that were recovered

data Keep {
  time: Period = 2h,  // how long to leave it alone
}

data Report is cli.Cli {
  since: Date?,  // the first day to count, in UTC
}

Options is cli.Cli { command as "COMMAND" }
Keep is cli.Cli { time as "--for DURATION" }

fn watch(store: Store, options: WatchOptions) -> u8 {
  services = Services.from_settings() catch e { return io.report(2, "reclaimer: {e}") }
  (exit_code, received) = sockets.until_signal(
    [:int, :term, :hup],
    watcher.finishing_time + 5s,
    () => {
      Watcher { services, store, options }.run() catch e { return io.report(1, "reclaimer: {e}") }

      0
    },
  )

  if received is some(signal) { Signals.exit_with_signal(signal) }
  exit_code
}

fn keep(store: Store, session: Str, time: Duration) {
  until = Clock.now() + time
  was_asked = store.change((edit ledger) => {
    ledger.keep(session, until)
    ledger.parkings.has(session)
  })

  Console.line("Session {session} won't be parked before {until}.")
  if was_asked {
    Log.line("reclaimer: an earlier plan asked it to let go. If it did, it will be resumed")
  }
}

fn agree(store: Store, session: Str) {
  store.change((edit ledger) => ledger.agree(session))
  Console.line("Session {session} will be parked as soon as possible.")
}

fn resume(store: Store, session: Str) {
  store.change((edit ledger) => ledger.request_resume(session, Clock.now()))
  Console.line("Session {session} will be resumed as soon as its licenses are free.")
  if not store.has_watcher() {
    Log.line("reclaimer: that needs the watcher, which isn't running")
  }
}

fn main() -> u8 {
  options = cli.read<Options>("reclaimer") catch e { return cli.report(e) }
  folder =
    settings.path("RECLAIMER_DIR") else return io.report(2, "reclaimer: RECLAIMER_DIR isn't set")
  store = Store.at(folder)
  match options.command {
    :watch(chosen) => return watch(store, chosen)
    :keep(session, Keep { time }) => keep(store, session, time)
    :agree(session) => agree(store, session)
    :resume(session) => resume(store, session)
    :status => io.write_stdout(status.summary(store.load(), store.has_watcher(), Clock.now()))
    :report(Report { since }) => Console.print(store.load().history.report(since))
  } catch failure {
    return match failure {
      Refusal(refusal) => io.report(1, "reclaimer: {unquoted_line(refusal.message)}")
      else => io.report(1, "reclaimer: {failure}")
    }
  }

  0
}
