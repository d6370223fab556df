// Keeps the ledger in a folder that the watcher and the other commands share.
import error
import io
import json
import ./ledger { Ledger }

// A change rests on a recent poll, so it mustn't wait long for its turn.
const max_lock_wait = 10s

pub type Store { folder: Path }

pub fn Store.at(folder: Path) -> Store { Store { folder } }

fn Store.file(self) -> Path { "{@folder}/ledger.json" }

// The locks are on folders, so that several users can share them.
fn Store.watcher_lock(self) -> Path { "{@folder}/watcher/" }

// Makes the ledger if there's none. No other watcher can start until the result is dropped.
pub fn Store.become_watcher(self) -> io.Lock {
  io.make_folders("{@folder}/watcher")
  lock = io.lock(@watcher_lock(), 1s) catch io.Error { reason: :busy, .. } {
    fail error.other("another reclaimer is watching {@folder.display()}")
  }

  if io.exists(@file()) { _ = @load() } else { @save(Ledger {}) }
  lock
}

pub fn Store.has_watcher(self) -> Bool {
  _lock = io.lock(@watcher_lock(), 0s, shared: true) catch io.Error { reason: :busy, .. } {
    return true
  }

  false
}

pub fn Store.load(self) -> Ledger {
  json.decode_saved<Ledger>(io.read(@file())) catch json.Error(e) {
    fail error.other("{@file().display()} is damaged: {e}")
  }
}

// Changes take turns, so an objection comes wholly before or wholly after a commit. If `apply`
// fails, nothing is saved.
pub fn Store.change<R: Owned, E>(self, apply: fn(edit Ledger) -> R fails E) -> R {
  _lock = io.lock("{@folder}/", max_lock_wait)
  var ledger = @load()
  outcome = apply(edit ledger)
  @save(ledger)
  outcome
}

fn Store.save(self, ledger: Ledger) {
  claim if succeeds { io.save returned _ }

  io.save(@file(), json.pretty(json.encode(ledger)))
}
