// Waiting out a late `/reserve` or `/unreserve`. Each names only a waiter, so one that was meant
// for an older reservation would replace or end a newer one.
//
// So a plan doesn't reserve while a call about its waiter is *pending*. A call is pending from when
// it begins until it ends, and for 30 seconds more if it got no answer. One that was pending when a
// watcher stopped is pending for the next watcher's first 30 seconds.
import error
import tasks
import ./ledger { Ledger, Reserve }
import ./notices { Obstacle }
import ./store { Store }

const late_call_time = 30s

pub type Call = reserve | cancel

// ## What the running watcher knows

pub shared port Calls = CallTracker {
  try_to_begin_reserve,
  begin_cancel,
  end,
  pending,
  being_canceled,
}

// The keys are waiters.
pub type CallTracker {
  reserving: Set<Text> = Set(),
  canceling: Set<Text> = Set(),
  in_doubt_until: Map<Text, MonotonicTime>,
}

// The last watcher's calls have ended by now, but may not have been carried out.
pub fn CallTracker.new(saved: SavedCalls, now: MonotonicTime) -> CallTracker {
  until = now + late_call_time
  CallTracker { in_doubt_until: Map.of(saved.waiters.keys(), waiter => (copy waiter, until)) }
}

fn CallTracker.pending(self, now: MonotonicTime) -> Set<Text> {
  in_doubt = @in_doubt_until.filter((_, until) => now < until)
  Set.of(in_doubt.keys()).union(@reserving).union(@canceling)
}

fn CallTracker.being_canceled(self) -> Set<Text> { @canceling }

fn CallTracker.try_to_begin_reserve(edit self, waiter: Str, now: MonotonicTime) -> Bool {
  if @pending(now).has(waiter) { return false }
  @reserving.add(waiter)
  true
}

// A cancel begins as soon as a poll has ordered it.
fn CallTracker.begin_cancel(edit self, waiter: Str) { @canceling.add(waiter) }

fn CallTracker.end(edit self, call: Call, waiter: Str, is_in_doubt: Bool, now: MonotonicTime) {
  match call {
    :reserve => @reserving.swap_remove(waiter)
    :cancel => @canceling.swap_remove(waiter)
  }

  if is_in_doubt {
    @in_doubt_until.retain((_, until) => now < until)
    @in_doubt_until[waiter] = now + late_call_time
  }
}

fn is_pending(waiter: Str) -> Bool { Calls.pending(Clock.monotonic()).has(waiter) }

// ## Beginning and ending a call

// Waits until no call about this waiter is pending, and returns what to send. `prepare` is asked
// again after each wait, since its plan may have become the older one.
pub fn begin_reserve(
  store: Store,
  waiter: Str,
  check_every: Duration,
  prepare: fn(edit Ledger) -> Reserve fails Obstacle,
) -> Reserve {
  loop {
    reserve = store.change((edit ledger) => {
      ledger.pending_calls.waiters.add(waiter)
      prepare(edit ledger)
    })

    if Calls.try_to_begin_reserve(waiter, Clock.monotonic()) { return reserve }

    while is_pending(waiter) {
      if tasks.sleep(check_every) is not :woke { fail Obstacle.interrupted }
    }
  }
}

// Every call that has begun ends here. This fails only if the ledger can't be told, which would
// spare the next watcher a wait. The next poll then tells it.
pub fn end(store: Store, call: Call, waiter: Str, failure: error.Error?) {
  is_in_doubt = failure is some(reason) and is_unanswered(reason)
  Calls.end(call, waiter, is_in_doubt, Clock.monotonic())
  store.change((edit ledger) => {
    if not is_pending(waiter) { ledger.pending_calls.waiters.swap_remove(waiter) }
  })
}

// The call went out, but no answer came, or only a gateway's. So it may yet be carried out.
fn is_unanswered(failure: error.Error) -> Bool {
  not failure.had_no_effect() and (failure.code.to_int() is none | some(502 | 504))
}

// ## What the ledger keeps for the next watcher

// The waiters who have a call pending. Each is saved before its call is sent.
pub type SavedCalls { waiters: Set<Text> }

pub fn SavedCalls.new() -> SavedCalls { SavedCalls { waiters: Set() } }

pub SavedCalls is StandIn {
  fn stand_in(self) -> Set<Text> { @waiters }
  fn from_stand_in(take waiters: Set<Text>) -> SavedCalls? { SavedCalls { waiters } }
}

pub data CallsAtPoll {
  // The waiters whose reservation was being canceled when the poll began. It orders no second
  // cancel.
  canceling: Set<Text> = Set(),
  // Those with any call pending when the poll reaches the ledger.
  pending: Set<Text> = Set(),
}

pub fn at_poll(canceling: Set<Text>) -> CallsAtPoll {
  CallsAtPoll { canceling, pending: Calls.pending(Clock.monotonic()) }
}

// Each poll drops the calls whose time is up, and adds the cancels that it has just ordered.
pub fn SavedCalls.refresh(edit self, calls: CallsAtPoll, new_cancels: [Text]) {
  @waiters = Set.of(new_cancels).union(calls.pending)
}
