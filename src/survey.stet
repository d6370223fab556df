// What the license service and the tools said at one poll.
import json { Json }
import ./licenses { Licenses }

// A session that can't go on until it gets `needs`, on top of whatever it holds already.
pub data Waiter is Json { session: Text, user: Text, needs: Licenses }

// The license service's answer. `held` is by session, and the queue's first waiter is served first.
pub data Pool is Json {
  free: Licenses,
  held: Map<Text, Licenses>,
  queue: List<Waiter>,
  // What each session's reservation has set aside so far. That's in neither `free` nor `held`.
  reserved: Map<Text, Licenses> = Map(),
} where has_no_repeats(queue), "a session is in the queue twice"

pub type State = running | parked

// `activity` is a counter that changes whenever the session is used. Unlike a time, it shows use
// between two polls exactly, whatever the clocks say.
pub data Session is Json { owner: Text, state: State, idle_seconds: u32, activity: Int }

pub data Survey {
  pool: Pool,
  sessions: Map<Text, Session>,
  // The sessions whose entries can't be read, and why. They aren't in `sessions`.
  unreadable: Map<Text, Text> = Map(),
}

fn has_no_repeats(queue: [Waiter]) -> Bool {
  Set.of(queue.map(waiter => waiter.session)).size == queue.size
}

pub fn Survey.held_by(self, session: Str) -> Licenses { @pool.held.get(session) else Licenses() }

// The tools have an entry for it, even if that can't be read.
pub fn Survey.has_entry(self, session: Str) -> Bool {
  @sessions.has(session) or @unreadable.has(session)
}

pub fn Survey.is_parked(self, session: Str) -> Bool {
  @sessions.get(session)?.state is some(:parked)
}

pub fn Survey.is_queued(self, session: Str) -> Bool {
  @pool.queue.any(waiter => waiter.session == session)
}
