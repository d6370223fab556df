import ./ledger { Ledger, Plan, Round }
import ./licenses { Licenses }
import ./survey { Pool, Session, Survey, Waiter }

// Reads one word for each license, as in "sim sim wave".
pub fn of(words: Str) -> Licenses {
  var counts = Licenses()
  for word in words.words() { counts.get_or_insert(word, 0) += 1 }
  counts
}

// What a session holds or needs in a drawn test. There are few, so that sessions often compete.
pub table Lot       | words: Str {
  sim               | "sim"
  wave              | "wave"
  two_sims          | "sim sim"
  sim_and_wave      | "sim wave"
  sim_and_lint      | "sim lint"
  two_sims_and_wave | "sim sim wave"
  one_of_each       | "sim wave lint"
}

// Each of `idle` and `queue` is a session's id and its licenses. Session "a" belongs to "a-owner",
// and has been idle for an hour.
pub fn survey_of(idle: [(Str, Str)], queue: [(Str, Str)], free: Str = "") -> Survey {
  Survey {
    pool: Pool {
      free: of(free),
      held: Map.of(idle, ((id, holds)) => ("{id}", of(holds))),
      queue: queue.map(((id, needs)) => Waiter {
        session: id,
        user: "{id}-owner",
        needs: of(needs),
      }),
    },
    sessions: Map.of(idle, ((id, _)) => {
      ("{id}", Session { owner: "{id}-owner", state: :running, idle_seconds: 3600, activity: 1 })
    }),
  }
}

pub const start = Moment.epoch()

pub fn blocked() -> Survey {
  survey_of([("a", "sim"), ("b", "wave")], [("w", "sim wave")])
}

pub fn round_of(survey: Survey, busy: [Text] = ["a", "b"], now: Moment = start) -> Round {
  Round {
    survey,
    now,
    min_idle: 30m,
    patience: 10m,
    save_timeout: 10m,
    busy: Set.of(busy),
    awaited: Set(),
  }
}

// A poll that began while this session's resume call was unanswered.
pub fn awaiting(session: Text, survey: Survey) -> Round {
  Round { ..round_of(survey, busy: [session]), awaited: Set.of([session]) }
}

// Plan 1 parks a and b for w.
pub fn with_plan() -> Ledger {
  var ledger = Ledger {}
  _ = ledger.review(round_of(blocked(), busy: []))
  ledger
}

pub fn first_plan() -> Plan { with_plan().plans[0] }

pub fn checkpoints() -> Map<Text, Text> { Map.of_pairs([("a", "a.chk"), ("b", "b.chk")]) }

// That ledger, after both have saved and been cleared to let go.
pub fn committed() -> Ledger {
  var ledger = with_plan()
  _ = ledger.commit(first_plan(), checkpoints(), blocked(), start)
  ledger
}

// The same, once w has started, so that it undoes nothing by leaving.
pub fn handed_over() -> Ledger { Ledger { ..committed(), handovers: [] } }

// The tool lets go of a session, and the service frees its licenses.
pub fn park(edit survey: Survey, session: Str) {
  survey.sessions[session].state = :parked
  for kind, number in survey.held_by(session) { survey.pool.free.get_or_insert(kind, 0) += number }
  survey.pool.held.swap_remove(session)
}
