import ./licenses { Licenses }
import ./survey { Pool, Session, Survey, Waiter }

// Reads one word for each license, as in "sim sim wave".
pub fn of(words: Str) -> Licenses {
  var counts = Licenses()
  for word in words.words() { counts.get_or_insert(word, 0) += 1 }
  counts
}

// Each of `idle` and `queue` is a session's id and its licenses. Session "a" belongs to "a-owner",
// and has been idle for an hour.
pub fn survey_of(idle: [(Str, Str)], queue: [(Str, Str)], free: Str = "") -> Survey {
  Survey {
    pool: Pool {
      free: of(free),
      held: Map.of(idle, ((id, holds)) => ("{id}", of(holds))),
      queue: queue.map(((id, needs)) => Waiter {
        session: id,
        user: "{id}-owner",
        needs: of(needs),
      }),
    },
    sessions: Map.of(idle, ((id, _)) => {
      ("{id}", Session { owner: "{id}-owner", state: :running, idle_seconds: 3600, activity: 1 })
    }),
  }
}
