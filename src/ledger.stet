// All that the reclaimer remembers, and the rules for changing it. Nothing here does any I/O.
part review, guarantees, line, plans, supply, checks, reservations, commits, parkings
part saved_parking, comebacks, handovers, resuming, requests, outbox, earnings

import json { Json }
import ./choice { Holder }
import ./hours { History }
import ./late_calls { CallsAtPoll, SavedCalls }
import ./licenses { Licenses, Totals, beyond, count, is_nothing, part_in }
import ./notices { Notice, Obstacle }
import ./return_state { LatestTry, Request, ReturnState, Setback, Turn }
import ./survey { Session, Survey, Waiter }

// The maps' keys are session ids.
pub data Ledger {
  polled_at: Moment? = none,
  last_plan_number: Int = 0,
  plans: List<Plan> = [],
  parkings: Parkings = Map(),
  comebacks: Map<Text, Comeback> = Map(),
  handovers: List<Handover> = [],
  // The sessions at the last poll, so that an objection with a typo isn't taken as done.
  seen: Set<Text> = Set(),
  // The sessions whose entries couldn't be read at the last poll, for `status`.
  unreadable: Set<Text> = Set(),
  // Sessions to leave alone, after an objection or a failure.
  kept_until: Map<Text, Moment> = Map(),
  // Notices that haven't been delivered yet.
  outbox: Map<Text, Notice> = Map(),
  // Sessions whose plan was just called off, so that a new plan may wait for them.
  called_off: Map<Text, CallOff> = Map(),
  // Waiters whose plan is waiting for such a session, and how many polls in a row it has.
  put_off: Map<Text, Int> = Map(),
  // The reservations at the last poll, for `status`.
  reservations: Map<Text, Reservation> = Map(),
  // The number of the plan that each waiter's reservation belongs to. Any other is to be canceled.
  reserved_by: Map<Text, Int> = Map(),
  // Waiters for whom a reserve or a cancel could still be carried out, for the next watcher.
  pending_calls: SavedCalls = SavedCalls(),
  // Waiters who get no plan for now, since their licenses couldn't be reserved.
  held_back_until: Map<Text, Moment> = Map(),
  history: History = History {},
}

pub Ledger is Json {
  is_saved = true

  // It once had only cancels, and saved ledgers still have it under that name.
  pending_calls as "pending_cancels"
}

// What the watcher knows at one poll.
pub data Round {
  survey: Survey,
  now: Moment,
  // The time since the poll before, or 0 if that one failed. Hours that nobody saw aren't counted.
  elapsed: Duration = 0s,
  min_idle: Duration,
  // How long the tools and the service may take to show that a plan's sessions have let go, and
  // for how long they're given back if its waiter leaves.
  patience: Duration,
  // How long a session that's listed as running again may still turn out to be parked.
  save_timeout: Duration,
  // The sessions that had a job running when the poll began. Each has one job at a time.
  busy: Set<Text>,
  // Those of them whose resume call hadn't ended yet, by an answer or a timeout.
  awaited: Set<Text>,
  // The watcher has `--reserve`.
  is_reserving: Bool = false,
  late_calls: CallsAtPoll = CallsAtPoll {},
}

// Slow work that the watcher does beside its polling.
pub type Job =
  | carry_out(Plan)
  // It takes along the session's undelivered notice, since it may be due again at every poll.
  | resume(Resume, Notice?)
  | deliver(Notice)
  | unreserve(waiter: Text)

pub fn Job.sessions(self) -> List<Text> {
  match self {
    :carry_out(plan) => plan.members.map(member => member.session)
    :resume(resume, _) => [resume.session]
    :deliver(notice) => [notice.session]
    :unreserve(_) => []
  }
}
