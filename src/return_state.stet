// Where a parked session's return stands. Only the functions here can change that.

pub type Request =
  | not_asked
  | asked(Moment)    // Its owner wants it back, and first said so at this time.
  | given_up(Cause)  // Any request was dropped, and its owner hasn't asked since.

pub type Cause =
  | cannot_restore  // Its tool answered 422.
  | fell_back       // It was listed as parked after being taken to be running.

pub type LatestTry =
  | settled  // There has been none, or a poll has shown how it ended.
  | unjudged  // Its tool has been asked to resume it, and no poll has shown yet how that ended.
  | rejected  // It got a 422, which the tools' list may not have caught up with.
  | rejection_confirmed  // A poll that began after the 422 has shown the session parked.

pub type Turn = Size where it > 0

// A session whose try has failed waits behind those with no setback, and those with lower turns.
pub data Setback {
  turn: Turn,
  is_asked_again: Bool = false,  // Its owner has asked for it since the latest failure.
}

// The four fields are independent, except that:
// - Only a session that's wanted has a setback or an unjudged try.
// - One that's asked again has an `asked` request.
// A session that was given up is wanted again if its plan is undone afterward.
pub type ReturnState {
  pub readonly request: Request,
  // Its plan failed after all, so it's to be resumed without being asked for.
  pub readonly is_undone: Bool,
  pub readonly latest_try: LatestTry,
  pub readonly setback: Setback?,
}

pub fn ReturnState.new(
  request: Request = :not_asked,
  is_undone: Bool = false,
  latest_try: LatestTry = :settled,
  setback: Setback? = none,
) -> ReturnState {
  ReturnState { request, is_undone, latest_try, setback }
}

// ## Questions

pub fn ReturnState.requested_at(self) -> Moment? {
  if @request is :asked(at) { at } else { none }
}

pub fn ReturnState.is_wanted(self) -> Bool { @is_undone or @request is :asked(_) }

pub fn ReturnState.is_given_up(self) -> Bool { @request is :given_up(_) }

pub fn ReturnState.has_fallen_back(self) -> Bool { @request is :given_up(:fell_back) }

pub fn ReturnState.is_stalled_by_failure(self) -> Bool {
  @setback is some(setback) and not setback.is_asked_again
}

// Nobody is parked for a stalled session.
pub fn ReturnState.is_stalled(self) -> Bool { @is_given_up() or @is_stalled_by_failure() }

// ## Changes

// Asking again keeps the session's place, and after a failed try makes it a waiter once more.
pub fn ReturnState.ask(edit self, now: Moment) {
  if @request is not :asked(_) { @request = :asked(now) }
  if edit @setback is some(setback) { setback.is_asked_again = true }
}

pub fn ReturnState.undo(edit self) { @is_undone = true }

pub fn ReturnState.begin_try(edit self) { @latest_try = :unjudged }

pub fn ReturnState.fail_try(edit self, turn: Turn) {
  @latest_try = :settled
  @setback = Setback { turn }
}

pub fn ReturnState.reject_try(edit self) {
  self = ReturnState(request: :given_up(:cannot_restore), latest_try: :rejected)
}

pub fn ReturnState.confirm_rejection(edit self) {
  if @latest_try is :rejected { @latest_try = :rejection_confirmed }
}

// A 422 is remembered, since the list may show that same restore as running again.
pub fn ReturnState.fall_back(edit self) {
  latest_try = if @latest_try is :unjudged { LatestTry.settled } else { @latest_try }
  self = ReturnState(request: :given_up(:fell_back), latest_try: latest_try)
}
