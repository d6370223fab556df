// How a Parking is written in the ledger's file. It's the layout of the ledgers that are in use,
// which has a flag for each case. No other code sees the flags.
part of ledger

pub data SavedParking {
  owner: Text,
  licenses: Licenses,
  checkpoint: Text,
  activity: Int,
  stage: SavedStage,
  since: Moment,
  plan: Int? = none,
  is_unreadable: Bool = false,
  is_undone: Bool = false,
  requested_at: Moment? = none,
  is_resuming: Bool = false,
  turn: Size = 0,
  is_asked_again: Bool = false,
  is_given_up: Bool = false,
  has_fallen_back: Bool = false,
  rejection: Rejection? = none,
}

pub type SavedStage = asked | lingering | freed | restoring | missing | missing_when_asked
pub type Rejection = unconfirmed | confirmed

pub Parking is StandIn {
  fn stand_in(self) -> SavedParking {
    SavedParking {
      owner: @owner,
      licenses: @licenses,
      checkpoint: @checkpoint,
      activity: @activity,
      stage: match @stage {
        :asked => :asked
        :lingering => :lingering
        :freed => :freed
        :restoring => :restoring
        :missing(_) => :missing
        :missing_when_asked(_) => :missing_when_asked
      },
      since: @since,
      plan: @plan,
      is_unreadable: @stage is :missing(:unreadable) | :missing_when_asked(:unreadable),
      is_undone: @return_state.is_undone,
      requested_at: @return_state.requested_at(),
      is_resuming: @return_state.latest_try is :unjudged,
      turn: @return_state.setback?.turn else 0,
      is_asked_again: @return_state.setback?.is_asked_again == true,
      is_given_up: @return_state.is_given_up(),
      has_fallen_back: @return_state.has_fallen_back(),
      rejection: match @return_state.latest_try {
        :settled | :unjudged => none
        :rejected => :unconfirmed
        :rejection_confirmed => :confirmed
      },
    }
  }

  fn from_stand_in(take saved: SavedParking) -> Parking? {
    stage = saved.whole_stage()
    return_state =
      ReturnState(saved.request(), saved.is_undone, saved.latest_try(), saved.setback())
    Parking {
      owner: take saved.owner,
      licenses: take saved.licenses,
      checkpoint: take saved.checkpoint,
      activity: saved.activity,
      stage,
      since: saved.since,
      plan: saved.plan,
      return_state,
    }
  }
}

fn SavedParking.whole_stage(self) -> Stage {
  absence: Absence = if @is_unreadable { :unreadable } else { :unlisted }
  match @stage {
    :asked => :asked
    :lingering => :lingering
    :freed => :freed
    :restoring => :restoring
    :missing => :missing(absence)
    :missing_when_asked => :missing_when_asked(absence)
  }
}

fn SavedParking.request(self) -> Request {
  if @requested_at is some(at) { return :asked(at) }
  if @has_fallen_back { return :given_up(:fell_back) }
  if @is_given_up { :given_up(:cannot_restore) } else { :not_asked }
}

fn SavedParking.latest_try(self) -> LatestTry {
  match @rejection {
    none => if @is_resuming { :unjudged } else { :settled }
    some(:unconfirmed) => :rejected
    some(:confirmed) => :rejection_confirmed
  }
}

fn SavedParking.setback(self) -> Setback? {
  Setback { turn: try Turn.of(@turn), is_asked_again: @is_asked_again }
}
