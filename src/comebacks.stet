// Sessions that are taken to be running again. The list that showed it may have been behind, or a
// restore may yet fail, so each one's record is kept aside for a while. No command looks at these.
part of ledger

pub data Comeback {
  parking: Parking,
  since: Moment,
  unlisted_since: Moment? = none,
  // Its owner's latest message is that it couldn't be restored, so falling back would be no news.
  is_known_to_have_failed: Bool = false,
}

// The tools list it as running only because of a resume that got a 422.
fn Parking.is_left_over(self, session: Session) -> Bool {
  match @return_state.latest_try {
    :settled | :unjudged => false
    :rejected => true
    :rejection_confirmed => session.activity == @activity  // Otherwise it was restored by hand.
  }
}

fn Ledger.begin_comeback(edit self, id: Str, parking: Parking, round: Round) {
  is_left_over = parking.is_left_over(round.survey.sessions[id])
  @parkings.swap_remove(id)
  @comebacks[id] = Comeback {
    parking,
    since: round.now,
    is_known_to_have_failed: is_left_over
      and parking.return_state.is_given_up()
      and not parking.may_have_missed_notice(),
  }

  @rest(id, round.now + round.min_idle)
  if is_left_over { return }
  if parking.was_seen_parked() {
    @tell(notices.resumed(parking.owner, id))
  } else if not parking.return_state.is_undone {
    @tell(notices.called_off(parking.owner, id, :activity))
  }
}

// It's still running after `--save-timeout`, or the tools have left it out for a week.
fn Comeback.is_over(self, id: Str, round: Round) -> Bool {
  if round.survey.sessions.has(id) { return round.now - @since >= round.save_timeout }
  not round.survey.has_entry(id)
    and @unlisted_since is some(since)
    and round.now - since >= remember_missing_for
}

// The session has been taken to be running since then, and its checkpoint is still there.
spec fn is_kept_aside(
  id: Str,
  was: Parking,
  since: Moment,
  comebacks: Map<Text, Comeback>,
) -> Bool {
  comebacks.get(id) is some(comeback)
    and comeback.since == since
    and comeback.parking.checkpoint == was.checkpoint
}

// This poll bears out one from long enough before.
spec fn Comeback.may_be_forgotten(self, id: Str, round: Round) -> Bool {
  if round.survey.sessions.get(id) is some(session) {
    return session.state is :running and round.now - @since >= round.save_timeout
  }

  not round.survey.unreadable.has(id)
    and @unlisted_since is some(since)
    and round.now - since >= 168h
}

// It's parked on record if the poll shows it parked, and otherwise it's kept aside for its whole
// time.
spec fn Comeback.is_followed_in(self, id: Str, ledger: Ledger, round: Round) -> Bool {
  if is_shown_parked(id, round.survey) {
    ledger.parkings.get(id)?.checkpoint == @parking.checkpoint
  } else {
    is_kept_aside(id, @parking, @since, ledger.comebacks) or @may_be_forgotten(id, round)
  }
}

fn Ledger.follow_comebacks(edit self, round: Round) {
  claim every id, was in old @parkings { @parkings.get(id) is some(same) and identical(same, was) }
  claim follows_comebacks(old self, self, round)

  // One that's on record again isn't wanted back, whatever it was before.
  claim every id, parking in @parkings {
    (old @parkings).has(id)
      or (is_shown_parked(id, round.survey)
        and parking.return_state.request is :given_up(_)
        and not parking.return_state.is_undone)
  }

  earlier = replace(edit @comebacks, Map())
  for id, comeback in earlier {
    invariant every other, was in old @parkings {
      @parkings.get(other) is some(same) and identical(same, was)
    }

    invariant every other, was in earlier {
      (old @parkings).has(other)
        or if _rest.has(other) {
          not @parkings.has(other)
        } else {
          was.is_followed_in(other, self, round)
        }
    }

    if @parkings.has(id) { continue }  // A newer plan has asked it to let go.

    if round.survey.is_parked(id) {
      @fall_back(id, comeback, round)
    } else if not comeback.is_over(id, round) {
      is_listed = round.survey.has_entry(id)
      was_warned = @called_off.has(id) or @plans.any(plan => plan.has(id))
      @comebacks[id] = Comeback {
        ..comeback,
        unlisted_since: if is_listed { none } else { comeback.unlisted_since else round.now },
        is_known_to_have_failed: comeback.is_known_to_have_failed and is_listed and not was_warned,
      }
    }
  }
}

// It's parked after all. Its owner may have worked since the save, so it waits to be asked for.
fn Ledger.fall_back(edit self, id: Str, comeback: Comeback, round: Round) {
  var parking = Parking {
    ..comeback.parking,
    stage: parked_stage(id, round.survey),
    since: round.now,
  }

  parking.return_state.fall_back()
  if not comeback.parking.was_seen_parked() { @history.count_parking(round.now) }
  if not comeback.is_known_to_have_failed { @tell(parking.parked_notice(id)) }
  @parkings[id] = parking
  @reserved_by.swap_remove(id)
}
