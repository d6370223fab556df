// Bringing parked sessions back. One that's wanted back waits its turn for licenses like anyone
// else.
part of ledger

pub data Resume is Json { session: Text, checkpoint: Text }

// It's parked or being restored, it's wanted back, and its tool isn't in the service's queue.
spec fn Parking.is_returning(self, id: Str, survey: Survey) -> Bool {
  (is_shown_parked(id, survey) or @stage is :restoring)
    and (@return_state.request is :asked(_) or @return_state.is_undone)
    and every waiter in survey.pool.queue { waiter.session != id }
}

// Lower turns are resumed first.
spec fn Parking.turn(self) -> Int {
  if @return_state.setback is some(setback) { setback.turn } else { 0 }
}

spec fn Parking.is_asked_again(self) -> Bool {
  @return_state.setback is some(setback) and setback.is_asked_again
}

spec fn Parking.is_given_up(self) -> Bool { @return_state.request is :given_up(_) }

// How many of its licenses of a kind it no longer holds.
spec fn Parking.lacks(self, id: Str, kind: Str, survey: Survey) -> Int {
  max(count(@licenses, kind) - listed(id, kind, survey), 0)
}

// All that it lacks is free, or set aside for it.
spec fn Parking.has_room(self, id: Str, survey: Survey) -> Bool {
  every kind: Text {
    @lacks(id, kind, survey) <= count(survey.pool.free, kind) + set_aside(id, kind, survey)
  }
}

// Its licenses are free, it has no job, and nobody who may be ahead of it wants any of those kinds.
spec fn is_next(id: Str, parkings: Parkings, round: Round) -> Bool {
  survey = round.survey
  parking = parkings.get(id) else return false
  parking.is_returning(id, survey)
    and (every kind: Text {
      parking.lacks(id, kind, survey) <= count(survey.pool.free, kind)
    })
    and not round.busy.has(id)
    and every kind: Text {
      parking.lacks(id, kind, survey) == 0
        or not has_rival(id, parking.turn(), kind, parkings, survey)
    }
}

// It has no job, and a plan's reservation has all that it lacks.
spec fn Ledger.is_provided_for(self, id: Str, round: Round) -> Bool {
  @parkings.get(id) is some(parking)
    and parking.is_returning(id, round.survey)
    and not round.busy.has(id)
    and @reserved_by.has(id)
    and every kind: Text {
      parking.lacks(id, kind, round.survey) <= set_aside(id, kind, round.survey)
    }
}

// Someone in the service's queue wants this kind, or another session whose turn is no later does.
spec fn has_rival(id: Str, turn: Int, kind: Str, parkings: Parkings, survey: Survey) -> Bool {
  (any waiter in survey.pool.queue { count(waiter.needs, kind) > 0 })
    or any other, rival in parkings {
      other != id
        and rival.turn() <= turn
        and rival.is_returning(other, survey)
        and rival.lacks(other, kind, survey) > 0
    }
}

// A resume of this session has failed or been given up, and nobody has asked for it since.
spec fn needs_asking_again(id: Str, parkings: Parkings) -> Bool {
  parkings.get(id) is some(parking)
    and (parking.is_given_up() or (parking.turn() > 0 and not parking.is_asked_again()))
}

// The same, but it also counts a failure that no poll has recorded yet.
spec fn has_failed_since_asked(
  id: Str,
  parkings: Parkings,
  survey: Survey,
  awaited: Set<Text>,
) -> Bool {
  has_just_failed = parkings.get(id)?.return_state.latest_try == :unjudged
    and not awaited.has(id)
    and is_shown_parked(id, survey)
    and every waiter in survey.pool.queue { waiter.session != id }
  has_just_failed or needs_asking_again(id, parkings)
}

// Nobody is parked to make room for a session that no one has asked for.
fn Ledger.is_waiting(self, session: Str, survey: Survey) -> Bool {
  survey.is_queued(session) or @parkings.get(session)?.return_state.request is some(:asked(_))
}

// A stalled session gets no plan even if its tool has joined the service's queue.
fn Ledger.may_have_plan(self, session: Str, survey: Survey) -> Bool {
  if @parkings.get(session) is some(parking) and parking.return_state.is_stalled() { return false }
  survey.is_queued(session) or (survey.is_parked(session) and @is_waiting(session, survey))
}

// Its resume call has ended, and no license is still to come from the service's queue.
fn Parking.is_try_over(self, id: Str, survey: Survey, awaited: Set<Text>) -> Bool {
  @return_state.latest_try is :unjudged and not awaited.has(id) and not survey.is_queued(id)
}

fn Ledger.due_resumes(self, round: Round) -> List<Resume> {
  // A session is resumed only if it's wanted back and has room, and from its own checkpoint.
  claim every resume in result {
    @parkings.get(resume.session) is some(parking)
      and parking.is_returning(resume.session, round.survey)
      and parking.has_room(resume.session, round.survey)
      and parking.checkpoint == resume.checkpoint
  }

  claim every id, _ in @parkings {
    if is_next(id, @parkings, round) or @is_provided_for(id, round) {
      any resume in result { resume.session == id }
    }
  }

  // A reservation that's being canceled could be gone by the time that the tool asks for it.
  standing = round.survey.pool.reserved.filter((waiter, _) => not @is_to_cancel(waiter, round))
  line = less_reserved(@line(round.survey), standing)
  spec returning = @returning(round.survey)
  prove every at, waiter in returning {
    line[round.survey.pool.queue.size + at].session == waiter.session
  }

  var due = List<Resume>()
  for place in round.survey.pool.queue.size..line.size {
    invariant every done in round.survey.pool.queue.size..place {
      if is_next(line[done].session, @parkings, round)
          or @is_provided_for(line[done].session, round) {
        any resume in due { resume.session == line[done].session }
      }
    }

    invariant every resume in due {
      @parkings.get(resume.session) is some(parking)
        and parking.has_room(resume.session, round.survey)
    }

    session = line[place].session
    prove @parkings.get(session) is some(parking) and every kind: Text {
      count(line[place].needs, kind) <= parking.lacks(session, kind, round.survey)
    }

    prove if is_next(session, @parkings, round) {
      every kind: Text {
        count(line[place].needs, kind) <= count(round.survey.pool.free, kind)
      }
    }

    prove if is_next(session, @parkings, round) {
      every kind: Text {
        count(line[place].needs, kind) == 0
          or every ahead in 0..place { count(line[ahead].needs, kind) == 0 }
      }
    }

    prove if @is_provided_for(session, round) {
      every kind: Text { count(line[place].needs, kind) == 0 }
    }

    prove @parkings.get(session) is some(parking) and every kind: Text {
      parking.lacks(session, kind, round.survey)
        <= count(line[place].needs, kind) + set_aside(session, kind, round.survey)
    }

    if round.busy.has(session) { continue }
    if is_nothing(@shortfall(line, place, round.survey.pool.free)) {
      due.push(Resume { session, checkpoint: @parkings[session].checkpoint })
    }
  }

  due
}

// Records a try for each session that's due.
fn Ledger.start_resumes(edit self, round: Round) -> List<Resume> {
  claim are_alike(old @parkings, @parkings)
  claim every id, was in old @parkings { @parkings.get(id)?.turn() == was.turn() }
  claim every id, was in old @parkings { @parkings.get(id)?.is_given_up() == was.is_given_up() }
  claim every id: Text {
    needs_asking_again(id, @parkings) == needs_asking_again(id, old @parkings)
  }

  claim every id, _ in @parkings {
    if is_next(id, @parkings, round) or @is_provided_for(id, round) {
      any resume in result { resume.session == id }
    }
  }

  claim every resume in result { is_proper_try(resume, @parkings, round.survey) }

  due = @due_resumes(round)
  for at, resume in due {
    invariant every done in due[..at] {
      @parkings.get(done.session)?.return_state.latest_try == :unjudged
    }

    invariant are_alike(old @parkings, @parkings)
    invariant every id, was in old @parkings {
      @parkings.get(id) is some(parking)
        and identical(parking, Parking { ..was, return_state: parking.return_state })
        and parking.return_state.request == was.return_state.request
        and parking.return_state.is_undone == was.return_state.is_undone
        and parking.return_state.setback == was.return_state.setback
    }

    @parkings[resume.session].return_state.begin_try()
  }

  prove every id, _ in @parkings {
    if is_next(id, @parkings, round) { is_next(id, old @parkings, round) }
  }

  due
}

// No try has been started, ended, forgotten or asked for again.
spec fn Parking.has_same_tries_as(self, was: Parking) -> Bool {
  @return_state.setback == was.return_state.setback
    and (@return_state.latest_try is :unjudged) == (was.return_state.latest_try is :unjudged)
    and @is_given_up() == was.is_given_up()
}

spec fn have_same_tries(before: Parkings, after: Parkings) -> Bool {
  every id, parking in after {
    before.get(id) is some(was) and parking.has_same_tries_as(was)
  }
}

// Its resume call has ended and it's still parked, whatever the tool answered.
spec fn Parking.has_failed_to_resume(self, id: Str, round: Round) -> Bool {
  @return_state.latest_try is :unjudged
    and (@stage is :lingering | :freed)
    and not round.awaited.has(id)
    and every waiter in round.survey.pool.queue { waiter.session != id }
}

spec fn Ledger.reports_trouble(self, id: Str, owner: Str) -> Bool {
  @outbox.get(id) is some(notice) and notice.event is :not_resumed and notice.to == owner
}

// A session whose resume has failed goes to the back, so that it can't keep a free license from the
// rest. Its owner is told the first time, and the first time after each new request.
fn Ledger.follow_resumes(edit self, round: Round) {
  claim are_alike(old @parkings, @parkings)
  claim every id, was in old @parkings { @parkings.get(id)?.is_given_up() == was.is_given_up() }
  claim every id, was in old @parkings {
    @parkings.get(id) is some(parking)
      and if was.has_failed_to_resume(id, round) {
        not parking.is_asked_again() and is_sent_back(id, old @parkings, @parkings)
      } else {
        identical(parking, was)
      }
  }

  claim every id, was in old @parkings {
    if was.has_failed_to_resume(id, round) and (was.turn() == 0 or was.is_asked_again()) {
      @reports_trouble(id, was.owner)
    }
  }

  earlier = copy @parkings
  for id, parking in earlier {
    invariant every done, was in earlier {
      @parkings.get(done) is some(now)
        and now.turn() >= was.turn()
        and if not _rest.has(done) and was.has_failed_to_resume(done, round) {
          not now.is_asked_again() and is_sent_back(done, earlier, @parkings)
        } else {
          identical(now, was)
        }
    }

    invariant every done, was in earlier {
      if not _rest.has(done)
          and was.has_failed_to_resume(done, round)
          and (was.turn() == 0 or was.is_asked_again()) {
        @reports_trouble(done, was.owner)
      }
    }

    invariant are_alike(old @parkings, @parkings)

    is_over = parking.is_try_over(id, round.survey, round.awaited)
    if not is_over or (parking.stage is not :lingering | :freed) { continue }

    last_turn = @parkings.filter_map((_, other) => other.return_state.setback?.turn).max()
    @parkings[id].return_state.fail_try(if last_turn is some(last) { last + 1 } else { 1 })
    @reserved_by.swap_remove(id)
    if not parking.return_state.is_stalled_by_failure() {
      @tell(notices.try_failed(parking.owner, id, parking.checkpoint))
    }
  }
}

// The tool can't restore the session. It stays parked, and its owner may ask again.
pub fn Ledger.give_up_resuming(edit self, session: Str) {
  claim if @parkings.has(session) { needs_asking_again(session, @parkings) }
  claim @keeps_objections_of(old self)
  claim every id, was in old @parkings {
    @parkings.get(id) is some(kept)
      and kept.stage == was.stage
      and kept.checkpoint == was.checkpoint
      and (id == session or kept.continues(was))
  }

  edit parking = @parkings.get(session) else return
  parking.return_state.reject_try()
  notice = notices.cannot_restore(parking.owner, session, parking.checkpoint)
  @tell(notice)
  @reserved_by.swap_remove(session)
}

// The tools' list has caught up with a 422 once a poll that began after it shows the session
// parked.
fn Ledger.confirm_rejections(edit self, round: Round) {
  claim are_alike(old @parkings, @parkings)
  claim have_same_tries(old @parkings, @parkings)

  for id, edit parking in @parkings {
    if round.survey.is_parked(id) and not round.awaited.has(id) {
      parking.return_state.confirm_rejection()
    }
  }
}
