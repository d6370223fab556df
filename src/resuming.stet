// Bringing parked sessions back. One that's wanted back waits its turn for licenses like anyone
// else.
part of ledger

pub data Resume is Json { session: Text, checkpoint: Text }

// The parked sessions that are wanted back, as waiters. Those whose owners have asked come first,
// in the order of asking, except that one whose resume fails goes to the back. One whose tool has
// joined the service's queue is on its way already.
fn Ledger.returning(self, survey: Survey) -> List<Waiter> {
  wanted = @parkings
    .filter(
      (id, parking) => parking.has_let_go()
        and parking.is_wanted_back()
        and not survey.is_queued(id)
    )
    .into_list()
    .sorted_by(((_, parking)) => parking.place_in_line())

  wanted.map(((id, parking)) => Waiter {
    session: id,
    user: parking.owner,
    needs: beyond(parking.licenses, survey.held_by(id)),
  })
}

pub fn Parking.is_wanted_back(self) -> Bool { @is_undone or @requested_at is not none }

fn Parking.place_in_line(self) -> (Int, Bool, Moment) {
  (@turn, @requested_at is none, @requested_at else @since)
}

// Everyone who wants licenses. The service serves its own queue first, so that comes first here.
fn Ledger.queue(self, survey: Survey) -> List<Waiter> { survey.pool.queue + @returning(survey) }

// Nobody is parked to make room for a session that no one has asked for.
fn Ledger.is_waiting(self, session: Str, survey: Survey) -> Bool {
  survey.is_queued(session) or @parkings.get(session)?.requested_at is not none
}

fn Ledger.due_resumes(self, round: Round) -> List<Resume> {
  queue = @queue(round.survey)
  var due = List<Resume>()
  for place in round.survey.pool.queue.size..queue.size {
    session = queue[place].session
    if round.busy.has(session) { continue }
    if is_nothing(@shortfall(queue, place, round.survey.pool.free)) {
      due.push(Resume { session, checkpoint: @parkings[session].checkpoint })
    }
  }

  due
}

// A resume has failed if its job is over and the session is still parked, whatever the tool
// answered. The session then goes to the back, so that it can't keep a free license from the rest.
fn Ledger.follow_resumes(edit self, round: Round) {
  claim are_alike(old @parkings, @parkings)

  for id, parking in copy @parkings {
    invariant are_alike(old @parkings, @parkings)

    is_over = parking.is_resuming and not round.busy.has(id) and not round.survey.is_queued(id)
    if not is_over or not parking.has_let_go() { continue }

    last_turn = @parkings.map((_, other) => other.turn).max() else 0
    @parkings[id] = Parking { ..parking, is_resuming: false, turn: last_turn + 1 }
    if parking.turn == 0 {
      @tell(notices.resume_failed(parking.owner, id, parking.checkpoint))
    }
  }
}

// The tool can't restore the session. It stays parked, and its owner may ask again.
pub fn Ledger.give_up_resuming(edit self, session: Str) {
  claim every id, was in old @parkings {
    @parkings.get(id) is some(kept)
      and kept.stage == was.stage
      and kept.checkpoint == was.checkpoint
      and (id == session or kept.continues(was))
  }

  edit parking = @parkings.get(session) else return
  parking.requested_at = none
  parking.is_undone = false
  parking.is_resuming = false
  parking.turn = 0
  notice = notices.not_resumed(parking.owner, session, parking.checkpoint)
  @tell(notice)
}
