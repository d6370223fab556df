// Bringing parked sessions back. One that's wanted back waits its turn for licenses like anyone
// else.
part of ledger

pub data Resume is Json { session: Text, checkpoint: Text }

// The parked sessions that are wanted back, as waiters. Those whose owners have asked come first,
// in the order of asking. One whose tool has joined the service's queue is on its way already.
fn Ledger.returning(self, survey: Survey) -> List<Waiter> {
  wanted = @parkings
    .filter(
      (id, parking) => parking.has_let_go()
        and parking.is_wanted_back()
        and not survey.is_queued(id)
    )
    .into_list()
    .sorted_by(
      ((_, parking)) => (parking.requested_at is none, parking.requested_at else parking.since)
    )

  wanted.map(((id, parking)) => Waiter {
    session: id,
    user: parking.owner,
    needs: beyond(parking.licenses, survey.held_by(id)),
  })
}

pub fn Parking.is_wanted_back(self) -> Bool { @is_undone or @requested_at is not none }

// Everyone who wants licenses. The service serves its own queue first, so that comes first here.
fn Ledger.queue(self, survey: Survey) -> List<Waiter> { survey.pool.queue + @returning(survey) }

// Nobody is parked to make room for a session that no one has asked for.
fn Ledger.is_waiting(self, session: Str, survey: Survey) -> Bool {
  survey.is_queued(session) or @parkings.get(session)?.requested_at is not none
}

fn Ledger.due_resumes(self, round: Round) -> List<Resume> {
  queue = @queue(round.survey)
  var due = List<Resume>()
  for place in round.survey.pool.queue.size..queue.size {
    session = queue[place].session
    if round.busy.has(session) { continue }
    if is_nothing(@shortfall(queue, place, round.survey.pool.free)) {
      due.push(Resume { session, checkpoint: @parkings[session].checkpoint })
    }
  }

  due
}

// The tool can't restore the session. It stays parked, and its owner may ask again.
pub fn Ledger.give_up_resuming(edit self, session: Str) {
  edit parking = @parkings.get(session) else return
  parking.requested_at = none
  parking.is_undone = false
  notice = notices.not_resumed(parking.owner, session, parking.checkpoint)
  @tell(notice)
}
