// Notices that are waiting to be delivered. Each poll has them tried again.
part of ledger

// A session's latest notice replaces any earlier one.
fn Ledger.tell(edit self, notice: Notice) { @outbox[notice.session] = notice }

pub fn Ledger.mark_delivered(edit self, notice: Notice) {
  if @outbox.get(notice.session) == notice { @outbox.swap_remove(notice.session) }
}

fn Ledger.drop_unlisted_notices(edit self, survey: Survey) {
  @outbox.retain((session, _) => survey.has_entry(session))
}

// A session that's being resumed has its notice delivered by that job.
fn Ledger.due_notices(self, round: Round, resumes: [Resume]) -> List<Notice> {
  @outbox.filter_map((session, notice) => {
    is_resuming = resumes.any(resume => resume.session == session)
    if round.busy.has(session) or is_resuming { none } else { copy notice }
  })
}
