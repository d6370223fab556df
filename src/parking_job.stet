// Carries out one plan: warn, wait, check, save, reserve, check, release.
part of watcher

// Long enough to commit a plan and send its releases, retries included.
pub const finishing_time = 45s

// One session is the reason that the plan can't go on. A call that we cut short is nobody's fault.
data Blame { session: Text, obstacle: Obstacle }

fn Watcher.carry_out(self, plan: Plan) {
  @park(plan) catch failure {
    match failure {
      Obstacle(obstacle) => @store.change((edit ledger) => {
        if obstacle is :not_reserved {
          ledger.hold_back(plan.waiter.session, Clock.now() + @options.patience)
        }

        ledger.call_off(plan.number, obstacle)
      })
      // Resting it lets the waiter's next plan try other sessions.
      Blame(blame) => @store.change((edit ledger) => {
        ledger.rest(blame.session, Clock.now() + @options.idle)
        ledger.call_off(plan.number, blame.obstacle)
      })
      else => fail failure  // The next poll finds that the plan has no task.
    }
  }
}

// Returns once the plan has left the ledger. Its owners aren't told of a call-off until its job is
// over, so this looks often enough for that to be before the next poll.
fn Watcher.wait_for_end(self, number: Int) {
  while tasks.sleep(@options.poll / 2) is :woke {
    ledger = @store.load() catch _ { continue }  // The polls report that.
    if ledger.plan(number) is none { return }
  }
}

spec fn was_warned(member: Member) -> Bool {
  any Services.notify(_, notice) returned _ {
    notice.to == member.owner and notice.session == member.session and notice.event is :warning
  }
}

fn Watcher.park(self, plan: Plan) {
  // `Ledger.review` claims this of each plan, but a proof can't follow one through the job queue.
  require plan.members.all(member => Duration.from_seconds(member.idle_seconds) >= @options.idle)

  // The wait is for this plan's owners, and begins only once every one has been warned.
  claim before Watcher.sit_out_warning(_, awaited) {
    identical(awaited, plan) and every member in plan.members { was_warned(member) }
  }

  // Only a session that was idle, and was warned, is asked to let go. The tool is given its
  // activity from before the warning, so that it can refuse after any use since.
  claim before Services.release(_, release) {
    any member in plan.members {
      member.session == release.session
        and member.activity == release.activity
        and Duration.from_seconds(member.idle_seconds) >= @options.idle
        and was_warned(member)
    }
  }

  // With `--reserve`, the last check is given what the service agreed to for this plan's waiter.
  // Without it, nothing is reserved.
  claim before Ledger.commit(_, _, _, _, _, _, promised) {
    if @options.reserve {
      promised is some(reserve)
        and reserve.session == plan.waiter.session
        and any Services.reserve(_, sent) returned _ { identical(sent, reserve) }
    }
  }

  claim before Services.reserve(_, _) { @options.reserve }

  tasks.cancel_when(() => @warn_owners(plan), () => @wait_for_end(plan.number))
  @sit_out_warning(plan)
  tasks.cancel_when(() => @save_and_release(plan), () => @wait_for_end(plan.number))
}

fn Watcher.save_and_release(self, plan: Plan) {
  var survey = @fresh_survey()
  needed = @confirm(plan, survey)
  checkpoints = @save_all(needed.map(holder => copy holder.session))
  loop {
    promised = if @options.reserve { @reserve(plan, survey) } else { none }
    survey = @fresh_survey()
    @commit_and_release(plan, checkpoints, survey, promised) catch Outdated(_) {
      _ = @confirm(plan, survey)  // A commit that fails isn't saved, so it has let nobody off.
      continue
    }

    return
  }
}

fn Watcher.confirm(self, plan: Plan, survey: Survey) -> List<Holder> {
  needed = @store.change((edit ledger) => {
    ledger.confirm(plan, survey, Clock.now(), Busy.snapshot().awaited, @options.reserve)
  })

  Busy.narrow_plan(plan.number, needed.map(holder => copy holder.session))
  needed
}

fn Watcher.warn_owners(self, plan: Plan) {
  claim if succeeds {
    every member in plan.members { was_warned(member) }
  }

  _ = tasks.map(plan.members, member => {
    notice = notices.warning(member.owner, member.session, plan.waiter.user, @options.warning)
    @services.notify(notice) catch e {
      if tasks.is_canceled() { fail Obstacle.interrupted }
      log_failure("plan {plan.number}: can't warn {member.owner}: {e}")
      fail Blame { session: member.session, obstacle: :not_warned }
    }

    Log.line(
      "plan {plan.number}: warned {member.owner} about {member.session}, for {plan.waiter.user}"
    )
  })
}

// It goes by the monotonic clock, so that setting the date can't shorten a warning. Since it reads
// the ledger for agreements, it also stands in for `wait_for_end`.
fn Watcher.sit_out_warning(self, plan: Plan) {
  claim if succeeds {
    (any Clock.monotonic() returned first {
      any Clock.monotonic() returned later { later - first >= @options.warning }
    }) or every member in plan.members { has_agreed(member, plan.number) }
  }

  start = Clock.monotonic()
  loop {
    if @have_all_agreed(plan) { return }
    left = @options.warning - (Clock.monotonic() - start)
    if left <= 0s { return }
    if tasks.sleep(min(left, @options.poll / 2)) is not :woke { fail Obstacle.interrupted }
  }
}

// The saved ledger has had this session's agreement in the plan with this number.
spec fn has_agreed(member: Member, number: Int) -> Bool {
  any Store.load(_) returned ledger { ledger.has_agreement(member.session, number) }
}

// Fails if the plan has left the ledger.
fn Watcher.have_all_agreed(self, warned: Plan) -> Bool {
  ledger = @store.load() catch _ { return false }  // The polls report that.
  plan = ledger.plan(warned.number) else fail Obstacle.ended
  warned.members.all(member => plan.agreed.has(member.session))
}

fn Watcher.fresh_survey(self) -> Survey {
  backoff.retry_any_failure(() => @services.survey(), first_delay: 1s) catch e {
    log_failure("can't check a plan: {e}")
    fail Obstacle.not_checked
  }
}

// Returns each session's checkpoint.
fn Watcher.save_all(self, sessions: [Text]) -> Map<Text, Text> {
  claim if succeeds {
    every session in sessions { result.has(session) }
  }

  claim if succeeds {
    every session, checkpoint in result {
      any Services.save(_, saved, _) returned answer { saved == session and answer == checkpoint }
    }
  }

  Map.of_pairs(tasks.map(sessions, session => (copy session, @save(session))))
}

fn Watcher.save(self, session: Str) -> Text {
  @services.save(session, @options.save_timeout) catch e {
    if tasks.is_canceled() { fail Obstacle.interrupted }
    log_failure("{session} didn't save, and is left running: {e}")
    fail Blame { session, obstacle: :not_saved }
  }
}

// Returns what the service has promised.
fn Watcher.reserve(self, plan: Plan, survey: Survey) -> Reserve {
  claim if succeeds { result.session == plan.waiter.session }

  waiter = plan.waiter.session
  reserve = late_calls.begin_reserve(@store, waiter, @options.poll / 2, (edit ledger) => {
    ledger.begin_reserving(plan, survey, @options.patience)
  })

  var failure: error.Error? = none
  @services.reserve(reserve) catch e {
    log_failure("plan {plan.number}: can't reserve for {waiter}: {e}")
    failure = e
  }

  @end_call(:reserve, waiter, failure)
  if failure is none { return reserve }
  fail if tasks.is_canceled() { Obstacle.interrupted } else { Obstacle.not_reserved }
}

fn Watcher.commit_and_release(
  self,
  plan: Plan,
  checkpoints: Map<Text, Text>,
  survey: Survey,
  promised: Reserve?,
) {
  // A signal mustn't leave half of a plan released.
  refusals = tasks.uncanceled(finishing_time, () => {
    releases = @store.change((edit ledger) => {
      ledger.commit(plan, checkpoints, survey, Clock.now(), Busy.snapshot().awaited, promised)
    })

    Busy.narrow_plan(plan.number, releases.map(release => copy release.session))
    tasks.map(releases, release => @release(release))
  })

  for refusal in refusals {
    if refusal is some(blame) { fail blame }
  }
}

// Only a plain refusal gives a Blame. If the outcome is unknown, later polls will show it.
fn Watcher.release(self, release: Release) -> Blame? {
  @services.release(release) catch e {
    Log.line("{release.session} didn't confirm that it let go: {e}")
    return if e.had_no_effect() {
      Blame { session: release.session, obstacle: :not_released }
    } else {
      none
    }
  }

  none
}
