// The polling loop. Slow work runs in tasks beside it, so that a long save holds up nothing else.
part parking_job

import backoff
import cli
import error
import queue
import system { unquoted_line }
import tasks
import ./choice { Holder }
import ./late_calls { Call, CallTracker, Calls }
import ./ledger { Job, Ledger, Member, Outdated, Plan, Release, Reserve, Resume, Round }
import ./notices { Notice, Obstacle }
import ./services { Services }
import ./store { Store }
import ./survey { Survey }

pub type Period = Duration where 100ms <= it <= 8760h, "has to be from 100ms to 8760h"

pub data WatchOptions is cli.Cli {
  idle: Period = 30m,          // how long a session has to be unused before it may be parked
  warning: Period = 5m,        // how long its owner has to object
  poll: Period = 15s,          // the time between polls
  save_timeout: Period = 10m,  // how long a tool may take to save or to resume
  patience: Period = 10m,      // how long it may take to confirm that a session has let go
  reserve: Bool,               // have the license service set aside what's freed for each waiter
}

pub data Watcher { services: Services, store: Store, options: WatchOptions }

shared port Busy = BusySessions { start, narrow_plan, stop_awaiting, finish, snapshot }

type BusySessions {
  // The sessions that each plan's job still works on, by the plan's number.
  members: Map<Int, List<Text>> = Map(),
  // The sessions that have another job running, and those of them whose resume call hasn't ended.
  sessions: Set<Text> = Set(),
  awaited: Set<Text> = Set(),
}

fn BusySessions.start(edit self, job: Job) {
  if job is :carry_out(plan) {
    @members[plan.number] = job.sessions()
  } else {
    @sessions.extend(job.sessions())
  }

  if job is :resume(resume, _) { @awaited.add(resume.session) }
}

// The plan's other sessions have been let off, and may have jobs of their own.
fn BusySessions.narrow_plan(edit self, number: Int, sessions: [Text]) {
  @members[number] = sessions
}

fn BusySessions.with_job(self) -> Set<Text> {
  @sessions.union(Set.of(@members.values().flat_map(sessions => sessions)))
}

fn BusySessions.stop_awaiting(edit self, session: Str) { @awaited.swap_remove(session) }

fn BusySessions.finish(edit self, job: Job) {
  if job is :carry_out(plan) {
    @members.swap_remove(plan.number)
    return
  }

  for session in job.sessions() {
    @sessions.swap_remove(session)
    @stop_awaiting(session)
  }
}

fn BusySessions.snapshot(self) -> BusySessions { self }

// Runs until the task is canceled.
pub fn Watcher.run(self) {
  _lock = @store.become_watcher()
  calls = CallTracker(@store.load().pending_calls, Clock.monotonic())
  Log.line("watching")
  with Busy = BusySessions {}, Calls = calls {
    queue.Queue<Job>.new(64).feed_workers(
      max_tasks: tasks.unlimited,
      start => @keep_polling(start),
      job => {
        @work_on(job)
        Busy.finish(job)
      },
    ) catch queue.Unfinished(_) {}  // The next run picks up from the ledger.
  }
}

// A poll that fails changes nothing, and the next one tries again.
fn Watcher.keep_polling(self, start: fn(take Job) -> Bool) {
  var previous: MonotonicTime? = none, named = Set<Text>()
  loop {
    began = Clock.monotonic()
    jobs = @poll(edit named, elapsed: began - (previous else began)) catch e {
      log_failure("can't poll: {e}")
      none
    }

    previous = if jobs is none { none } else { began }

    // Starting a job may wait, and the rest have to count as under way meanwhile.
    for job in jobs else [] {
      Busy.start(job)
      if job is :unreserve(waiter) { Calls.begin_cancel(waiter) }
    }

    for job in jobs else [] {
      if not start(job) { return }
    }

    if tasks.sleep(@options.poll) is not :woke { return }
  }
}

// Returns the jobs to start. `named` has the unreadable entries that the log has named already.
fn Watcher.poll(self, edit named: Set<Text>, elapsed: Duration) -> List<Job> {
  // The ledger goes by what the services have just said, and by the options.
  claim before Ledger.review(_, round) {
    round.min_idle == @options.idle
      and round.patience == @options.patience
      and round.save_timeout == @options.save_timeout
      and round.is_reserving == @options.reserve
      and any Services.survey(_) returned polled { identical(polled, round.survey) }
  }

  claim before Services.survey(_) { Busy.snapshot called and Calls.being_canceled called }

  // These come first, so that a job which ends during the poll isn't judged by an older survey.
  busy = Busy.snapshot()
  canceling = Calls.being_canceled()
  survey = @services.survey()
  for id, reason in survey.unreadable {
    if not named.has(id) {
      Log.line("the tools' entry for {id} can't be read: {unquoted_line(reason)}")
    }
  }

  named = Set.of(survey.unreadable.keys())
  @store.change((edit ledger) => ledger.review(Round {
    survey,
    now: Clock.now(),
    elapsed,
    min_idle: @options.idle,
    patience: @options.patience,
    save_timeout: @options.save_timeout,
    busy: busy.with_job(),
    awaited: busy.awaited,
    is_reserving: @options.reserve,
    late_calls: late_calls.at_poll(canceling),
  }))
}

// It doesn't fail, so trouble with a notice can't cut short the resume call beside it.
fn Watcher.work_on(self, job: Job) {
  match job {
    :carry_out(plan) => @carry_out(plan)
    :resume(resume, none) => @resume(resume)
    :resume(resume, some(notice)) =>
      _ = tasks.all(() => @resume(resume), () => @work_on(:deliver(notice)))
    :deliver(notice) => @deliver(notice)
    :unreserve(waiter) => @unreserve(waiter)
  } catch e {
    log_failure("can't update the ledger: {e}")
  }
}

// The request stays in the ledger until a poll that begins after this shows the session running.
fn Watcher.resume(self, resume: Resume) {
  is_restorable = @services.resume(resume, @options.save_timeout) catch e {
    log_failure("{resume.session} didn't resume, and will be asked again: {e}")
    true
  }

  if not is_restorable {
    @store.change((edit ledger) => ledger.give_up_resuming(resume.session))
  }

  // The job may go on, to deliver a notice.
  Busy.stop_awaiting(resume.session)
}

// If this fails, the next poll that lists the reservation orders it again.
fn Watcher.unreserve(self, waiter: Str) {
  // A plan may have begun to reserve since the poll. One that begins after this waits for the job.
  is_due = (not @store.load().reserved_by.has(waiter)) catch e {
    log_failure("can't update the ledger: {e}")
    false
  }

  var failure: error.Error? = none
  if is_due {
    @services.unreserve(waiter) catch e {
      log_failure("can't cancel the reservation for {waiter}: {e}")
      failure = e
    }
  }

  @end_call(:cancel, waiter, failure)
}

fn Watcher.end_call(self, call: Call, waiter: Str, failure: error.Error?) {
  late_calls.end(@store, call, waiter, failure) catch e {
    log_failure("can't update the ledger: {e}")
  }
}

// A notice that isn't delivered stays in the outbox for the next poll.
fn Watcher.deliver(self, notice: Notice) {
  @services.notify(notice) catch e {
    return log_failure("can't tell {notice.to} that {notice.session} is {notice.event}: {e}")
  }

  Log.line("told {notice.to}: {unquoted_line(notice.text)}")
  @store.change((edit ledger) => ledger.mark_delivered(notice))
}

// Shutting down makes every call fail, which isn't worth reporting.
fn log_failure(line: LogLine) {
  if not tasks.is_canceled() { Log.line(line) }
}
