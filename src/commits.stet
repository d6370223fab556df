// A plan's last check, after which its sessions are asked to let go.
part of ledger

// Leave for one session to let go. The tool has to refuse if `activity` has changed.
pub data Release is Json { session: Text, checkpoint: Text, activity: Int }

// The plan is committed, and none of its members is left out of these.
spec fn Ledger.is_whole_plan(self, releases: [Release], number: Int) -> Bool {
  any plan in @plans {
    plan.number == number and plan.committed_at is not none and every member in plan.members {
      any release in releases { release.session == member.session }
    }
  }
}

// The point of no return. It checks the plan once more, and records each session as asked to let
// go. `checkpoints` has each member's save. With `--reserve`, `promised` is what the service has
// agreed to set aside.
pub fn Ledger.commit(
  edit self,
  warned: Plan,
  checkpoints: Map<Text, Text>,
  survey: Survey,
  now: Moment,
  awaited: Set<Text> = Set(),
  promised: Reserve? = none,
) -> List<Release> {
  // Only members are released, and only if each was warned, is unused since and has no objection.
  claim if succeeds {
    any plan in old @plans {
      plan.number == warned.number
        and (every release in result { plan.has(release.session) })
        and (old self).may_go_on(plan, warned, survey, now)
    }
  }

  // A session whose entry can't be read is never among them.
  claim if succeeds {
    every release in result { not survey.unreadable.has(release.session) }
  }

  // Those that are released free all that this plan's waiter needs, and each of them is needed.
  claim if succeeds {
    any plan in old @plans {
      plan.number == warned.number
        and (old self).is_just_enough(
          result.map(release => release.session),
          plan.waiter.session,
          survey,
        )
    }
  }

  // With a reservation, the service has promised all of that to the waiter.
  claim if succeeds and promised is some(reserve) {
    (old self).is_covered(reserve, result.map(release => release.session), survey)
  }

  // Nobody is released for a session whose resume has failed, until it's asked for again.
  claim if succeeds and (old self).plan(warned.number) is some(plan) {
    not has_failed_since_asked(plan.waiter.session, old @parkings, survey, awaited)
  }

  // None of them is counted twice.
  claim if succeeds {
    every j in 0..result.size {
      every i in 0..j { result[i].session != result[j].session }
    }
  }

  // The tool is told which activity was checked, so that it can refuse after any more.
  claim if succeeds {
    every release in result {
      survey.sessions.get(release.session)?.activity == release.activity
    }
  }

  // They're all that's left in the plan.
  claim if succeeds { @is_whole_plan(result, warned.number) }

  // Each has its own save, which is on record.
  claim if succeeds {
    every release in result {
      checkpoints.get(release.session) == release.checkpoint
        and @parkings.get(release.session)?.checkpoint == release.checkpoint
    }
  }

  // What each holds is recorded as the service lists it, and doesn't count as freed yet.
  claim if succeeds {
    every release in result {
      @parkings.get(release.session) is some(parking)
        and parking.stage is :asked
        and every kind: Text {
          count(parking.licenses, kind) == listed(release.session, kind, survey)
        }
    }
  }

  // The record of a session that isn't running is left alone.
  claim if succeeds {
    every id, was in old @parkings {
      survey.sessions.get(id)?.state is some(:running)
        or (@parkings.get(id) is some(same) and identical(same, was))
    }
  }

  claim @keeps_objections_of(old self)

  holders = @confirm(warned, survey, now, awaited, is_reserving: promised is not none)
  if promised is some(reserve) { @check_reservation(reserve, holders, survey) }

  var releases = List<Release>()
  for at, holder in holders {
    invariant releases.map(release => release.session) == holders[..at].map(done => done.session)

    session = survey.sessions[holder.session]
    checkpoint = checkpoints.get(holder.session) else fail Obstacle.not_saved
    releases.push(Release { session: holder.session, checkpoint, activity: session.activity })
    @parkings[holder.session] = Parking {
      owner: session.owner,
      licenses: holder.holds,
      checkpoint,
      activity: session.activity,
      stage: :asked,
      since: now,
      plan: warned.number,
    }
  }

  for edit plan in @plans {
    if plan.number == warned.number { plan.committed_at = now }
  }

  @begin_handover(warned, survey, now)
  releases
}
