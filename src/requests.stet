// What owners can ask for.
part of ledger

pub table Refusal | message: Str {
  unknown         | "no such session was there at the last poll"
  too_late        | "it has been asked to let go already, so use `reclaimer resume`"
  not_parked      | "no such session is parked"
  not_warned      | "no such session is about to be parked"
}

// An owner's objection. It calls off the session's plan, and keeps it out of others for a time.
pub fn Ledger.keep(edit self, session: Str, until: Moment) {
  claim if succeeds { @kept_until.get(session) == until }
  claim every id, was in old @kept_until { id == session or @kept_until.get(id) == was }
  claim are_alike(old @parkings, @parkings)

  // If it may yet let go for an earlier plan, it will be brought back.
  claim if succeeds and @parkings.get(session) is some(parking) { parking.return_state.is_undone }

  // A warned owner can always object, until the plan is committed.
  spec is_warned = any plan in old @plans { plan.has(session) }
  spec is_committed = any plan in old @plans { plan.has(session) and plan.committed_at is not none }
  spec has_let_go = (old @parkings).get(session)?.stage is some(:lingering | :freed | :restoring)
  claim if is_warned and not is_committed and not has_let_go { succeeds }

  plan = copy @plans.first_where(plan => plan.has(session))
  is_parked = @parkings.get(session) is some(parking) and parking.has_let_go()
  if is_parked or plan?.committed_at is not none { fail Refusal.too_late }
  if plan is none and not @seen.has(session) { fail Refusal.unknown }

  @kept_until[session] = until
  if edit @parkings.get(session) is some(asked) { asked.return_state.undo() }
  if plan is some(objected) { @call_off(objected.number, :objection) }
}

// This session's agreement is on record in the plan with this number.
pub spec fn Ledger.has_agreement(self, session: Str, number: Int) -> Bool {
  any plan in @plans { plan.number == number and plan.agreed.has(session) }
}

pub spec fn Ledger.adds_no_agreement_to(self, earlier: Ledger) -> Bool {
  every plan in @plans {
    every id in plan.agreed { earlier.has_agreement(id, plan.number) }
  }
}

// An owner's go-ahead. It's kept in the session's plan, so that it can't count for a later one.
pub fn Ledger.agree(edit self, session: Str) {
  // It's accepted just while the session is in a plan that hasn't been committed.
  spec is_warned = any plan in old @plans { plan.has(session) and plan.committed_at is none }
  claim succeeds == (is_warned and not (old self).is_parking(session))
  claim if fails { identical(self, old self) }
  claim if succeeds {
    any plan in @plans { plan.has(session) and plan.agreed.has(session) }
  }

  // It speaks for no other session, and for no other plan.
  claim every plan in @plans {
    every id in plan.agreed {
      (old self).has_agreement(id, plan.number) or (id == session and plan.has(session))
    }
  }

  // No objection is canceled or shortened.
  claim identical(self, Ledger { ..old self, plans: @plans })

  at = @plans.find_where(plan => @is_about_to_park(plan, session)) else fail Refusal.not_warned
  @plans[at].agreed.add(session)
}

// An owner's request to have a session back.
pub fn Ledger.request_resume(edit self, session: Str, now: Moment) {
  claim if (old @parkings).get(session) is some(was) and was.stage is not :asked { succeeds }
  claim if succeeds {
    @parkings.get(session)?.return_state.request is some(:asked(_))
  }

  claim if succeeds { not needs_asking_again(session, @parkings) }
  claim every id, was in old @parkings { @parkings.get(id)?.turn() == was.turn() }
  claim are_alike(old @parkings, @parkings)

  if not @is_parking(session) { fail Refusal.not_parked }
  @parkings[session].return_state.ask(now)
}
