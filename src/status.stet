// What the status command prints.
import time
import unicode
import ./ledger { Ledger, Parking, Plan, Reservation }
import ./licenses { describe }
import ./return_state { ReturnState }

const unreadable_state = "the tools' entry can't be read"

pub fn summary(ledger: Ledger, has_watcher: Bool, now: Moment) -> Text {
  watcher = if has_watcher { "is running" } else { "ISN'T RUNNING" }
  polled = ledger.polled_at.map(at => time.format(at)) else "never"
  heading = "The watcher {watcher}. Last good poll: {polled}\n\n"

  var rows = List<List<Text>>()
  for plan in ledger.plans {
    for member in plan.members {
      if ledger.is_about_to_park(plan, member.session) {
        rows.push([member.session, warned_state(plan, member.session)])
      }
    }
  }

  for id, parking in ledger.parkings {
    if ledger.is_parking(id) { rows.push([id, parked_state(parking)]) }
  }

  for id in ledger.unreadable {
    if not ledger.is_parking(id) { rows.push([id, unreadable_state]) }
  }

  for id, until in ledger.kept_until {
    if now < until { rows.push([id, "left alone until {time.format(until)}"]) }
  }

  for id, reservation in ledger.reservations { rows.push([id, reserved_state(reservation)]) }

  for id, until in ledger.held_back_until {
    if now < until {
      rows.push([id, "no plan until {time.format(until)}, as its licenses couldn't be reserved"])
    }
  }

  if rows.is_empty() { return "{heading}No session is warned, parked or kept.\n" }
  heading + unicode.format_table(rows.sorted(), [])
}

fn warned_state(plan: Plan, session: Str) -> Text {
  answer = if plan.agreed.has(session) { "; its owner has agreed" } else { "" }
  "about to be parked, as {plan.waiter.user} needs {describe(plan.waiter.needs)}{answer}"
}

fn reserved_state(reservation: Reservation) -> Text {
  whole = reservation.needs.map(needs => " of {describe(needs)}") else ""
  "reserved {describe(reservation.so_far)}{whole}"
}

fn parked_state(parking: Parking) -> Text {
  licenses = describe(parking.licenses)
  state: Text = match parking.stage {
    :asked => "asked to let go of {licenses}"
    :lingering => "parked, but the service hasn't freed {licenses}"
    :freed => "parked, which freed {licenses}"
    :restoring => "being restored"
    :missing(:unreadable) | :missing_when_asked(:unreadable) => unreadable_state
    :missing(:unlisted) | :missing_when_asked(:unlisted) => "no longer listed by the tools"
  }

  "{state}; saved as {parking.checkpoint}{outlook(parking.return_state)}"
}

fn outlook(state: ReturnState) -> Text {
  if not state.is_wanted() { return "" }
  trouble = if state.setback is none { "" } else { ", after a failed try" }
  help = if state.is_stalled() { "; nobody will be parked for it" } else { "" }
  "; waiting to resume{trouble}{help}"
}
