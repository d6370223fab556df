// Which licenses earn hours at a poll. hours.stet adds those up and reports them.
part of ledger

// How many of a parked session's licenses of a kind earn hours, for the time up to this poll.
spec fn earning(id: Str, parking: Parking, kind: Str, survey: Survey) -> Int {
  if parking.stage is :freed and is_confirmed_free(id, survey) {
    count(parking.licenses, kind)
  } else {
    0
  }
}

// A license counts only if the service showed it given up at both ends of the time.
fn Ledger.count_hours(edit self, round: Round) {
  claim History.add.calls.size == 1
  claim before History.add(_, _, elapsed, counted, _, _) {
    elapsed == round.elapsed and every kind: Text {
      counted.sum(licenses => Int(count(licenses, kind))) == (old @parkings).entry_list()
        .sum(entry => earning(entry.key, entry.value, kind, round.survey))
    }
  }

  // Nobody is using a license that's set aside.
  claim before History.add(_, _, _, _, unused, _) {
    identical(unused, round.survey.pool.reserved.values() + [round.survey.pool.free])
  }

  given_up = @parkings.filter_map((id, parking) => {
    is_freed = parking.stage is :freed and next_stage(id, parking, round) == :freed
    if is_freed { copy parking.licenses } else { none }
  })

  in_use = round.survey.pool.held.filter((id, _) => not round.survey.is_parked(id)).values()
  not_in_use = round.survey.pool.reserved.values() + [round.survey.pool.free]
  @history.add(round.now, round.elapsed, given_up, not_in_use, in_use)
}
