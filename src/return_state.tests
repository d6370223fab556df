type Change = ask | undo | begin_try | fail_try(Turn) | reject_try | confirm_rejection | fall_back

test "only the combinations that ReturnState describes can occur" (changes: List<Change>) {
  var state = ReturnState()
  for change in changes {
    match change {
      :ask => state.ask(Moment.epoch())
      :undo => state.undo()
      :begin_try => if state.is_wanted() { state.begin_try() }
      :fail_try(turn) => if state.latest_try is :unjudged { state.fail_try(turn) }
      :reject_try => state.reject_try()
      :confirm_rejection => state.confirm_rejection()
      :fall_back => state.fall_back()
    }

    expect if state.setback is not none or state.latest_try is :unjudged { state.is_wanted() }
    expect if state.setback?.is_asked_again == true { state.request is :asked(_) }
  }
}
