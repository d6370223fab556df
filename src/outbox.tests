test "delivering a notice doesn't drop a newer one" {
  var ledger = Ledger {}
  ledger.tell(notices.resumed("ann", "a"))
  ledger.mark_delivered(notices.parked("ann", "a", "a.chk"))
  expect ledger.outbox["a"].event is :resumed
}
