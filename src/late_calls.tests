import json

test "a call that a saved ledger names is pending for the next watcher's first 30 seconds" {
  ledger = json.decode_saved<Ledger>(`{"pending_cancels": ["w"]}`)
  start = Clock.monotonic()
  calls = CallTracker(ledger.pending_calls, start)
  expect calls.pending(start + 30s - 1us).keys() == ["w"]
  expect calls.pending(start + 30s).is_empty()
}
