import json
import ./helpers { committed, of, round_of, start, survey_of }

// A ledger that the built program saved.
const sample: [u8] = embed "sample_ledger.json"

fn shown(saved: [u8]) -> Text {
  ledger = json.decode_saved<Ledger>(saved)
  summary(ledger, false, Moment.epoch()) + ledger.history.report(none)
}

expect shown(sample) == """
  The watcher ISN'T RUNNING. Last good poll: 2027-01-07T23:59:30.824274Z

  a  parked, which freed 1 sim; saved as a-0.chk; waiting to resume
  b  about to be parked, as xi needs 1 wave
  c  left alone until 2027-01-08T01:59:30.567756Z
  License  Hours freed  Hours used by others
  sim             0.00                  0.00
  Total           0.00                  0.00

  Sessions parked: 1
  """

test "a failed try in a ledger that has no word of asking again counts as not asked for again" {
  expect shown(sample.replace(`"turn": 0`, `"turn": 3`))
    .contains("waiting to resume, after a failed try; nobody will be parked for it\n")
}

test "each reservation is shown, even one that has nothing yet or whose session isn't waiting" {
  var ledger = Ledger {}, survey = survey_of([], [("w", "sim"), ("x", "sim wave")])
  survey.pool.reserved = Map.of_pairs([("w", of("")), ("x", of("sim")), ("y", of("lint"))])
  _ = ledger.review(round_of(survey))
  survey.pool.queue.truncate(1)
  _ = ledger.review(round_of(survey))
  expect summary(ledger, true, start).lines()[2..] == [
    "w  reserved no licenses of 1 sim",
    "x  reserved 1 sim of 1 sim + 1 wave",
    "y  reserved 1 lint",
  ]
}

test "a session that's back in use isn't about to be parked, though its committed plan goes on" {
  var ledger = committed(), survey = survey_of([("a", ""), ("b", "wave")], [("w", "sim wave")])
  survey.sessions["a"].activity += 1
  _ = ledger.review(round_of(survey))
  expect ledger.plans[0].has("a")
  expect summary(ledger, true, start).lines()[2..] == [
    "a  left alone until 1970-01-01T00:30:00.000Z",
    "b  asked to let go of 1 wave; saved as b.chk",
  ]
}
