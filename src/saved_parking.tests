import json
import ./helpers { start }

const epoch = `"1970-01-01T00:00:00Z"`

fn read_saved(stage: Str, flags: Str) -> Parking {
  fields = `"owner": "ann", "licenses": {}, "checkpoint": "a.chk", "activity": 0`
  parking = "\{{fields}, \"stage\": \"{stage}\", \"since\": {epoch}, {flags}\}"
  json.decode_saved<Ledger>("\{\"parkings\": \{\"a\": {parking}\}\}").parkings["a"]
}

fn state_of(flags: Str) -> ReturnState { read_saved("freed", flags).return_state }

test "each flag in a saved ledger has the meaning that it was written with" {
  expect state_of(`"turn": 0`) == ReturnState()
  expect state_of(`"is_undone": true`) == ReturnState(is_undone: true)

  expect state_of("\"requested_at\": {epoch}").request == :asked(start)
  expect state_of(`"is_given_up": true`).request is :given_up(:cannot_restore)
  expect state_of(`"is_given_up": true, "has_fallen_back": true`).request is :given_up(:fell_back)

  expect state_of(`"is_resuming": true`).latest_try is :unjudged
  expect state_of(`"rejection": "unconfirmed"`).latest_try is :rejected
  expect state_of(`"rejection": "confirmed"`).latest_try is :rejection_confirmed

  expect state_of(`"turn": 3`).setback == Setback { turn: 3 }
  expect state_of(`"turn": 3, "is_asked_again": true`).setback?.is_asked_again == true

  expect read_saved("missing", `"is_unreadable": false`).stage is :missing(:unlisted)
  expect read_saved("missing", `"is_unreadable": true`).stage is :missing(:unreadable)
}

test "a parking reads back as it was saved" (parking: Parking) {
  expect Parking.from_stand_in(parking.stand_in()) == parking
}
