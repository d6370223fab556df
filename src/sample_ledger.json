{
  "polled_at": "2027-01-07T23:59:30.824274Z",
  "last_plan_number": 2,
  "plans": [
    {
      "number": 2,
      "waiter": {
        "session": "x",
        "user": "xi",
        "needs": {
          "wave": 1
        }
      },
      "members": [
        {
          "session": "b",
          "owner": "bob",
          "activity": 0,
          "idle_seconds": 3601
        }
      ],
      "surplus": []
    }
  ],
  "parkings": {
    "a": {
      "owner": "ann",
      "licenses": {
        "sim": 1
      },
      "checkpoint": "a-0.chk",
      "activity": 0,
      "stage": "freed",
      "since": "2027-01-07T23:59:29.786608Z",
      "is_undone": false,
      "requested_at": "2027-01-07T23:59:30.565415Z",
      "is_resuming": false,
      "turn": 0
    }
  },
  "seen": [
    "a",
    "b",
    "c"
  ],
  "kept_until": {
    "c": "2027-01-08T01:59:30.567756Z"
  },
  "outbox": {
    "a": {
      "to": "ann",
      "session": "a",
      "event": "parked",
      "text": "Your session a was saved as a-0.chk and parked. To get it back, run: reclaimer resume a"
    }
  },
  "history": {
    "days": {
      "2027-01-07": {
        "sessions_parked": 1,
        "by_kind": {
          "sim": {
            "freed": 0.00028823527777777774,
            "reused": 0.00028823527777777774
          }
        }
      }
    }
  }
}
