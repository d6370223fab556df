import ./helpers {
  blocked, checkpoints, first_plan, handed_over, of, park, round_of, start, survey_of, with_plan,
}
import ./ledger { Ledger }

fn client() -> web.Client { web.Client { site: web.site("https://site.example") } }

fn services() -> Services {
  Services { licenses: client(), tools: client(), messenger: client() }
}

// Each service skips the other's fields, so one reply serves for both.
fn surveyed(pool_fields: Str) -> Survey {
  session = `{"owner": "ann", "state": "running", "idle_seconds": 60, "activity": 7}`
  reply = web.reply(200, "\{\"sessions\": \{\"a\": {session}\}, {pool_fields}\}")
  var http = web.FakeHttp { replies: [reply, reply] }
  with Http = edit http { services().survey() }
}

fn saved(status: u16, body: Str) -> Text {
  var http = web.FakeHttp { replies: [web.reply(status, body)] }
  with Http = edit http { services().save("a", 1m) }
}

test "a survey joins the two answers" {
  found = surveyed(`"free": {"wave": 1}, "held": {"a": {"sim": 2}}, "queue": []`)
  expect found.pool.free == of("wave") and found.held_by("a") == of("sim sim")
  expect found.sessions["a"]
    == Session { owner: "ann", state: :running, idle_seconds: 60, activity: 7 }
}

test "reservations are read, even one that has nothing yet" {
  found = surveyed(`"free": {}, "held": {}, "queue": [], "reserved": {"w": {"sim": 1}, "x": {}}`)
  expect found.pool.reserved["w"] == of("sim") and found.pool.reserved.has("x")
}

test "an answer that's incomplete or makes no sense is refused" {
  waiter = `{"session": "w", "user": "bo", "needs": {"sim": 1}}`
  expect surveyed(
    each(
      `"free": {}, "queue": []`,
      `"free": {}, "held": null, "queue": []`,
      `"free": {"sim": -1}, "held": {}, "queue": []`,
      `"free": {}, "held": {"a": {"sim": 1}, "a": {}}, "queue": []`,
      "\"free\": \{\}, \"held\": \{\}, \"queue\": [{waiter}, {waiter}]",
    )
  ) fails _
}

test "a save counts only if the tool has finished and names a checkpoint" {
  expect saved(200, `{"checkpoint": "a.chk"}`) == "a.chk"
  expect saved(each(202, 409, 500), `{"checkpoint": "a.chk"}`) fails _
  expect saved(200, each("", "ok", `{}`, `{"checkpoint": " "}`, `{"checkpoint": "a.c`)) fails _
}

// ## Entries that can't be read

// The services answer with this pool, and with this as the value of "sessions".
fn read_back(pool: Pool, sessions: Str) -> Survey {
  reply = web.reply(200, "\{\"sessions\": {sessions}, {json.encode(pool).trim_prefix("\{")}")
  var http = web.FakeHttp { replies: [reply, reply] }
  with Http = edit http { services().survey() }
}

table Field    | value: Str {
  owner        | `"ann"`
  state        | `"running"`
  idle_seconds | "86400"
  activity     | "1"
}

// No field may have any of these values.
table Junk | value: Str {
  null     | "null"
  flag     | "true"
  fraction | "-1.5"
  huge     | "1e999"
  list     | "[[]]"
  repeat   | `{"a": 1, "a": 2}`
}

type Flaw = wrong(Field, Junk) | left_out(Field) | repeated(Field) | replaced(Junk)

fn Flaw.entry(self) -> Text {
  var fields = Field.all.map(field => "\"{field.name}\": {field.value}")
  match self {
    :wrong(field, junk) => fields[Int(field)] = "\"{field.name}\": {junk.value}"
    :left_out(field) => _ = fields.remove(Int(field))
    :repeated(field) => fields.push(fields[Int(field)])
    :replaced(junk) => return junk.value
  }

  "\{{fields.join(", ")}\}"
}

// What's read from services that answer as in this survey, but for a flaw in one entry.
fn with_flaw(survey: Survey, odd: Str, flaw: Flaw) -> Survey {
  entries = survey.sessions.map((id, session) => {
    "\"{id}\": {if id == odd { flaw.entry() } else { json.encode(session) }}"
  })

  read_back(survey.pool, "\{{entries.join(", ")}\}")
}

test "a list that's wrong as a whole is refused" {
  expect read_back(blocked().pool, each("[]", "null", `"none"`, `{"a": {"owner": }}`)) fails _
}

test "whatever is wrong with an entry, its session isn't chosen or cleared" (flaw: Flaw) {
  var ledger = Ledger {}
  survey = with_flaw(survey_of([("a", "sim"), ("b", "sim")], [("w", "sim")]), "a", flaw)
  expect ledger.review(round_of(survey, busy: [])) is [job] and job.sessions() == ["b"]

  ledger = with_plan()
  expect ledger.commit(
    first_plan(),
    checkpoints(),
    with_flaw(blocked(), "a", flaw),
    start,
  ) fails :session_gone
}

test "a plan goes on without an odd member that it no longer needs" (flaw: Flaw) {
  var ledger = with_plan(), survey = with_flaw(blocked(), "a", flaw)
  survey.pool.free = of("sim")
  _ = ledger.review(round_of(survey))
  expect ledger.commit(first_plan(), checkpoints(), survey, start) is [Release { session: "b", .. }]
  expect ledger.outbox["a"].event is :called_off
}

test "an odd session keeps its checkpoint, request and message, and holds up no resume" (
  flaw: Flaw,
) {
  var ledger = handed_over(), survey = survey_of([("a", ""), ("b", "")], [])
  ledger.parkings["b"].licenses = of("sim")
  for id in ["a", "b"] { park(edit survey, id) }
  _ = ledger.review(round_of(survey))
  for at, id in ["a", "b"] { ledger.request_resume(id, start + 1s * at) }

  survey.pool.free = of("sim")
  for time in [1m, 1000h] {
    jobs = ledger.review(round_of(with_flaw(survey, "a", flaw), [], start + time))
    expect jobs is [:resume(Resume { session: "b", .. }, _), :deliver(Notice { session: "a", .. })]
  }

  // Its week of being unlisted starts only now.
  _ = ledger.review(round_of(survey_of([], []), [], start + 2000h))
  expect ledger.review(round_of(survey, [], start + 2001h))[0]
    is :resume(Resume { session: "a", checkpoint: "a.chk" }, _)
}

test "an odd session that was taken to be running keeps its checkpoint too" (flaw: Flaw) {
  var ledger = handed_over(), parked = blocked()
  park(edit parked, "a")
  (odd, unlisted) = (with_flaw(parked, "a", flaw), survey_of([], []))
  for at, survey in [parked, blocked(), unlisted, odd, odd, unlisted, parked] {
    _ = ledger.review(round_of(survey, now: start + 1000h * at))
  }

  expect ledger.parkings["a"].checkpoint == "a.chk"
}
