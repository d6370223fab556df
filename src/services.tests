import ./helpers { blocked, of }

fn client() -> web.Client { web.Client { site: web.site("https://site.example") } }

fn services() -> Services {
  Services { licenses: client(), tools: client(), messenger: client() }
}

// Each service skips the other's fields, so one reply serves for both.
fn surveyed(pool_fields: Str) -> Survey {
  session = `{"owner": "ann", "state": "running", "idle_seconds": 60, "activity": 7}`
  reply = web.reply(200, "\{\"sessions\": \{\"a\": {session}\}, {pool_fields}\}")
  var http = web.FakeHttp { replies: [reply, reply] }
  with Http = edit http { services().survey() }
}

fn saved(status: u16, body: Str) -> Text {
  var http = web.FakeHttp { replies: [web.reply(status, body)] }
  with Http = edit http { services().save("a", 1m) }
}

test "a survey joins the two answers" {
  found = surveyed(`"free": {"wave": 1}, "held": {"a": {"sim": 2}}, "queue": []`)
  expect found.pool.free == of("wave") and found.held_by("a") == of("sim sim")
  expect found.sessions["a"]
    == Session { owner: "ann", state: :running, idle_seconds: 60, activity: 7 }
}

test "reservations are read, even one that has nothing yet" {
  found = surveyed(`"free": {}, "held": {}, "queue": [], "reserved": {"w": {"sim": 1}, "x": {}}`)
  expect found.pool.reserved["w"] == of("sim") and found.pool.reserved.has("x")
}

test "an answer that's incomplete or makes no sense is refused" {
  waiter = `{"session": "w", "user": "bo", "needs": {"sim": 1}}`
  expect surveyed(
    each(
      `"free": {}, "queue": []`,
      `"free": {}, "held": null, "queue": []`,
      `"free": {"sim": -1}, "held": {}, "queue": []`,
      `"free": {}, "held": {"a": {"sim": 1}, "a": {}}, "queue": []`,
      "\"free\": \{\}, \"held\": \{\}, \"queue\": [{waiter}, {waiter}]",
    )
  ) fails _
}

test "a save counts only if the tool has finished and names a checkpoint" {
  expect saved(200, `{"checkpoint": "a.chk"}`) == "a.chk"
  expect saved(each(202, 409, 500), `{"checkpoint": "a.chk"}`) fails _
  expect saved(200, each("", "ok", `{}`, `{"checkpoint": " "}`, `{"checkpoint": "a.c`)) fails _
}

// ## Entries that can't be read

// The services answer with this pool, and with this as the value of "sessions".
fn read_back(pool: Pool, sessions: Str) -> Survey {
  reply = web.reply(200, "\{\"sessions\": {sessions}, {json.encode(pool).trim_prefix("\{")}")
  var http = web.FakeHttp { replies: [reply, reply] }
  with Http = edit http { services().survey() }
}

pub table Field | value: Str {
  owner         | `"ann"`
  state         | `"running"`
  idle_seconds  | "86400"
  activity      | "1"
}

// No field may have any of these values.
pub table Junk | value: Str {
  null         | "null"
  flag         | "true"
  fraction     | "-1.5"
  huge         | "1e999"
  list         | "[[]]"
  repeat       | `{"a": 1, "a": 2}`
}

pub type Flaw = wrong(Field, Junk) | left_out(Field) | repeated(Field) | replaced(Junk)

fn Flaw.entry(self) -> Text {
  var fields = Field.all.map(field => "\"{field.name}\": {field.value}")
  match self {
    :wrong(field, junk) => fields[Int(field)] = "\"{field.name}\": {junk.value}"
    :left_out(field) => _ = fields.remove(Int(field))
    :repeated(field) => fields.push(fields[Int(field)])
    :replaced(junk) => return junk.value
  }

  "\{{fields.join(", ")}\}"
}

// What's read from services that answer as in this survey, but for a flaw in one entry.
pub fn with_flaw(survey: Survey, odd: Str, flaw: Flaw) -> Survey {
  entries = survey.sessions.map((id, session) => {
    "\"{id}\": {if id == odd { flaw.entry() } else { json.encode(session) }}"
  })

  read_back(survey.pool, "\{{entries.join(", ")}\}")
}

test "a list that's wrong as a whole is refused" {
  expect read_back(blocked().pool, each("[]", "null", `"none"`, `{"a": {"owner": }}`)) fails _
}
