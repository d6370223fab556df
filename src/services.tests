import ./helpers { of }

fn client() -> web.Client { web.Client { site: web.site("https://site.example") } }

fn services() -> Services {
  Services { licenses: client(), tools: client(), messenger: client() }
}

// Each service skips the other's fields, so one reply serves for both.
fn surveyed(pool_fields: Str) -> Survey {
  session = `{"owner": "ann", "state": "running", "idle_seconds": 60, "activity": 7}`
  reply = web.reply(200, "\{\"sessions\": \{\"a\": {session}\}, {pool_fields}\}")
  var http = web.FakeHttp { replies: [reply, reply] }
  with Http = edit http { services().survey() }
}

fn saved(status: u16, body: Str) -> Text {
  var http = web.FakeHttp { replies: [web.reply(status, body)] }
  with Http = edit http { services().save("a", 1m) }
}

test "a survey joins the two answers" {
  found = surveyed(`"free": {"wave": 1}, "held": {"a": {"sim": 2}}, "queue": []`)
  expect found.pool.free == of("wave") and found.held_by("a") == of("sim sim")
  expect found.sessions["a"]
    == Session { owner: "ann", state: :running, idle_seconds: 60, activity: 7 }
}

test "reservations are read, even one that has nothing yet" {
  found = surveyed(`"free": {}, "held": {}, "queue": [], "reserved": {"w": {"sim": 1}, "x": {}}`)
  expect found.pool.reserved["w"] == of("sim") and found.pool.reserved.has("x")
}

test "an answer that's incomplete or makes no sense is refused" {
  waiter = `{"session": "w", "user": "bo", "needs": {"sim": 1}}`
  expect surveyed(
    each(
      `"free": {}, "queue": []`,
      `"free": {}, "held": null, "queue": []`,
      `"free": {"sim": -1}, "held": {}, "queue": []`,
      `"free": {}, "held": {"a": {"sim": 1}, "a": {}}, "queue": []`,
      "\"free\": \{\}, \"held\": \{\}, \"queue\": [{waiter}, {waiter}]",
    )
  ) fails _
}

test "a save counts only if the tool has finished and names a checkpoint" {
  expect saved(200, `{"checkpoint": "a.chk"}`) == "a.chk"
  expect saved(each(202, 409, 500), `{"checkpoint": "a.chk"}`) fails _
  expect saved(200, each("", "ok", `{}`, `{"checkpoint": " "}`, `{"checkpoint": "a.c`)) fails _
}
