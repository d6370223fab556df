// The calls to the license service, the tools and the messenger. README.md describes each one.
import error
import json { Json }
import settings
import tasks
import web
import ./ledger { Release, Reserve, Resume }
import ./notices { Notice }
import ./survey { Pool, Session, Survey }

pub type Services { licenses: web.Client, tools: web.Client, messenger: web.Client }

data SessionList is Json { sessions: Map<Text, json.RawJson> }
data SaveRequest is Json { session: Text }
data Unreserve is Json { session: Text }

data SaveReply is Json { checkpoint: Text }
  where not checkpoint.is_blank(), "the checkpoint is blank"

pub fn Services.from_settings() -> Services {
  licenses = settings.url("LICENSE_URL") else fail error.bad_request("LICENSE_URL isn't set")
  tools = settings.url("TOOLS_URL") else fail error.bad_request("TOOLS_URL isn't set")
  messenger = settings.url("NOTIFY_URL") else fail error.bad_request("NOTIFY_URL isn't set")
  Services {
    licenses: web.Client {
      site: web.site(licenses),
      auth: if settings.has("LICENSE_TOKEN") {
        web.bearer_from_env("LICENSE_TOKEN", licenses)
      } else {
        none
      },
    },
    tools: web.Client {
      site: web.site(tools),
      auth: if settings.has("TOOLS_TOKEN") {
        web.bearer_from_env("TOOLS_TOKEN", tools)
      } else {
        none
      },
    },
    messenger: web.Client {
      site: web.site(messenger),
      auth: if settings.has("NOTIFY_TOKEN") {
        web.bearer_from_env("NOTIFY_TOKEN", messenger)
      } else {
        none
      },
    },
  }
}

// Asks both at once. Neither call is retried by itself, since the other's answer would grow old.
pub fn Services.survey(self) -> Survey {
  (pool, list) = tasks.all(
    () => @licenses.get_json<Pool>("/licenses") catch e {
      fail error.other("the license service: {e}")
    },
    () => @tools.get_json<SessionList>("/sessions") catch e { fail error.other("the tools: {e}") },
  )

  var survey = Survey { pool, sessions: Map() }
  for id, entry in list.sessions {
    session = entry.decode<Session>() catch e {
      survey.unreadable[id] = "{e}"
      continue
    }

    survey.sessions[id] = session
  }

  survey
}

pub fn Services.notify(self, notice: Notice) {
  // `post` fails unless the answer is a 2xx.
  claim if succeeds { web.Client.post returned _ }

  _ = @messenger.post("/messages", :json(json.encode(notice)))
}

// Returns the name of the checkpoint. The session keeps running, whether or not this succeeds.
pub fn Services.save(self, session: Str, time_limit: Duration) -> Text {
  claim if succeeds {
    any web.Client.request(_, _, _) returned answer { answer.status == 200 }
  }

  body = json.encode(SaveRequest { session })
  response =
    @tools.request("/save", web.Request { method: "POST", body: :json(body), timeout: time_limit })

  // A 202 would only say that the save has begun.
  if response.status != 200 {
    fail error.other("the tool answered {response.status} and not 200")
  }

  response.parse_json<SaveReply>().checkpoint
}

pub fn Services.reserve(self, reserve: Reserve) {
  claim if succeeds { web.Client.post returned _ }

  status = @licenses.post("/reserve", :json(json.encode(reserve))).status
  if status != 200 {
    fail error.other("the license service answered {status} and not 200")
  }
}

pub fn Services.unreserve(self, session: Str) {
  _ = @licenses.post("/unreserve", :json(json.encode(Unreserve { session })))
}

pub fn Services.release(self, release: Release) {
  tools = web.Client { ..@tools, retry: web.Retry { max_attempts: 3, time_limit: 30s } }
  _ = tools.post("/release", :json(json.encode(release)), effect: :repeatable)
}

// Returns false if the tool says that it can't restore the session, so that there's no use in
// trying again.
pub fn Services.resume(self, resume: Resume, time_limit: Duration) -> Bool {
  call = web.Request { method: "POST", body: :json(json.encode(resume)), timeout: time_limit }
  _ = @tools.request("/resume", call) catch error.Error(e) {
    if e.code == "422" { return false }
    fail e
  }

  true
}
