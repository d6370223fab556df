// A fake site: a license service, its tools and a messenger. The rules that must never be broken
// are checked here, at every call, from what the services themselves have seen.
import json
import server/scenarios { FakeResponse, PeerRequest, Peers }
import ../helpers { of }
import ../ledger { Reserve }
import ../licenses { Licenses, count }
import ../notices { Notice }
import ../survey { Pool, Session, Waiter }

// A restore that takes time. The session is listed as running meanwhile, and is parked again `lag`
// after any answer but 200.
pub data Restore { time: Duration, status: u16, lag: Duration = 0s }

pub data Tool {
  owner: Text,
  uses: Licenses,
  is_parked: Bool = false,
  activity: Int = 0,
  last_used: Moment = Moment.epoch(),
  // Using the session clears these three.
  warned_at: Moment? = none,
  checkpoint: Text? = none,
  is_promised: Bool = false,
  has_objection: Bool = false,
  // It's cleared once its owner hears how the plan ended.
  has_agreed: Bool = false,
  // Ways to misbehave.
  save_ms: Int = 0,
  cannot_save: Bool = false,
  refuses_release: Bool = false,
  // It answers a release at once, but takes this long to let go, and doesn't if it's used
  // meanwhile.
  release_time: Duration = 0s,
  lets_go_at: Moment? = none,
  ignores_next_release: Bool = false,
  status_after_release: u16 = 200,
  is_unreachable: Bool = false,
  message_ms: Int = 0,
  lingers: Bool = false,
  is_listed_as_running: Bool = false,
  // Its entry in `/sessions` has the second text in place of the first.
  garbling: (Text, Text)? = none,
  cannot_restore: Bool = false,
  // It answers a resume with this status, after this long, and stays parked.
  botches_resume: (u16, Int)? = none,
  next_restore: Restore? = none,
  falls_back_at: Moment? = none,
}

// How the service answers a call about a reservation, and whether it carries the call out.
pub data Reply {
  status: u16 = 200,
  delay: Duration = 0s,
  has_effect: Bool = true,
  // Without this, a reserve is carried out at once, and a cancel as it's answered.
  done_after: Duration? = none,
}

pub shared type Site {
  pub warning: Duration = 5m,
  pub pool: Pool = Pool { free: Map(), held: Map(), queue: [] },
  pub tools: Map<Text, Tool> = Map(),
  pub messages: List<Notice> = [],
  pub saves: Int = 0,
  // What `/sessions` answered before the latest release, and whether its next answer repeats that.
  pub list_before_release: Text = "",
  pub is_next_list_stale: Bool = false,
  // The queue becomes this as the next release arrives.
  pub queue_after_release: List<Waiter>? = none,
  // It's set if the watcher has `--reserve`.
  pub is_reserving: Bool = false,
  pub promises: Map<Text, (Reserve, Moment)> = Map(),
  pub next_reserves: List<Reply> = [],
  pub next_cancels: List<Reply> = [],
  // Calls that have arrived, and when each is to be carried out.
  pub reserves: List<(Reserve, Moment)> = [],
  pub cancels: List<(Text, Moment)> = [],
  pub reserve_bodies: List<Text> = [],
  // Every call but the polls and the messages, as in "save a".
  pub calls: List<Text> = [],
  pub now: Moment = Moment.epoch(),
}

// Adds a session that has been idle for a day, and the licenses that it holds. Session "a" belongs
// to "a-owner".
pub fn Site.add_idle(edit self, id: Str, holds: Str) {
  @tools[id] = Tool { owner: "{id}-owner", uses: of(holds) }
  @pool.held[id] = of(holds)
}

pub fn Site.enqueue(edit self, id: Str, needs: Str) {
  @pool.queue.push(Waiter { session: id, user: "{id}-owner", needs: of(needs) })
}

pub fn Site.touch(edit self, id: Str) {
  edit tool = @tools[id]
  tool.activity += 1
  tool.last_used = @now
  tool.warned_at = none
  tool.checkpoint = none
  tool.is_promised = false
  tool.lets_go_at = none
}

// The service takes back a session's licenses, and serves the waiters that it now can.
pub fn Site.check_in(edit self, id: Str) {
  for kind, number in @pool.held.swap_remove(id) else Map() {
    @pool.free.get_or_insert(kind, 0) += number
    for (reserve, _) in @promises.values() {
      if reserve.from.has(id) { @set_aside(reserve, kind, number) }
    }
  }

  @serve()
}

// Moves up to this many free licenses into a reservation.
fn Site.set_aside(edit self, reserve: Reserve, kind: Str, at_most: Int) {
  lacking = count(reserve.needs, kind) - count(@pool.reserved[reserve.session], kind)
  number = min(at_most, Int(min(lacking, count(@pool.free, kind))))
  if number <= 0 { return }
  @pool.free[kind] -= u32(number)
  @pool.reserved[reserve.session].get_or_insert(kind, 0) += u32(number)
}

fn Site.held_by(self, sessions: [Text], kind: Str) -> Int {
  sessions.sum(id => Int(count(@pool.held.get(id) else Map(), kind)))
}

pub fn Site.begin_reservation(edit self, reserve: Reserve) {
  @end_reservation(reserve.session)
  @promises[reserve.session] = (reserve, @now + 1s * reserve.seconds)
  @pool.reserved[reserve.session] = Map()
  for kind, number in reserve.needs {
    @set_aside(reserve, kind, number - @held_by(reserve.from, kind))
  }

  is_whole = reserve.needs.all((kind, number) => {
    number <= count(@pool.reserved[reserve.session], kind) + @held_by(reserve.from, kind)
  })

  for id in reserve.from {
    if is_whole { @tools[id].is_promised = true }
  }
}

fn Site.end_reservation(edit self, id: Str) {
  @promises.swap_remove(id)
  for kind, number in @pool.reserved.swap_remove(id) else Map() {
    @pool.free.get_or_insert(kind, 0) += number
  }
}

fn Site.begin_due_reservations(edit self) {
  for (reserve, _) in @reserves.filter(((_, at)) => at <= @now) {
    @begin_reservation(reserve)
    @serve()
  }

  @reserves = @reserves.filter(((_, at)) => at > @now)
}

fn Site.end_due_reservations(edit self) {
  for (reserve, until) in @promises.values() {
    if until > @now and not @cancels.any(((id, at)) => id == reserve.session and at <= @now) {
      continue
    }

    @end_reservation(reserve.session)
    @serve()
  }

  @cancels = @cancels.filter(((_, at)) => at > @now)
}

pub fn Site.serve(edit self) {
  for waiter in copy @pool.queue {
    if @check_out(waiter.session, waiter.needs) {
      @pool.queue.retain(other => other.session != waiter.session)
    }
  }
}

fn Site.check_out(edit self, id: Str, needs: Licenses) -> Bool {
  own = @pool.reserved.get(id) else Map()
  if needs.any((kind, number) => number > count(@pool.free, kind) + count(own, kind)) {
    return false
  }

  @end_reservation(id)
  for kind, number in needs { @pool.free[kind] -= number }
  @pool.held[id] = needs
  true
}

pub fn Site.parked(self) -> Text { @tools.filter((_, tool) => tool.is_parked).keys().join(" ") }
pub fn Site.waiting(self) -> Text { @pool.queue.map(waiter => waiter.session).join(" ") }

// The events that a session's owner has been told of, in order.
pub fn Site.told(self, id: Str) -> Text {
  @messages.filter(notice => notice.session == id).map(notice => "{notice.event}").join(" ")
}

pub fn Site.has_heard(self, id: Str, words: Str) -> Bool {
  @messages.any(notice => notice.session == id and notice.text.contains(words))
}

pub Site is Peers {
  fn respond(edit self, request: PeerRequest) -> FakeResponse {
    // The site has a steady clock, since a test may change the date on the reclaimer's machine.
    @now = Moment.epoch() + 24h + 1us * Clock.monotonic_micros()
    @end_failed_restores()
    @end_releases()
    @end_due_reservations()
    @begin_due_reservations()
    if request.route == ["GET", "licenses"] { return FakeResponse { body: json.encode(@pool) } }
    if request.route == ["GET", "sessions"] {
      is_stale = replace(edit @is_next_list_stale, false)
      return FakeResponse { body: if is_stale { @list_before_release } else { @list_sessions() } }
    }

    id = request.text_at("session")
    if request.route != ["POST", "messages"] { @calls.push("{request.route[1]} {id}") }
    match request.route {
      ["POST", "messages"] =>
        @message(json.try_decode<Notice>(request.body) else panic("not a notice"))
      ["POST", "save"] => @save(id)
      ["POST", "reserve"] if @is_reserving and request.peer == "licenses" => @reserve(request.body)
      ["POST", "unreserve"] if @is_reserving and request.peer == "licenses" => @unreserve(id)
      ["POST", "release"] => @release(id, request.text_at("checkpoint"), request.int_at("activity"))
      ["POST", "resume"] => @resume(id, request.text_at("checkpoint"))
      else => panic("there's no such call")
    }
  }
}

fn Site.list_sessions(self) -> Text {
  entries = @tools.map((id, tool) => {
    var entry = json.encode(Session {
      owner: tool.owner,
      state: if tool.is_parked and not tool.is_listed_as_running { :parked } else { :running },
      idle_seconds: u32((@now - tool.last_used).seconds()),
      activity: tool.activity,
    })

    if tool.garbling is some((right, wrong)) { entry = entry.replace(right, wrong) }
    "{json.quote(id)}: {entry}"
  })

  "\{\"sessions\": \{{entries.join(", ")}\}\}"
}

fn Site.message(edit self, notice: Notice) -> FakeResponse {
  edit tool = @tools[notice.session]
  expect notice.to == tool.owner
  if tool.is_unreachable {
    return FakeResponse { status: 404, delay_ms: tool.message_ms }
  }

  // A second warning with no word of how the first ended is a late one, from an earlier plan.
  is_warned = @messages.last_where(sent => sent.session == notice.session)?.event == :warning
  if notice.event is not :warning {
    tool.has_agreed = false
  } else if not is_warned or tool.warned_at is none {
    tool.warned_at = @now
  }

  @messages.push(notice)
  FakeResponse { delay_ms: tool.message_ms }
}

fn Site.save(edit self, id: Str) -> FakeResponse {
  @saves += 1
  edit tool = @tools[id]
  if tool.cannot_save { return FakeResponse { status: 500, delay_ms: tool.save_ms } }

  checkpoint = "{id}-{tool.activity}.chk"
  tool.checkpoint = copy checkpoint
  FakeResponse {
    body: json.object().put("checkpoint", checkpoint).finish(),
    delay_ms: tool.save_ms,
  }
}

fn Site.reserve(edit self, body: Str) -> FakeResponse {
  reserve = json.try_decode<Reserve>(body) else panic("not a reservation")

  // No earlier call is still to come that would end or replace this reservation.
  expect not @cancels.any(((id, _)) => id == reserve.session)
  expect not @reserves.any(((earlier, _)) => earlier.session == reserve.session)

  @reserve_bodies.push(body)
  reply = if @next_reserves.is_empty() { Reply {} } else { @next_reserves.remove(0) }
  if reply.has_effect {
    @reserves.push((reserve, @now + (reply.done_after else 0s)))
    @begin_due_reservations()
  }

  FakeResponse { status: reply.status, delay_ms: reply.delay.ms() }
}

fn Site.unreserve(edit self, id: Str) -> FakeResponse {
  reply = if @next_cancels.is_empty() { Reply {} } else { @next_cancels.remove(0) }
  if reply.has_effect {
    @cancels.push((id, @now + (reply.done_after else reply.delay)))
  }

  @end_due_reservations()
  FakeResponse { status: reply.status, delay_ms: reply.delay.ms() }
}

fn Site.release(edit self, id: Str, checkpoint: Str, activity: Int) -> FakeResponse {
  @list_before_release = @list_sessions()
  if @queue_after_release.take() is some(queue) { @pool.queue = queue }
  edit tool = @tools[id]
  if tool.refuses_release or activity != tool.activity { return FakeResponse { status: 409 } }
  if replace(edit tool.ignores_next_release, false) { return FakeResponse { delay_ms: 60_000 } }

  // Since the session was last used, it has saved, and its owner has had a whole warning or
  // has given up the rest of one.
  expect not tool.has_objection
  expect tool.checkpoint == checkpoint
  expect tool.warned_at is some(at) and (@now - at >= @warning or tool.has_agreed)

  // With `--reserve`, it has also been in a reservation that covered a waiter.
  expect tool.is_promised == @is_reserving

  tool.lets_go_at = @now + tool.release_time
  @end_releases()
  FakeResponse { status: @tools[id].status_after_release }
}

fn Site.end_releases(edit self) {
  for id in @tools.keys() {
    if @tools[id].lets_go_at is some(at) and at <= @now {
      @tools[id].lets_go_at = none
      @tools[id].is_parked = true
      if not @tools[id].lingers { @check_in(id) }
    }
  }
}

fn Site.resume(edit self, id: Str, checkpoint: Str) -> FakeResponse {
  tool = copy @tools[id]
  if not tool.is_parked { return FakeResponse {} }

  expect tool.checkpoint == checkpoint
  if tool.cannot_restore { return FakeResponse { status: 422 } }
  if tool.botches_resume is some((status, delay_ms)) { return FakeResponse { status, delay_ms } }
  if not @pool.held.has(id) and not @check_out(id, tool.uses) {
    return FakeResponse { status: 409 }
  }

  restore = @tools[id].next_restore.take() else Restore { time: 0s, status: 200 }
  @tools[id].is_parked = false
  if restore.status == 200 {
    @touch(id)
  } else {
    @tools[id].falls_back_at = @now + restore.time + restore.lag
  }

  FakeResponse { status: restore.status, delay_ms: restore.time.ms() }
}

fn Site.end_failed_restores(edit self) {
  for id in @tools.keys() {
    if @tools[id].falls_back_at is some(at) and at <= @now {
      @tools[id].falls_back_at = none
      @tools[id].is_parked = true
      @check_in(id)
    }
  }
}
