// The license-hours that parking has recovered, by day, and the report of them.
import json { Json }
import time { Date }
import unicode
import ./licenses { Licenses, totals }

// `reused` is the part of `freed` in which others were using more licenses than they could have had
// with nothing parked.
pub data Hours { freed: F64 = 0.0, reused: F64 = 0.0 }

pub data Day { sessions_parked: Int = 0, by_kind: Map<Text, Hours> = Map() }
pub data History is Json { days: Map<Date, Day> = Map() }

pub fn History.count_parking(edit self, now: Moment) {
  @days.get_or_insert(time.date(now), Day {}).sessions_parked += 1
}

// Adds a stretch of time in which parked sessions had given up `given_up`, `free` lay unused, and
// the sessions that weren't parked held `in_use`.
pub fn History.add(
  edit self,
  now: Moment,
  elapsed: Duration,
  given_up: [Licenses],
  free: [Licenses],
  in_use: [Licenses],
) {
  used = totals(in_use)
  unused = totals(free)
  span = elapsed.float_seconds() / 3600.0
  for kind, times_given_up in totals(given_up) {
    spare = unused.get(kind) else 0

    // One session after another may have given up the same license.
    number = min(times_given_up, (used.get(kind) else 0) + spare)
    edit hours = @days.get_or_insert(time.date(now), Day {}).by_kind.get_or_insert(kind, Hours {})
    hours.add(Hours { freed: F64(number) * span, reused: F64(max(number - spare, 0)) * span })
  }
}

fn Hours.add(edit self, more: Hours) {
  @freed += more.freed
  @reused += more.reused
}

fn Hours.row(self, title: Str) -> List<Text> {
  [copy title, @freed.to_fixed(2), @reused.to_fixed(2)]
}

pub fn History.report(self, since: Date?) -> Text {
  var by_kind = Map<Text, Hours>(), total = Hours {}, sessions_parked = 0
  for date, day in @days {
    if since is some(first) and date.is_before(first) { continue }
    sessions_parked += day.sessions_parked
    for kind, hours in day.by_kind {
      by_kind.get_or_insert(kind, Hours {}).add(hours)
      total.add(hours)
    }
  }

  var rows: List<List<Text>> = [["License", "Hours freed", "Hours used by others"]]
  for kind in by_kind.keys().sorted() { rows.push(by_kind[kind].row(kind)) }
  rows.push(total.row("Total"))
  "{unicode.format_table(rows, [:left, :right, :right])}\nSessions parked: {sessions_parked}"
}
