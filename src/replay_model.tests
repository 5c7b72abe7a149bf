// A slow, obvious model of all that `replay` prints, written from README.md and NOTES.md. It calls
// none of the program's code. Unlike the program, it keeps times in UTC, and asks std's calendar
// and lib/zone which day, week and month they're in.
import time
import zone { Zone }

pub table Offset | minutes: Int | suffix: Str {
  utc            | 0            | "Z"
  new_york       | -300         | "-05:00"
  india          | 330          | "+05:30"
  farthest_east  | 1439         | "+23:59"
  farthest_west  | -1439        | "-23:59"
}

// `seconds` is 0 for a window that resets.
pub table Window | written: Str | printed: Str | seconds: Int {
  second         | "1s"         | "1s"         | 1
  six_hours      | "360m"       | "6h"         | 21_600
  one_day        | "1d"         | "24h"        | 86_400
  seven_days     | "168h"       | "7d"         | 604_800
  day            | "day"        | "day"        | 0
  week           | "week"       | "week"       | 0
  month          | "month"      | "month"      | 0
}

type Count = Int where 1 <= it <= 3

pub data Cap { count: Count, window: Window, is_shared: Bool }

// `utc` is in seconds since 1970.
pub data Showing { utc: Int, name: Text }

pub fn Cap.written(self) -> Text {
  "{@count}/{@window.written}@{if @is_shared { "campaign" } else { "ad" }}"
}

fn Cap.printed(self) -> Text {
  "{@count}/{@window.printed}{if @is_shared { "@campaign" } else { "" }}"
}

pub fn Offset.rules(self) -> Zone {
  Zone.from_changes(zone.Offset { seconds: @minutes * 60, name: @name }, [])
}

// The next day may have begun already, if the clock has gone back over midnight.
fn local_date(utc: Int, rules: Zone) -> time.Date {
  moment = Moment.from_seconds(utc)
  shown = rules.to_local(moment).date
  next = shown.plus_days(1) else panic("the model stops before 9999")
  if rules.start_of_day(next) <= moment { next } else { shown }
}

// YYYY-MM-DDTHH:MM:SS
pub fn local_text(utc: Int, rules: Zone) -> Text { rules.format("%FT%T", Moment.from_seconds(utc)) }

fn stamp(utc: Int, rules: Zone) -> Text {
  rules.format("%FT%T%:z", Moment.from_seconds(utc)).replace("+00:00", "Z")
}

fn is_full(cap: Cap, shown: [Showing], name: Str, now: Int, rules: Zone) -> Bool {
  counted = shown.count(showing => {
    is_recent = match cap.window {
      :day => local_date(showing.utc, rules) == local_date(now, rules)
      :week => local_date(showing.utc, rules).monday() == local_date(now, rules).monday()
      :month => local_date(showing.utc, rules).year_month() == local_date(now, rules).year_month()
      else => now - showing.utc < cap.window.seconds
    }

    is_recent and (cap.is_shared or showing.name == name)
  })

  counted >= cap.count
}

// Returns the first second with room and the cap that set it, or none if there's room now. Room
// only grows while nothing is shown, so this bisects the next 32 days.
fn wait(caps: [Cap], shown: [Showing], name: Str, now: Int, rules: Zone) -> (Int, Cap)? {
  var blocker = try caps.first_where(cap => is_full(cap, shown, name, now, rules))
  var full = now, free = now + 32 * 86_400
  while free - full > 1 {
    middle = (full + free) / 2
    if caps.first_where(cap => is_full(cap, shown, name, middle, rules)) is some(cap) {
      full = middle
      blocker = cap
    } else {
      free = middle
    }
  }

  (free, blocker)
}

// Lines up the first two columns, which are ASCII.
fn lined_up(rows: [(Text, Text, Text)]) -> Text {
  first = rows.map(row => row.0.size).max() else 0
  second = rows.map(row => row.1.size).max() else 0
  rows.map(row => "{row.0.pad_end(first)}  {row.1.pad_end(second)}  {row.2}\n").join("")
}

// `listed` isn't empty, and its names are ASCII. Returns none if `as_of` is too early.
pub fn output(caps: [Cap], listed: [Showing], rules: Zone, as_of: Int?) -> Text? {
  var shown = List<Showing>(), names = List<Text>(), now = 0, rows = List<(Text, Text, Text)>()
  for showing in listed.sorted_by(showing => showing.utc) {
    now = showing.utc
    names.push_unique(showing.name)
    if wait(caps, shown, showing.name, now, rules) is some((until, cap)) {
      verdict = "refused by {cap.printed()} until {stamp(until, rules)}"
      rows.push((stamp(now, rules), showing.name, verdict))
    } else {
      rows.push((stamp(now, rules), showing.name, "allowed"))
      shown.push(showing)
    }
  }

  now = as_of else now
  if shown.any(showing => showing.utc > now) { return none }

  var text = lined_up(rows)
  text += "\n{shown.size} allowed, {listed.size - shown.size} refused\n"
  text += "\nEarliest next showing, as of {stamp(now, rules)}:\n"
  names.push("any other ad")
  rows.clear()
  for name in names {
    if wait(caps, shown, name, now, rules) is some((until, cap)) {
      rows.push((name, stamp(until, rules), "set by {cap.printed()}"))
    } else {
      rows.push((name, stamp(now, rules), "at once, as no cap is full"))
    }
  }

  text + lined_up(rows)
}
