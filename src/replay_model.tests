// A slow, obvious model of all that `replay` prints, written from README.md and NOTES.md. It calls
// none of the program's code. Unlike the program, it keeps times in UTC, and asks std's calendar
// which day, week and month they're in.
import time

pub table Zone  | minutes: Int | suffix: Str {
  utc           | 0            | "Z"
  new_york      | -300         | "-05:00"
  india         | 330          | "+05:30"
  farthest_east | 1439         | "+23:59"
  farthest_west | -1439        | "-23:59"
}

// `seconds` is 0 for a window that resets.
pub table Window | written: Str | printed: Str | seconds: Int {
  second         | "1s"         | "1s"         | 1
  six_hours      | "360m"       | "6h"         | 21_600
  one_day        | "1d"         | "24h"        | 86_400
  seven_days     | "168h"       | "7d"         | 604_800
  day            | "day"        | "day"        | 0
  week           | "week"       | "week"       | 0
  month          | "month"      | "month"      | 0
}

type Count = Int where 1 <= it <= 3

pub data Cap { count: Count, window: Window, is_shared: Bool }

// `utc` is in seconds since 1970.
pub data Showing { utc: Int, name: Text }

pub fn Cap.written(self) -> Text {
  "{@count}/{@window.written}@{if @is_shared { "campaign" } else { "ad" }}"
}

fn Cap.printed(self) -> Text {
  "{@count}/{@window.printed}{if @is_shared { "@campaign" } else { "" }}"
}

fn local_date(utc: Int, zone: Zone) -> time.Date {
  time.date(Moment.from_seconds(utc + zone.minutes * 60))
}

// YYYY-MM-DDTHH:MM:SS
pub fn local_text(utc: Int, zone: Zone) -> Text {
  time.format_ms(Moment.from_seconds(utc + zone.minutes * 60))[..19]
}

fn stamp(utc: Int, zone: Zone) -> Text { local_text(utc, zone) + zone.suffix }

fn is_full(cap: Cap, shown: [Showing], name: Str, now: Int, zone: Zone) -> Bool {
  counted = shown.count(showing => {
    is_recent = match cap.window {
      :day => local_date(showing.utc, zone) == local_date(now, zone)
      :week => local_date(showing.utc, zone).monday() == local_date(now, zone).monday()
      :month => local_date(showing.utc, zone).year_month() == local_date(now, zone).year_month()
      else => now - showing.utc < cap.window.seconds
    }

    is_recent and (cap.is_shared or showing.name == name)
  })

  counted >= cap.count
}

// Returns the first second with room and the cap that set it, or none if there's room now. Room
// only grows while nothing is shown, so this bisects the next 32 days.
fn wait(caps: [Cap], shown: [Showing], name: Str, now: Int, zone: Zone) -> (Int, Cap)? {
  var blocker = try caps.first_where(cap => is_full(cap, shown, name, now, zone))
  var full = now, free = now + 32 * 86_400
  while free - full > 1 {
    middle = (full + free) / 2
    if caps.first_where(cap => is_full(cap, shown, name, middle, zone)) is some(cap) {
      full = middle
      blocker = cap
    } else {
      free = middle
    }
  }

  (free, blocker)
}

// `listed` isn't empty, and its names are ASCII.
pub fn output(caps: [Cap], listed: [Showing], zone: Zone) -> Text {
  width = listed.map(showing => showing.name.size).max() else panic("nothing is listed")
  var shown = List<Showing>(), names = List<Text>(), now = 0, text = ""
  for showing in listed.sorted_by(showing => showing.utc) {
    now = showing.utc
    names.push_unique(showing.name)
    text += "{stamp(now, zone)}  {showing.name.pad_end(width)}  "
    if wait(caps, shown, showing.name, now, zone) is some((until, cap)) {
      text += "refused by {cap.printed()} until {stamp(until, zone)}\n"
    } else {
      text += "allowed\n"
      shown.push(showing)
    }
  }

  text += "\n{shown.size} allowed, {listed.size - shown.size} refused\n"
  text += "\nEarliest next showing, as of {stamp(now, zone)}:\n"
  names.push("any other ad")
  for name in names {
    text += "{name.pad_end(max(width, "any other ad".size))}  "
    text += if wait(caps, shown, name, now, zone) is some((until, cap)) {
      "{stamp(until, zone)}  set by {cap.printed()}\n"
    } else {
      "{stamp(now, zone)}  at once, as no cap is full\n"
    }
  }

  text
}
