// Reads and writes times on the campaign's clock.
import time
import ./calendars { Calendar, reading_of }
import ./caps { Second, Time, day_seconds }
import ./months { days_before_1970, days_in_400_years }
import ./zones

part proofs/clock

// Minutes ahead of UTC.
type OffsetMinutes = Int where -24 * 60 < it < 24 * 60

pub data Offset { minutes: OffsetMinutes }

pub const utc = Offset { minutes: 0 }

// The second at which the campaign's clock shows this date and time.
spec fn second_at(date: time.Date, of_day: time.TimeOfDay) -> Int {
  (time.epoch_day(date) + 719_162) * 86_400
    + of_day.hour * 3600
    + of_day.minute * 60
    + of_day.second
}

spec fn start_of_2000() -> Int {
  (time.epoch_day(time.Date { year: 2000, month: 1, day: 1 }) + 719_162) * 86_400
}

// YYYY-MM-DDTHH:MM:SS, as std writes it.
spec fn written_as(date: time.Date, of_day: time.TimeOfDay) -> [u8] {
  time.date_text(date) + "T" + time.time_of_day_text(of_day)
}

// Reads Z, +HH:MM or -HH:MM.
fn parse_offset(text: Str) -> Offset? {
  if text == "Z" { return utc }
  if text.size != 6 or text[0] is not '+' | '-' { return none }
  distance = try time.TimeOfDay.parse(text.bytes[1..])
  minutes = Int(distance.hour) * 60 + distance.minute
  Offset { minutes: if text[0] == '-' { -minutes } else { minutes } }
}

fn format_offset(offset: Offset) -> Text {
  if offset == utc { return "Z" }
  sign = if offset.minutes < 0 { "-" } else { "+" }
  minutes = offset.minutes.abs()
  "{sign}{(minutes / 60).zero_pad(2)}:{(minutes % 60).zero_pad(2)}"
}

pub Offset is Shown {
  fn text(self) -> Text { format_offset(self) }
}

pub Offset is FromText {
  misfit = "must be Z, or like +02:00 or -05:00"
  fn read(text: Str) -> Offset? { parse_offset(text) }
}

const offset_start = ascii_set("Z+-")

// Reads a time such as 2027-01-06T09:30:00, whose seconds may be left out. If it ends with an
// offset, it's converted to a clock with the offset `campaign`, and otherwise it's already on it.
fn parse(text: Str, campaign: Offset) -> Time? {
  (date_text, some(rest)) = text.cut('T') else return none
  date = try time.Date.parse(date_text)
  offset_at = rest.find_in_or_end(offset_start)
  written = if offset_at == rest.size { campaign } else { try parse_offset(rest[offset_at..]) }

  // Rounding a fraction of a second could change a verdict.
  if rest.has('.') { return none }
  of_day = try time.TimeOfDay.parse(rest[..offset_at])

  midnight = (date.day_number() + days_before_1970) * day_seconds
  Time.of(midnight + of_day.ms_since_midnight() / 1000 + (campaign.minutes - written.minutes) * 60)
}

// A wait may end after the year 9999, where std's dates stop.
fn format(second: Second, campaign: Offset) -> Text {
  claim every on: time.Date {
    every at: time.TimeOfDay {
      if at.ms == 0 and second == second_at(on, at) {
        result == written_as(on, at) + format_offset(campaign)
      }
    }
  }

  days = second / day_seconds
  date = time.Date.from_day_number(days % days_in_400_years - days_before_1970)
  year = date.year + days / days_in_400_years * 400
  of_day = second % day_seconds
  prove every on: time.Date {
    if time.epoch_day(on) + 719_162 == days {
      on.year == year and on.month == date.month and on.day == date.day
    }
  } by {
    same_day_of_the_cycle(on, date, days)
  }

  prove every at: time.TimeOfDay {
    if at.ms == 0 and at.hour * 3600 + at.minute * 60 + at.second == of_day {
      time.time_of_day_text(at)
        == zero_padded(of_day / 3600, 2)
          + ":"
          + zero_padded(of_day / 60 % 60, 2)
          + ":"
          + zero_padded(of_day % 60, 2)
    }
  }

  "{year.zero_pad(4)}-{date.month.zero_pad(2)}-{date.day.zero_pad(2)}T"
    + "{(of_day / 3600).zero_pad(2)}:{(of_day / 60 % 60).zero_pad(2)}:{(of_day % 60).zero_pad(2)}"
    + format_offset(campaign)
}

pub type Listed = at(Time) | invalid | skipped | twice

fn has_offset(text: Str) -> Bool {
  (_, some(rest)) = text.cut('T') else return false
  rest.find_in_or_end(offset_start) < rest.size
}

// What a time means, if `parse` reads it as `given`.
spec fn is_meant(listed: Listed, given: Time, is_offset_given: Bool, calendar: Calendar) -> Bool {
  if calendar.zone_name is none { return listed == :at(given) }
  reading = if is_offset_given { reading_of(calendar, given) } else { given }
  if reading < start_of_2000() { return listed is :invalid }
  if is_offset_given { return listed == :at(given) }
  match listed {
    :at(only) => every second: Int {
      (reading_of(calendar, second) == reading) == (second == only)
    }
    :skipped => every second: Int { reading_of(calendar, second) != reading }
    :twice => any first: Int {
      any later: Int {
        first < later
          and reading_of(calendar, first) == reading
          and reading_of(calendar, later) == reading
      }
    }
    :invalid => every second: Time { reading_of(calendar, second) != reading }
  }
}

// Finds the second that a listed time means.
pub fn read(text: Str, calendar: Calendar) -> Listed {
  spec parsed_as = parse(text, Offset { minutes: calendar.last_minutes })
  claim if parsed_as is none { result is :invalid }
  claim if parsed_as is some(given) { is_meant(result, given, has_offset(text), calendar) }

  parsed = parse(text, Offset { minutes: calendar.last_minutes }) else return :invalid
  if calendar.zone_name is none { return :at(parsed) }

  // With an offset, that's the second itself. Without one, it's only what the clock showed.
  if has_offset(text) {
    return if calendar.reading_at(parsed) < zones.first_reading { :invalid } else { :at(parsed) }
  }

  if parsed < zones.first_reading { return :invalid }
  match calendar.when_shown(parsed) {
    :once(second) => if Time.of(second) is some(listed) { :at(listed) } else { :invalid }
    :skipped => :skipped
    :twice => :twice
  }
}

// Writes what the clock shows at this second, with the offset that's in force then.
pub fn write(second: Second, calendar: Calendar) -> Text {
  claim every on: time.Date {
    every at: time.TimeOfDay {
      if at.ms == 0 and reading_of(calendar, second) == second_at(on, at) {
        result
          == written_as(on, at) + format_offset(Offset { minutes: calendar.minutes_at(second) })
      }
    }
  }

  reading = Second.of(calendar.reading_at(second)) else panic("a zone's times are from 2000 on")
  format(reading, Offset { minutes: calendar.minutes_at(second) })
}

// A reading that's a multiple of a week is midnight as a Monday begins, which
// src/spec/calendars.stet relies on.
pub proof fn weeks_begin_on_monday(date: time.Date, of_day: time.TimeOfDay) {
  claim (second_at(date, of_day).floor_mod(7 * 86_400) == 0)
    == (date.weekday() == 1 and of_day.hour == 0 and of_day.minute == 0 and of_day.second == 0)
}

// A full time is read as that second on the campaign's clock, and is refused only if that's outside
// the years 1 to 9999.
pub proof fn full_time_is_read(
  text: Str,
  date: time.Date,
  of_day: time.TimeOfDay,
  suffix: Str,
  written: Offset,
  campaign: Offset,
) {
  require of_day.ms == 0, text == written_as(date, of_day) + suffix
  require if suffix.is_empty() { written == campaign } else { parse_offset(suffix) == written }
  require not suffix.has('.')
  claim parse(text, campaign)
    == Time.of(second_at(date, of_day) + (campaign.minutes - written.minutes) * 60)
  claim has_offset(text) == not suffix.is_empty()

  day_text = time.date_text(date)
  clock_text = time.time_of_day_text(of_day)
  date_is_read(date)
  time_of_day_is_read(of_day)
  rest = clock_text + suffix
  prove text == day_text + "T" + rest
  prove text.cut('T').0 == day_text and text.cut('T').1 is some(after) and after == rest
  prove rest.find_in_or_end(offset_start) == 8
}

// Any printed time up to the year 9999, listed again on the same calendar, means the same second.
pub proof fn printed_time_reads_back(second: Time, calendar: Calendar) {
  spec reading = reading_of(calendar, second)

  require 0 <= reading < 3_652_059 * 86_400
  require calendar.zone_name is none or reading >= start_of_2000()

  claim read(write(second, calendar), calendar) == :at(second)

  date = time.date_of_epoch_day(reading / 86_400 - 719_162)
  of_day = time.TimeOfDay {
    hour: reading % 86_400 / 3600,
    minute: reading % 3600 / 60,
    second: reading % 60,
    ms: 0,
  }

  prove reading == second_at(date, of_day)

  offset = Offset { minutes: calendar.minutes_at(second) }
  text = write(second, calendar)
  offset_reads_back(offset)
  full_time_is_read(text, date, of_day, format_offset(offset), offset, Offset {
    minutes: calendar.last_minutes,
  })
}
