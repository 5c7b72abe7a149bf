// Reads and writes times on the campaign's clock.
import time
import ./calendars { Calendar, reading_of }
import ./caps { Second, Time, day_seconds }
import ./months { days_before_1970, days_in_400_years }
import ./zones

part proofs/clock

// Minutes ahead of UTC.
type OffsetMinutes = Int where -24 * 60 < it < 24 * 60

pub data Offset { minutes: OffsetMinutes }

pub const utc = Offset { minutes: 0 }

// The second at which the campaign's clock shows this date and time.
spec fn second_at(date: time.Date, of_day: time.TimeOfDay) -> Int {
  (time.epoch_day(date) + 719_162) * 86_400
    + of_day.hour * 3600
    + of_day.minute * 60
    + of_day.second
}

spec fn start_of_2000() -> Int {
  (time.epoch_day(time.Date { year: 2000, month: 1, day: 1 }) + 719_162) * 86_400
}

// YYYY-MM-DDTHH:MM:SS, as std writes it.
spec fn written_as(date: time.Date, of_day: time.TimeOfDay) -> [u8] {
  time.date_text(date) + "T" + time.time_of_day_text(of_day)
}

// Reads Z, +HH:MM or -HH:MM.
fn parse_offset(text: Str) -> Offset? {
  if text == "Z" { return utc }
  if text.size != 6 or text[0] is not '+' | '-' { return none }
  distance = try time.TimeOfDay.parse(text.bytes[1..])
  minutes = Int(distance.hour) * 60 + distance.minute
  Offset { minutes: if text[0] == '-' { -minutes } else { minutes } }
}

fn format_offset(offset: Offset) -> Text {
  if offset == utc { return "Z" }
  sign = if offset.minutes < 0 { "-" } else { "+" }
  minutes = offset.minutes.abs()
  "{sign}{(minutes / 60).zero_pad(2)}:{(minutes % 60).zero_pad(2)}"
}

pub Offset is Shown {
  fn text(self) -> Text { format_offset(self) }
}

pub Offset is FromText {
  misfit = "must be Z, or like +02:00 or -05:00"
  fn read(text: Str) -> Offset? { parse_offset(text) }
}

const offset_start = ascii_set("Z+-")

// A date and time of day, counted like a Time. It may be in the year 0, since an offset can bring
// that into the year 1.
type Reading = Int where -366 * day_seconds <= it < 3_652_059 * day_seconds

// What a time's text says, before any calendar is consulted.
data Written { reading: Reading, offset: Offset? }

// Reads a time such as 2027-01-06T09:30:00, which may leave out its seconds or end with an offset.
fn parse(text: Str) -> Written? {
  (date_text, some(rest)) = text.cut('T') else return none
  date = try time.Date.parse(date_text)
  offset_at = rest.find_in_or_end(offset_start)
  offset: Offset? = if offset_at == rest.size { none } else { try parse_offset(rest[offset_at..]) }

  // Rounding a fraction of a second could change a verdict.
  if rest.has('.') { return none }
  of_day = try time.TimeOfDay.parse(rest[..offset_at])

  midnight = (date.day_number() + days_before_1970) * day_seconds
  Written { reading: midnight + of_day.ms_since_midnight() / 1000, offset }
}

// A wait may end after the year 9999, where std's dates stop.
fn format(reading: Second, offset: Offset) -> Text {
  claim every on: time.Date {
    every at: time.TimeOfDay {
      if at.ms == 0 and reading == second_at(on, at) {
        result == written_as(on, at) + format_offset(offset)
      }
    }
  }

  days = reading / day_seconds
  date = time.Date.from_day_number(days % days_in_400_years - days_before_1970)
  year = date.year + days / days_in_400_years * 400
  of_day = reading % day_seconds
  prove every on: time.Date {
    if time.epoch_day(on) + 719_162 == days {
      on.year == year and on.month == date.month and on.day == date.day
    }
  } by {
    same_day_of_the_cycle(on, date, days)
  }

  prove every at: time.TimeOfDay {
    if at.ms == 0 and at.hour * 3600 + at.minute * 60 + at.second == of_day {
      time.time_of_day_text(at)
        == zero_padded(of_day / 3600, 2)
          + ":"
          + zero_padded(of_day / 60 % 60, 2)
          + ":"
          + zero_padded(of_day % 60, 2)
    }
  }

  "{year.zero_pad(4)}-{date.month.zero_pad(2)}-{date.day.zero_pad(2)}T"
    + "{(of_day / 3600).zero_pad(2)}:{(of_day / 60 % 60).zero_pad(2)}:{(of_day % 60).zero_pad(2)}"
    + format_offset(offset)
}

pub table Problem | message: Str {
  bad_time        | "expected a time in the years 1 to 9999, such as 2027-01-06T09:30:00"
  bad_zone_time   | "expected a time in the years 2000 to 9999, such as 2027-01-06T09:30:00"
  skipped_time    | "the zone's clock skips this time, so correct it or join an offset to it"
  repeated_time   | "the zone's clock shows this time twice, so join an offset to it to say which"
}

pub type Listed = at(Time) | refused(Problem)

// Refuses what isn't a time in the calendar's years.
fn invalid(calendar: Calendar) -> Listed {
  :refused(if calendar.zone_name is none { :bad_time } else { :bad_zone_time })
}

spec fn is_invalid(listed: Listed) -> Bool { listed is :refused(:bad_time | :bad_zone_time) }

// With an offset, a time names one second, whichever offset the campaign's clock has then.
spec fn is_converted(listed: Listed, reading: Int, offset: Offset, calendar: Calendar) -> Bool {
  second = reading + (calendar.last_minutes - offset.minutes) * 60
  if second < 0 or second >= 3_652_059 * 86_400 { return is_invalid(listed) }
  if calendar.zone_name is not none and reading_of(calendar, second) < start_of_2000() {
    return is_invalid(listed)
  }

  listed is :at(found) and found == second
}

// Without one, it names the second at which the campaign's clock shows it, if there's just one.
spec fn is_looked_up(listed: Listed, reading: Int, calendar: Calendar) -> Bool {
  if reading < 0 { return is_invalid(listed) }
  if calendar.zone_name is none { return listed is :at(found) and found == reading }
  if reading < start_of_2000() { return is_invalid(listed) }
  match listed {
    :at(only) => every second: Int {
      (reading_of(calendar, second) == reading) == (second == only)
    }
    :refused(:skipped_time) => every second: Int { reading_of(calendar, second) != reading }
    :refused(:repeated_time) => any first: Int {
      any later: Int {
        first < later
          and reading_of(calendar, first) == reading
          and reading_of(calendar, later) == reading
      }
    }
    :refused(:bad_time | :bad_zone_time) => every second: Time {
      reading_of(calendar, second) != reading
    }
  }
}

fn convert(reading: Reading, offset: Offset, calendar: Calendar) -> Listed {
  // Seconds are counted on the calendar's last offset, which needn't be the one in force.
  second =
    Time.of(reading + (calendar.last_minutes - offset.minutes) * 60) else return invalid(calendar)
  if calendar.zone_name is none { return :at(second) }
  if calendar.reading_at(second) < zones.first_reading { invalid(calendar) } else { :at(second) }
}

fn look_up(reading: Reading, calendar: Calendar) -> Listed {
  shown = Time.of(reading) else return invalid(calendar)
  if calendar.zone_name is none { return :at(shown) }
  if shown < zones.first_reading { return invalid(calendar) }
  match calendar.when_shown(shown) {
    :once(second) => if Time.of(second) is some(listed) { :at(listed) } else { invalid(calendar) }
    :skipped => :refused(:skipped_time)
    :twice => :refused(:repeated_time)
  }
}

// Finds the second that a listed time means.
pub fn read(text: Str, calendar: Calendar) -> Listed {
  claim if parse(text) is none { is_invalid(result) }
  claim if parse(text) is some(written) {
    if written.offset is some(offset) {
      is_converted(result, written.reading, offset, calendar)
    } else {
      is_looked_up(result, written.reading, calendar)
    }
  }

  Written { reading, offset } = parse(text) else return invalid(calendar)
  if offset is some(given) { convert(reading, given, calendar) } else { look_up(reading, calendar) }
}

// Writes what the clock shows at this second, with the offset that's in force then.
pub fn write(second: Second, calendar: Calendar) -> Text {
  claim every on: time.Date {
    every at: time.TimeOfDay {
      if at.ms == 0 and reading_of(calendar, second) == second_at(on, at) {
        result
          == written_as(on, at) + format_offset(Offset { minutes: calendar.minutes_at(second) })
      }
    }
  }

  reading = Second.of(calendar.reading_at(second)) else panic("a zone's times are from 2000 on")
  format(reading, Offset { minutes: calendar.minutes_at(second) })
}

// A reading that's a multiple of a week is midnight as a Monday begins, which
// src/spec/calendars.stet relies on.
pub proof fn weeks_begin_on_monday(date: time.Date, of_day: time.TimeOfDay) {
  claim (second_at(date, of_day).floor_mod(7 * 86_400) == 0)
    == (date.weekday() == 1 and of_day.hour == 0 and of_day.minute == 0 and of_day.second == 0)
}

// A full time is read as just that date, time of day and offset.
pub proof fn full_time_is_read(
  text: Str,
  date: time.Date,
  of_day: time.TimeOfDay,
  suffix: Str,
  offset: Offset?,
) {
  require of_day.ms == 0, text == written_as(date, of_day) + suffix
  require offset == parse_offset(suffix), offset is not none or suffix.is_empty()
  require not suffix.has('.')
  claim parse(text) is some(written)
    and written.reading == second_at(date, of_day)
    and written.offset == offset

  day_text = time.date_text(date)
  clock_text = time.time_of_day_text(of_day)
  date_is_read(date)
  time_of_day_is_read(of_day)
  rest = clock_text + suffix
  prove text == day_text + "T" + rest
  prove text.cut('T').0 == day_text and text.cut('T').1 is some(after) and after == rest
  prove rest.find_in_or_end(offset_start) == 8
}

// Any printed time up to the year 9999, listed again on the same calendar, means the same second.
pub proof fn printed_time_reads_back(second: Time, calendar: Calendar) {
  spec reading = reading_of(calendar, second)

  require 0 <= reading < 3_652_059 * 86_400
  require calendar.zone_name is none or reading >= start_of_2000()

  claim read(write(second, calendar), calendar) == :at(second)

  date = time.date_of_epoch_day(reading / 86_400 - 719_162)
  of_day = time.TimeOfDay {
    hour: reading % 86_400 / 3600,
    minute: reading % 3600 / 60,
    second: reading % 60,
    ms: 0,
  }

  prove reading == second_at(date, of_day)

  offset = Offset { minutes: calendar.minutes_at(second) }
  text = write(second, calendar)
  offset_reads_back(offset)
  full_time_is_read(text, date, of_day, format_offset(offset), offset)
}
