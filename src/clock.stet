// Reads and writes times on the campaign's clock, which is a fixed distance from UTC.
import time
import ./caps { Second, Time, day_seconds }

// Minutes ahead of UTC.
type OffsetMinutes = Int where -24 * 60 < it < 24 * 60

pub data Offset { minutes: OffsetMinutes }

pub const utc = Offset { minutes: 0 }

// From January 1 of the year 1, where a Time begins, to that of 1970, where std's day numbers do.
const days_before_1970 = 719_162

// The calendar repeats after this long.
const days_in_400_years = 146_097

// Reads Z, +HH:MM or -HH:MM.
fn parse_offset(text: Str) -> Offset? {
  if text == "Z" { return utc }
  if text.size != 6 or text[0] is not '+' | '-' { return none }
  distance = try time.TimeOfDay.parse(text.bytes[1..])
  minutes = Int(distance.hour) * 60 + distance.minute
  Offset { minutes: if text[0] == '-' { -minutes } else { minutes } }
}

fn format_offset(offset: Offset) -> Text {
  if offset == utc { return "Z" }
  sign = if offset.minutes < 0 { "-" } else { "+" }
  minutes = offset.minutes.abs()
  "{sign}{(minutes / 60).zero_pad(2)}:{(minutes % 60).zero_pad(2)}"
}

pub Offset is Shown {
  fn text(self) -> Text { format_offset(self) }
}

pub Offset is FromText {
  misfit = "must be Z, or like +02:00 or -05:00"
  fn read(text: Str) -> Offset? { parse_offset(text) }
}

const offset_start = ascii_set("Z+-")

// Reads a time such as 2027-01-06T09:30:00, whose seconds may be left out. If it ends with an
// offset, it's converted to the campaign's clock, and otherwise it's already on it.
pub fn parse(text: Str, campaign: Offset) -> Time? {
  (date_text, some(rest)) = text.cut('T') else return none
  date = try time.Date.parse(date_text)
  offset_at = rest.find_in_or_end(offset_start)
  written = if offset_at == rest.size { campaign } else { try parse_offset(rest[offset_at..]) }

  // Rounding a fraction of a second could change a verdict.
  if rest.has('.') { return none }
  of_day = try time.TimeOfDay.parse(rest[..offset_at])

  midnight = (date.day_number() + days_before_1970) * day_seconds
  Time.of(midnight + of_day.ms_since_midnight() / 1000 + (campaign.minutes - written.minutes) * 60)
}

// A wait may end after the year 9999, where std's dates stop.
pub fn format(second: Second, campaign: Offset) -> Text {
  days = second / day_seconds
  date = time.Date.from_day_number(days % days_in_400_years - days_before_1970)
  year = date.year + days / days_in_400_years * 400
  of_day = second % day_seconds
  "{year.zero_pad(4)}-{date.month.zero_pad(2)}-{date.day.zero_pad(2)}T"
    + "{(of_day / 3600).zero_pad(2)}:{(of_day / 60 % 60).zero_pad(2)}:{(of_day % 60).zero_pad(2)}"
    + format_offset(campaign)
}
