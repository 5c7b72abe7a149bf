// The types that the whole program shares: times, caps, ads and showings. src/meaning.stet says
// what it takes to obey a cap.

pub const day_seconds = 86_400
pub const week_seconds = 604_800

// This limit only keeps sums of window lengths well inside an Int.
pub const max_length = 1_000_000_000 * day_seconds

pub type Count = Int where 1 <= it
pub type Length = Int where 1 <= it <= max_length  // in seconds

// Seconds since midnight at the start of Monday, January 1 of the year 1, on the even clock that
// src/calendars.stet describes. The range is the years 1 to 9999.
pub type Time = Int where 0 <= it < 3_652_059 * day_seconds

// Counted like a Time, but with room to add windows to one.
pub type Second = Int where 0 <= it <= 1 << 60

// The most and the least that each can last, if the clock doesn't change.
pub table Period | longest: Length  | shortest: Length {
  day            | day_seconds      | day_seconds
  week           | week_seconds     | week_seconds
  month          | 31 * day_seconds | 28 * day_seconds
}

// A sliding window moves with the clock, and a calendar window resets at midnight.
pub type Window = sliding(Length) | calendar(Period)

pub type Scope = ad | campaign

pub data Cap { count: Count, window: Window, scope: Scope }

pub data Ad { name: Text }
pub data Showing { time: Time, ad: Ad }

// A resetting window is taken at its longest usual length, and may last more or less than that.
pub fn Window.length(self) -> Length {
  match self {
    :sliding(length) => length
    :calendar(period) => period.longest
  }
}
