// What a cap is. src/meaning.stet says what it takes to obey one.
import ./months

pub const day_seconds = 86_400
pub const week_seconds = 604_800

// This limit only keeps sums of window lengths well inside an Int.
pub const max_length = 1_000_000_000 * day_seconds

pub type Count = Int where 1 <= it
pub type Length = Int where 1 <= it <= max_length  // in seconds

// Seconds since midnight at the start of Monday, January 1 of the year 1, so that every day and
// every week begins at a multiple of its length. The range is the years 1 to 9999.
pub type Time = Int where 0 <= it < 3_652_059 * day_seconds

// Counted like a Time, but with room to add windows to one.
pub type Second = Int where 0 <= it <= 1 << 60

// The most and the least that each can last, if the clock doesn't change.
pub table Period | length: Length   | shortest: Length {
  day            | day_seconds      | day_seconds
  week           | week_seconds     | week_seconds
  month          | 31 * day_seconds | 28 * day_seconds
}

// A sliding window moves with the clock, and a calendar window resets at midnight.
pub type Window = sliding(Length) | calendar(Period)

pub type Scope = ad | campaign

pub data Cap { count: Count, window: Window, scope: Scope }

pub data Ad { name: Text }
pub data Showing { time: Time, ad: Ad }

pub fn Window.length(self) -> Length {
  match self {
    :sliding(length) => length
    :calendar(period) => period.length
  }
}

// Returns the first second at which a showing at `then` no longer counts.
pub fn Window.expiry(self, then: Second) -> Int {
  match self {
    :sliding(length) => then + length
    :calendar(:day) => (then.floor_div(day_seconds) + 1) * day_seconds
    :calendar(:week) => (then.floor_div(week_seconds) + 1) * week_seconds
    :calendar(:month) => months.first_day(months.containing(then / day_seconds) + 1) * day_seconds
  }
}

// Returns the earliest second whose showings still count at `now`.
pub fn Window.start(self, now: Second) -> Int {
  match self {
    :sliding(length) => now - length + 1
    :calendar(:month) => months.first_day(months.containing(now / day_seconds)) * day_seconds
    :calendar(_) => @expiry(now) - @length()
  }
}
