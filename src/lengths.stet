// Measures how far a calendar's days, weeks and months stray from their usual lengths.
import ./calendars { Calendar }
import ./caps { Length, Period, Window }

// No period lasts more than `longest`. A *short* one lasts less than it could on a clock that never
// changes, by at most `loss`, and any two of those begin at least `gap` apart.
pub data Spread { longest: Int, loss: Int, gap: Int }

// Only a period that a change of offset touches can have an unusual length.
fn measure(calendar: Calendar, period: Period) -> Spread {
  var spread = Spread { longest: period.length, loss: 0, gap: Int.max_value() }
  var last_short: Int? = none
  for era in calendar.eras {
    for second in era.until - 1..=era.until {
      start = calendar.start(:calendar(period), second)
      length = calendar.expiry(:calendar(period), second) - start
      spread.longest = max(spread.longest, length)
      if length >= period.shortest or last_short == start { continue }
      spread.loss = max(spread.loss, period.shortest - length)
      if last_short is some(earlier) { spread.gap = min(spread.gap, start - earlier) }
      last_short = start
    }
  }

  spread
}

// A calendar, with what it takes to compare windows on it.
pub type Measured { pub readonly calendar: Calendar, day: Spread, week: Spread, month: Spread }

pub fn Measured.new(calendar: Calendar) -> Measured {
  Measured {
    calendar,
    day: measure(calendar, :day),
    week: measure(calendar, :week),
    month: measure(calendar, :month),
  }
}

fn Measured.spread(self, period: Period) -> Spread {
  match period {
    :day => @day
    :week => @week
    :month => @month
  }
}

// Returns the most that this window can last.
pub fn Measured.longest(self, window: Window) -> Int {
  match window {
    :sliding(length) => length
    :calendar(period) => @spread(period).longest
  }
}

// Returns how many periods a sliding window can touch. That's exact up to 31 days in every real
// zone, and may be too many for a longer one.
pub fn Measured.most_touched(self, period: Period, length: Length) -> Int {
  // The window may begin in the last second before a reset.
  rest = length - 1
  spread = @spread(period)
  if spread.loss == 0 { return 1 + rest.ceil_div(period.shortest) }
  1 + (rest + rest.ceil_div(spread.gap) * spread.loss).ceil_div(period.shortest)
}
