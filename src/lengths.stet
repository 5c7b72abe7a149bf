// Measures how far a calendar's days, weeks and months stray from their usual lengths.
import ./calendars { Calendar, Instant, expiry_of, reach, start_of }
import ./caps { Length, Period, Window }

part proofs/lengths

type Gap = Int where 1 <= it

// No period lasts more than `longest`. A *short* one lasts less than it could on a clock that never
// changes, by at most `loss`, and any two of those begin at least `gap` apart.
data Spread { longest: Length, loss: Size, gap: Gap }

type Start = Int where -(1 << 60) <= it <= 1 << 60

fn smallest_gap(starts: [Start]) -> Gap {
  claim every a in starts {
    every b in starts {
      if a < b { b - a >= result }
    }
  }

  sorted = starts.sorted()
  var gap: Gap = Int.max_value()
  for at in 1..sorted.size {
    invariant every j in 0..min(at, sorted.size) {
      every i in 0..j {
        if sorted[i] < sorted[j] { sorted[j] - sorted[i] >= gap }
      }
    }

    if sorted[at - 1] < sorted[at] { gap = min(gap, sorted[at] - sorted[at - 1]) }
  }

  gap
}

fn measure(calendar: Calendar, period: Period) -> Spread {
  claim describes(result, calendar, period)

  // Only a period that a change of offset touches can have an unusual length.
  var longest: Length = period.longest, loss: Size = 0, short_starts = List<Start>()
  for at, era in calendar.eras {
    // The periods on both sides of each change so far have been measured.
    invariant every done in calendar.eras[..at] {
      is_noted(calendar, period, done.until - 1, longest, loss, short_starts)
        and is_noted(calendar, period, done.until, longest, loss, short_starts)
    }

    for second in [era.until - 1, era.until] {
      start = calendar.start(:calendar(period), second)
      length = calendar.expiry(:calendar(period), second) - start
      longest = max(longest, length)
      if length < period.shortest {
        loss = max(loss, period.shortest - length)
        short_starts.push(start)
      }
    }
  }

  prove every at: Instant {
    is_noted(calendar, period, at.second, longest, loss, short_starts)
  } by {
    changes_stand_for_all(calendar, period, at.second, longest, loss, short_starts)
  }

  Spread { longest, loss, gap: smallest_gap(short_starts) }
}

// A calendar, with what it takes to compare windows on it.
pub type Measured { pub readonly calendar: Calendar, day: Spread, week: Spread, month: Spread }
  claim describes(@day, @calendar, :day)
  claim describes(@week, @calendar, :week)
  claim describes(@month, @calendar, :month)

pub fn Measured.new(calendar: Calendar) -> Measured {
  claim result.calendar == calendar

  Measured {
    calendar,
    day: measure(calendar, :day),
    week: measure(calendar, :week),
    month: measure(calendar, :month),
  }
}

fn Measured.spread(self, period: Period) -> Spread {
  claim describes(result, @calendar, period)

  match period {
    :day => @day
    :week => @week
    :month => @month
  }
}

// Returns the most that this window can last.
pub fn Measured.longest(self, window: Window) -> Length {
  claim every now: Int { now - start_of(@calendar, window, now) < result }

  prove every now: Int { now < expiry_of(@calendar, window, now) }

  match window {
    :sliding(length) => length
    :calendar(period) => @spread(period).longest
  }
}

// Returns how many periods a sliding window can touch. That's exact up to 31 days in every real
// zone, and may be too many for a longer one.
pub fn Measured.most_touched(self, period: Period, length: Length) -> Int {
  claim result >= 1
  claim every now: Int {
    now < reach(@calendar, :calendar(period), now - length + 1, result)
  }

  // The window may begin in the last second before a reset.
  rest = length - 1
  spread = @spread(period)
  short_periods = rest.ceil_div(spread.gap)

  // This can't overflow in a real zone. If it does, each period still lasts at least a second.
  needed = short_periods.checked_mul(spread.loss)?.checked_add(rest)
  whole = if needed is some(seconds) { seconds.ceil_div(period.shortest) } else { rest }
  prove every now: Int {
    now < reach(@calendar, :calendar(period), now - rest, 1 + whole)
  } by {
    window_is_covered(@calendar, period, spread, now - rest, rest, short_periods, whole)
  }

  1 + whole
}
