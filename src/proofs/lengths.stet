// The lemmas behind src/lengths.stet.
part of lengths

// Where the period that has this second in it begins, and how long it lasts.
spec fn began(calendar: Calendar, period: Period, second: Int) -> Int {
  start_of(calendar, :calendar(period), second)
}

spec fn lasts(calendar: Calendar, period: Period, second: Int) -> Int {
  expiry_of(calendar, :calendar(period), second) - began(calendar, period, second)
}

spec fn is_short(calendar: Calendar, period: Period, second: Int) -> Bool {
  lasts(calendar, period, second) < period.shortest
}

spec fn describes(spread: Spread, calendar: Calendar, period: Period) -> Bool {
  opaque
  (every at: Instant {
    period.shortest - spread.loss <= lasts(calendar, period, at.second) <= spread.longest
  })
    and every early: Instant {
      every late: Instant {
        distance = began(calendar, period, late.second) - began(calendar, period, early.second)
        if is_short(calendar, period, early.second) and is_short(calendar, period, late.second) {
          distance <= 0 or distance >= spread.gap
        }
      }
    }
}

// These measurements take in the period that has this second in it.
spec fn is_noted(
  calendar: Calendar,
  period: Period,
  second: Int,
  longest: Int,
  loss: Int,
  short_starts: [Int],
) -> Bool {
  period.shortest - loss <= lasts(calendar, period, second) <= longest
    and if is_short(calendar, period, second) { short_starts.has(began(calendar, period, second)) }
}

proof fn changes_stand_for_all(
  calendar: Calendar,
  period: Period,
  second: Int,
  longest: Int,
  loss: Int,
  short_starts: [Int],
) {
  require longest >= period.longest, loss >= 0
  require every era in calendar.eras {
    is_noted(calendar, period, era.until - 1, longest, loss, short_starts)
      and is_noted(calendar, period, era.until, longest, loss, short_starts)
  }

  claim is_noted(calendar, period, second, longest, loss, short_starts)

  start = began(calendar, period, second)
  expiry = expiry_of(calendar, :calendar(period), second)
  calendars.window_is_around(calendar, :calendar(period), second)
  if calendar.eras.first_where(era => start <= era.until <= expiry) is some(era) {
    calendars.period_is_a_stretch(calendar, period, second, min(era.until, expiry - 1))
  } else {
    calendars.untouched_period_is_usual(calendar, period, second)
  }
}

proof fn windows_last_a_second(calendar: Calendar, window: Window, from: Int, windows: Int) {
  require windows >= 0
  decreases windows
  claim from + windows <= reach(calendar, window, from, windows)

  if windows > 0 {
    windows_last_a_second(calendar, window, expiry_of(calendar, window, from), windows - 1)
  }
}

// The whole periods from the reset at `from` reach `end`. None that begins before `calm_until` is
// short, so at most `short_periods` of them are.
proof fn whole_periods_last(
  calendar: Calendar,
  period: Period,
  spread: Spread,
  from: Int,
  end: Int,
  calm_until: Int,
  short_periods: Int,
  whole: Int,
) {
  require describes(spread, calendar, period), began(calendar, period, from) == from
  require whole >= 0, short_periods >= 0
  require every at: Instant {
    if from <= began(calendar, period, at.second) < calm_until {
      not is_short(calendar, period, at.second)
    }
  }

  require end <= calm_until + short_periods * spread.gap
  require end <= from + whole * period.shortest - short_periods * spread.loss
  decreases whole
  claim end <= reach(calendar, :calendar(period), from, whole)

  windows_last_a_second(calendar, :calendar(period), from, whole)
  if from < end {
    first = Instant { second: from }
    next = expiry_of(calendar, :calendar(period), first.second)
    calendars.next_period_follows(calendar, period, from)
    if is_short(calendar, period, first.second) {
      whole_periods_last(
        calendar,
        period,
        spread,
        next,
        end,
        from + spread.gap,
        short_periods - 1,
        whole - 1,
      )
    } else {
      whole_periods_last(calendar, period, spread, next, end, calm_until, short_periods, whole - 1)
    }
  }
}

// The period that has the second `from` in it, and `whole` more, cover the next `rest` seconds.
proof fn window_is_covered(
  calendar: Calendar,
  period: Period,
  spread: Spread,
  from: Int,
  rest: Int,
  short_periods: Int,
  whole: Int,
) {
  require describes(spread, calendar, period), whole >= 0, short_periods >= 0
  require rest <= short_periods * spread.gap
  require rest <= whole or rest + short_periods * spread.loss <= whole * period.shortest
  claim from + rest < reach(calendar, :calendar(period), from, 1 + whole)

  next = expiry_of(calendar, :calendar(period), from)
  calendars.next_period_follows(calendar, period, from)
  if rest <= whole {
    windows_last_a_second(calendar, :calendar(period), next, whole)
  } else {
    whole_periods_last(calendar, period, spread, next, next + rest, next, short_periods, whole)
  }
}
