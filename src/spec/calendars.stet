// What a calendar's readings, days and windows are, for claims. None of this runs.
part of calendars

// Stands for any second, since `every second: Int` covers only those that fit in 64 bits.
pub spec data Instant { second: Int }

spec fn era_of(calendar: Calendar, second: Int) -> Int {
  opaque

  claim 0 <= result <= calendar.eras.size
  claim if result > 0 { calendar.eras[result - 1].until <= second }
  claim if result < calendar.eras.size { second < calendar.eras[result].until }

  calendar.eras.find_where(era => second < era.until) else calendar.eras.size
}

spec fn lead_of(calendar: Calendar, era: Int) -> Int {
  listed = calendar.eras.get(era) else return 0
  (listed.minutes - calendar.last_minutes) * 60
}

// What the campaign's clock shows at this second.
pub spec fn reading_of(calendar: Calendar, second: Int) -> Int {
  second + lead_of(calendar, era_of(calendar, second))
}

// The latest date that the clock has shown by this second.
pub spec fn day_of(calendar: Calendar, second: Int) -> Int {
  opaque

  era = era_of(calendar, second)
  if era == 0 { return reading_of(calendar, second).floor_div(86_400) }
  before_change = calendar.eras[era - 1].until - 1 + lead_of(calendar, era - 1)
  max(reading_of(calendar, second), before_change).floor_div(86_400)
}

// The number of the day, week or month that has this day in it. Day 0 is a Monday.
pub spec fn period_with(period: Period, day: Int) -> Int {
  match period {
    :day => day
    :week => day.floor_div(7)
    :month => month_of(day)
  }
}

// The number of the day, week or month that this second is in.
pub spec fn period_of(calendar: Calendar, period: Period, second: Int) -> Int {
  period_with(period, day_of(calendar, second))
}

spec fn first_day_in(period: Period, number: Int) -> Int {
  match period {
    :day => number
    :week => number * 7
    :month => first_day_of(number)
  }
}

// The first era in which the clock gets as far as this reading.
spec fn era_reaching(calendar: Calendar, reading: Int) -> Int {
  opaque

  claim 0 <= result <= calendar.eras.size
  claim if result > 0 {
    calendar.eras[result - 1].until + lead_of(calendar, result - 1) <= reading
  }

  claim if result < calendar.eras.size {
    reading < calendar.eras[result].until + lead_of(calendar, result)
  }

  calendar.eras.find_where(era => reading < era.until + (era.minutes - calendar.last_minutes) * 60)
    else calendar.eras.size
}

// The first second at which the clock shows this reading or a later one.
spec fn second_reaching(calendar: Calendar, reading: Int) -> Int {
  opaque

  era = era_reaching(calendar, reading)
  second = reading - lead_of(calendar, era)
  if era == 0 { second } else { max(second, calendar.eras[era - 1].until) }
}

spec fn beginning(calendar: Calendar, period: Period, number: Int) -> Int {
  second_reaching(calendar, first_day_in(period, number) * 86_400)
}

// The earliest second whose showings still count at `now`.
pub spec fn start_of(calendar: Calendar, window: Window, now: Int) -> Int {
  match window {
    :sliding(length) => now - length + 1
    :calendar(period) => beginning(calendar, period, period_of(calendar, period, now))
  }
}

// The first second at which a showing at `then` no longer counts.
pub spec fn expiry_of(calendar: Calendar, window: Window, then: Int) -> Int {
  match window {
    :sliding(length) => then + length
    :calendar(period) => beginning(calendar, period, period_of(calendar, period, then) + 1)
  }
}

// Where this many windows end, if the first has the second `from` in it and each follows the last.
pub spec fn reach(calendar: Calendar, window: Window, from: Int, windows: Int) -> Int {
  decreases windows

  if windows <= 0 { return from }
  reach(calendar, window, expiry_of(calendar, window, from), windows - 1)
}
