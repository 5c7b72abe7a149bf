// The lemmas behind src/calendars.stet.
part of calendars

proof fn first_second_is_first(calendar: Calendar, reading: Int, second: Int) {
  spec first = second_reaching(calendar, reading)
  claim reading_of(calendar, first) >= reading
  claim if second < first { reading_of(calendar, second) < reading }
  claim reading - 2 * 86_400 < first < reading + 2 * 86_400
}

proof fn day_has_begun(calendar: Calendar, day: Int, second: Int) {
  claim (second_reaching(calendar, day * 86_400) <= second) == (day <= day_of(calendar, second))
}

proof fn period_has_begun(calendar: Calendar, period: Period, number: Int, second: Int) {
  claim (beginning(calendar, period, number) <= second)
    == (number <= period_of(calendar, period, second))

  day_has_begun(calendar, first_day_in(period, number), second)
}

// A period is the stretch of time from its start to its expiry.
pub proof fn period_is_a_stretch(calendar: Calendar, period: Period, at: Int, other: Int) {
  spec window = Window.calendar(period)
  claim (start_of(calendar, window, at) <= other)
    == (period_of(calendar, period, at) <= period_of(calendar, period, other))
  claim (other < expiry_of(calendar, window, at))
    == (period_of(calendar, period, other) <= period_of(calendar, period, at))

  period_has_begun(calendar, period, period_of(calendar, period, at), other)
  period_has_begun(calendar, period, period_of(calendar, period, at) + 1, other)
}

pub proof fn window_is_around(calendar: Calendar, window: Window, at: Int) {
  spec start = start_of(calendar, window, at)
  spec expiry = expiry_of(calendar, window, at)
  claim start <= at < expiry
  claim at - max_length < start and expiry <= at + max_length
  claim if window is :calendar(_) { expiry - start <= 35 * 86_400 }

  if window is :calendar(period) {
    number = period_of(calendar, period, at)
    period_is_a_stretch(calendar, period, at, at)
    months.months_are_in_order(number, number + 1)
  }
}

pub proof fn next_period_follows(calendar: Calendar, period: Period, at: Int) {
  spec next = expiry_of(calendar, :calendar(period), at)
  claim at < next and start_of(calendar, :calendar(period), next) == next

  window_is_around(calendar, :calendar(period), at)
  window_is_around(calendar, :calendar(period), next)
  period_is_a_stretch(calendar, period, at, next - 1)
  period_is_a_stretch(calendar, period, next, next - 1)
}

// A period has its usual length unless the offset changes within it, or as it begins or ends.
pub proof fn untouched_period_is_usual(calendar: Calendar, period: Period, at: Int) {
  spec start = start_of(calendar, :calendar(period), at)
  spec expiry = expiry_of(calendar, :calendar(period), at)

  require every era in calendar.eras { era.until < start or expiry < era.until }

  claim period.shortest <= expiry - start <= period.longest

  number = period_of(calendar, period, at)
  months.months_are_in_order(number, number + 1)
}

// Each window ends in a later period than the one before.
pub proof fn reach_passes_periods(
  calendar: Calendar,
  period: Period,
  from: Int,
  windows: Int,
  second: Int,
) {
  require windows >= 1
  require period_of(calendar, period, second) < period_of(calendar, period, from) + windows
  decreases windows
  claim second < reach(calendar, :calendar(period), from, windows)

  next = expiry_of(calendar, :calendar(period), from)
  period_is_a_stretch(calendar, period, from, second)
  period_is_a_stretch(calendar, period, from, next)
  if windows > 1 {
    reach_passes_periods(calendar, period, next, windows - 1, second)
  }
}
