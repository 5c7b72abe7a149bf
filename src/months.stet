// Where months begin. Days and months are counted from 0, which is January 1 of the year 1, and the
// Gregorian calendar is continued in both directions.
import time

part proofs/months

// From January 1 of the year 1 to that of 1970, where std's day numbers begin.
pub const days_before_1970 = 719_162

// The calendar repeats after this long.
pub const days_in_400_years = 146_097
const months_in_400_years = 4800

// These limits are far beyond the longest wait, and only keep sums inside an Int.
pub type Day = Int where -(1 << 45) <= it <= 1 << 45
pub type Month = Int where -(1 << 50) <= it <= 1 << 50

pub spec fn first_day_of(month: Int) -> Int {
  opaque

  // Years are counted from March here, so that a leap day comes last. Five months from March or
  // August have 153 days.
  year = (month + 10).floor_div(12)
  leap_days = year.floor_div(4) - year.floor_div(100) + year.floor_div(400)
  365 * year + leap_days + (153 * (month + 10).floor_mod(12) + 2) / 5 - 306
}

pub spec fn month_of(day: Int) -> Int {
  opaque

  claim first_day_of(result) <= day < first_day_of(result + 1)

  estimate = (day * 4800).floor_div(146_097)
  if day < first_day_of(estimate) { return estimate - 1 }
  if day < first_day_of(estimate + 1) { estimate } else { estimate + 1 }
}

pub fn first_day(month: Month) -> Int {
  claim result == first_day_of(month)

  in_cycle = month.floor_mod(months_in_400_years)
  date = time.Date { year: in_cycle / 12 + 1, month: in_cycle % 12 + 1, day: 1 }
  month.floor_div(months_in_400_years) * days_in_400_years + date.day_number() + days_before_1970
}

pub fn containing(day: Day) -> Month {
  claim result == month_of(day)

  date = time.Date.from_day_number(day.floor_mod(days_in_400_years) - days_before_1970)
  in_cycle = (date.year - 1) * 12 + date.month - 1
  cycles = day.floor_div(days_in_400_years)
  month = cycles * months_in_400_years + in_cycle
  prove month == month_of(day) by {
    date_is_in_its_month(date)
    months_repeat(in_cycle, cycles)
    months_repeat(in_cycle + 1, cycles)
    month_has_begun(month, day)
  }

  month
}

// The months that claims speak of are those of std's dates.
pub proof fn months_are_those_of_dates(date: time.Date) {
  spec month = (date.year - 1) * 12 + date.month - 1
  claim month_of(time.epoch_day(date) + 719_162) == month

  date_is_in_its_month(date)
}
