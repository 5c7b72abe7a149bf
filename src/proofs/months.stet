// The lemmas behind src/months.stet.
part of months

proof fn month_length_is_bounded(month: Int) {
  claim 28 <= first_day_of(month + 1) - first_day_of(month) <= 31
}

pub proof fn months_are_in_order(early: Int, late: Int) {
  require early <= late
  decreases late - early
  claim 28 * (late - early) <= first_day_of(late) - first_day_of(early) <= 31 * (late - early)

  if early < late {
    month_length_is_bounded(early)
    months_are_in_order(early + 1, late)
  }
}

pub proof fn month_has_begun(month: Int, day: Int) {
  claim (first_day_of(month) <= day) == (month <= month_of(day))
}

proof fn months_repeat(month: Int, cycles: Int) {
  claim first_day_of(month + cycles * 4800) == first_day_of(month) + cycles * 146_097
}

proof fn date_is_in_its_month(date: time.Date) {
  spec month = (date.year - 1) * 12 + date.month - 1
  claim first_day_of(month) + date.day - 1 == time.epoch_day(date) + 719_162
  claim time.epoch_day(date) + 719_162 < first_day_of(month + 1)
}
