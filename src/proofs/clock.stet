// The lemmas behind src/clock.stet.
part of clock

// `first` is the same day as `date`, but in the calendar's first 400 years.
proof fn same_day_of_the_cycle(date: time.Date, first: time.Date, days: Int) {
  require days >= 0, time.epoch_day(date) + 719_162 == days
  require first == time.date_of_epoch_day(days % 146_097 - 719_162)
  claim date.year == first.year + days / 146_097 * 400
  claim date.month == first.month and date.day == first.day

  cycles = (date.year - 1) / 400
  prove date.year >= 1
  earlier = time.Date { year: date.year - cycles * 400, month: date.month, day: date.day }
  prove time.epoch_day(earlier) == time.epoch_day(date) - cycles * 146_097
  prove 0 <= time.epoch_day(earlier) + 719_162 < 146_097
}

proof fn date_is_read(date: time.Date) {
  claim time.Date.parse(time.date_text(date)) == date
  claim time.date_text(date).size == 10 and not time.date_text(date).has('T')

  time.date_text_round_trip(date, time.date_text(date))
}

proof fn time_of_day_is_read(of_day: time.TimeOfDay) {
  require of_day.ms == 0
  claim time.time_of_day_text(of_day).size == 8
  claim every byte in time.time_of_day_text(of_day) { byte is '0'..='9' | ':' }
  claim time.TimeOfDay.parse(time.time_of_day_text(of_day)) == of_day
}

proof fn offset_reads_back(offset: Offset) {
  claim parse_offset(format_offset(offset)) == offset
  claim not format_offset(offset).is_empty() and not format_offset(offset).has('.')

  if offset != utc {
    minutes = offset.minutes.abs()
    distance = time.TimeOfDay { hour: minutes / 60, minute: minutes % 60, second: 0, ms: 0 }
    text = format_offset(offset)
    prove text.size == 6
    prove text.bytes[1..] == zero_padded(minutes / 60, 2) + ":" + zero_padded(minutes % 60, 2)
    prove time.TimeOfDay.parse(text.bytes[1..]) == distance
  }
}
