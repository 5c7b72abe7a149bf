test "each month begins where the one before it ends, from the year 1 until long after 9999" {
  var day = 0
  for month in 0..12 * 12_000 {
    expect first_day(month) == day
    expect containing(day) == month and containing(day - 1) == month - 1
    day += time.days_in_month(month / 12 + 1, month % 12 + 1)
  }
}
