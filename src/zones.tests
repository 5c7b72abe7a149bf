import ./zone_model { calendar_of, distinct_names, new_year, rules_of, second_of }

test "only a name in the database is a zone" {
  expect load(each("", "America/Gotham", "america/new_york", "America", "+02:00", "../UTC")) is none
  expect load("US/Eastern")?.zone_name == "US/Eastern"
}

test "only changes of offset since 2000 count" {
  expect calendar_of("Asia/Tokyo").eras.is_empty()

  // Salta has had one summer time since 2000. That March, only the kind of its offset changed.
  expect calendar_of("America/Argentina/Salta").eras.size == 2
}

test "every zone has the library's offsets, and its days, from 2000 to 2100 and in 9999" {
  set_time_limit(120s)
  dates = new_year(2000).through(new_year(2100))
    + new_year(9999).through(time.Date { year: 9999, month: 12, day: 31 })
  for name in distinct_names() {
    calendar = calendar_of(name)
    rules = rules_of(name)
    wrong = dates.first_where(date => {
      began = rules.start_of_day(date)
      second = second_of(calendar, began)
      calendar.expiry(:calendar(:day), second - 1) != second
        or calendar.minutes_at(second) * 60 != rules.offset_at(began).seconds
    })

    expect (name, wrong) is (_, none)
  }
}
