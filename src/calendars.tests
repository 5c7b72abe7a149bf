import ./zone_model { calendar_of, second_at }

fn lasts(name: Str, period: Period, during: Str, from: Str, to: Str) -> Bool {
  calendar = calendar_of(name)
  second = second_at(calendar, during)
  calendar.start(:calendar(period), second) == second_at(calendar, from)
    and calendar.expiry(:calendar(period), second) == second_at(calendar, to)
}

test "a day begins at 01:00 if midnight is skipped" {
  began = "2024-09-08T01:00:00-03:00"
  expect lasts("America/Santiago", :day, began, began, "2024-09-09T00:00:00-03:00")
}

test "a day begins at the first of two midnights" {
  began = "2027-11-07T00:00:00-04:00"
  expect lasts("America/Havana", :day, "2027-11-07T00:00:00-05:00", began, "2027-11-08T05:00:00Z")
}

test "a day that has begun goes on, though the clock goes back to the date before" {
  during = each("2009-11-01T00:00:59-02:30", "2009-10-31T23:01:00-03:30")
  began = "2009-11-01T00:00:00-02:30"
  expect lasts("America/St_Johns", :day, during, began, "2009-11-02T00:00:00-03:30")
  expect lasts("America/St_Johns", :month, during, began, "2009-12-01T00:00:00-03:30")
}

test "a date that's skipped takes no time" {
  during = "2011-12-29T23:59:59-10:00"
  expect lasts("Pacific/Apia", :day, during, "2011-12-29T10:00:00Z", "2011-12-31T00:00:00+14:00")
  expect lasts("Pacific/Apia", :week, during, "2011-12-26T10:00:00Z", "2012-01-02T00:00:00+14:00")
}

// Made-up clocks change by whole hours, by more and sooner than any real one.
type Hours = Int where -23 <= it <= 23
type EraHours = Int where 48 <= it <= 100
type Changes = List<(EraHours, Hours)> where it.size <= 4

test "a made-up clock agrees with watching it hour by hour" (changes: Changes, last: Hours) {
  var eras = List<Era>(), until = 5 * day_seconds
  for (hours, offset) in changes {
    until += hours * 3600
    eras.push(Era { until, minutes: offset * 60 })
  }

  calendar = of_zone("made up", eras, last * 60)
  var day = 0, began = 0, shown_at = Map<Int, List<Int>>()
  for second in 0..30 * day_seconds by 3600 {
    minutes = eras.first_where(era => second < era.until)?.minutes else last * 60
    reading = second + (minutes - last * 60) * 60
    expect calendar.minutes_at(second) == minutes and calendar.reading_at(second) == reading
    shown_at.get_or_insert(reading, []).push(second)
    if reading / day_seconds > day {
      if day > 2 { expect calendar.expiry(:calendar(:day), began) == second }
      day = reading / day_seconds
      began = second
    }

    if day > 2 {
      expect calendar.start(:calendar(:day), second + 3599) == began
    }
  }

  for reading in 3 * day_seconds..27 * day_seconds by 3600 {
    expected: Occurrence = match shown_at.get(reading) else [] {
      [] => :skipped
      [second] => :once(second)
      else => :twice
    }

    expect calendar.when_shown(reading) == expected
  }
}
