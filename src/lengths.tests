import ./caps { day_seconds }
import ./zone_model { calendar_of, distinct_names, resets, rules_of }

// The lengths of all runs of this many periods.
fn runs(seconds: [Int], count: Int) -> List<Int> {
  List.filled_by(seconds.size - count, at => seconds[at + count] - seconds[at])
}

test "in every zone, the answers are exact for windows of up to 31 days, and safe for longer ones" {
  set_time_limit(120s)
  for name in distinct_names() {
    measured = Measured(calendar_of(name))
    for period in Period.all {
      seconds = resets(rules_of(name), period)
      expect (name, runs(seconds, 1).max()) == (name, measured.longest(:calendar(period)))

      // A window touches two more periods than it can hold whole with a second to spare at each
      // end.
      for count in List.filled_by(33, at => at) + [53, 366, 1000] {
        least = runs(seconds, count).min() else panic("there are over 1,500 months")
        expect (name, measured.most_touched(period, least + 2) >= count + 2) == (name, true)
        exact = min(least + 1, 31 * day_seconds)
        expect (name, measured.most_touched(period, exact) <= count + 1) == (name, true)
      }
    }
  }
}

test "New York's days last from 23 to 25 hours" {
  measured = Measured(calendar_of("America/New_York"))
  expect measured.longest(:calendar(:day)) == 25 * 3600
  expect measured.most_touched(:day, 23 * 3600 + 1) == 2
  expect measured.most_touched(:day, 23 * 3600 + 2) == 3
}

test "a skipped date shortens its week, but isn't a day that a window can touch" {
  measured = Measured(calendar_of("Pacific/Fakaofo"))
  expect measured.most_touched(:day, day_seconds) == 2
  expect measured.most_touched(:week, 6 * day_seconds + 2) == 3
}
