// The campaign's calendar: what its clock shows at each second, and when its windows reset.
//
// Seconds are counted evenly, on a clock that always has the calendar's last offset from UTC. A
// *reading* is what the campaign's clock shows, counted in the same way. They're equal wherever the
// offset is the last one, so always if it never changes.
import time
import ./caps { Period, Time, Window, day_seconds, max_length }
import ./months { Day, first_day_of, month_of }

part spec/calendars, proofs/calendars

// The clock was `minutes` ahead of UTC from the end of the era before, up to the second `until`.
pub data Era { until: Time, minutes: time.Offset }

// No change of offset is as large as this, so the effects of two changes can't overlap.
const shortest_era = 2 * day_seconds

// A second or a reading, with room to spare on both sides of a Second.
type Wide = Int where -(1 << 61) <= it <= 1 << 61

pub type Calendar {
  pub readonly zone_name: Text?,
  pub readonly eras: List<Era>,
  pub readonly last_minutes: time.Offset,
}
  claim every j in 0..@eras.size {
    every i in 0..j { @eras[i].until + shortest_era <= @eras[j].until }
  }

pub fn fixed(minutes: time.Offset) -> Calendar {
  Calendar { zone_name: none, eras: [], last_minutes: minutes }
}

pub const utc = fixed(0)

pub fn of_zone(name: Str, take eras: List<Era>, last_minutes: time.Offset) -> Calendar {
  for at in 1..eras.size {
    if eras[at].until - eras[at - 1].until < shortest_era {
      panic("no zone has changed its offset twice in two days since 2000")
    }
  }

  Calendar { zone_name: name, eras, last_minutes }
}

// Eras are numbered by their position. The one after those that are listed never ends.
fn Calendar.era_at(self, second: Int) -> Size {
  claim result == era_of(self, second) and result <= @eras.size

  @eras.partition_point(era => era.until <= second)
}

fn Calendar.minutes_in(self, era: Size) -> time.Offset {
  if era < @eras.size { @eras[era].minutes } else { @last_minutes }
}

// What to add to a second in this era to get its reading.
fn Calendar.lead_in(self, era: Size) -> Int { (@minutes_in(era) - @last_minutes) * 60 }

pub fn Calendar.minutes_at(self, second: Int) -> time.Offset {
  claim reading_of(self, second) == second + (result - @last_minutes) * 60

  @minutes_in(@era_at(second))
}

pub fn Calendar.reading_at(self, second: Wide) -> Int {
  claim result == reading_of(self, second)

  second + @lead_in(@era_at(second))
}

// Returns the first second at which the clock shows this reading or a later one.
fn Calendar.first_reaching(self, reading: Wide) -> Int {
  claim result == second_reaching(self, reading)

  era = @eras.partition_point(each => each.until + (each.minutes - @last_minutes) * 60 <= reading)
  second = reading - @lead_in(era)
  if era == 0 { second } else { max(second, @eras[era - 1].until) }
}

pub type Occurrence = once(Int) | skipped | twice

// Finds the second at which the clock shows this reading.
pub fn Calendar.when_shown(self, reading: Time) -> Occurrence {
  claim (result is :skipped) == every second: Int { reading_of(self, second) != reading }
  claim if result is :once(only) {
    every second: Int { (reading_of(self, second) == reading) == (second == only) }
  }

  claim if result is :twice {
    any first: Int {
      any later: Int {
        first < later and reading_of(self, first) == reading and reading_of(self, later) == reading
      }
    }
  }

  first = @first_reaching(reading)
  if @reading_at(first) != reading { return :skipped }
  era = @era_at(first)
  if era == @eras.size { return :once(first) }

  again = reading - @lead_in(era + 1)
  if again < @eras[era].until { return :once(first) }

  prove first < again and reading_of(self, again) == reading
  :twice
}

// A day lasts until a later one begins, even if the clock goes back over midnight.
fn Calendar.day_at(self, second: Wide) -> Day {
  claim result == day_of(self, second)

  era = @era_at(second)
  var latest = second + @lead_in(era)
  if era > 0 {
    latest = max(latest, @eras[era - 1].until - 1 + @lead_in(era - 1))
  }

  latest.floor_div(day_seconds)
}

// Returns the first day of the period that has this day in it, and that of the next.
fn days_around(period: Period, day: Day) -> (Int, Int) {
  claim result.0 == first_day_in(period, period_with(period, day))
  claim result.1 == first_day_in(period, period_with(period, day) + 1)
  claim day - 31 < result.0 <= day < result.1 <= day + 31

  match period {
    :day => (day, day + 1)
    :week => (day - day.floor_mod(7), day - day.floor_mod(7) + 7)
    :month => {
      month = months.containing(day)
      (months.first_day(month), months.first_day(month + 1))
    }
  }
}

type Near = Int where -1 <= it <= 1 << 60

// Returns the first second at which a showing at `then` no longer counts.
pub fn Calendar.expiry(self, window: Window, then: Near) -> Int {
  claim result == expiry_of(self, window, then) and then < result <= then + max_length

  match window {
    :sliding(length) => then + length
    :calendar(period) => @first_reaching(days_around(period, @day_at(then)).1 * day_seconds)
  }
}

// Returns the earliest second whose showings still count at `now`.
pub fn Calendar.start(self, window: Window, now: Near) -> Int {
  claim result == start_of(self, window, now) and now - max_length < result <= now

  match window {
    :sliding(length) => now - length + 1
    :calendar(period) => @first_reaching(days_around(period, @day_at(now)).0 * day_seconds)
  }
}

// A day begins when the clock first shows that date or a later one, and never comes back.
pub proof fn days_begin_when_first_shown(calendar: Calendar, day: Int, second: Int) {
  claim (day_of(calendar, second) >= day) == any earlier: Instant {
    earlier.second <= second and reading_of(calendar, earlier.second) >= day * 86_400
  }

  first = Instant { second: second_reaching(calendar, day * 86_400) }
  day_has_begun(calendar, day, second)
  first_second_is_first(calendar, day * 86_400, second)
  prove reading_of(calendar, first.second) >= day * 86_400
  prove every earlier: Instant {
    if earlier.second < first.second { reading_of(calendar, earlier.second) < day * 86_400 }
  } by {
    first_second_is_first(calendar, day * 86_400, earlier.second)
  }
}

// If the offset never changes, every day has 24 hours.
pub proof fn fixed_days_are_even(calendar: Calendar, second: Int) {
  require calendar.eras.is_empty()
  claim reading_of(calendar, second) == second
  claim day_of(calendar, second) == second.floor_div(86_400)
  claim start_of(calendar, :calendar(:day), second) == second.floor_div(86_400) * 86_400
  claim start_of(calendar, :calendar(:week), second) == second.floor_div(604_800) * 604_800
  claim expiry_of(calendar, :calendar(:day), second) == (second.floor_div(86_400) + 1) * 86_400
  claim expiry_of(calendar, :calendar(:week), second) == (second.floor_div(604_800) + 1) * 604_800
}
