// The campaign's calendar: what its clock shows at each second, and when its windows reset.
//
// Seconds are counted evenly, on a clock that always has the calendar's last offset from UTC. A
// *reading* is what the campaign's clock shows, counted in the same way. They're equal wherever the
// offset is the last one, so always if it never changes.
import time
import ./caps { Period, Time, Window, day_seconds }
import ./months { Day, first_day_of, month_of }

part spec/calendars

// The clock was `minutes` ahead of UTC from the end of the era before, up to the second `until`.
pub data Era { until: Time, minutes: time.Offset }

// No change of offset is as large as this, so the effects of two changes can't overlap.
const shortest_era = 2 * day_seconds

// A second or a reading, with room to spare on both sides of a Second.
type Wide = Int where -(1 << 61) <= it <= 1 << 61

pub type Calendar {
  pub readonly zone_name: Text?,
  pub readonly eras: List<Era>,
  pub readonly last_minutes: time.Offset,
}
  claim every j in 0..@eras.size {
    every i in 0..j { @eras[i].until + shortest_era <= @eras[j].until }
  }

pub fn fixed(minutes: time.Offset) -> Calendar {
  Calendar { zone_name: none, eras: [], last_minutes: minutes }
}

pub const utc = fixed(0)

pub fn of_zone(name: Str, take eras: List<Era>, last_minutes: time.Offset) -> Calendar {
  for at in 1..eras.size {
    if eras[at].until - eras[at - 1].until < shortest_era {
      panic("no zone has changed its offset twice in two days since 2000")
    }
  }

  Calendar { zone_name: name, eras, last_minutes }
}

// Eras are numbered by their position. The one after those that are listed never ends.
fn Calendar.era_at(self, second: Int) -> Size { @eras.partition_point(era => era.until <= second) }

fn Calendar.minutes_in(self, era: Size) -> time.Offset {
  if era < @eras.size { @eras[era].minutes } else { @last_minutes }
}

// What to add to a second in this era to get its reading.
fn Calendar.lead_in(self, era: Size) -> Int { (@minutes_in(era) - @last_minutes) * 60 }

pub fn Calendar.minutes_at(self, second: Int) -> time.Offset { @minutes_in(@era_at(second)) }

pub fn Calendar.reading_at(self, second: Wide) -> Int { second + @lead_in(@era_at(second)) }

// Returns the first second at which the clock shows this reading or a later one.
fn Calendar.first_reaching(self, reading: Wide) -> Int {
  era = @eras.partition_point(each => each.until + (each.minutes - @last_minutes) * 60 <= reading)
  second = reading - @lead_in(era)
  if era == 0 { second } else { max(second, @eras[era - 1].until) }
}

pub type Occurrence = once(Int) | skipped | twice

// Finds the second at which the clock shows this reading.
pub fn Calendar.when_shown(self, reading: Time) -> Occurrence {
  first = @first_reaching(reading)
  if @reading_at(first) != reading { return :skipped }
  era = @era_at(first)
  if era < @eras.size and reading - @lead_in(era + 1) >= @eras[era].until { return :twice }
  :once(first)
}

// A day lasts until a later one begins, even if the clock goes back over midnight.
fn Calendar.day_at(self, second: Wide) -> Day {
  era = @era_at(second)
  var latest = second + @lead_in(era)
  if era > 0 {
    latest = max(latest, @eras[era - 1].until - 1 + @lead_in(era - 1))
  }

  latest.floor_div(day_seconds)
}

// Returns the first day of the period that has this day in it, and that of the next.
fn days_around(period: Period, day: Day) -> (Int, Int) {
  match period {
    :day => (day, day + 1)
    :week => (day - day.floor_mod(7), day - day.floor_mod(7) + 7)
    :month => {
      month = months.containing(day)
      (months.first_day(month), months.first_day(month + 1))
    }
  }
}

type Near = Int where -1 <= it <= 1 << 60

// Returns the first second at which a showing at `then` no longer counts.
pub fn Calendar.expiry(self, window: Window, then: Near) -> Int {
  match window {
    :sliding(length) => then + length
    :calendar(period) => @first_reaching(days_around(period, @day_at(then)).1 * day_seconds)
  }
}

// Returns the earliest second whose showings still count at `now`.
pub fn Calendar.start(self, window: Window, now: Near) -> Int {
  match window {
    :sliding(length) => now - length + 1
    :calendar(period) => @first_reaching(days_around(period, @day_at(now)).0 * day_seconds)
  }
}
