// Finds a zone's calendar in the copy of IANA's database that's built into the program.
import time
import tzdata
import zone
import ./calendars { Calendar, Era }
import ./caps { Time, day_seconds }
import ./months { days_before_1970 }

// Changes before this date are left out, so they can't keep a cap from being removed.
const first_date = time.Date { year: 2000, month: 1, day: 1 }

// What a zone's clock shows as that date begins. No earlier time may be listed.
pub const first_reading = (first_date.day_number() + days_before_1970) * day_seconds

fn minutes_at(rules: zone.Zone, moment: Moment) -> time.Offset {
  seconds = rules.offset_at(moment).seconds
  if seconds % 60 != 0 {
    panic("every offset since 2000 is a whole number of minutes")
  }

  time.Offset.of(seconds / 60) else panic("every offset is less than a day")
}

// Returns none if there's no such zone.
pub fn load(name: Str) -> Calendar? {
  rules = try tzdata.load(name)
  var moment = rules.start_of_day(first_date), minutes = minutes_at(rules, moment)
  var changes = List<(Moment, time.Offset)>()

  // These stop with the year 9999. Some only change the offset's name.
  while rules.next_change(moment) is some(next) {
    moment = next
    before = replace(edit minutes, minutes_at(rules, moment))
    if before != minutes { changes.push((moment, before)) }
  }

  eras = changes.map(((end, before)) => Era {
    until: Time.of(end.seconds() + days_before_1970 * day_seconds + minutes * 60)
      else panic("no change falls after the year 9999"),
    minutes: before,
  })

  calendars.of_zone(name, eras, minutes)
}
