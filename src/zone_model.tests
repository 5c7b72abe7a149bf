// Helpers for tests in real zones, which ask lib/zone about them and not the program.
import time
import tzdata
import zone
import ./calendars { Calendar }
import ./caps { Period }
import ./zones

pub fn rules_of(name: Str) -> zone.Zone { tzdata.load(name) else panic("{name} isn't a zone") }

pub fn calendar_of(name: Str) -> Calendar { zones.load(name) else panic("{name} isn't a zone") }

pub fn second_of(calendar: Calendar, moment: Moment) -> Int {
  moment.seconds() + 62_135_596_800 + calendar.last_minutes * 60
}

// `text` is in RFC 3339 form.
pub fn second_at(calendar: Calendar, text: Str) -> Int {
  second_of(calendar, time.parse(text) else panic("{text} isn't a time"))
}

pub fn new_year(year: time.Year) -> time.Date { time.Date { year, month: 1, day: 1 } }

// Many names are links to another zone. This has one name for each set of rules.
pub fn distinct_names() -> List<Text> {
  Map.of(tzdata.names(), name => (tzdata.tzif(name) else [], name)).values()
}

// The seconds at which periods begin, from 2000 to 2130. Every zone has settled into a yearly rule
// by 2090, and the years after that have each kind of calendar.
pub fn resets(rules: zone.Zone, period: Period) -> List<Int> {
  var seconds = new_year(2000)
    .through(new_year(2130))
    .filter(date => match period {
      :day => true
      :week => date.weekday() == 1
      :month => date.day == 1
    })
    .map(date => rules.start_of_day(date).seconds())
  seconds.dedup()  // A skipped date begins and ends at once.
  seconds
}
