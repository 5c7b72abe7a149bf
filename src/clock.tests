import ./zone_model { calendar_of, distinct_names }

// The second that this means on a clock with a fixed offset.
fn read_on(text: Str, campaign: Offset) -> Time? {
  if read(text, calendars.fixed(campaign.minutes)) is :at(second) { second } else { none }
}

fn at(text: Str) -> Time { read_on(text, utc) else panic("{text} isn't a time") }

test "days and weeks begin at multiples of their lengths" {
  expect at("0001-01-01T00:00") == 0
  expect at("2027-01-04T00:00") % (7 * 86_400) == 0  // a Monday
  expect at("2027-01-06T09:30:15") - at("2027-01-04T00:00") == 2 * 86_400 + 9 * 3600 + 30 * 60 + 15
  expect at("2028-03-01T00:00") - at("2028-02-28T00:00") == 2 * 86_400
}

test "a time without seconds is the start of its minute" {
  suffix = each("", "Z", "-05:00")
  for minute in 0..24 * 60 {
    short = "2027-01-06T{(minute / 60).zero_pad(2)}:{(minute % 60).zero_pad(2)}"
    expect at("{short}{suffix}") == at("{short}:00{suffix}")
  }
}

test "a time with an offset is converted to the campaign's clock" {
  india = Offset { minutes: 330 }
  expect read_on(each("2027-01-07T01:30", "2027-01-06T20:00Z", "2027-01-06T15:00:00-05:00"), india)
    == at("2027-01-07T01:30")
  expect format(at("2027-01-07T01:30"), india) == "2027-01-07T01:30:00+05:30"
  expect format(0, Offset { minutes: -30 }) == "0001-01-01T00:00:00-00:30"
}

test "what isn't a time to the second is refused" {
  date = each("", "2027-01-06", "2027-02-29T09:00", "27-01-06T09:00", "0000-12-31T23:59:59")
  expect read_on(date, utc) is none
  rest = each(
    "",
    "9:00",
    "24:00",
    "09:00:60",
    "09:00:00.5",
    "09:00+2",
    "09:00+24:00",
    "09:00ZZ",
    "09:00+éé:",
  )
  expect read_on("2027-01-06T{rest}", utc) is none
  expect read_on("9999-12-31T23:59:59-00:01", utc) is none
}

test "a wait can end after the year 9999" {
  expect format(at("9999-12-31T23:59:59") + 1, utc) == "10000-01-01T00:00:00Z"
  expect format(at("9999-12-31T00:00") + 60 * 86_400, utc) == "10000-02-29T00:00:00Z"
}

// Enough for the longest window.
type Cycles = Int where 1 <= it <= 7000

test "dates repeat every 400 years, however long the wait" (second: Time, cycles: Cycles) {
  written = format(second, utc)
  year = written[..4].to_int() else panic("{written} has no year")
  expect format(second + cycles * 146_097 * 86_400, utc)
    == "{(year + cycles * 400).zero_pad(4)}{written[4..]}"
}

test "what's written reads back the same" (second: Time, campaign: Offset) {
  expect read_on(format(second, campaign), campaign) == second
}

test "std writes the same time" (second: Time) {
  expect format(second, utc).replace("Z", ".000Z")
    == time.format_ms(Moment.from_seconds(second - 62_135_596_800))
}

test "every offset is read and written" {
  for hours in 0..24 {
    for minutes in 0..60 {
      for (sign, direction) in [("+", 1), ("-", -1)] {
        text = "{sign}{hours / 10}{hours % 10}:{minutes / 10}{minutes % 10}"
        offset = Offset { minutes: direction * (hours * 60 + minutes) }
        expect parse_offset(text) == offset
        expect "{offset}" == if offset.minutes == 0 { "Z" } else { text }
      }
    }
  }

  expect parse_offset("Z") == Offset { minutes: 0 }
}

test "a time's year is judged on the campaign's clock" {
  expect read_on("0000-12-31T23:00-01:00", utc) == 0
  expect read_on("0001-01-01T00:00+00:01", utc) is none
}

fn relisted(name: Str, text: Str) -> Text {
  calendar = calendar_of(name)
  match read(text, calendar) {
    :at(second) => write(second, calendar)
    :refused(:bad_zone_time) => "invalid"
    :refused(:skipped_time) => "skipped"
    :refused(:repeated_time) => "twice"
    :refused(:bad_time) => panic("a zone's message gives the zone's years")
  }
}

test "a time is refused from the first second that's skipped or repeated to the last" {
  name = "America/New_York"
  expect relisted(name, "2027-03-14T01:59:59") == "2027-03-14T01:59:59-05:00"
  expect relisted(name, each("2027-03-14T02:00", "2027-03-14T02:59:59")) == "skipped"
  expect relisted(name, "2027-03-14T03:00") == "2027-03-14T03:00:00-04:00"
  expect relisted(name, "2027-11-07T00:59:59") == "2027-11-07T00:59:59-04:00"
  expect relisted(name, each("2027-11-07T01:00", "2027-11-07T01:59:59")) == "twice"
  expect relisted(name, "2027-11-07T02:00") == "2027-11-07T02:00:00-05:00"
  expect relisted("Pacific/Apia", "2011-12-30T12:00") == "skipped"
}

test "a time with an offset is converted, even if the zone doesn't use that offset then" {
  expect relisted("America/New_York", "2027-03-14T02:30-05:00") == "2027-03-14T03:30:00-04:00"
  expect relisted("Europe/London", "2027-01-06T05:45+05:45") == "2027-01-06T00:00:00Z"
}

test "the years 2000 to 9999 are judged on the zone's clock" {
  // Apia's offset was a day behind its last one then.
  expect relisted("Pacific/Apia", each("2000-01-01T00:00", "2000-01-01T11:00Z"))
    == "2000-01-01T00:00:00-11:00"
  expect relisted("Pacific/Apia", each("1999-12-31T23:59:59", "2000-01-01T10:59:59Z")) == "invalid"
  expect relisted("Asia/Tokyo", "1999-12-31T15:00Z") == "2000-01-01T00:00:00+09:00"
  expect relisted("Asia/Tokyo", "9999-12-31T14:59:59Z") == "9999-12-31T23:59:59+09:00"
  expect relisted("Asia/Tokyo", "9999-12-31T15:00Z") == "invalid"
  expect relisted("America/New_York", "9999-12-31T23:59:59") == "9999-12-31T23:59:59-05:00"
}

test "in every zone, what's written on either side of a change reads back the same" {
  for name in distinct_names() {
    calendar = calendar_of(name)
    for era in calendar.eras.first_items(200) + calendar.eras.last_items(2) {
      for second in era.until - 1..=era.until {
        expect read(write(second, calendar), calendar) == :at(second)
      }
    }
  }
}
