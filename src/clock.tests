fn at(text: Str) -> Time { parse(text, utc) else panic("{text} isn't a time") }

test "days and weeks begin at multiples of their lengths" {
  expect at("0001-01-01T00:00") == 0
  expect at("2027-01-04T00:00") % (7 * 86_400) == 0  // a Monday
  expect at("2027-01-06T09:30:15") - at("2027-01-04T00:00") == 2 * 86_400 + 9 * 3600 + 30 * 60 + 15
  expect at("2028-03-01T00:00") - at("2028-02-28T00:00") == 2 * 86_400
}

test "a time without seconds is the start of its minute" {
  suffix = each("", "Z", "-05:00")
  for minute in 0..24 * 60 {
    short = "2027-01-06T{(minute / 60).zero_pad(2)}:{(minute % 60).zero_pad(2)}"
    expect at("{short}{suffix}") == at("{short}:00{suffix}")
  }
}

test "a time with an offset is converted to the campaign's clock" {
  india = Offset { minutes: 330 }
  expect parse(each("2027-01-07T01:30", "2027-01-06T20:00Z", "2027-01-06T15:00:00-05:00"), india)
    == at("2027-01-07T01:30")
  expect format(at("2027-01-07T01:30"), india) == "2027-01-07T01:30:00+05:30"
  expect format(0, Offset { minutes: -30 }) == "0001-01-01T00:00:00-00:30"
}

test "what isn't a time to the second is refused" {
  date = each("", "2027-01-06", "2027-02-29T09:00", "27-01-06T09:00", "0000-12-31T23:59:59")
  expect parse(date, utc) is none
  rest = each(
    "",
    "9:00",
    "24:00",
    "09:00:60",
    "09:00:00.5",
    "09:00+2",
    "09:00+24:00",
    "09:00ZZ",
    "09:00+éé:",
  )
  expect parse("2027-01-06T{rest}", utc) is none
  expect parse("9999-12-31T23:59:59-00:01", utc) is none
}

test "a wait can end after the year 9999" {
  expect format(at("9999-12-31T23:59:59") + 1, utc) == "10000-01-01T00:00:00Z"
  expect format(at("9999-12-31T00:00") + 60 * 86_400, utc) == "10000-02-29T00:00:00Z"
}

// Enough for the longest window.
type Cycles = Int where 1 <= it <= 7000

test "dates repeat every 400 years, however long the wait" (second: Time, cycles: Cycles) {
  written = format(second, utc)
  year = written[..4].to_int() else panic("{written} has no year")
  expect format(second + cycles * 146_097 * 86_400, utc)
    == "{(year + cycles * 400).zero_pad(4)}{written[4..]}"
}

test "what's written reads back the same" (second: Time, campaign: Offset) {
  expect parse(format(second, campaign), campaign) == second
}

test "std writes the same time" (second: Time) {
  expect format(second, utc).replace("Z", ".000Z")
    == time.format_ms(Moment.from_seconds(second - 62_135_596_800))
}

test "every offset is read and written" {
  for hours in 0..24 {
    for minutes in 0..60 {
      for (sign, direction) in [("+", 1), ("-", -1)] {
        text = "{sign}{hours / 10}{hours % 10}:{minutes / 10}{minutes % 10}"
        offset = Offset { minutes: direction * (hours * 60 + minutes) }
        expect parse_offset(text) == offset
        expect "{offset}" == if offset.minutes == 0 { "Z" } else { text }
      }
    }
  }

  expect parse_offset("Z") == Offset { minutes: 0 }
}

test "a time's year is judged on the campaign's clock" {
  expect parse("0000-12-31T23:00-01:00", utc) == 0
  expect parse("0001-01-01T00:00+00:01", utc) is none
}
