import ./model { SmallCap }
import ./syntax

fn follows(sources: Str, target: Str) -> Bool {
  is_guaranteed(Measured(calendars.utc), syntax.parse(sources), syntax.parse(target)[0])
}

test "sliding windows" {
  expect follows("2/1h", "2/30m") and not follows("2/1h", "1/1s")
  expect follows("2/1h", "4/2h") and not follows("2/1h", "3/2h")
  expect follows("2/1h", "6/7201s") and not follows("2/1h", "5/7201s")
}

test "a sliding window can straddle midnight" {
  expect follows("5/day", "10/24h") and not follows("5/day", "9/2s")
  expect follows("5/day", "5/1s")
  expect follows("5/day", "10/86401s") and not follows("5/day", "14/86402s")
}

test "days and weeks line up" {
  expect follows("5/24h", "5/day") and not follows("5/86399s", "9/day")
  expect follows("1/day", "7/week") and not follows("1/day", "6/week")
  expect follows("3/week", "3/day")
}

test "a month may have from 28 to 31 days" {
  expect follows("5/31d", "5/month") and not follows("5/2678399s", "9/month")
  expect follows("5/day", "155/month") and not follows("5/day", "154/month")
  expect follows("5/month", "5/1s") and not follows("5/month", "9/2s")
  expect follows("5/month", "10/2419201s") and not follows("5/month", "14/2419202s")
}

test "days line up with months, but weeks don't" {
  expect follows("5/month", "5/day")
  expect follows("5/month", "10/week") and not follows("5/month", "9/week")
  expect follows("5/week", "30/month") and not follows("5/week", "29/month")
}

test "caps combine to limit a month" {
  expect follows("1/1h,20/23h", "648/month") and not follows("1/1h,20/23h", "647/month")
  expect follows("1/day,5/week", "25/month") and not follows("1/day,5/week", "24/month")
}

test "a campaign's cap limits each ad, but not the other way round" {
  expect follows("2/1h@campaign", "2/1h")
  expect not follows("1/week", "1000/1s@campaign")
}

test "huge numbers don't overflow" {
  expect follows("1/1s", "86400000000000/1000000000d")
  expect not follows("9223372036854775807/1s", "9223372036854775807/1000000000d")
}

test "one cap implies another just when the model can't break it" (
  source: SmallCap,
  target: SmallCap,
) {
  expect implies(Measured(calendars.utc), source.cap(), target.cap())
    == not model.can_break([source.cap()], target.cap())
}

// Multiplying both counts by the same number doesn't change whether one cap guarantees the other.
test "counts above 1,000 are compared as exactly as small ones" (
  source: SmallCap,
  target: SmallCap,
) {
  factor = each(1001, Int.max_value() / 9)
  large_source = Cap { ..source.cap(), count: source.cap().count * factor }
  large_target = Cap { ..target.cap(), count: target.cap().count * factor }
  expect is_guaranteed(Measured(calendars.utc), [large_source], large_target)
    == not model.can_break([source.cap()], target.cap())
}

test "sliding caps combine" {
  expect follows("1/10m,3/1h", "4/70m")
  expect not follows(each("1/10m", "3/1h"), "4/70m")
  expect not follows("1/10m,3/1h", each("3/70m", "4/4201s"))
  expect follows("1/1h,20/23h", "21/day") and not follows("1/1h,20/23h", "20/day")
}

test "sliding and calendar caps combine" {
  // 25 hours can touch three days, but then there's no time for three showings in two of them.
  expect follows("1/1h,3/day", "6/25h")
  expect not follows("1/1h,3/day", "5/25h")

  // Only a window that straddles the start of a week can hold five.
  expect follows("2/day,3/week", "5/2d") and not follows("2/day,3/week", "4/2d")
}

test "only the campaign's caps combine to limit the campaign" {
  expect follows("1/10m@campaign,3/1h", "4/70m")
  expect not follows("1/10m@campaign,3/1h", "4/70m@campaign")
  expect follows("1/10m@campaign,3/1h@campaign", "4/70m@campaign")
}

test "caps are combined against a count of up to 1,000" {
  expect follows("1/1s,999/1h", "1000/3601s")
  expect not follows("1/1s,1000/1h", "1001/3601s")
}

test "caps guarantee another just when the model can't break it" (
  first: SmallCap,
  second: SmallCap,
  third: SmallCap,
  target: SmallCap,
) {
  sources = [first.cap(), second.cap(), third.cap()]
  expect is_guaranteed(Measured(calendars.utc), sources, target.cap())
    == not model.can_break(sources, target.cap())
}

// Generated caps seldom need each other, so this tries every count against a few that do.
test "combined caps agree with the model at every count" {
  sources = syntax.parse(each("1/6h,3/day", "1/6h,3/24h", "2/day,5/week", "1/12h,3/2d,6/week"))
  target = syntax.parse("{each(1..=9)}/{each("18h", "30h", "54h", "3d", "day", "week")}")[0]
  expect is_guaranteed(Measured(calendars.utc), sources, target)
    == not model.can_break(sources, target)
}
