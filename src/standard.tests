import random
import ./model { ScaledCap, SmallCap }
import ./syntax
import ./zone_model { calendar_of }

fn simplified(text: Str) -> Text { syntax.format(simplify(calendars.utc, syntax.parse(text))) }

expect simplified("5/day@campaign,2/1h") == "2/1h,5/day@campaign"
expect simplified("2/1h,48/day,47/24h") == "2/1h,47/24h"
expect simplified("9/week,5/day,8/24h,4/1h@campaign") == "8/24h,5/day,9/week,4/1h@campaign"

test "a month is sorted as 31 days, after 31d" {
  expect simplified("9/32d,7/month,8/31d,6/30d") == "6/30d,8/31d,7/month,9/32d"
}

test "a cap still goes if the caps that guarantee it go because of a month" {
  expect simplified("1/10m,4/28d@campaign,5/40330m") == "1/10m,4/28d@campaign"
  expect simplified("1/10m,4/28d@campaign,5/40330m,2/month@campaign") == "1/10m,2/month@campaign"
}

test "a large count goes even if the one cap that guarantees it goes too" {
  expect simplified("1/30m@campaign,40/23h@campaign,42/24h@campaign,1302/month")
    == "1/30m@campaign,40/23h@campaign"
}

test "one of two equal caps stays" { expect simplified("2/1h,2/60m,2/3600s@ad") == "2/1h" }

test "order and repeats make no difference" (small_caps: List<SmallCap>, seed: u32) {
  written = small_caps.map(small => small.cap())
  var shuffled = written + written, rng = random.new(seed)
  rng.shuffle(edit shuffled)
  expect simplify(calendars.utc, shuffled) == simplify(calendars.utc, written)
}

test "simplifying again changes nothing" (small_caps: List<SmallCap>) {
  once = simplify(calendars.utc, small_caps.map(small => small.cap()))
  expect simplify(calendars.utc, once) == once
}

test "the model can break each cap that's kept" (a: SmallCap, b: SmallCap, c: SmallCap) {
  kept = simplify(calendars.utc, [a.cap(), b.cap(), c.cap()])
  for cap in kept {
    expect model.can_break(kept.filter(other => other != cap), cap)
  }
}

test "order and repeats make no difference to counts above 1,000" {
  pieces = syntax.parse("1001/1h,2002/2h,2001/2h,1001/1h@campaign,5000/day")
  var rng = random.new(each(0..20)), shuffled = pieces + pieces.first_items(each(0, 2, 5))
  rng.shuffle(edit shuffled)
  expect syntax.format(simplify(calendars.utc, shuffled)) == "2001/2h,5000/day,1001/1h@campaign"
}

test "one of two equal caps stays, however large" {
  count = each(1000, 1001, Int.max_value())
  expect simplified("{count}/1h,{count}/60m") == "{count}/1h"
}

test "a mix of large and small counts has one standard form" (scaled: List<ScaledCap>, seed: u32) {
  written = scaled.map(each_cap => each_cap.cap())
  kept = simplify(calendars.utc, written)
  var shuffled = written + written, rng = random.new(seed)
  rng.shuffle(edit shuffled)
  expect simplify(calendars.utc, shuffled) == kept
  expect simplify(calendars.utc, kept) == kept
  for cap in kept {
    expect not kept.any(
      other => other != cap and implication.implies(Measured(calendars.utc), other, cap)
    )
  }
}

fn simplified_in(name: Str, text: Str) -> Text {
  syntax.format(simplify(calendar_of(name), syntax.parse(text)))
}

test "a zone's longest day, week and month keep a cap" {
  expect simplified_in("America/New_York", "5/24h,5/day") == "5/24h,5/day"
  expect simplified_in("America/New_York", "5/25h,5/day") == "5/25h"
  expect simplified_in("America/New_York", "5/7d,5/week") == "5/7d,5/week"
  expect simplified_in("Asia/Tokyo", "5/24h,5/day") == "5/24h"

  // New York's clocks went back in October until 2006, and Auckland's in March until 2007. Those in
  // Caracas went back just once, by half an hour.
  expect simplified_in(each("America/New_York", "Pacific/Auckland"), "5/31d,5/month")
    == "5/31d,5/month"
  expect simplified_in("America/Caracas", "5/1470m,5/day") == "5/1470m"
  expect simplified_in("America/Caracas", "5/88199s,5/day") == "5/day,5/88199s"
}

test "a zone's shortest day keeps a cap" {
  expect simplified_in("Europe/Berlin", "1/day,2/24h,3/25h,7/week") == "2/24h,1/day"
  expect simplified_in("Europe/Berlin", "1/day,2/23h,31/month") == "1/day"
}

test "sliding caps still combine in a zone" {
  expect simplified_in("America/New_York", "1/10m,3/1h,4/70m") == "1/10m,3/1h"
  expect simplified_in("America/New_York", "1/1h,20/23h,22/day") == "1/1h,20/23h"
  expect simplified_in("America/New_York", "1/1h,20/23h,21/day") == "1/1h,20/23h,21/day"
}

test "a zone whose offset hasn't changed loses what UTC does" (small_caps: List<SmallCap>) {
  written = small_caps.map(small => small.cap())
  expect simplify(calendar_of("Asia/Tokyo"), written) == simplify(calendars.utc, written)
}

// These windows are near the lengths of days, weeks and months.
table Near   | text: Str {
  hour       | "1h"
  short_day  | "23h"
  whole_day  | "24h"
  long_day   | "25h"
  seven_days | "7d"
  february   | "28d"
  january    | "31d"
  two_months | "60d"
  day        | "day"
  week       | "week"
  month      | "month"
}

type NearCount = Int where 1 <= it <= 40
type NearCaps = List<(NearCount, Near, Bool)> where 1 <= it.size <= 8

fn parsed(near_caps: NearCaps) -> List<Cap> {
  near_caps.flat_map(
    ((count, window, is_shared)) => syntax.parse(
      "{count}/{window.text}@{if is_shared { "campaign" } else { "ad" }}"
    )
  )
}

test "what must go still goes, with months and in zones" (near_caps: NearCaps) {
  calendar = calendar_of(each("Asia/Tokyo", "Europe/Moscow", "Pacific/Fakaofo"))
  measured = Measured(calendar)
  written = parsed(near_caps)
  kept = simplify(calendar, written)
  expect simplify(calendar, kept) == kept

  // These caps can all be combined here, so none of them may stay that would go in UTC.
  combinable = written.filter(
    cap => cap.window is :sliding(_)
      or (calendar.eras.is_empty() and cap.window is not :calendar(:month))
  )
  for cap in kept {
    expect not written.any(other => other != cap and implication.implies(measured, other, cap))
    if combinable.has(cap) { expect simplify(calendars.utc, combinable).has(cap) }
  }
}
