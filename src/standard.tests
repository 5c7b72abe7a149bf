import random
import ./model { ScaledCap, SmallCap }
import ./syntax

fn simplified(text: Str) -> Text { syntax.format(simplify(syntax.parse(text))) }

expect simplified("5/day@campaign,2/1h") == "2/1h,5/day@campaign"
expect simplified("2/1h,48/day,47/24h") == "2/1h,47/24h"
expect simplified("9/week,5/day,8/24h,4/1h@campaign") == "8/24h,5/day,9/week,4/1h@campaign"

test "a month is sorted as 31 days, after 31d" {
  expect simplified("9/32d,7/month,8/31d,6/30d") == "6/30d,8/31d,7/month,9/32d"
}

test "a cap still goes if the caps that guarantee it go because of a month" {
  expect simplified("1/10m,4/28d@campaign,5/40330m") == "1/10m,4/28d@campaign"
  expect simplified("1/10m,4/28d@campaign,5/40330m,2/month@campaign") == "1/10m,2/month@campaign"
}

test "a large count goes even if the one cap that guarantees it goes too" {
  expect simplified("1/30m@campaign,40/23h@campaign,42/24h@campaign,1302/month")
    == "1/30m@campaign,40/23h@campaign"
}

test "one of two equal caps stays" { expect simplified("2/1h,2/60m,2/3600s@ad") == "2/1h" }

test "order and repeats make no difference" (small_caps: List<SmallCap>, seed: u32) {
  written = small_caps.map(small => small.cap())
  var shuffled = written + written, rng = random.new(seed)
  rng.shuffle(edit shuffled)
  expect simplify(shuffled) == simplify(written)
}

test "simplifying again changes nothing" (small_caps: List<SmallCap>) {
  once = simplify(small_caps.map(small => small.cap()))
  expect simplify(once) == once
}

test "the model can break each cap that's kept" (a: SmallCap, b: SmallCap, c: SmallCap) {
  kept = simplify([a.cap(), b.cap(), c.cap()])
  for cap in kept {
    expect model.can_break(kept.filter(other => other != cap), cap)
  }
}

test "order and repeats make no difference to counts above 1,000" {
  pieces = syntax.parse("1001/1h,2002/2h,2001/2h,1001/1h@campaign,5000/day")
  var rng = random.new(each(0..20)), shuffled = pieces + pieces.first_items(each(0, 2, 5))
  rng.shuffle(edit shuffled)
  expect syntax.format(simplify(shuffled)) == "2001/2h,5000/day,1001/1h@campaign"
}

test "one of two equal caps stays, however large" {
  count = each(1000, 1001, Int.max_value())
  expect simplified("{count}/1h,{count}/60m") == "{count}/1h"
}

test "a mix of large and small counts has one standard form" (scaled: List<ScaledCap>, seed: u32) {
  written = scaled.map(each_cap => each_cap.cap())
  kept = simplify(written)
  var shuffled = written + written, rng = random.new(seed)
  rng.shuffle(edit shuffled)
  expect simplify(shuffled) == kept
  expect simplify(kept) == kept
  for cap in kept {
    expect not kept.any(other => other != cap and implication.implies(other, cap))
  }
}
