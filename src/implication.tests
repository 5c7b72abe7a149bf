import ./model { SmallCap }
import ./syntax

fn follows(sources: Str, target: Str) -> Bool {
  is_guaranteed(syntax.parse(sources), syntax.parse(target)[0])
}

test "sliding windows" {
  expect follows("2/1h", "2/30m") and not follows("2/1h", "1/1s")
  expect follows("2/1h", "4/2h") and not follows("2/1h", "3/2h")
  expect follows("2/1h", "6/7201s") and not follows("2/1h", "5/7201s")
}

test "a sliding window can straddle midnight" {
  expect follows("5/day", "10/24h") and not follows("5/day", "9/2s")
  expect follows("5/day", "5/1s")
  expect follows("5/day", "10/86401s") and not follows("5/day", "14/86402s")
}

test "days and weeks line up" {
  expect follows("5/24h", "5/day") and not follows("5/86399s", "9/day")
  expect follows("1/day", "7/week") and not follows("1/day", "6/week")
  expect follows("3/week", "3/day")
}

test "a campaign's cap limits each ad, but not the other way round" {
  expect follows("2/1h@campaign", "2/1h")
  expect not follows("1/week", "1000/1s@campaign")
}

test "huge numbers don't overflow" {
  expect follows("1/1s", "86400000000000/1000000000d")
  expect not follows("9223372036854775807/1s", "9223372036854775807/1000000000d")
}

test "one cap implies another just when the model can't break it" (
  source: SmallCap,
  target: SmallCap,
) {
  expect implies(source.cap(), target.cap()) == not model.can_break([source.cap()], target.cap())
}
