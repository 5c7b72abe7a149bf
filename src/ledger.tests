import ./model { SmallCap, quarter_day }
import ./standard
import ./syntax
import ./zone_model { calendar_of, second_at }

const day = 86_400

fn tried(text: Str, showings: [(Time, Str)]) -> Ledger {
  replay(
    calendars.utc,
    syntax.parse(text),
    showings.map(((time, name)) => Showing { time, ad: Ad { name } }),
  )
}

fn describe(wait: Wait?) -> Text {
  if wait is some(found) { "{syntax.format_cap(found.cap)} until {found.until}" } else { "ok" }
}

fn verdicts(text: Str, times: [Time]) -> List<Text> {
  tried(text, times.map(time => (time, "a"))).outcomes.map(outcome => describe(outcome.wait))
}

test "a sliding window frees a showing exactly one length later" {
  expect verdicts("2/1h", [0, 10, 3599, 3600, 3609, 3610])
    == ["ok", "ok", "2/1h until 3600", "ok", "2/1h until 3610", "ok"]
}

test "a day resets at midnight, and a week as Monday begins" {
  expect verdicts("1/day", [day - 1, day, 2 * day - 1]) == ["ok", "ok", "1/day until 172800"]
  expect verdicts("1/week", [day, 7 * day - 1, 7 * day]) == ["ok", "1/week until 604800", "ok"]
}

test "a refused showing doesn't count, even toward a cap that had room" {
  expect verdicts("1/1m,2/day", [0, 30, 59, 60]) == ["ok", "1/1m until 60", "1/1m until 60", "ok"]
}

test "the cap that reopens last is named, or the first of several" {
  expect verdicts("1/1m,1/1h", [0, 0]) == ["ok", "1/1h until 3600"]
  expect verdicts("1/day,1/24h", [0, 0]) == ["ok", "1/day until 86400"]
  expect verdicts("1/24h,1/day", [0, 0]) == ["ok", "1/24h until 86400"]
}

test "ads share only the campaign's caps" {
  ledger = tried("1/1h,3/1m@campaign", [(0, "a"), (5, "b"), (9, "c")])
  expect describe(ledger.next(Ad { name: "b" }, 9)) == "1/1h until 3605"
  expect describe(ledger.next(Ad { name: "new" }, 9)) == "3/1m@campaign until 60"
}

test "showings are sorted by time, and ties stay in order" {
  ledger = tried("2/day@campaign", [(9, "z"), (9, "a"), (1, "m")])
  expect ledger.outcomes.map(outcome => (outcome.showing.ad.name, outcome.wait is none))
    == [("m", true), ("z", true), ("a", false)]
}

test "with no showings, there's no wait" {
  expect tried("1/1h", []).next(Ad { name: "a" }, 0) is none
}

test "a wait is the same from any second before it ends, and then there's none" {
  ledger = tried("1/1m,2/1h", [(0, "a"), (60, "a"), (5000, "b")])
  expect describe(ledger.next(Ad { name: "b" }, each(5000, 5059))) == "1/1m until 5060"
  expect ledger.next(Ad { name: "b" }, each(5060, 9 * day)) is none
}

test "a wait can be asked for before a refused showing, which doesn't count" {
  ledger = tried("1/1h", [(0, "a"), (3000, "a")])
  expect describe(ledger.next(Ad { name: "a" }, each(0, 2999))) == "1/1h until 3600"
}

// Generated showings fall on or beside the seconds at which windows end.
type Gap = none_at_all | second | almost_a_quarter_day | quarter_day | day
type SmallAd = red | blue | green

fn showings_after(gaps: [(Gap, SmallAd)]) -> List<Showing> {
  var time = 5 * day, showings = List<Showing>()
  for (gap, ad) in gaps {
    time += match gap {
      :none_at_all => 0
      :second => 1
      :almost_a_quarter_day => quarter_day - 1
      :quarter_day => quarter_day
      :day => day
    }

    showings.push(Showing { time, ad: Ad { name: ad.name } })
  }

  showings
}

test "each verdict and wait agrees with the model" (
  small_caps: List<SmallCap>,
  gaps: List<(Gap, SmallAd)>,
) {
  all_caps = small_caps.map(small => small.cap())
  var shown = List<Showing>()
  for outcome in replay(calendars.utc, all_caps, showings_after(gaps)).outcomes {
    Showing { time, ad } = outcome.showing
    expect (outcome.wait is not none) == all_caps.any(cap => model.is_full(cap, shown, ad, time))
    if outcome.wait is some(wait) {
      expect model.is_full(wait.cap, shown, ad, wait.until - 1)
      expect not all_caps.any(cap => model.is_full(cap, shown, ad, wait.until))
    } else {
      shown.push(outcome.showing)
    }
  }
}

fn expect_same_waits_when_simplified(
  calendar: Calendar,
  small_caps: [SmallCap],
  showings: [Showing],
) {
  all_caps = small_caps.map(small => small.cap())
  kept = standard.simplify(calendar, all_caps)
  expect replay(calendar, kept, showings).outcomes.map(outcome => outcome.wait?.until)
    == replay(calendar, all_caps, showings).outcomes.map(outcome => outcome.wait?.until)
}

test "the standard form gives the same verdicts and waits" (
  small_caps: List<SmallCap>,
  gaps: List<(Gap, SmallAd)>,
) {
  expect_same_waits_when_simplified(calendars.utc, small_caps, showings_after(gaps))
}

test "in a zone, the standard form gives the same verdicts and waits across a change" (
  small_caps: List<SmallCap>,
  gaps: List<(Gap, SmallAd)>,
) {
  // Each of these is the midnight before a short day, a long day or a skipped one.
  (name, midnight) = each(
    ("Europe/Moscow", "2010-03-28T00:00:00+03:00"),
    ("Europe/Moscow", "2010-10-31T00:00:00+04:00"),
    ("Pacific/Fakaofo", "2011-12-29T00:00:00-11:00"),
  )
  calendar = calendar_of(name)
  shift = second_at(calendar, midnight) - 5 * day
  showings = showings_after(gaps).map(showing => Showing { ..showing, time: showing.time + shift })
  expect_same_waits_when_simplified(calendar, small_caps, showings)
}
