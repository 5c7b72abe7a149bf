// A slow, obvious model of caps, written from the spec's words. It calls none of the program's
// code.
import time
import ./caps { Ad, Cap, Scope, Showing, Window }

pub const quarter_day = 6 * 3600

type SmallCount = Int where 1 <= it <= 9
type Quarters = Int where 1 <= it <= 12
type SmallWindow = quarter_days(Quarters) | day | week

// There are few of these, so that generated caps often bear on each other.
pub data SmallCap { count: SmallCount, window: SmallWindow, scope: Scope }

pub fn SmallCap.cap(self) -> Cap {
  window: Window = match @window {
    :quarter_days(quarters) => :sliding(quarters * quarter_day)
    :day => :calendar(:day)
    :week => :calendar(:week)
  }

  Cap { count: @count, window, scope: @scope }
}

// A count above 1,000 is only compared with other caps one at a time, so these fall on both sides.
table Scale       | factor: Int {
  one             | 1
  near_the_limit  | 125
  above_the_limit | 1001
}

pub data ScaledCap { small: SmallCap, scale: Scale }

pub fn ScaledCap.cap(self) -> Cap { Cap { ..@small.cap(), count: @small.count * @scale.factor } }

fn month_at(second: Int) -> time.YearMonth {
  time.date(Moment.from_seconds(second - 62_135_596_800)).year_month()
}

// Whether the cap has no room for another showing of this ad. Nothing in `shown` is after `now`.
pub fn is_full(cap: Cap, shown: [Showing], ad: Ad, now: Int) -> Bool {
  counted = shown.count(showing => {
    is_recent = match cap.window {
      :sliding(length) => showing.time + length > now
      :calendar(:day) => showing.time / 86_400 == now / 86_400
      :calendar(:week) => showing.time / 86_400 / 7 == now / 86_400 / 7
      :calendar(:month) => month_at(showing.time) == month_at(now)
    }

    is_recent and (cap.scope == :campaign or showing.ad == ad)
  })

  counted >= cap.count
}

// Looks for showings that `sources` allow and `target` doesn't, by showing ads as fast as possible
// from each point in a week. For SmallCaps, the only seconds that matter are those on either side
// of a quarter day.
pub fn can_break(sources: [Cap], target: Cap) -> Bool {
  for first_step in 1..=2 * 28 {
    var shown = List<Showing>()
    for step in first_step..=first_step + 2 * 28 {
      time = (step + 1) / 2 * quarter_day - step % 2
      while shown.size <= target.count {
        ad = Ad { name: if target.scope == :campaign { "{shown.size}" } else { "same" } }
        if sources.any(source => is_full(source, shown, ad, time)) { break }
        if is_full(target, shown, ad, time) { return true }
        shown.push(Showing { time, ad })
      }
    }
  }

  false
}
