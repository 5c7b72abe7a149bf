// Decides which showings are allowed, and when the next one could be.
import ./calendars { Calendar, expiry_of }
import ./caps { Ad, Cap, Scope, Second, Showing, Time, Window }
import ./meaning { counts_at, has_room, is_full, is_in_scope, obeys, obeys_all, used }

part proofs/ledger

// The ad can next be shown at the second `until`, and `cap` is what holds it back until then.
pub data Wait { until: Second, cap: Cap }

// The showing was allowed if there's no wait.
pub data Outcome { showing: Showing, wait: Wait? }

// The showings that count toward a limit. Refused ones are left out.
pub spec fn allowed(outcomes: [Outcome]) -> [Showing] {
  outcomes.filter(outcome => outcome.wait is none).map(outcome => outcome.showing)
}

pub spec fn is_first_full(
  calendar: Calendar,
  history: [Showing],
  all_caps: [Cap],
  cap: Cap,
  ad: Ad,
  now: Int,
) -> Bool {
  any at in 0..all_caps.size {
    all_caps[at] == cap
      and is_full(calendar, history, cap, ad, now)
      and has_room(calendar, history, all_caps[..at], ad, now)
  }
}

// There's no wait if every cap has room now. Otherwise every cap has room when the wait ends, and
// the one that it names is full at each second before that. If several are, it names the first.
pub spec fn is_exact(
  calendar: Calendar,
  wait: Wait?,
  history: [Showing],
  all_caps: [Cap],
  ad: Ad,
  now: Int,
) -> Bool {
  Wait { until, cap } = wait else return has_room(calendar, history, all_caps, ad, now)
  now < until
    and has_room(calendar, history, all_caps, ad, until)
    and is_first_full(calendar, history, all_caps, cap, ad, until - 1)
    and every second in now..until { is_full(calendar, history, cap, ad, second) }
}

// The times of the showings that were allowed, in order.
type Times { campaign: List<Time> = [], by_ad: Map<Ad, List<Time>> = Map() }

fn Times.in_scope(self, scope: Scope, ad: Ad) -> [Time] {
  if scope is :campaign { return @campaign }
  times = @by_ad.get(ad) else return []
  times
}

fn Times.add(edit self, showing: Showing) {
  @campaign.push(showing.time)
  @by_ad.get_or_insert(showing.ad, []).push(showing.time)
}

// Returns the first second from `now` on at which the cap has room. `times` are those that it
// limits.
fn reopening(calendar: Calendar, cap: Cap, times: [Time], now: Time) -> Second {
  proved require is_in_order(times, now)
  claim result >= now
  claim every second: Int {
    if second >= now {
      (times.count(time => counts_at(calendar, cap.window, time, second)) >= cap.count)
        == (second < result)
    }
  }

  if times.size < cap.count { return now }

  // The cap is full for as long as the oldest of the last `count` showings counts.
  oldest = times.size - cap.count
  proof oldest_decides(calendar, cap.window, times, now, oldest)
  max(now, calendar.expiry(cap.window, times[oldest]))
}

// One viewer's showings of one campaign's ads, up to the second `now`.
pub type Ledger {
  pub readonly calendar: Calendar,
  pub readonly caps: List<Cap>,
  pub readonly outcomes: List<Outcome> = [],
  pub readonly now: Time = 0,
  times: Times = Times {},
}
  // The viewer never sees more than any cap allows.
  claim obeys_all(@calendar, allowed(@outcomes), @caps)
  // Each showing was judged by the allowed ones before it, and by no others.
  claim every at, outcome in @outcomes {
    is_exact(
      @calendar,
      outcome.wait,
      allowed(@outcomes[..at]),
      @caps,
      outcome.showing.ad,
      outcome.showing.time,
    )
  }
  claim every outcome in @outcomes { outcome.showing.time <= @now }
  claim is_index_of(@times, allowed(@outcomes), @now)

// Returns how long this ad has to wait from the second `now`. If several caps set the same time, it
// names the first.
fn Times.wait(
  self,
  calendar: Calendar,
  all_caps: [Cap],
  ad: Ad,
  now: Time,
  history: ProofOnly<List<Showing>>,
) -> Wait? {
  proved require is_index_of(self, history, now)
  claim is_exact(calendar, result, history, all_caps, ad, now)

  var longest: Wait? = none, until: Second = now
  spec var named_at = 0
  for at, cap in all_caps {
    invariant until >= now and (longest is none) == (until == now)
    invariant if longest is some(wait) {
      wait.until == until
        and 0 <= named_at < at
        and all_caps[named_at] == wait.cap
        and has_room(calendar, history, all_caps[..named_at], ad, until - 1)
        and every second in now..until { is_full(calendar, history, wait.cap, ad, second) }
    }

    invariant every second: Int {
      if second >= until { has_room(calendar, history, all_caps[..at], ad, second) }
    }

    times = @in_scope(cap.scope, ad)

    reopens = reopening(calendar, cap, times, now)
    if reopens > until {
      until = reopens
      longest = Wait { until, cap }
      spec named_at = at
    }
  }

  longest
}

// Nothing was allowed after this second, so one more showing from then on would be the last.
pub spec fn is_settled(ledger: Ledger, second: Int) -> Bool {
  every showing in allowed(ledger.outcomes) { showing.time <= second }
}

// Returns the time of the last allowed showing, if that's after this second.
pub fn Ledger.allowed_after(self, second: Time) -> Time? {
  claim (result is none) == is_settled(self, second)
  claim if result is some(time) { allowed(@outcomes).last()?.time == time }

  prove stored(@times, :campaign, Ad { name: "" }) == @times.campaign
  prove @times.campaign == allowed(@outcomes).map(showing => showing.time)
  last = try @times.campaign.last()
  if last > second { last } else { none }
}

// Returns how long this ad has to wait from the second `as_of`.
pub fn Ledger.next(self, ad: Ad, as_of: Time) -> Wait? {
  proved require is_settled(self, as_of)
  claim is_exact(@calendar, result, allowed(@outcomes), @caps, ad, as_of)

  // Acting on the answer never takes the viewer over a cap.
  claim every time: Time {
    if time == (result?.until else as_of) {
      obeys_all(@calendar, allowed(@outcomes) + [Showing { time, ad }], @caps)
    }
  }

  wait = @times.wait(@calendar, @caps, ad, as_of, proof_only(allowed(@outcomes)))
  prove every time: Time {
    every cap in @caps {
      if time == (wait?.until else as_of) {
        obeys(@calendar, allowed(@outcomes) + [Showing { time, ad }], cap)
      }
    }
  } by {
    if time == (wait?.until else as_of) {
      room_keeps_cap(@calendar, allowed(@outcomes), cap, Showing { time, ad })
    }
  }

  wait
}

fn Ledger.attempt(edit self, showing: Showing) {
  proved require showing.time >= @now
  claim @calendar == old @calendar and @caps == old @caps and @now == showing.time
  claim @outcomes.map(outcome => outcome.showing)
    == (old @outcomes).map(outcome => outcome.showing) + [showing]

  spec history = allowed(@outcomes)
  spec before = @outcomes
  @now = showing.time
  wait = @times.wait(@calendar, @caps, showing.ad, @now, proof_only(history))
  if wait is none {
    prove every cap in @caps { obeys(@calendar, history + [showing], cap) } by {
      room_keeps_cap(@calendar, history, cap, showing)
    }

    @times.add(showing)
  }

  @outcomes.push(Outcome { showing, wait })
  prove allowed(@outcomes) == if wait is none { history + [showing] } else { history }
  prove every at in 0..=before.size { @outcomes[..at] == before[..at] }
}

// Tries the showings in order of time. Those in the same second are tried in the order given.
pub fn replay(calendar: Calendar, take all_caps: List<Cap>, showings: [Showing]) -> Ledger {
  claim result.calendar == calendar and result.caps == old all_caps
  claim is_permutation(result.outcomes.map(outcome => outcome.showing), showings)
  claim keeps_ties(
    result.outcomes.map(outcome => outcome.showing),
    showings,
    (a, b) => a.time < b.time,
  )
  claim every at in 1..result.outcomes.size {
    result.outcomes[at - 1].showing.time <= result.outcomes[at].showing.time
  }

  claim if result.outcomes.last() is some(last) { result.now == last.showing.time }

  in_order = showings.sorted_by(showing => showing.time)
  var ledger = Ledger { calendar, caps: all_caps }
  for at, showing in in_order {
    invariant ledger.outcomes.map(outcome => outcome.showing) == in_order[..at]

    ledger.attempt(showing)
  }

  ledger
}
