// What it means to obey a cap. The claims in other modules are stated in these terms, and none of
// this runs.
import ./calendars { Calendar, expiry_of, period_of, start_of }
import ./caps { Ad, Cap, Scope, Showing, Window }

// Whether a showing at the second `then` still counts at the second `now`.
pub spec fn counts_at(calendar: Calendar, window: Window, then: Int, now: Int) -> Bool {
  then <= now and match window {
    :sliding(length) => now - then < length
    :calendar(period) => period_of(calendar, period, then) == period_of(calendar, period, now)
  }
}

// The code works with a window's ends instead, which come to the same thing.
pub proof fn counts_within_window(calendar: Calendar, window: Window, then: Int, now: Int) {
  claim counts_at(calendar, window, then, now) == (start_of(calendar, window, now) <= then <= now)
  claim counts_at(calendar, window, then, now) == (then <= now < expiry_of(calendar, window, then))

  if window is :calendar(period) {
    calendars.period_is_a_stretch(calendar, period, now, then)
    calendars.period_is_a_stretch(calendar, period, then, now)
  }
}

pub spec fn is_in_scope(scope: Scope, showing: Showing, ad: Ad) -> Bool {
  scope is :campaign or showing.ad == ad
}

// How much of the cap is used up for this ad at the second `now`.
pub spec fn used(calendar: Calendar, history: [Showing], cap: Cap, ad: Ad, now: Int) -> Int {
  history.count(
    showing => is_in_scope(cap.scope, showing, ad)
      and counts_at(calendar, cap.window, showing.time, now)
  )
}

pub spec fn obeys(calendar: Calendar, history: [Showing], cap: Cap) -> Bool {
  every ad: Ad {
    every now: Int { used(calendar, history, cap, ad, now) <= cap.count }
  }
}

pub spec fn obeys_all(calendar: Calendar, history: [Showing], all_caps: [Cap]) -> Bool {
  every cap in all_caps { obeys(calendar, history, cap) }
}

// There's no way to break `target` without breaking one of `sources`.
pub spec fn guarantee(calendar: Calendar, sources: [Cap], target: Cap) -> Bool {
  every history: List<Showing> {
    if obeys_all(calendar, history, sources) { obeys(calendar, history, target) }
  }
}

// One more showing of this ad at the second `now` would be too many.
pub spec fn is_full(calendar: Calendar, history: [Showing], cap: Cap, ad: Ad, now: Int) -> Bool {
  used(calendar, history, cap, ad, now) >= cap.count
}

pub spec fn has_room(
  calendar: Calendar,
  history: [Showing],
  all_caps: [Cap],
  ad: Ad,
  now: Int,
) -> Bool {
  every cap in all_caps { not is_full(calendar, history, cap, ad, now) }
}
