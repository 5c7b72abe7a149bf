// What it means to obey a cap. The claims in other modules are stated in these terms, and none of
// this runs.
import ./caps { Ad, Cap, Scope, Showing, Window }
import ./months { month_of }

// Whether a showing at the second `then` still counts at the second `now`.
pub spec fn counts_at(window: Window, then: Int, now: Int) -> Bool {
  then <= now and match window {
    :sliding(length) => now - then < length
    :calendar(:day) => then.floor_div(86_400) == now.floor_div(86_400)
    :calendar(:week) => then.floor_div(7 * 86_400) == now.floor_div(7 * 86_400)
    :calendar(:month) => month_of(then.floor_div(86_400)) == month_of(now.floor_div(86_400))
  }
}

pub spec fn is_in_scope(scope: Scope, showing: Showing, ad: Ad) -> Bool {
  scope is :campaign or showing.ad == ad
}

// How much of the cap is used up for this ad at the second `now`.
pub spec fn used(history: [Showing], cap: Cap, ad: Ad, now: Int) -> Int {
  history.count(
    showing => is_in_scope(cap.scope, showing, ad) and counts_at(cap.window, showing.time, now)
  )
}

pub spec fn obeys(history: [Showing], cap: Cap) -> Bool {
  every ad: Ad {
    every now: Int { used(history, cap, ad, now) <= cap.count }
  }
}

pub spec fn obeys_all(history: [Showing], all_caps: [Cap]) -> Bool {
  every cap in all_caps { obeys(history, cap) }
}

// There's no way to break `target` without breaking one of `sources`.
pub spec fn guarantee(sources: [Cap], target: Cap) -> Bool {
  every history: List<Showing> {
    if obeys_all(history, sources) { obeys(history, target) }
  }
}

// One more showing of this ad at the second `now` would be too many.
pub spec fn is_full(history: [Showing], cap: Cap, ad: Ad, now: Int) -> Bool {
  used(history, cap, ad, now) >= cap.count
}

pub spec fn has_room(history: [Showing], all_caps: [Cap], ad: Ad, now: Int) -> Bool {
  every cap in all_caps { not is_full(history, cap, ad, now) }
}
