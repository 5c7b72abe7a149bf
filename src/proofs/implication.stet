// The lemmas behind src/implication.stet. They count the showings in a stretch of time by splitting
// it into windows that are each limited by a cap.
part of implication

// The number of showings from the second `from` up to, but not including, the second `to`.
spec fn between(history: [Showing], scope: Scope, ad: Ad, from: Int, to: Int) -> Int {
  history.count(showing => is_in_scope(scope, showing, ad) and from <= showing.time < to)
}

spec fn is_within(inner: Scope, outer: Scope) -> Bool { inner == outer or outer is :campaign }

spec fn span(window: Window) -> Int {
  match window {
    :sliding(length) => length
    :calendar(:day) => 86_400
    :calendar(:week) => 604_800
  }
}

// Where the last window that has the second `at` in it begins.
spec fn anchor(window: Window, at: Int) -> Int {
  match window {
    :sliding(_) => at
    :calendar(:day) => at.floor_div(86_400) * 86_400
    :calendar(:week) => at.floor_div(604_800) * 604_800
  }
}

// The earliest second whose showings still count at `now`.
spec fn first_counted(window: Window, now: Int) -> Int {
  if window is :sliding(length) { now - length + 1 } else { anchor(window, now) }
}

proof fn split_stretch(history: [Showing], scope: Scope, ad: Ad, from: Int, middle: Int, to: Int) {
  claim between(history, scope, ad, from, to)
    <= between(history, scope, ad, from, middle) + between(history, scope, ad, middle, to)
}

proof fn widen_stretch(
  history: [Showing],
  scope: Scope,
  ad: Ad,
  from: Int,
  to: Int,
  wider_from: Int,
  wider_to: Int,
) {
  require wider_from <= from, to <= wider_to
  claim between(history, scope, ad, from, to) <= between(history, scope, ad, wider_from, wider_to)
}

proof fn used_is_a_stretch(history: [Showing], cap: Cap, ad: Ad, now: Int) {
  claim used(history, cap, ad, now)
    == between(history, cap.scope, ad, first_counted(cap.window, now), now + 1)
}

proof fn one_window_is_limited(history: [Showing], cap: Cap, scope: Scope, ad: Ad, from: Int) {
  require obeys(history, cap), is_within(scope, cap.scope)
  claim between(history, scope, ad, from, anchor(cap.window, from) + span(cap.window)) <= cap.count

  end = anchor(cap.window, from) + span(cap.window)
  prove between(history, scope, ad, from, end) <= between(history, cap.scope, ad, from, end)

  // `obeys` speaks of the seconds that fit in an Int, and no showing is anywhere near the others.
  if -(1 << 62) < end < 1 << 62 {
    used_is_a_stretch(history, cap, ad, end - 1)
    widen_stretch(history, cap.scope, ad, from, end, first_counted(cap.window, end - 1), end)
  } else {
    prove between(history, scope, ad, from, end) == 0
  }
}

proof fn windows_are_limited(
  history: [Showing],
  cap: Cap,
  scope: Scope,
  ad: Ad,
  from: Int,
  windows: Int,
) {
  require obeys(history, cap), is_within(scope, cap.scope), windows >= 1
  decreases windows
  claim between(history, scope, ad, from, anchor(cap.window, from) + windows * span(cap.window))
    <= windows * cap.count

  one_window_is_limited(history, cap, scope, ad, from)
  if windows > 1 {
    middle = anchor(cap.window, from) + span(cap.window)
    prove anchor(cap.window, middle) == middle
    windows_are_limited(history, cap, scope, ad, middle, windows - 1)
    split_stretch(
      history,
      scope,
      ad,
      from,
      middle,
      anchor(cap.window, from) + windows * span(cap.window),
    )
  }
}

proof fn covered_cap_is_obeyed(history: [Showing], source: Cap, target: Cap, windows: Int) {
  require obeys(history, source), is_within(target.scope, source.scope)
  require windows >= 1, windows * source.count <= target.count
  require every now: Int {
    now < anchor(source.window, first_counted(target.window, now)) + windows * span(source.window)
  }

  claim obeys(history, target)

  prove every ad: Ad {
    every now: Int { used(history, target, ad, now) <= target.count }
  } by {
    from = first_counted(target.window, now)
    end = anchor(source.window, from) + windows * span(source.window)
    used_is_a_stretch(history, target, ad, now)
    windows_are_limited(history, source, target.scope, ad, from, windows)
    widen_stretch(history, target.scope, ad, from, now + 1, from, end)
  }
}
