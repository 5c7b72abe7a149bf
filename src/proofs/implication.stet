// The lemmas behind src/implication.stet. They count the showings in a stretch of time by splitting
// it into windows that are each limited by a cap.
part of implication

// The number of showings from the second `from` up to, but not including, the second `to`.
spec fn between(history: [Showing], scope: Scope, ad: Ad, from: Int, to: Int) -> Int {
  history.count(showing => is_in_scope(scope, showing, ad) and from <= showing.time < to)
}

spec fn is_within(inner: Scope, outer: Scope) -> Bool { inner == outer or outer is :campaign }

spec fn span(window: Window) -> Int {
  match window {
    :sliding(length) => length
    :calendar(:day) => 86_400
    :calendar(:week) => 604_800
    :calendar(:month) => 31 * 86_400
  }
}

// Where the last window that has the second `at` in it begins.
spec fn anchor(window: Window, at: Int) -> Int {
  match window {
    :sliding(_) => at
    :calendar(:day) => at.floor_div(86_400) * 86_400
    :calendar(:week) => at.floor_div(604_800) * 604_800
    :calendar(:month) => months.first_day_of(months.month_of(at.floor_div(86_400))) * 86_400
  }
}

// The earliest second whose showings still count at `now`.
spec fn first_counted(window: Window, now: Int) -> Int {
  if window is :sliding(length) { now - length + 1 } else { anchor(window, now) }
}

proof fn widen_stretch(
  history: [Showing],
  scope: Scope,
  ad: Ad,
  from: Int,
  to: Int,
  wider_from: Int,
  wider_to: Int,
) {
  require wider_from <= from, to <= wider_to
  claim between(history, scope, ad, from, to) <= between(history, scope, ad, wider_from, wider_to)
}

proof fn used_is_a_stretch(history: [Showing], cap: Cap, ad: Ad, now: Int) {
  claim used(history, cap, ad, now)
    == between(history, cap.scope, ad, first_counted(cap.window, now), now + 1)
}

proof fn one_window_is_limited(history: [Showing], cap: Cap, scope: Scope, ad: Ad, from: Int) {
  require obeys(history, cap), is_within(scope, cap.scope)
  claim between(history, scope, ad, from, anchor(cap.window, from) + span(cap.window)) <= cap.count

  end = anchor(cap.window, from) + span(cap.window)

  // `obeys` speaks of the seconds that fit in an Int, and no showing is anywhere near the others.
  if -(1 << 62) < end < 1 << 62 {
    used_is_a_stretch(history, cap, ad, end - 1)
    widen_stretch(history, cap.scope, ad, from, end, first_counted(cap.window, end - 1), end)
  } else {
    prove between(history, scope, ad, from, end) == 0
  }
}

proof fn windows_are_limited(
  history: [Showing],
  cap: Cap,
  scope: Scope,
  ad: Ad,
  from: Int,
  windows: Int,
) {
  require obeys(history, cap), is_within(scope, cap.scope), windows >= 1
  decreases windows
  claim between(history, scope, ad, from, anchor(cap.window, from) + windows * span(cap.window))
    <= windows * cap.count

  one_window_is_limited(history, cap, scope, ad, from)
  if windows > 1 {
    middle = anchor(cap.window, from) + span(cap.window)
    windows_are_limited(history, cap, scope, ad, middle, windows - 1)
  }
}

proof fn covered_cap_is_obeyed(history: [Showing], source: Cap, target: Cap, windows: Int) {
  require obeys(history, source), is_within(target.scope, source.scope)
  require windows >= 1, windows * source.count <= target.count
  require every now: Int {
    now < anchor(source.window, first_counted(target.window, now)) + windows * span(source.window)
  }

  claim obeys(history, target)

  prove every ad: Ad {
    every now: Int { used(history, target, ad, now) <= target.count }
  } by {
    from = first_counted(target.window, now)
    windows_are_limited(history, source, target.scope, ad, from, windows)
  }
}

spec fn window_end(window: Window, from: Int) -> Int { anchor(window, from) + span(window) }

spec data Shift { seconds: Int }

// Moving everything by this much makes no difference to these caps.
spec fn is_harmless(sources: [Cap], shift: Shift) -> Bool {
  shift.seconds.floor_mod(604_800) == 0 or every source in sources { source.window is :sliding(_) }
}

// The showings that all of these caps limit.
spec fn common_scope(sources: [Cap]) -> Scope {
  if every source in sources { source.scope is :campaign } { :campaign } else { :ad }
}

// `sources` allow at most `count` showings in this stretch, and in each one that's just like it.
spec fn at_most(sources: [Cap], from: Int, to: Int, count: Int) -> Bool {
  opaque
  every history: List<Showing> {
    every ad: Ad {
      every shift: Shift {
        if obeys_all(history, sources) and is_harmless(sources, shift) {
          between(history, common_scope(sources), ad, from + shift.seconds, to + shift.seconds)
            <= count
        }
      }
    }
  }
}

proof fn extend_by_a_window(sources: [Cap], source: Cap, from: Int, to: Int, count: Int) {
  require at_most(sources, from, to, count), sources.has(source)
  claim at_most(sources, from, window_end(source.window, to), count + source.count)

  scope = common_scope(sources)
  end = window_end(source.window, to)
  prove every history: List<Showing> {
    every ad: Ad {
      every shift: Shift {
        if obeys_all(history, sources) and is_harmless(sources, shift) {
          between(history, scope, ad, from + shift.seconds, end + shift.seconds)
            <= count + source.count
        }
      }
    }
  } by {
    one_window_is_limited(history, source, scope, ad, to + shift.seconds)
  }
}

// Applies a limit on a stretch to one of the target's windows that fits inside it, once shifted.
proof fn limit_use(
  history: [Showing],
  sources: [Cap],
  target: Cap,
  ad: Ad,
  now: Int,
  from: Int,
  to: Int,
  shift: Shift,
) {
  require every source in sources { is_within(target.scope, source.scope) }
  require between(history, common_scope(sources), ad, from + shift.seconds, to + shift.seconds)
    <= target.count
  require from + shift.seconds == first_counted(target.window, now), now < to + shift.seconds
  claim used(history, target, ad, now) <= target.count
}

proof fn one_window_stands_for_all(sources: [Cap], target: Cap, end: Int) {
  require every source in sources {
    is_within(target.scope, source.scope) and source.window is :sliding(_)
  }

  require at_most(sources, 0, end, target.count), end >= span(target.window)
  claim guarantee(sources, target)

  prove every history: List<Showing> {
    every ad: Ad {
      every now: Int {
        if obeys_all(history, sources) { used(history, target, ad, now) <= target.count }
      }
    }
  } by {
    shift = Shift { seconds: first_counted(target.window, now) }
    prove is_harmless(sources, shift)
    limit_use(history, sources, target, ad, now, 0, end, shift)
  }
}

proof fn one_week_stands_for_all(sources: [Cap], target: Cap) {
  require every source in sources { is_within(target.scope, source.scope) }
  require every from in 0..604_800 {
    at_most(sources, from, window_end(target.window, from), target.count)
  }

  claim guarantee(sources, target)

  prove every history: List<Showing> {
    every ad: Ad {
      every now: Int {
        if obeys_all(history, sources) { used(history, target, ad, now) <= target.count }
      }
    }
  } by {
    first = first_counted(target.window, now)
    from = first.floor_mod(604_800)
    shift = Shift { seconds: first - from }
    prove is_harmless(sources, shift)
    prove at_most(sources, from, window_end(target.window, from), target.count)
    limit_use(history, sources, target, ad, now, from, window_end(target.window, from), shift)
  }
}
