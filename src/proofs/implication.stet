// The lemmas behind src/implication.stet. They count the showings in a stretch of time by splitting
// it into windows that are each limited by a cap.
part of implication

// The number of showings from the second `from` up to, but not including, the second `to`.
spec fn between(history: [Showing], scope: Scope, ad: Ad, from: Int, to: Int) -> Int {
  history.count(showing => is_in_scope(scope, showing, ad) and from <= showing.time < to)
}

spec fn is_within(inner: Scope, outer: Scope) -> Bool { inner == outer or outer is :campaign }

proof fn sliding_windows_add_up(calendar: Calendar, length: Length, from: Int, windows: Int) {
  require windows >= 0
  decreases windows
  claim reach(calendar, :sliding(length), from, windows) == from + windows * length

  if windows > 0 {
    sliding_windows_add_up(calendar, length, from + length, windows - 1)
  }
}

proof fn periods_are_covered(calendar: Calendar, source: Period, target: Period) {
  spec windows = periods_to_cover(source, target)
  claim every now: Int {
    now < reach(calendar, :calendar(source), start_of(calendar, :calendar(target), now), windows)
  } by {
    from = start_of(calendar, :calendar(target), now)
    calendars.window_is_around(calendar, :calendar(target), now)
    calendars.period_is_a_stretch(calendar, target, now, from)
    calendars.reach_passes_periods(calendar, source, from, windows, now)
  }
}

proof fn widen_stretch(
  history: [Showing],
  scope: Scope,
  ad: Ad,
  from: Int,
  to: Int,
  wider_from: Int,
  wider_to: Int,
) {
  require wider_from <= from, to <= wider_to
  claim between(history, scope, ad, from, to) <= between(history, scope, ad, wider_from, wider_to)
}

proof fn used_is_a_stretch(calendar: Calendar, history: [Showing], cap: Cap, ad: Ad, now: Int) {
  claim used(calendar, history, cap, ad, now)
    == between(history, cap.scope, ad, start_of(calendar, cap.window, now), now + 1)

  prove every showing in history {
    counts_at(calendar, cap.window, showing.time, now)
      == (start_of(calendar, cap.window, now) <= showing.time <= now)
  } by {
    meaning.counts_within_window(calendar, cap.window, showing.time, now)
  }
}

proof fn one_window_is_limited(
  calendar: Calendar,
  history: [Showing],
  cap: Cap,
  scope: Scope,
  ad: Ad,
  from: Int,
) {
  require obeys(calendar, history, cap), is_within(scope, cap.scope)
  claim between(history, scope, ad, from, expiry_of(calendar, cap.window, from)) <= cap.count

  end = expiry_of(calendar, cap.window, from)

  calendars.window_is_around(calendar, cap.window, from)
  meaning.counts_within_window(calendar, cap.window, from, end - 1)

  // `obeys` speaks of the seconds that fit in an Int, and no showing is anywhere near the others.
  if -(1 << 62) < end < 1 << 62 {
    used_is_a_stretch(calendar, history, cap, ad, end - 1)
    widen_stretch(history, cap.scope, ad, from, end, start_of(calendar, cap.window, end - 1), end)
  } else {
    prove between(history, scope, ad, from, end) == 0
  }
}

proof fn windows_are_limited(
  calendar: Calendar,
  history: [Showing],
  cap: Cap,
  scope: Scope,
  ad: Ad,
  from: Int,
  windows: Int,
) {
  require obeys(calendar, history, cap), is_within(scope, cap.scope), windows >= 1
  decreases windows
  claim between(history, scope, ad, from, reach(calendar, cap.window, from, windows))
    <= windows * cap.count

  one_window_is_limited(calendar, history, cap, scope, ad, from)
  if windows > 1 {
    middle = expiry_of(calendar, cap.window, from)
    windows_are_limited(calendar, history, cap, scope, ad, middle, windows - 1)
  }
}

proof fn covered_cap_is_obeyed(
  calendar: Calendar,
  history: [Showing],
  source: Cap,
  target: Cap,
  windows: Int,
) {
  require obeys(calendar, history, source), is_within(target.scope, source.scope)
  require windows >= 1, windows * source.count <= target.count
  require every now: Int {
    now < reach(calendar, source.window, start_of(calendar, target.window, now), windows)
  }

  claim obeys(calendar, history, target)

  prove every ad: Ad {
    every now: Int { used(calendar, history, target, ad, now) <= target.count }
  } by {
    from = start_of(calendar, target.window, now)
    used_is_a_stretch(calendar, history, target, ad, now)
    windows_are_limited(calendar, history, source, target.scope, ad, from, windows)
  }
}

spec fn repeats_weekly(calendar: Calendar, window: Window) -> Bool {
  calendar.eras.is_empty() and window is not :calendar(:month)
}

spec data Shift { seconds: Int }

// Moving everything by this much makes no difference to these caps.
spec fn is_harmless(calendar: Calendar, sources: [Cap], shift: Shift) -> Bool {
  every source in sources {
    source.window is :sliding(_)
      or (shift.seconds.floor_mod(604_800) == 0 and repeats_weekly(calendar, source.window))
  }
}

// The showings that all of these caps limit.
spec fn common_scope(sources: [Cap]) -> Scope {
  if every source in sources { source.scope is :campaign } { :campaign } else { :ad }
}

// `sources` allow at most `count` showings in this stretch, and in each one that's just like it.
spec fn at_most(calendar: Calendar, sources: [Cap], from: Int, to: Int, count: Int) -> Bool {
  opaque
  every history: List<Showing> {
    every ad: Ad {
      every shift: Shift {
        if obeys_all(calendar, history, sources) and is_harmless(calendar, sources, shift) {
          between(history, common_scope(sources), ad, from + shift.seconds, to + shift.seconds)
            <= count
        }
      }
    }
  }
}

proof fn extend_by_a_window(
  calendar: Calendar,
  sources: [Cap],
  source: Cap,
  from: Int,
  to: Int,
  count: Int,
) {
  require at_most(calendar, sources, from, to, count), sources.has(source)
  claim at_most(
    calendar,
    sources,
    from,
    expiry_of(calendar, source.window, to),
    count + source.count,
  )

  scope = common_scope(sources)
  end = expiry_of(calendar, source.window, to)
  prove every history: List<Showing> {
    every ad: Ad {
      every shift: Shift {
        if obeys_all(calendar, history, sources) and is_harmless(calendar, sources, shift) {
          between(history, scope, ad, from + shift.seconds, end + shift.seconds)
            <= count + source.count
        }
      }
    }
  } by {
    one_window_is_limited(calendar, history, source, scope, ad, to + shift.seconds)
  }
}

// Applies a limit on a stretch to one of the target's windows that fits inside it, once shifted.
proof fn limit_use(
  calendar: Calendar,
  history: [Showing],
  sources: [Cap],
  target: Cap,
  ad: Ad,
  now: Int,
  from: Int,
  to: Int,
  shift: Shift,
) {
  require every source in sources { is_within(target.scope, source.scope) }
  require between(history, common_scope(sources), ad, from + shift.seconds, to + shift.seconds)
    <= target.count
  require from + shift.seconds == start_of(calendar, target.window, now), now < to + shift.seconds
  claim used(calendar, history, target, ad, now) <= target.count

  used_is_a_stretch(calendar, history, target, ad, now)
}

proof fn one_window_stands_for_all(calendar: Calendar, sources: [Cap], target: Cap, end: Int) {
  require every source in sources {
    is_within(target.scope, source.scope) and source.window is :sliding(_)
  }

  require at_most(calendar, sources, 0, end, target.count)
  require every now: Int { now - start_of(calendar, target.window, now) < end }
  claim guarantee(calendar, sources, target)

  prove every history: List<Showing> {
    every ad: Ad {
      every now: Int {
        if obeys_all(calendar, history, sources) {
          used(calendar, history, target, ad, now) <= target.count
        }
      }
    }
  } by {
    shift = Shift { seconds: start_of(calendar, target.window, now) }
    limit_use(calendar, history, sources, target, ad, now, 0, end, shift)
  }
}

proof fn one_week_stands_for_all(calendar: Calendar, sources: [Cap], target: Cap) {
  require every source in sources { is_within(target.scope, source.scope) }
  require repeats_weekly(calendar, target.window)
  require every source in sources { repeats_weekly(calendar, source.window) }
  require every from in 0..604_800 {
    at_most(calendar, sources, from, expiry_of(calendar, target.window, from), target.count)
  }

  claim guarantee(calendar, sources, target)

  prove every history: List<Showing> {
    every ad: Ad {
      every now: Int {
        if obeys_all(calendar, history, sources) {
          used(calendar, history, target, ad, now) <= target.count
        }
      }
    }
  } by {
    first = start_of(calendar, target.window, now)
    from = first.floor_mod(604_800)
    shift = Shift { seconds: first - from }
    limit_use(
      calendar,
      history,
      sources,
      target,
      ad,
      now,
      from,
      expiry_of(calendar, target.window, from),
      shift,
    )
  }
}
