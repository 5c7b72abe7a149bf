// Decides whether some caps guarantee another. `is_guaranteed` tries three methods in turn:
// - `implies` takes one cap at a time, whatever the windows and counts.
// - `sliding_caps_imply` combines the sliding caps, on any calendar.
// - `weekly_caps_imply` combines resetting caps too, where one week can stand for all.
import ./calendars { Calendar, expiry_of, reach, start_of }
import ./caps {
  Ad, Cap, Count, Length, Period, Scope, Second, Showing, Window, max_length, week_seconds,
}
import ./lengths { Measured }
import ./meaning { counts_at, guarantee, is_in_scope, obeys, obeys_all, used }

part proofs/implication

// Combining caps is a knapsack problem, so the work grows with the target's count. Above this
// count, a cap is only compared with the others one at a time.
const max_combined_count = 1000

// A campaign may have any number of ads, so a cap on each ad says nothing about their total.
fn covers(source: Scope, target: Scope) -> Bool { source is :campaign or target is :ad }

// Returns how many of `source`'s periods one of `target`'s can touch. The answer is the same on any
// calendar, since a change of clock moves their resets together.
table periods_to_cover(source: Period, target: Period) -> Int {
  :day   | :week  => 7
  :day   | :month => 31
  :week  | :month => 6
  :month | :week  => 2
  _      | _      => 1
}

// Returns how many of `source`'s windows it takes to cover any one of `target`'s.
fn windows_to_cover(measured: Measured, source: Window, target: Window) -> Int {
  spec calendar = measured.calendar
  claim result >= 1
  claim every now: Int {
    now < reach(calendar, source, start_of(calendar, target, now), result)
  }

  match (source, target) {
    (:sliding(length), _) => {
      windows = measured.longest(target).ceil_div(length)
      prove every now: Int {
        now < reach(calendar, source, start_of(calendar, target, now), windows)
      } by {
        sliding_windows_add_up(calendar, length, start_of(calendar, target, now), windows)
      }

      windows
    }
    (:calendar(period), :sliding(length)) => measured.most_touched(period, length)
    (:calendar(period), :calendar(other)) => {
      proof periods_are_covered(calendar, period, other)
      periods_to_cover(period, other)
    }
  }
}

// Returns true if `source` guarantees `target` by itself.
pub fn implies(measured: Measured, source: Cap, target: Cap) -> Bool {
  spec calendar = measured.calendar
  claim if result {
    every history: List<Showing> {
      if obeys(calendar, history, source) { obeys(calendar, history, target) }
    }
  }

  windows = windows_to_cover(measured, source.window, target.window)
  if not covers(source.scope, target.scope) or windows > target.count / source.count {
    return false
  }

  prove every history: List<Showing> {
    if obeys(calendar, history, source) { obeys(calendar, history, target) }
  } by {
    covered_cap_is_obeyed(calendar, history, source, target, windows)
  }

  true
}

// Shows an ad as fast as `sources` allow from the second `start`, and returns when the showing
// after the first `count` happens. No other schedule gets there sooner.
fn earliest_excess(calendar: Calendar, sources: [Cap], start: Int, count: Count) -> Second {
  require 0 <= start < week_seconds, count <= max_combined_count
  claim at_most(calendar, sources, start, result, count)

  var times = List<Int>()
  for shown in 0..count + 1 {
    // No schedule fits more than `i` showings in before this one's showing number `i`.
    invariant every i in 0..shown { at_most(calendar, sources, start, times[i], i) }

    // Each showing waits for at most one more window, so nothing overflows.
    invariant every i in 0..shown { 0 <= times[i] <= start + i * max_length }

    var time = start
    for source in sources {
      if source.count > shown { continue }
      blocker = times[shown - source.count]
      proof extend_by_a_window(calendar, sources, source, start, blocker, shown - source.count)
      time = max(time, calendar.expiry(source.window, blocker))
    }

    times.push(time)
  }

  times[count]
}

// Returns true if the sliding caps among `sources` are enough, wherever the window falls.
fn sliding_caps_imply(measured: Measured, sources: [Cap], target: Cap) -> Bool {
  require target.count <= max_combined_count
  proved require every source in sources { is_within(target.scope, source.scope) }
  claim if result { guarantee(measured.calendar, sources, target) }

  sliding = sources.filter(source => source.window is :sliding(_))
  excess = earliest_excess(measured.calendar, sliding, 0, target.count)
  if excess < measured.longest(target.window) { return false }

  proof one_window_stands_for_all(measured.calendar, sliding, target, excess)
  true
}

// Whether one week can stand for all of this window's, which is what it takes to combine a cap with
// resetting ones. That fails for `month`, and for every window if the clock changes.
pub fn is_weekly(calendar: Calendar, window: Window) -> Bool {
  claim result == repeats_weekly(calendar, window)

  calendar.eras.is_empty() and window is not :calendar(:month)
}

// Tries the target's window at each second of a week, after which every reset repeats.
fn imply_all_week(calendar: Calendar, sources: [Cap], target: Cap) -> Bool {
  require target.count <= max_combined_count
  proved require every source in sources { is_within(target.scope, source.scope) }
  proved require repeats_weekly(calendar, target.window)
  proved require every source in sources { repeats_weekly(calendar, source.window) }
  claim if result { guarantee(calendar, sources, target) }

  var start = 0
  while start < week_seconds {
    // No window that begins before `start` can be overfilled.
    invariant every from in 0..start {
      at_most(calendar, sources, from, expiry_of(calendar, target.window, from), target.count)
    }

    // This settles every window from here on that ends before the excess showing.
    excess = earliest_excess(calendar, sources, start, target.count)
    next = calendar.start(target.window, excess)
    if next <= start { return false }

    prove every from in start..next {
      at_most(calendar, sources, from, expiry_of(calendar, target.window, from), target.count)
    }

    start = next
  }

  proof one_week_stands_for_all(calendar, sources, target)
  true
}

// Returns a cap that repeats each week and guarantees `target`, if there is one.
fn weekly_stand_in(measured: Measured, target: Cap) -> Cap? {
  claim if result is some(cap) {
    repeats_weekly(measured.calendar, cap.window)
      and cap.count == target.count
      and cap.scope == target.scope
      and guarantee(measured.calendar, [cap], target)
  }

  if is_weekly(measured.calendar, target.window) { return target }

  // Months don't repeat each week, but each fits in a sliding window of 31 days.
  wider = Cap { ..target, window: :sliding(measured.longest(target.window)) }
  if not is_weekly(measured.calendar, wider.window) { return none }
  if implies(measured, wider, target) { wider } else { none }
}

// Returns true if the caps among `sources` that repeat each week are enough.
fn weekly_caps_imply(measured: Measured, sources: [Cap], target: Cap) -> Bool {
  require target.count <= max_combined_count
  proved require every source in sources { is_within(target.scope, source.scope) }
  claim if result { guarantee(measured.calendar, sources, target) }

  stand_in = weekly_stand_in(measured, target) else return false
  weekly = sources.filter(source => is_weekly(measured.calendar, source.window))
  imply_all_week(measured.calendar, weekly, stand_in)
}

// Returns true if it can combine some of `sources` to guarantee `target`.
fn imply_together(measured: Measured, sources: [Cap], target: Cap) -> Bool {
  claim if result {
    guarantee(measured.calendar, sources, target) and not sources.is_empty()
  }

  if sources.is_empty() or target.count > max_combined_count { return false }

  // A larger count than the target's can't be reached before the target is broken.
  relevant =
    sources.filter(source => covers(source.scope, target.scope) and source.count <= target.count)

  // Sliding caps come first. Where they're only just enough, the search through a week would
  // advance by a second at a time.
  sliding_caps_imply(measured, relevant, target) or weekly_caps_imply(measured, relevant, target)
}

// Returns true if it can show that `sources` guarantee `target`.
pub fn is_guaranteed(measured: Measured, sources: [Cap], target: Cap) -> Bool {
  claim if result {
    guarantee(measured.calendar, sources, target) and not sources.is_empty()
  }

  sources.any(source => implies(measured, source, target))
    or imply_together(measured, sources, target)
}
