// Decides whether some caps guarantee another.
import ./caps { Ad, Cap, Count, Scope, Second, Showing, Window, max_length, week_seconds }
import ./meaning { counts_at, guarantee, is_in_scope, obeys, obeys_all, used }
import ./months

part proofs/implication

// Combining caps is a knapsack problem, so the work grows with the target's count. Above this
// count, a cap is only compared with the others one at a time.
const max_combined_count = 1000

// A campaign may have any number of ads, so a cap on each ad says nothing about their total.
fn covers(source: Scope, target: Scope) -> Bool { source is :campaign or target is :ad }

// Returns how many of `source`'s windows it takes to cover any one of `target`'s.
fn windows_to_cover(source: Window, target: Window) -> Int {
  claim result >= 1
  claim every now: Int {
    now < anchor(source, first_counted(target, now)) + result * span(source)
  }

  match (source, target) {
    // A sliding window may begin in the last second before the reset.
    (:calendar(period), :sliding(length)) => 1 + (length - 1).ceil_div(period.shortest)
    (:calendar(:week), :calendar(:month)) => 6
    (:calendar(:month), :calendar(:week)) => 2
    else => target.length().ceil_div(source.length())
  }
}

// Returns true if `source` guarantees `target` by itself.
pub fn implies(source: Cap, target: Cap) -> Bool {
  claim if result {
    every history: List<Showing> {
      if obeys(history, source) { obeys(history, target) }
    }
  }

  windows = windows_to_cover(source.window, target.window)
  if not covers(source.scope, target.scope) or windows > target.count / source.count {
    return false
  }

  prove every history: List<Showing> {
    if obeys(history, source) { obeys(history, target) }
  } by {
    covered_cap_is_obeyed(history, source, target, windows)
  }

  true
}

// Shows an ad as fast as `sources` allow from the second `start`, and returns when the showing
// after the first `count` happens. No other schedule gets there sooner.
fn earliest_excess(sources: [Cap], start: Int, count: Count) -> Second {
  require 0 <= start < week_seconds, count <= max_combined_count
  claim at_most(sources, start, result, count)

  var times = List<Int>()
  for shown in 0..count + 1 {
    invariant times.size == shown
    invariant every i in 0..shown { at_most(sources, start, times[i], i) }

    // Each showing waits for at most one more window, so nothing overflows.
    invariant every i in 0..shown { 0 <= times[i] <= start + i * max_length }

    var time = start
    for source in sources {
      if source.count > shown { continue }
      blocker = times[shown - source.count]
      proof extend_by_a_window(sources, source, start, blocker, shown - source.count)
      time = max(time, source.window.expiry(blocker))
    }

    times.push(time)
  }

  times[count]
}

// Returns true if the sliding caps among `sources` are enough, wherever the window falls.
fn sliding_caps_imply(sources: [Cap], target: Cap) -> Bool {
  require target.count <= max_combined_count
  proved require every source in sources { is_within(target.scope, source.scope) }
  claim if result { guarantee(sources, target) }

  sliding = sources.filter(source => source.window is :sliding(_))
  excess = earliest_excess(sliding, 0, target.count)
  if excess < target.window.length() { return false }

  proof one_window_stands_for_all(sliding, target, excess)
  true
}

// Tries the target's window at each second of a week, after which every reset repeats. None of
// these caps is by the month.
fn imply_all_week(sources: [Cap], target: Cap) -> Bool {
  require target.count <= max_combined_count
  proved require every source in sources { is_within(target.scope, source.scope) }
  claim if result { guarantee(sources, target) }

  var start = 0
  while start < week_seconds {
    // No window that begins before `start` can be overfilled.
    invariant every from in 0..start {
      at_most(sources, from, window_end(target.window, from), target.count)
    }

    // This settles every window from here on that ends before the excess showing.
    excess = earliest_excess(sources, start, target.count)
    next = target.window.start(excess)
    if next <= start { return false }

    prove every from in start..next {
      at_most(sources, from, window_end(target.window, from), target.count)
    }

    start = next
  }

  proof one_week_stands_for_all(sources, target)
  true
}

// Returns true if it can show that `sources` guarantee `target`.
pub fn is_guaranteed(sources: [Cap], target: Cap) -> Bool {
  claim if result { guarantee(sources, target) and not sources.is_empty() }

  if sources.is_empty() { return false }
  if sources.any(source => implies(source, target)) { return true }
  if target.count > max_combined_count { return false }
  relevant = sources.filter(source => covers(source.scope, target.scope))

  // The first test is a shortcut. Where sliding caps are only just enough, the second would advance
  // by a second at a time.
  if sliding_caps_imply(relevant, target) { return true }

  // Months don't repeat each week. But each fits in 31 days, so that window can stand in for one.
  weekly = relevant.filter(source => source.window is not :calendar(:month))
  if target.window is :calendar(:month) {
    imply_all_week(weekly, Cap { ..target, window: :sliding(target.window.length()) })
  } else {
    imply_all_week(weekly, target)
  }
}
