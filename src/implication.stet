// Decides whether some caps guarantee another.
import ./caps { Ad, Cap, Scope, Showing, Window }
import ./meaning { counts_at, guarantee, is_in_scope, obeys, obeys_all, used }

part proofs/implication

// A campaign may have any number of ads, so a cap on each ad says nothing about their total.
fn covers(source: Scope, target: Scope) -> Bool { source is :campaign or target is :ad }

// Returns how many of `source`'s windows it takes to cover any one of `target`'s.
fn windows_to_cover(source: Window, target: Window) -> Int {
  claim result >= 1
  claim every now: Int {
    now < anchor(source, first_counted(target, now)) + result * span(source)
  }

  match (source, target) {
    // A sliding window may begin in the last second before the reset.
    (:calendar(period), :sliding(length)) => 1 + (length - 1).ceil_div(period.length)
    else => target.length().ceil_div(source.length())
  }
}

// Returns true if `source` guarantees `target` by itself.
pub fn implies(source: Cap, target: Cap) -> Bool {
  claim if result {
    every history: List<Showing> {
      if obeys(history, source) { obeys(history, target) }
    }
  }

  windows = windows_to_cover(source.window, target.window)
  if not covers(source.scope, target.scope) or windows > target.count / source.count {
    return false
  }

  prove every history: List<Showing> {
    if obeys(history, source) { obeys(history, target) }
  } by {
    covered_cap_is_obeyed(history, source, target, windows)
  }

  true
}

// Returns true if it can show that `sources` guarantee `target`.
pub fn is_guaranteed(sources: [Cap], target: Cap) -> Bool {
  claim if result { guarantee(sources, target) }

  sources.any(source => implies(source, target))
}
