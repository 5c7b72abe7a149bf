// The standard form of a list of caps.
import ./calendars { Calendar }
import ./caps { Cap, Showing }
import ./implication
import ./lengths { Measured }
import ./meaning { obeys_all }

// The order that NOTES.md gives.
spec fn comes_before(a: Cap, b: Cap) -> Bool {
  if a.scope != b.scope { return a.scope is :ad }
  if a.window.length() != b.window.length() { return a.window.length() < b.window.length() }
  if a.window != b.window { return a.window is :sliding(_) }
  a.count < b.count
}

spec fn is_in_order(all_caps: [Cap]) -> Bool { all_caps.strictly_sorted(comes_before) }

spec fn have_same_caps(a: [Cap], b: [Cap]) -> Bool {
  (every cap in a { b.has(cap) }) and every cap in b { a.has(cap) }
}

// Caps on each ad come first, then shorter windows, and then sliding ones. Different caps never
// tie.
fn rank(cap: Cap) -> (Bool, Int, Bool, Int) {
  (cap.scope is :campaign, cap.window.length(), cap.window is :calendar(_), cap.count)
}

fn sorted_without_repeats(written: [Cap]) -> List<Cap> {
  claim is_in_order(result) and have_same_caps(result, written)

  var sorted = written.sorted_by(cap => rank(cap))
  sorted.dedup()
  sorted
}

// Removes each cap that the rest are shown to guarantee, starting with the last.
fn without_redundant(calendar: Calendar, all_caps: [Cap]) -> List<Cap> {
  claim every cap in result { all_caps.has(cap) }
  claim every history: List<Showing> {
    obeys_all(calendar, history, result) == obeys_all(calendar, history, all_caps)
  }

  claim if is_in_order(all_caps) { is_in_order(result) }
  claim result.is_empty() == all_caps.is_empty()

  measured = Measured(calendar)
  var kept = copy all_caps
  for at in reverse 0..kept.size {
    // Whatever has been removed so far is still guaranteed by what's left.
    invariant every history: List<Showing> {
      if obeys_all(calendar, history, kept) { obeys_all(calendar, history, all_caps) }
    }

    // Each cap is judged without those that have gone, so two caps can't remove each other.
    candidate = kept.remove(at)
    if not implication.is_guaranteed(measured, kept, candidate) { kept.insert(at, candidate) }
  }

  kept
}

// Arranges the caps for `without_redundant`, which judges the last one first.
//
// The order matters because a cap can lose its evidence: what follows from one that has gone isn't
// always shown to follow from those that replaced it. There are two orders, and neither will do
// for all:
// - With a month or a changing clock, not all caps can be combined, so that can happen at any
//   count, and would keep caps that README.md says go. Only counts up to its own can guarantee a
//   cap, so the largest is judged first, while all of its evidence is still there.
// - Otherwise it only happens to a count above 1,000, which may stay, and the standard order is
//   used. Going by count would be just as safe, but would change standard forms that users have.
//
// For example, 42/24h@campaign guarantees 1302/31d, and itself follows from 1/30m@campaign and
// 40/23h@campaign. In UTC it goes first, so 1302/31d stays. In America/New_York both go.
fn removal_order(calendar: Calendar, take sorted: List<Cap>) -> List<Cap> {
  claim have_same_caps(result, old sorted)

  if sorted.all(cap => implication.is_weekly(calendar, cap.window)) { return sorted }
  sorted.sorted_by(cap => cap.count)
}

// Sorts the caps, and removes each one that the rest are shown to guarantee.
pub fn simplify(calendar: Calendar, written: [Cap]) -> List<Cap> {
  claim every cap in result { written.has(cap) }
  claim is_in_order(result)

  // There's always something to print, since an empty string wouldn't read back.
  claim result.is_empty() == written.is_empty()

  // The result allows just the same showings, so it's neither looser nor stricter.
  claim every history: List<Showing> {
    obeys_all(calendar, history, result) == obeys_all(calendar, history, written)
  }

  candidates = removal_order(calendar, sorted_without_repeats(written))
  sorted_without_repeats(without_redundant(calendar, candidates))
}

pub proof fn order_and_repeats_make_no_difference(calendar: Calendar, a: [Cap], b: [Cap]) {
  require have_same_caps(a, b)
  claim simplify(calendar, a) == simplify(calendar, b)

  same_members_sorted(sorted_without_repeats(a), sorted_without_repeats(b), comes_before)
}
