// The standard form of a list of caps.
import ./caps { Cap, Showing }
import ./implication
import ./meaning { obeys_all }

// Caps on each ad come first, then shorter windows, and then sliding ones. Different caps never
// tie.
fn rank(cap: Cap) -> (Bool, Int, Bool, Int) {
  (cap.scope is :campaign, cap.window.length(), cap.window is :calendar(_), cap.count)
}

// Sorts the caps, and removes each one that the rest are shown to guarantee.
pub fn simplify(written: [Cap]) -> List<Cap> {
  claim every cap in result { written.has(cap) }

  // The result allows just the same showings, so it's neither looser nor stricter.
  claim every history: List<Showing> { obeys_all(history, result) == obeys_all(history, written) }

  var kept = written.sorted_by(cap => rank(cap))
  for at in reverse 0..kept.size {
    // Whatever has been removed so far is still guaranteed by what's left.
    invariant every history: List<Showing> {
      if obeys_all(history, kept) { obeys_all(history, written) }
    }

    // Each cap is judged without those that have gone, so two caps can't remove each other.
    candidate = kept.remove(at)
    if not implication.is_guaranteed(kept, candidate) { kept.insert(at, candidate) }
  }

  kept
}
