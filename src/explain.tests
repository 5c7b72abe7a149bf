import ./model { SmallCap }

// Returns what's printed under each cap, which is empty for one that stays.
fn reasons(printed: Str) -> List<Text> {
  var found = List<Text>()
  for line in printed.lines() {
    if line.is_empty() { break }
    if line.trim().strip_prefix("redundant: ") is some(reason) {
      found[found.size - 1] = reason
    } else {
      found.push("")
    }
  }

  found
}

test "a cap that was itself removed isn't named" {
  expect reasons(report(calendars.utc, syntax.parse("8/4h,4/2h,2/1h")))
    == ["2/1h guarantees it", "2/1h guarantees it", ""]

  // Only 4/70m is enough by itself for 8/140m, and it's gone too.
  together = "the remaining caps together guarantee it"
  expect reasons(report(calendars.utc, syntax.parse("8/140m,4/70m,1/10m,3/1h")))
    == [together, together, "", ""]
}

test "the model agrees with each reason that's printed" (
  a: SmallCap,
  b: SmallCap,
  c: SmallCap,
  d: SmallCap,
) {
  written = [a.cap(), b.cap(), c.cap(), d.cap()]
  printed = report(calendars.utc, written)
  (_, some(standard_form)) = printed.cut_text("Standard form: ") else panic("no standard form")
  kept = syntax.parse(standard_form)
  found = reasons(printed)
  expect found.size == written.size

  for at, cap in written {
    expect not model.can_break(kept, cap)
    expect found[at]
      == if written[..at].has(cap) {
        "it repeats an earlier cap"
      } else if kept.has(cap) {
        ""
      } else if kept.first_where(other => not model.can_break([other], cap)) is some(source) {
        "{syntax.format_cap(source)} guarantees it"
      } else {
        "the remaining caps together guarantee it"
      }
  }
}

test "each unit and scope is put into words" {
  expect syntax.parse("1/1s,2/2m@campaign,3/1d,1001/7d,1/day,2/week@campaign,9/month").map(describe)
    == [
      "at most 1 showing of each ad in any 1 second",
      "at most 2 showings across the campaign in any 2 minutes",
      "at most 3 showings of each ad in any 24 hours",
      "at most 1,001 showings of each ad in any 7 days",
      "at most 1 showing of each ad per day, resetting at midnight",
      "at most 2 showings across the campaign per week, resetting at midnight as Monday begins",
      "at most 9 showings of each ad per month, resetting at midnight as the month begins",
    ]
}
