// Puts caps into words.
import unicode
import ./caps { Cap, Window }
import ./implication
import ./standard
import ./syntax

fn describe_window(window: Window) -> Text {
  match window {
    :calendar(:day) => "per day, resetting at midnight"
    :calendar(:week) => "per week, resetting at midnight as Monday begins"
    :sliding(length) => {
      (amount, unit) = syntax.in_units(length)
      "in any {amount.with_noun(unit.noun)}"
    }
  }
}

fn describe(cap: Cap) -> Text {
  scope = match cap.scope {
    :ad => "of each ad"
    :campaign => "across the campaign"
  }

  "at most {cap.count.with_noun("showing")} {scope} {describe_window(cap.window)}"
}

// Says why the cap at this position isn't in the standard form, or returns none if it is.
fn redundancy(written: [Cap], at: Int, kept: [Cap]) -> Text? {
  require 0 <= at < written.size

  cap = written[at]
  if written[..at].has(cap) { return "it repeats an earlier cap" }
  if kept.has(cap) { return none }
  source = kept.first_where(other => implication.implies(other, cap))
    else return "the remaining caps together guarantee it"
  "{syntax.format_cap(source)} guarantees it"
}

pub fn report(written: [Cap]) -> Text {
  kept = standard.simplify(written)
  var rows = List<List<Text>>()
  for at, cap in written {
    rows.push([syntax.format_cap(cap), describe(cap)])
    if redundancy(written, at, kept) is some(reason) { rows.push(["", "redundant: {reason}"]) }
  }

  "{unicode.format_table(rows, [])}\nStandard form: {syntax.format(kept)}\n"
}
