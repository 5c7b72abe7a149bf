// Puts caps into words.
import unicode
import ./calendars { Calendar }
import ./caps { Cap, Window }
import ./implication
import ./lengths { Measured }
import ./meaning { guarantee }
import ./standard
import ./syntax

fn describe_window(window: Window) -> Text {
  match window {
    :calendar(:day) => "per day, resetting at midnight"
    :calendar(:week) => "per week, resetting at midnight as Monday begins"
    :calendar(:month) => "per month, resetting at midnight as the month begins"
    :sliding(length) => {
      (amount, unit) = syntax.in_units(length)
      "in any {amount.with_noun(unit.noun)}"
    }
  }
}

fn describe(cap: Cap) -> Text {
  scope = match cap.scope {
    :ad => "of each ad"
    :campaign => "across the campaign"
  }

  "at most {cap.count.with_noun("showing")} {scope} {describe_window(cap.window)}"
}

type Redundancy = repeated | guaranteed_by(Cap) | guaranteed_together

// Says why the cap at this position isn't in the standard form, or returns none if it is.
fn redundancy(measured: Measured, written: [Cap], at: Int, kept: [Cap]) -> Redundancy? {
  require 0 <= at < written.size
  proved require kept == standard.simplify(measured.calendar, written)
  proved require every cap in written { guarantee(measured.calendar, kept, cap) }
  claim (result is :repeated) == written[..at].has(written[at])
  claim (result is none) == (kept.has(written[at]) and not written[..at].has(written[at]))

  // A cap that's named is one that stays, and is enough by itself.
  claim if result is :guaranteed_by(source) {
    kept.has(source) and guarantee(measured.calendar, [source], written[at])
  }

  claim if result is :guaranteed_together {
    guarantee(measured.calendar, kept, written[at])
      and not kept.any(other => implication.implies(measured, other, written[at]))
  }

  cap = written[at]
  if written[..at].has(cap) { return :repeated }
  if kept.has(cap) { return none }
  source = kept.first_where(other => implication.implies(measured, other, cap))
    else return :guaranteed_together
  :guaranteed_by(source)
}

fn describe_redundancy(reason: Redundancy) -> Text {
  match reason {
    :repeated => "it repeats an earlier cap"
    :guaranteed_by(source) => "{syntax.format_cap(source)} guarantees it"
    :guaranteed_together => "the remaining caps together guarantee it"
  }
}

pub fn report(calendar: Calendar, written: [Cap]) -> Text {
  kept = standard.simplify(calendar, written)
  measured = Measured(calendar)
  var rows = List<List<Text>>()
  for at, cap in written {
    rows.push([syntax.format_cap(cap), describe(cap)])
    if redundancy(measured, written, at, kept) is some(reason) {
      rows.push(["", "redundant: {describe_redundancy(reason)}"])
    }
  }

  place = if calendar.zone_name is some(name) { " in {name}" } else { "" }
  "{unicode.format_table(rows, [])}\nStandard form{place}: {syntax.format(kept)}\n"
}
