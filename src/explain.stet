// Puts caps into words.
import unicode
import ./caps { Cap, Window }
import ./syntax

fn describe_window(window: Window) -> Text {
  match window {
    :calendar(:day) => "per day, resetting at midnight"
    :calendar(:week) => "per week, resetting at midnight as Monday begins"
    :sliding(length) => {
      (amount, unit) = syntax.in_units(length)
      "in any {amount.with_noun(unit.noun)}"
    }
  }
}

fn describe(cap: Cap) -> Text {
  scope = match cap.scope {
    :ad => "of each ad"
    :campaign => "across the campaign"
  }

  "at most {cap.count.with_noun("showing")} {scope} {describe_window(cap.window)}"
}

pub fn report(written: [Cap]) -> Text {
  var rows = List<List<Text>>()
  for cap in written { rows.push([syntax.format_cap(cap), describe(cap)]) }
  unicode.format_table(rows, [])
}
