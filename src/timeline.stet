// Writes out a replay: each showing's verdict, and then when each ad could be shown next.
import unicode
import ./calendars { Calendar }
import ./caps { Ad, Second, Time }
import ./clock
import ./ledger { Ledger, Outcome }
import ./meaning { has_room }
import ./syntax

type Row = (Text, Text, Text)

// Unicode counts this as a visible symbol, but it has no dots.
const braille_blank: Char = '\u{2800}'

// The name has no backslash, and no control or invisible character.
spec fn is_plain(ad: Ad) -> Bool {
  every char in ad.name.chars {
    char != '\\'
      and char != '\u{2800}'
      and not char.is_unsafe_to_print()
      and not unicode.is_default_ignorable(char)
  }
}

// Spells out the characters that can't be seen, so that they can't make two ads print the same.
fn printed_name(ad: Ad) -> Text {
  // Each row claims to hold this result, so a row has a plain name exactly.
  claim if is_plain(ad) { result == ad.name }

  var printed = ""
  for char in ad.name.chars {
    invariant if is_plain(ad) { printed + _rest == ad.name }

    if char == '\\' {
      printed.add(`\\`)
    } else if char.is_unsafe_to_print()
        or unicode.is_default_ignorable(char)
        or char == braille_blank {
      printed.add("\\u\{{Int(char).hex(1)}}")
    } else {
      printed.push_char(char)
    }
  }

  printed
}

fn verdict_row(outcome: Outcome, calendar: Calendar) -> Row {
  claim result.0 == clock.write(outcome.showing.time, calendar)
  claim result.1 == printed_name(outcome.showing.ad)
  claim (result.2 == "allowed") == (outcome.wait is none)
  claim if outcome.wait is some(wait) {
    result.2 == "refused by {syntax.format_cap(wait.cap)} until {clock.write(wait.until, calendar)}"
  }

  verdict = if outcome.wait is some(wait) {
    "refused by {syntax.format_cap(wait.cap)} until {clock.write(wait.until, calendar)}"
  } else {
    "allowed"
  }

  (clock.write(outcome.showing.time, calendar), printed_name(outcome.showing.ad), verdict)
}

// The first second, from `as_of` on, at which this ad would be allowed.
spec fn is_earliest(second: Int, replayed: Ledger, ad: Ad, as_of: Time) -> Bool {
  history = ledger.allowed(replayed.outcomes)
  second >= as_of
    and has_room(replayed.calendar, history, replayed.caps, ad, second)
    and every earlier in as_of..second {
      not has_room(replayed.calendar, history, replayed.caps, ad, earlier)
    }
}

fn next_row(replayed: Ledger, ad: Ad, as_of: Time) -> Row {
  proved require ledger.is_settled(replayed, as_of)
  claim result.0 == printed_name(ad)
  claim any second: Second {
    is_earliest(second, replayed, ad, as_of) and result.1 == clock.write(second, replayed.calendar)
  }

  claim if replayed.next(ad, as_of) is some(wait) {
    result.2 == "set by {syntax.format_cap(wait.cap)}"
  } else {
    result.2 == "at once, as no cap is full"
  }

  name = printed_name(ad)
  wait = replayed.next(ad, as_of)
    else return (name, clock.write(as_of, replayed.calendar), "at once, as no cap is full")
  (name, clock.write(wait.until, replayed.calendar), "set by {syntax.format_cap(wait.cap)}")
}

// A wider cell sticks out of its column, or one long name would be paid for on every row.
const max_column_width = 80

fn column_width(widths: [Int]) -> Int {
  widths.filter(width => width <= max_column_width).max() else 0
}

fn padded(cell: Str, width: Int) -> Text {
  // Lining a name up doesn't alter it.
  claim result.starts_with(cell) and every byte in result.bytes[cell.size..] { byte == ' ' }

  unicode.pad_end(cell, width)
}

fn format_rows(rows: [Row]) -> Text {
  first_width = column_width(rows.map(row => unicode.display_width(row.0)))
  second_width = column_width(rows.map(row => unicode.display_width(row.1)))
  var text = ""
  for (first, second, note) in rows {
    text += "{padded(first, first_width)}  "
    text += "{padded(second, second_width)}  {note}\n"
  }

  text
}

// The next showings are as of the `chosen` time, or else the latest listed one.
pub fn report(replayed: Ledger, chosen: Time?) -> Text {
  proved require if chosen is some(time) { ledger.is_settled(replayed, time) }

  outcomes = replayed.outcomes
  if outcomes.is_empty() {
    return "No showings are listed, so the first may happen at any time.\n"
  }

  var ads = Set<Ad>()
  for outcome in outcomes { ads.add(outcome.showing.ad) }

  // A listed ad's name is one word, so this one has never been shown.
  ads.add(Ad { name: "any other ad" })

  as_of = chosen else replayed.now
  allowed = outcomes.count(outcome => outcome.wait is none)
  var output = format_rows(outcomes.map(outcome => verdict_row(outcome, replayed.calendar)))
  output += "\n{allowed} allowed, {outcomes.size - allowed} refused\n"
  output += "\nEarliest next showing, as of {clock.write(as_of, replayed.calendar)}:\n"
  output + format_rows(ads.map(ad => next_row(replayed, ad, as_of)))
}
