// Reads and writes cap strings, such as "2/1h,5/day@campaign".
import unicode
import ./caps { Cap, Count, Length, Period, Scope, Window }

part proofs/syntax

// From the largest to the smallest. A case's name is its letter in a cap string.
pub table Unit | seconds: Length | noun: Str {
  d            | 86_400          | "day"
  h            | 3600            | "hour"
  m            | 60              | "minute"
  s            | 1               | "second"
}

pub table Problem | message: Str {
  not_a_cap       | "expected COUNT/WINDOW, such as 2/1h or 5/day@campaign"
  bad_count       | "the count must be a whole number, 1 or more"
  huge_count      | "the count is too large"
  bad_window      | "the window must be day, week, month, or a number and one of s, m, h and d, such as 90m"
  empty_window    | "the window must last at least a second"
  huge_window     | "the window can't be longer than a billion days"
  bad_scope       | "the scope must be @ad or @campaign"
}

// `position` counts from 1.
pub data InvalidCap { position: Int, written: Text, problem: Problem }

const digits = ascii_set("0123456789")

fn is_number(text: Str) -> Bool { not text.is_empty() and text.skip(0, digits) == text.size }

fn parse_count(text: Str) -> Count {
  if not is_number(text) { fail Problem.bad_count }
  number = text.parse_digits(10) else fail Problem.huge_count
  Count.of(number) else fail Problem.bad_count
}

fn parse_window(text: Str) -> Window {
  if Period.from_name(text) is some(period) { return :calendar(period) }

  unit_at = text.skip(0, digits)
  if unit_at == 0 { fail Problem.bad_window }
  unit = Unit.from_name(text[unit_at..]) else fail Problem.bad_window
  amount = text[..unit_at].parse_digits(10) else fail Problem.huge_window
  if amount == 0 { fail Problem.empty_window }
  seconds = amount.checked_mul(unit.seconds) else fail Problem.huge_window
  :sliding(Length.of(seconds) else fail Problem.huge_window)
}

fn parse_cap(text: Str) -> Cap {
  claim never panics

  (count, some(rest)) = text.cut('/') else fail Problem.not_a_cap
  (window, scope) = rest.cut('@')
  Cap {
    count: parse_count(unicode.trim(count)),
    window: parse_window(unicode.trim(window)),
    scope: Scope.from_name(unicode.trim(scope else "ad")) else fail Problem.bad_scope,
  }
}

pub fn parse(text: Str) -> List<Cap> {
  spec pieces = text.parts(',')
  claim every expected: List<Cap> {
    if spell(pieces, expected) { succeeds and result == expected }
  }

  // No piece is skipped, so a mistake can't quietly loosen the limits.
  claim if succeeds { spell(pieces, result) }

  var parsed = List<Cap>()
  for at, part in text.split(',').list() {
    invariant parsed.size == at
    invariant every i in 0..at { spells(pieces[i], parsed[i]) }

    written = unicode.trim(part)
    cap = parse_cap(written) catch problem {
      fail InvalidCap { position: at + 1, written, problem }
    }

    parsed.push(cap)
  }

  parsed
}

// Returns the length in the largest unit that divides it. One day is given as 24 hours, since "1d"
// is easily mistaken for "day", which resets at midnight.
pub fn in_units(length: Length) -> (Int, Unit) {
  claim result.0 * result.1.seconds == length

  if length == Unit.d.seconds { return (24, :h) }
  unit = Unit.all.first_where(each_unit => length % each_unit.seconds == 0) else Unit.s
  (length / unit.seconds, unit)
}

fn format_window(window: Window) -> Text {
  match window {
    :calendar(period) => period.name
    :sliding(length) => {
      (amount, unit) = in_units(length)
      "{amount}{unit.name}"
    }
  }
}

pub fn format_cap(cap: Cap) -> Text {
  suffix = match cap.scope {
    :ad => ""
    :campaign => "@campaign"
  }

  "{cap.count}/{format_window(cap.window)}{suffix}"
}

pub fn format(all_caps: [Cap]) -> Text {
  claim if all_caps.size > 0 { parse(result) == all_caps }

  pieces = all_caps.map(cap => format_cap(cap))
  prove every at, cap in all_caps { not pieces[at].has(',') and spells(pieces[at], cap) } by {
    cap_reads_back(cap)
  }

  pieces.join(",")
}

// The reader and the writer share the table of units, so their round trip would survive a mistake
// in it. This says what each window means without it.
pub proof fn windows_mean_what_they_say(amount: Int) {
  require 1 <= amount <= 1_000_000_000
  claim parse_window("{amount}s") == :sliding(amount)
  claim parse_window("{amount}m") == :sliding(amount * 60)
  claim parse_window("{amount}h") == :sliding(amount * 60 * 60)
  claim parse_window("{amount}d") == :sliding(amount * 24 * 60 * 60)
  claim parse_window("day") == :calendar(:day) and parse_window("week") == :calendar(:week)
  claim parse_window("month") == :calendar(:month)
}

// Their round trip would also survive if both swapped the scopes.
pub proof fn scopes_mean_what_they_say(count: Count, window: Window) {
  claim parse_cap("{count}/{format_window(window)}") == Cap { count, window, scope: :ad }
  claim parse_cap("{count}/{format_window(window)}@campaign")
    == Cap { count, window, scope: :campaign }

  cap_reads_back(Cap { count, window, scope: :ad })
  cap_reads_back(Cap { count, window, scope: :campaign })
}
