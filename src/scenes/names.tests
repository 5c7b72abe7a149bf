// Which names are the same ad, and how a name is printed.
import server/scenarios { CommandResult, run_command }
import ../main { prints, refuses, with_tool }

test "names that differ only in case are different ads" with scenarios {
  input = "2027-01-06T09:00 banner\n2027-01-06T09:01 Banner\n2027-01-06T09:02 Banner\n"
  expected = """
    2027-01-06T09:00:00Z  banner  allowed
    2027-01-06T09:01:00Z  Banner  allowed
    2027-01-06T09:02:00Z  Banner  refused by 1/1h until 2027-01-06T10:01:00Z

    2 allowed, 1 refused

    Earliest next showing, as of 2027-01-06T09:02:00Z:
    banner        2027-01-06T10:00:00Z  set by 1/1h
    Banner        2027-01-06T10:01:00Z  set by 1/1h
    any other ad  2027-01-06T09:02:00Z  at once, as no cap is full
    """
  with_tool(() => {
    expect run_command("replay 1/1h", input: input) == prints(expected)
  })
}

test "an invisible mark in a name is shown" with scenarios {
  input = "2027-01-06T09:00 banner\n2027-01-06T09:01 banner\u{200e}\n"
  expected = """
    2027-01-06T09:00:00Z  banner          allowed
    2027-01-06T09:01:00Z  banner\\u\{200e}  allowed

    2 allowed, 0 refused

    Earliest next showing, as of 2027-01-06T09:01:00Z:
    banner          2027-01-06T10:00:00Z  set by 1/1h
    banner\\u\{200e}  2027-01-06T10:01:00Z  set by 1/1h
    any other ad    2027-01-06T09:01:00Z  at once, as no cap is full
    """
  with_tool(() => {
    expect run_command("replay 1/1h", input: input) == prints(expected)
  })
}

test "one spelling is printed as it's written, and a trailing blank is shown" with scenarios {
  input = """
    2027-01-06T09:00 cafe\u{301}
    2027-01-06T09:10 cafe\u{301}
    2027-01-06T09:20 banner
    2027-01-06T09:30 banner\u{2800}
    """
  expected = """
    2027-01-06T09:00:00Z  cafe\u{301}            allowed
    2027-01-06T09:10:00Z  cafe\u{301}            refused by 1/1h until 2027-01-06T10:00:00Z
    2027-01-06T09:20:00Z  banner          allowed
    2027-01-06T09:30:00Z  banner\\u\{2800}  allowed

    3 allowed, 1 refused

    Earliest next showing, as of 2027-01-06T09:30:00Z:
    cafe\u{301}            2027-01-06T10:00:00Z  set by 1/1h
    banner          2027-01-06T10:20:00Z  set by 1/1h
    banner\\u\{2800}  2027-01-06T10:30:00Z  set by 1/1h
    any other ad    2027-01-06T09:30:00Z  at once, as no cap is full
    """
  with_tool(() => {
    expect run_command("replay 1/1h", input: input) == prints(expected)
  })
}

fn refuses_spelling(line_number: Int, first_line: Int) -> CommandResult {
  reason = "the ad's name is another spelling of the one that first appeared on line {first_line}"
  refuses(1, "line {line_number}: {reason}")
}

test "a second spelling of a name is refused, with the line of the first" with scenarios {
  input = "2027-01-06T09:00 caf\u{e9}\n2027-01-06T09:05 banner\n2027-01-06T09:10 cafe\u{301}\n"
  with_tool(() => {
    expect run_command("replay 1/1h", input: input) == refuses_spelling(3, 1)
  })
}

// Names with the same `ad` are the same in NFC. The others differ, however alike they look.
table Spelling | text: Str                  | ad: Int {
  composed     | "caf\u{e9}"                | 1
  decomposed   | "cafe\u{301}"              | 1
  cyrillic     | "c\u{430}f\u{e9}"          | 2
  ascii_k      | "K"                        | 3
  kelvin       | "\u{212a}"                 | 3
  wide_k       | "\u{ff2b}"                 | 4
  lower_k      | "k"                        | 5
  both_dots    | "\u{1e69}"                 | 6
  dot_below    | "s\u{323}\u{307}"          | 6
  dot_above    | "s\u{307}\u{323}"          | 6
  syllable     | "\u{d55c}"                 | 7
  letters      | "\u{1112}\u{1161}\u{11ab}" | 7
}

type SpelledLines = List<Spelling?> where it.size <= 8  // A none is a comment.

test "a list is refused just at the first line that respells a name" (lines: SpelledLines)
    with scenarios {
  // The times run backward, so the first line isn't the first showing.
  var input = "", refusal: CommandResult? = none
  for at, line in lines {
    spelling = line else {
      input += "# note\n"
      continue
    }

    input += "2027-01-06T09:0{9 - at} {spelling.text}\n"
    first = lines.find_where(other => other?.ad == spelling.ad) else panic("it finds itself")
    if refusal is none and lines[first] != spelling {
      refusal = refuses_spelling(at + 1, first + 1)
    }
  }

  ads = Set.of(lines.filter_map(line => line?.ad))
  with_tool(() => {
    ran = run_command("replay 1/1h", input: input + "2027-01-06T09:00\n")
    if refusal is some(expected) {
      expect ran == expected
    } else {
      expect ran.stdout.contains("\n{ads.size + 1} allowed, ")
    }
  })
}
