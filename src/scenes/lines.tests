// How a list is split into showings: bad lines, comments, and that no showing is lost.
import server/scenarios { run_command }
import ../calendars
import ../caps { Time }
import ../clock
import ../listing
import ../main { Name, prints, refuses, with_tool }

// Bad lines

test "a bad line or a missing file is named, and nothing is printed" with scenarios {
  with_tool(() => {
    expect run_command("replay 1/day", input: "2027-01-06T09:00\n\n2027-01-06T09:00 a b")
      == refuses(1, "line 3: an ad's name must be one word")
    expect run_command("replay 1/day missing") == refuses(2, `"missing": no such file or folder`)
  })
}

fn among_good_lines(line: [u8]) -> List<u8> {
  concat(["2027-01-06T08:00\n", line, "\n2027-01-06T10:00\n"])
}

test "every kind of bad line stops the replay with 1" with scenarios {
  problem = each(listing.Problem.all)
  line = match problem {
    :not_utf8 => concat(["2027-01-06T09:00 caf", [0xe9]])
    :stray_break => concat(["# note\u{2028}2027-01-06T09:00"])
    :leading_hash => concat(["2027-01-06T09:00 #1"])
    :second_time => concat(["2027-01-06T09:00 a2027-01-06T09:10"])
    :loose_offset => concat(["2027-01-06T09:00 +02:00"])
    :extra_words => concat(["2027-01-06T09:00 big banner"])
  }

  with_tool(() => {
    expect run_command("replay 1/day", input: among_good_lines(line))
      == refuses(1, "line 2: {problem.message}")
  })
}

test "every kind of bad time stops the replay with 1" with scenarios {
  problem = each(clock.Problem.all)
  line = match problem {
    :bad_time => "2027-01-06 09:00"
    :bad_zone_time => "1999-12-31T23:59:59"
    :skipped_time => "2027-03-14T02:30"
    :repeated_time => "2027-11-07T01:30 banner"
  }

  option = if problem is :bad_time { "" } else { " --zone America/New_York" }
  with_tool(() => {
    expect run_command("replay 1/day{option}", input: among_good_lines(line))
      == refuses(1, "line 2: {problem.message}")
  })
}

test "a line with several faults gets one message" with scenarios {
  with_tool(() => {
    expect run_command("replay 1/1h", input: "2027-01-06T09:00 -05:00 a2027-01-06T09:10 #1\n")
      == refuses(1, "line 1: an ad's name can't begin with #, and a comment needs a space after it")
  })
}

// Comments

test "a numbered ad isn't taken for a comment" with scenarios {
  prefix = each("", "Ad ")
  input = "2027-01-06T09:00 {prefix}#1\n2027-01-06T09:10 {prefix}#2\n"
  with_tool(() => {
    expect run_command("replay 1/1h", input: input)
      == refuses(1, "line 1: an ad's name can't begin with #, and a comment needs a space after it")
  })
}

test "comments may hold # and times, and names may hold #, a date or a time of day" with scenarios {
  input = """
    #2027-01-06T08:30 ad#2
    2027-01-06T09:00 # no name
    2027-01-06T09:10 ad#2 # not #1
    2027-01-06T09:20 sale-2027-01-06 #
    2027-01-06T09:30 spot_00:30 # moved from 2027-01-06T08:00
    2027-01-06T09:40 ad#2
    """
  expected = """
    2027-01-06T09:00:00Z  ad               allowed
    2027-01-06T09:10:00Z  ad#2             allowed
    2027-01-06T09:20:00Z  sale-2027-01-06  allowed
    2027-01-06T09:30:00Z  spot_00:30       allowed
    2027-01-06T09:40:00Z  ad#2             refused by 1/1h until 2027-01-06T10:10:00Z

    4 allowed, 1 refused

    Earliest next showing, as of 2027-01-06T09:40:00Z:
    ad               2027-01-06T10:00:00Z  set by 1/1h
    ad#2             2027-01-06T10:10:00Z  set by 1/1h
    sale-2027-01-06  2027-01-06T10:20:00Z  set by 1/1h
    spot_00:30       2027-01-06T10:30:00Z  set by 1/1h
    any other ad     2027-01-06T09:40:00Z  at once, as no cap is full
    """
  with_tool(() => {
    expect run_command("replay 1/1h", input: input) == prints(expected)
  })
}

// No showing is lost, however the lines end or lists are joined

test "a list whose lines end with a lone CR isn't taken for one line" with scenarios {
  input = each("# Wednesday\r2027-01-06T09:00 banner\r", "2027-01-06T09:00\r2027-01-06T09:01\r")
  with_tool(() => {
    expect run_command("replay 1/day", input: input)
      == refuses(1, "line 1: lines must be separated by LF or CR LF")
  })
}

test "a showing that's joined onto a name is refused" with scenarios {
  rest =
    each("a2027-01-06T09:10", "a2027-01-06T09:10 b", "2027-01-06T09:10", "a 2027-01-06T09:10 b")
  with_tool(() => {
    expect run_command("replay 1/1h@campaign", input: "2027-01-06T09:00 {rest}\n")
      == refuses(1, "line 1: each showing needs its own line, and an ad's name can't hold a time")
  })
}

// Everything that Unicode says ends a line.
table Break           | text: Str {
  lf                  | "\n"
  cr_lf               | "\r\n"
  cr                  | "\r"
  vertical_tab        | "\u{b}"
  form_feed           | "\u{c}"
  next_line           | "\u{85}"
  line_separator      | "\u{2028}"
  paragraph_separator | "\u{2029}"
}

table Entry | text: Str                        | showings: Int {
  blank     | ""                               | 0
  comment   | "# note"                         | 0
  unnamed   | "2027-01-06T09:00"               | 1
  named     | "2027-01-06T09:00 banner"        | 1
  commented | "2027-01-06T09:00 banner # note" | 1
}

type Entries = List<(Entry, Break)> where it.size <= 4

test "no showing is quietly lost, however the lines end" (entries: Entries) with scenarios {
  input = entries.map(((entry, end)) => entry.text + end.text).join("") + Entry.unnamed.text
  listed = entries.sum(((entry, _)) => entry.showings) + 1
  with_tool(() => {
    ran = run_command("replay 9/day", input: input)
    if ran.exit_code == 0 {
      expect ran.stdout.contains("\n{listed} allowed, 0 refused\n")
    } else {
      expect ran.exit_code == 1 and ran.stdout == ""
      expect entries.any(((_, end)) => end is not :lf | :cr_lf)
    }
  })
}

// What may come between one list's last line and the next list's first.
table Seam        | text: Str {
  line_break      | "\n"
  nothing         | ""
  space           | " "
  comma           | ","
  byte_order_mark | "\u{feff}"
}

table Suffix | text: Str {
  no_offset  | ""
  utc        | "Z"
  behind     | "-00:00"
}

data Joined { seam: Seam, time: Time, has_seconds: Bool, suffix: Suffix, name: Name }
type JoinedLines = List<Joined> where 1 <= it.size <= 3

test "however lists are joined, every showing is counted or the list is refused" (
  first_name: Name,
  lines: JoinedLines,
) with scenarios {
  var input = "2027-01-06T09:00 {first_name.text}"
  for line in lines {
    written =
      clock.write(line.time, calendars.utc).first_bytes(if line.has_seconds { 19 } else { 16 })
    input += "{line.seam.text}{written}{line.suffix.text} {line.name.text}".trim_suffix(" ")
  }

  with_tool(() => {
    ran = run_command("replay 9/day", input: input)
    if lines.all(line => line.seam is :line_break) {
      expect ran.stdout.contains("\n{lines.size + 1} allowed, 0 refused\n")
    } else {
      expect ran.exit_code == 1 and ran.stdout == ""
    }
  })
}
