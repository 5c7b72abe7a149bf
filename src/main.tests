// These tests run the real main on a simulated machine.
import server/scenarios { CommandResult, run_command, write_file }

pub fn with_tool(scene: fn()) { scenarios.run(main, autostart: false, scene) }

pub fn prints(lines: Str) -> CommandResult { CommandResult { stdout: "{lines}\n" } }

pub fn refuses(exit_code: u8, message: Str) -> CommandResult {
  CommandResult { exit_code, stderr: "freqcap: {message}\n" }
}

// A few names for generated lists, so that lines often share an ad.
pub table Name | text: Str {
  unnamed      | ""
  lower        | "banner"
  capital      | "Banner"
}

test "explain puts each cap into words" with scenarios {
  expected = """
    2/1h            at most 2 showings of each ad in any 1 hour
    5/day@campaign  at most 5 showings across the campaign per day, resetting at midnight
    1/90s           at most 1 showing of each ad in any 90 seconds
    9/week          at most 9 showings of each ad per week, resetting at midnight as Monday begins

    Standard form: 1/90s,2/1h,9/week,5/day@campaign
    """
  with_tool(() => {
    expect run_command("explain 2/60m,5/day@campaign,1/90s@ad,9/week") == prints(expected)
  })
}

test "explain says why a cap is redundant" with scenarios {
  expected = """
    4/2h  at most 4 showings of each ad in any 2 hours
          redundant: 2/1h guarantees it
    2/1h  at most 2 showings of each ad in any 1 hour
    2/1h  at most 2 showings of each ad in any 1 hour
          redundant: it repeats an earlier cap

    Standard form: 2/1h
    """
  with_tool(() => {
    expect run_command("explain 4/2h,2/1h,2/60m") == prints(expected)
  })
}

test "explain says when it takes several caps to guarantee one" with scenarios {
  with_tool(() => {
    expect run_command("explain 1/10m,3/1h,4/70m").stdout.ends_with(
      "redundant: the remaining caps together guarantee it\n\nStandard form: 1/10m,3/1h\n"
    )
  })
}

test "simplify prints only the standard form" with scenarios {
  with_tool(() => {
    expect run_command("simplify 5/day@campaign,6/day,2/60m") == prints("2/1h,5/day@campaign")
  })
}

test "replay says which showings were allowed, and when each ad is next" with scenarios {
  input = """
    # One morning, not quite in order
    2027-01-06T09:00:00 banner
    2027-01-06T09:59:59 banner
    2027-01-06T09:20:30 banner

    2027-01-06T10:00 banner
    2027-01-06T10:05 video
    """
  expected = """
    2027-01-06T09:00:00Z  banner  allowed
    2027-01-06T09:20:30Z  banner  allowed
    2027-01-06T09:59:59Z  banner  refused by 2/1h until 2027-01-06T10:00:00Z
    2027-01-06T10:00:00Z  banner  allowed
    2027-01-06T10:05:00Z  video   allowed

    4 allowed, 1 refused

    Earliest next showing, as of 2027-01-06T10:05:00Z:
    banner        2027-01-06T10:20:30Z  set by 2/1h
    video         2027-01-06T10:05:00Z  at once, as no cap is full
    any other ad  2027-01-06T10:05:00Z  at once, as no cap is full
    """
  with_tool(() => {
    write_file("times", input)
    expect run_command("replay 2/1h,5/day@campaign times") == prints(expected)
    expect run_command("replay 2/1h,5/day@campaign", input: input) == prints(expected)
    expect run_command("replay 2/1h,5/day@campaign -", input: input) == prints(expected)
  })
}

test "replay names the first cap as written, even if it's redundant" with scenarios {
  // At midnight, all three set the same time. The standard form has only the last.
  tied = ["1/day", "1/24h", "1/24h@campaign"]
  first = each(0..3)
  written = (tied[first..] + tied[..first]).join(",")
  with_tool(() => {
    printed = run_command("replay {written}", input: "2027-01-06T00:00\n2027-01-06T00:00\n").stdout
    expect printed.contains("refused by {tied[first]} until 2027-01-07T00:00:00Z\n")
    expect printed.contains("\nad            2027-01-07T00:00:00Z  set by {tied[first]}\n")
  })
}

test "the longest wait is printed in full" with scenarios {
  with_tool(() => {
    expect run_command("replay 1/1000000000d", input: "9999-12-31T23:59:59").stdout
      .contains("\nad            2747907-01-03T23:59:59Z  set by 1/1000000000d\n")
  })
}

test "an empty list holds nothing back" with scenarios {
  with_tool(() => {
    expect run_command("replay 1/day", input: "# nothing yet\n")
      == prints("No showings are listed, so the first may happen at any time.")
  })
}

test "a bad cap is named" with scenarios {
  with_tool(() => {
    expect run_command("{each("explain", "simplify", "replay")} 2/1h,5/day@site")
      == refuses(1, `cap 2, "5/day@site": the scope must be @ad or @campaign`)
  })
}

test "a wrong command line exits with 2" with scenarios {
  with_tool(() => {
    expect run_command("").exit_code == 2
    expect run_command("explain").exit_code == 2
    expect run_command("--help").stdout.contains("COUNT/WINDOW")
  })
}

test "explain and simplify remove only what's guaranteed in the zone" with scenarios {
  expected = """
    155/month  at most 155 showings of each ad per month, resetting at midnight as the month begins
               redundant: 5/day guarantees it
    5/day      at most 5 showings of each ad per day, resetting at midnight
    5/24h      at most 5 showings of each ad in any 24 hours

    Standard form in America/New_York: 5/24h,5/day
    """
  with_tool(() => {
    expect run_command("explain 155/month,5/day,5/24h --zone America/New_York") == prints(expected)
    expect run_command("explain 5/day,5/24h --zone Japan").stdout
      .ends_with("\nStandard form in Japan: 5/24h\n")
    expect run_command("simplify 1/day,2/24h,3/25h,7/week --zone Europe/Berlin")
      == prints("2/24h,1/day")
  })
}

test "an unknown zone is quoted, and exits with 2 even if a cap is bad too" with scenarios {
  with_tool(() => {
    expect run_command(
      "{each("explain", "simplify", "replay")} {each("1/day", "x")} --zone America/Gotham"
    )
      == refuses(
        2,
        `unknown time zone "America/Gotham": expected an IANA name, such as America/New_York`,
      )
  })
}

test "a zone can't be given with an offset, even one of zero" with scenarios {
  command = each("explain", "simplify", "replay")
  with_tool(() => {
    ran = run_command("{command} 1/day --zone UTC --utc-offset {each("Z", "+02:00")}")
    expect ran.exit_code == 2 and ran.stdout == "" and ran.stderr.contains("--utc-offset")
  })
}

pub const morning = """
  2027-01-06T09:00 banner
  2027-01-06T09:20:30 banner
  2027-01-06T09:45 banner
  2027-01-06T09:50 video
  """

test "only replay takes --as-of" with scenarios {
  with_tool(() => {
    expect run_command("replay --help").stdout.contains("--as-of TIME")
    ran = run_command("{each("explain", "simplify")} 1/day --as-of 2027-01-06T12:00")
    expect ran.exit_code == 2 and ran.stdout == "" and ran.stderr.contains("--as-of")
  })
}

table Option | flag: Str      | first: Str         | other: Str {
  zone       | "--zone"       | "America/New_York" | "Asia/Tokyo"
  utc_offset | "--utc-offset" | "-05:00"           | "Z"
  as_of      | "--as-of"      | "2027-01-06T10:00" | "2027-01-06T11:00"
}

test "an option that's given twice is refused by name, even if the values agree" with scenarios {
  option = each(Option.all)
  command = if option is :zone { each("explain", "simplify", "replay") } else { "replay" }
  first = "{option.flag} {option.first}"
  second = "{option.flag}{each(" ", "=")}{each(option.first, option.other)}"
  args = each("5/24h,5/day {first} {second}", "{first} 5/24h,5/day {second}")
  with_tool(() => {
    ran = run_command("{command} {args}", input: "2027-01-06T09:00 banner\n")
    expect ran.exit_code == 2 and ran.stdout == ""
    expect ran.stderr.contains("{option.flag} was given twice")
  })
}

test "a pasted cap string is read as if its spaces were plain" with scenarios {
  pasted = "1/1h,\u{a0}2\u{202f}/\u{3000}day\u{a0}@\u{2009}campaign\u{a0},3/day"
  command = each("explain", "simplify", "replay")
  with_tool(() => {
    ran = run_command("{command} '{pasted}'", input: morning)
    expect ran.exit_code == 0
    expect ran == run_command("{command} 1/1h,2/day@campaign,3/day", input: morning)
    expect run_command("simplify '{pasted}'") == prints("1/1h,2/day@campaign")
  })
}
