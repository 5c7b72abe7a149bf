// Which commands and options are accepted.
import server/scenarios { run_command }
import ../main { refuses, with_tool }

test "a wrong command line exits with 2" with scenarios {
  with_tool(() => {
    expect run_command("").exit_code == 2
    expect run_command("explain").exit_code == 2
    expect run_command("--help").stdout.contains("COUNT/WINDOW")
  })
}

test "an unknown zone is quoted, and exits with 2 even if a cap is bad too" with scenarios {
  with_tool(() => {
    expect run_command(
      "{each("explain", "simplify", "replay")} {each("1/day", "x")} --zone America/Gotham"
    )
      == refuses(
        2,
        `unknown time zone "America/Gotham": expected an IANA name, such as America/New_York`,
      )
  })
}

test "a zone can't be given with an offset, even one of zero" with scenarios {
  command = each("explain", "simplify", "replay")
  with_tool(() => {
    ran = run_command("{command} 1/day --zone UTC --utc-offset {each("Z", "+02:00")}")
    expect ran.exit_code == 2 and ran.stdout == "" and ran.stderr.contains("--utc-offset")
  })
}

test "a zone with an offset is refused before the caps are read" with scenarios {
  with_tool(() => {
    ran = run_command("replay 5/day@site --zone UTC --utc-offset Z")
    expect ran.exit_code == 2 and ran.stdout == "" and ran.stderr.contains("together")
  })
}

test "only replay takes --as-of" with scenarios {
  with_tool(() => {
    expect run_command("replay --help").stdout.contains("--as-of TIME")
    ran = run_command("{each("explain", "simplify")} 1/day --as-of 2027-01-06T12:00")
    expect ran.exit_code == 2 and ran.stdout == "" and ran.stderr.contains("--as-of")
  })
}

table Option | flag: Str      | first: Str         | other: Str {
  zone       | "--zone"       | "America/New_York" | "Asia/Tokyo"
  utc_offset | "--utc-offset" | "-05:00"           | "Z"
  as_of      | "--as-of"      | "2027-01-06T10:00" | "2027-01-06T11:00"
}

test "an option that's given twice is refused by name, even if the values agree" with scenarios {
  option = each(Option.all)
  command = if option is :zone { each("explain", "simplify", "replay") } else { "replay" }
  first = "{option.flag} {option.first}"
  second = "{option.flag}{each(" ", "=")}{each(option.first, option.other)}"
  args = each("5/24h,5/day {first} {second}", "{first} 5/24h,5/day {second}")
  with_tool(() => {
    ran = run_command("{command} {args}", input: "2027-01-06T09:00 banner\n")
    expect ran.exit_code == 2 and ran.stdout == ""
    expect ran.stderr.contains("{option.flag} was given twice")
  })
}
