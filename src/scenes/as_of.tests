// What --as-of does to a replay, and when it's refused.
import server/scenarios { run_command }
import ../main { morning, prints, refuses, with_tool }

test "--as-of gives each ad's next showing from that time on" with scenarios {
  expected = """
    2027-01-06T09:00:00Z  banner  allowed
    2027-01-06T09:20:30Z  banner  refused by 1/30m until 2027-01-06T09:30:00Z
    2027-01-06T09:45:00Z  banner  allowed
    2027-01-06T09:50:00Z  video   allowed

    3 allowed, 1 refused

    Earliest next showing, as of 2027-01-06T10:15:00Z:
    banner        2027-01-06T10:15:00Z  at once, as no cap is full
    video         2027-01-06T10:20:00Z  set by 1/30m
    any other ad  2027-01-06T10:15:00Z  at once, as no cap is full
    """
  with_tool(() => {
    expect run_command("replay 2/1h,1/30m,5/day@campaign --as-of 2027-01-06T10:15", input: morning)
      == prints(expected)
  })
}

test "--as-of is exact to the second" with scenarios {
  verdicts = """
    2027-01-06T09:00:00Z  banner  allowed
    2027-01-06T09:20:30Z  banner  allowed
    2027-01-06T09:45:00Z  banner  refused by 2/1h until 2027-01-06T10:00:00Z
    2027-01-06T09:50:00Z  video   allowed

    3 allowed, 1 refused
    """
  just_before = """
    Earliest next showing, as of 2027-01-06T09:59:59Z:
    banner        2027-01-06T10:00:00Z  set by 2/1h
    video         2027-01-06T09:59:59Z  at once, as no cap is full
    any other ad  2027-01-06T09:59:59Z  at once, as no cap is full
    """
  on_the_hour = """
    Earliest next showing, as of 2027-01-06T10:00:00Z:
    banner        2027-01-06T10:00:00Z  at once, as no cap is full
    video         2027-01-06T10:00:00Z  at once, as no cap is full
    any other ad  2027-01-06T10:00:00Z  at once, as no cap is full
    """
  with_tool(() => {
    expect run_command("replay 2/1h,5/day@campaign --as-of 2027-01-06T09:59:59", input: morning)
      == prints("{verdicts}\n\n{just_before}")
    expect run_command("replay 2/1h,5/day@campaign --as-of 2027-01-06T10:00", input: morning)
      == prints("{verdicts}\n\n{on_the_hour}")
  })
}

test "--as-of is converted to the zone's clock, even one that has just gone back" with scenarios {
  input = "2027-11-02T08:00 banner\n2027-11-05T08:00 banner\n2027-11-07T01:40-04:00 video\n"
  expected = """
    2027-11-02T08:00:00-04:00  banner  allowed
    2027-11-05T08:00:00-04:00  banner  allowed
    2027-11-07T01:40:00-04:00  video   allowed

    3 allowed, 0 refused

    Earliest next showing, as of 2027-11-07T01:10:00-05:00:
    banner        2027-12-01T00:00:00-05:00  set by 2/month
    video         2027-11-07T01:40:00-05:00  set by 1/1h
    any other ad  2027-11-07T01:10:00-05:00  at once, as no cap is full
    """
  command = "replay 1/1h,2/month --zone America/New_York --as-of 2027-11-07T06:10Z"
  with_tool(() => {
    expect run_command(command, input: input) == prints(expected)
  })
}

test "--as-of is on the clock of --utc-offset, or converted to it" with scenarios {
  input = "2027-01-06T20:00 banner\n2027-01-06T21:00 video\n"
  expected = """
    2027-01-06T20:00:00+05:30  banner  allowed
    2027-01-06T21:00:00+05:30  video   allowed

    2 allowed, 0 refused

    Earliest next showing, as of 2027-01-06T23:59:59+05:30:
    banner        2027-01-07T00:00:00+05:30  set by 2/day@campaign
    video         2027-01-07T00:00:00+05:30  set by 2/day@campaign
    any other ad  2027-01-07T00:00:00+05:30  set by 2/day@campaign
    """
  as_of = each("2027-01-06T18:29:59Z", "2027-01-06T23:59:59")
  with_tool(() => {
    expect run_command("replay 2/day@campaign --utc-offset +05:30 --as-of {as_of}", input: input)
      == prints(expected)
  })
}

test "--as-of isn't a showing, so an empty list stays empty" with scenarios {
  with_tool(() => {
    expect run_command("replay 1/day --as-of 2027-01-06T12:00")
      == prints("No showings are listed, so the first may happen at any time.")
  })
}

test "an --as-of that isn't a time is quoted, before any cap or line is read" with scenarios {
  as_of = each("tomorrow", "2027-01-06", "2027-01-06T12:00:00.5", "9999-12-31T23:59-00:01")
  (written, input) = each(("1/day", "2027-01-06T12:00 banner\n"), ("1/day", ""), ("x", "x"))
  with_tool(() => {
    expect run_command("replay {written} --as-of {as_of}", input: input) == refuses(
      2,
      "--as-of \"{as_of}\": expected a time in the years 1 to 9999, such as 2027-01-06T09:30:00",
    )
  })
}

test "an --as-of that the zone can't place is refused, with the reason" with scenarios {
  (as_of, reason) = each(
    (
      "2027-11-07T01:30",
      "the zone's clock shows this time twice, so join an offset to it to say which",
    ),
    ("2028-03-12T02:30", "the zone's clock skips this time, so correct it or join an offset to it"),
    ("1999-12-31T23:59", "expected a time in the years 2000 to 9999, such as 2027-01-06T09:30:00"),
  )
  command = "replay 1/day --zone America/New_York --as-of {as_of}"
  with_tool(() => {
    expect run_command(command, input: "2027-11-06T12:00 banner\n")
      == refuses(2, "--as-of \"{as_of}\": {reason}")
  })
}

test "--as-of can't be before an allowed showing, but can be before a refused one" with scenarios {
  input = "2027-01-06T09:30 banner\n2027-01-06T09:00 banner\n"
  too_early = each("2027-01-06T08:30", "2027-01-06T08:59:59", "2027-01-06T09:30+01:00")
  reason = "it can't be before the last allowed showing, at 2027-01-06T09:00:00Z"
  expected = """
    2027-01-06T09:00:00Z  banner  allowed
    2027-01-06T09:30:00Z  banner  refused by 1/1h until 2027-01-06T10:00:00Z

    1 allowed, 1 refused

    Earliest next showing, as of 2027-01-06T09:00:00Z:
    banner        2027-01-06T10:00:00Z  set by 1/1h
    any other ad  2027-01-06T09:00:00Z  at once, as no cap is full
    """
  with_tool(() => {
    expect run_command("replay 1/1h --as-of 2027-01-06T09:00", input: input) == prints(expected)
    expect run_command("replay 1/1h --as-of {too_early}", input: input)
      == refuses(2, "--as-of \"{too_early}\": {reason}")
  })
}

test "in summer time, --as-of can be at the last allowed showing, but no earlier" with scenarios {
  input = "2027-07-07T09:00 banner\n2027-07-07T09:40 banner\n"
  command = "replay 1/1h --zone Europe/Paris --as-of"
  reason = "it can't be before the last allowed showing, at 2027-07-07T09:00:00+02:00"
  expected = """
    2027-07-07T09:00:00+02:00  banner  allowed
    2027-07-07T09:40:00+02:00  banner  refused by 1/1h until 2027-07-07T10:00:00+02:00

    1 allowed, 1 refused

    Earliest next showing, as of 2027-07-07T09:00:00+02:00:
    banner        2027-07-07T10:00:00+02:00  set by 1/1h
    any other ad  2027-07-07T09:00:00+02:00  at once, as no cap is full
    """
  with_tool(() => {
    expect run_command("{command} 2027-07-07T07:00Z", input: input) == prints(expected)
    expect run_command("{command} 2027-07-07T06:59:59Z", input: input)
      == refuses(2, "--as-of \"2027-07-07T06:59:59Z\": {reason}")
  })
}
