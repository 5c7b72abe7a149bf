// Replays on the campaign's clock: when windows reset, and how times are read and printed.
import server/scenarios { run_command, write_file }
import ../main { prints, refuses, with_tool }

// Fixed offsets

test "--utc-offset moves midnight" with scenarios {
  input = "2027-01-06T23:00Z\r\n2027-01-07T04:59:59Z\r\n2027-01-07T00:00\r\n"
  expected = """
    2027-01-06T18:00:00-05:00  ad  allowed
    2027-01-06T23:59:59-05:00  ad  refused by 1/day@campaign until 2027-01-07T00:00:00-05:00
    2027-01-07T00:00:00-05:00  ad  allowed

    2 allowed, 1 refused

    Earliest next showing, as of 2027-01-07T00:00:00-05:00:
    ad            2027-01-08T00:00:00-05:00  set by 1/day@campaign
    any other ad  2027-01-08T00:00:00-05:00  set by 1/day@campaign
    """
  with_tool(() => {
    expect run_command("replay 1/day@campaign --utc-offset -05:00", input: input)
      == prints(expected)
    expect run_command("replay 1/day --utc-offset Paris").exit_code == 2
  })
}

test "a week resets as Monday begins on the campaign's clock" with scenarios {
  // January 10 is a Sunday. In UTC, only the last of these is on Monday.
  input = "2027-01-10T18:29:58Z\n2027-01-10T18:29:59Z\n2027-01-10T18:30Z\n2027-01-11T00:00Z\n"
  in_utc = """
    2027-01-10T18:29:58Z  ad  allowed
    2027-01-10T18:29:59Z  ad  refused by 1/week until 2027-01-11T00:00:00Z
    2027-01-10T18:30:00Z  ad  refused by 1/week until 2027-01-11T00:00:00Z
    2027-01-11T00:00:00Z  ad  allowed

    2 allowed, 2 refused

    Earliest next showing, as of 2027-01-11T00:00:00Z:
    ad            2027-01-18T00:00:00Z  set by 1/week
    any other ad  2027-01-11T00:00:00Z  at once, as no cap is full
    """
  in_india = """
    2027-01-10T23:59:58+05:30  ad  allowed
    2027-01-10T23:59:59+05:30  ad  refused by 1/week until 2027-01-11T00:00:00+05:30
    2027-01-11T00:00:00+05:30  ad  allowed
    2027-01-11T05:30:00+05:30  ad  refused by 1/week until 2027-01-18T00:00:00+05:30

    2 allowed, 2 refused

    Earliest next showing, as of 2027-01-11T05:30:00+05:30:
    ad            2027-01-18T00:00:00+05:30  set by 1/week
    any other ad  2027-01-11T05:30:00+05:30  at once, as no cap is full
    """
  with_tool(() => {
    expect run_command("replay 1/week", input: input) == prints(in_utc)
    expect run_command("replay 1/week --utc-offset +05:30", input: input) == prints(in_india)
  })
}

test "a campaign's week resets on its clock, however the list is ordered" with scenarios {
  times = "2027-01-11T00:00 video\r\n2027-01-10T23:00 video\r\n2027-01-10T23:00 banner\r\n"
    + "2027-01-10T23:00 skin\r\n2027-01-11T04:59:59Z video\r\n"
  expected = """
    2027-01-10T23:00:00-05:00  video   allowed
    2027-01-10T23:00:00-05:00  banner  allowed
    2027-01-10T23:00:00-05:00  skin    refused by 2/week@campaign until 2027-01-11T00:00:00-05:00
    2027-01-10T23:59:59-05:00  video   refused by 1/1h until 2027-01-11T00:00:00-05:00
    2027-01-11T00:00:00-05:00  video   allowed

    3 allowed, 2 refused

    Earliest next showing, as of 2027-01-11T00:00:00-05:00:
    video         2027-01-11T01:00:00-05:00  set by 1/1h
    banner        2027-01-11T00:00:00-05:00  at once, as no cap is full
    skin          2027-01-11T00:00:00-05:00  at once, as no cap is full
    any other ad  2027-01-11T00:00:00-05:00  at once, as no cap is full
    """
  with_tool(() => {
    write_file("times.txt", times)
    expect run_command("replay 1/1h,2/week@campaign times.txt --utc-offset -05:00")
      == prints(expected)
  })
}

test "a month resets as the 1st begins" with scenarios {
  input = "2028-02-01T00:00\n2028-02-29T23:59:59\n2028-03-01T00:00\n"
  expected = """
    2028-02-01T00:00:00+05:30  ad  allowed
    2028-02-29T23:59:59+05:30  ad  refused by 1/month until 2028-03-01T00:00:00+05:30
    2028-03-01T00:00:00+05:30  ad  allowed

    2 allowed, 1 refused

    Earliest next showing, as of 2028-03-01T00:00:00+05:30:
    ad            2028-04-01T00:00:00+05:30  set by 1/month
    any other ad  2028-03-01T00:00:00+05:30  at once, as no cap is full
    """
  with_tool(() => {
    expect run_command("replay 1/month --utc-offset +05:30", input: input) == prints(expected)
    expect run_command("replay 1/month", input: "9999-12-01T00:00").stdout
      .contains("\nad            10000-01-01T00:00:00Z  set by 1/month\n")
    expect run_command("simplify 10/month,10/30d,20/7d") == prints("10/30d,10/month")
  })
}

// Zones

test "replay follows London into summer time, and into a new month" with scenarios {
  input = """
    2027-03-27T12:00 banner
    2027-03-27T23:59:59 banner
    2027-03-28T09:00 video
    2027-03-31T22:59:59Z video
    2027-03-31T23:00Z video
    """
  expected = """
    2027-03-27T12:00:00Z       banner  allowed
    2027-03-27T23:59:59Z       banner  refused by 1/day until 2027-03-28T00:00:00Z
    2027-03-28T09:00:00+01:00  video   allowed
    2027-03-31T23:59:59+01:00  video   refused by 2/month@campaign until 2027-04-01T00:00:00+01:00
    2027-04-01T00:00:00+01:00  video   allowed

    3 allowed, 2 refused

    Earliest next showing, as of 2027-04-01T00:00:00+01:00:
    banner        2027-04-01T00:00:00+01:00  at once, as no cap is full
    video         2027-04-02T00:00:00+01:00  set by 1/day
    any other ad  2027-04-01T00:00:00+01:00  at once, as no cap is full
    """
  with_tool(() => {
    expect run_command("replay 1/day,2/month@campaign --zone Europe/London", input: input)
      == prints(expected)
  })
}

test "replay tries showings in the order they happened, on a day of 25 hours" with scenarios {
  input = """
    2027-11-06T12:00 video
    2027-11-07T01:30-04:00 banner
    2027-11-07T01:10-05:00 banner
    2027-11-07T06:30Z banner
    2027-11-07T10:30 video
    2027-11-07T23:30 banner
    """
  expected = """
    2027-11-06T12:00:00-04:00  video   allowed
    2027-11-07T01:30:00-04:00  banner  allowed
    2027-11-07T01:10:00-05:00  banner  refused by 1/1h until 2027-11-07T01:30:00-05:00
    2027-11-07T01:30:00-05:00  banner  allowed
    2027-11-07T10:30:00-05:00  video   refused by 3/24h@campaign until 2027-11-07T11:00:00-05:00
    2027-11-07T23:30:00-05:00  banner  refused by 2/day until 2027-11-08T00:00:00-05:00

    3 allowed, 3 refused

    Earliest next showing, as of 2027-11-07T23:30:00-05:00:
    video         2027-11-07T23:30:00-05:00  at once, as no cap is full
    banner        2027-11-08T00:00:00-05:00  set by 2/day
    any other ad  2027-11-07T23:30:00-05:00  at once, as no cap is full
    """
  with_tool(() => {
    expect run_command("replay 1/1h,2/day,3/24h@campaign --zone America/New_York", input: input)
      == prints(expected)
  })
}

test "a wait ends at 01:00 if midnight is skipped" with scenarios {
  input = """
    2024-09-07T20:00
    2024-09-07T23:59:59
    2024-09-08T01:00
    """
  expected = """
    2024-09-07T20:00:00-04:00  ad  allowed
    2024-09-07T23:59:59-04:00  ad  refused by 1/day until 2024-09-08T01:00:00-03:00
    2024-09-08T01:00:00-03:00  ad  allowed

    2 allowed, 1 refused

    Earliest next showing, as of 2024-09-08T01:00:00-03:00:
    ad            2024-09-09T00:00:00-03:00  set by 1/day
    any other ad  2024-09-08T01:00:00-03:00  at once, as no cap is full
    """
  with_tool(() => {
    expect run_command("replay 1/day --zone America/Santiago", input: input) == prints(expected)
  })
}

test "a time that's shown twice is refused, with a request for an offset" with scenarios {
  input = "2027-11-06T12:00 banner\n2027-11-07T01:30 banner\n"
  with_tool(() => {
    expect run_command("replay 1/day --zone America/New_York", input: input) == refuses(
      1,
      "line 2: the zone's clock shows this time twice, so join an offset to it to say which",
    )
  })
}

test "after 9999, a zone keeps its last offset, even in what would be winter" with scenarios {
  with_tool(() => {
    expect run_command("replay 1/182d --zone Australia/Sydney", input: "9999-12-31T23:59:59").stdout
      .contains("\nad            10000-06-30T23:59:59+11:00  set by 1/182d\n")
  })
}
