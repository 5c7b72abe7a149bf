// What `replay` reports: the verdicts, the next showings and the caps that set them.
import server/scenarios { run_command, write_file }
import ../main { prints, with_tool }

test "replay says which showings were allowed, and when each ad is next" with scenarios {
  input = """
    # One morning, not quite in order
    2027-01-06T09:00:00 banner
    2027-01-06T09:59:59 banner
    2027-01-06T09:20:30 banner

    2027-01-06T10:00 banner
    2027-01-06T10:05 video
    """
  expected = """
    2027-01-06T09:00:00Z  banner  allowed
    2027-01-06T09:20:30Z  banner  allowed
    2027-01-06T09:59:59Z  banner  refused by 2/1h until 2027-01-06T10:00:00Z
    2027-01-06T10:00:00Z  banner  allowed
    2027-01-06T10:05:00Z  video   allowed

    4 allowed, 1 refused

    Earliest next showing, as of 2027-01-06T10:05:00Z:
    banner        2027-01-06T10:20:30Z  set by 2/1h
    video         2027-01-06T10:05:00Z  at once, as no cap is full
    any other ad  2027-01-06T10:05:00Z  at once, as no cap is full
    """
  with_tool(() => {
    write_file("times", input)
    expect run_command("replay 2/1h,5/day@campaign times") == prints(expected)
    expect run_command("replay 2/1h,5/day@campaign", input: input) == prints(expected)
    expect run_command("replay 2/1h,5/day@campaign -", input: input) == prints(expected)
  })
}

test "replay names the first cap as written, even if it's redundant" with scenarios {
  // At midnight, all three set the same time. The standard form has only the last.
  tied = ["1/day", "1/24h", "1/24h@campaign"]
  first = each(0..3)
  written = (tied[first..] + tied[..first]).join(",")
  with_tool(() => {
    printed = run_command("replay {written}", input: "2027-01-06T00:00\n2027-01-06T00:00\n").stdout
    expect printed.contains("refused by {tied[first]} until 2027-01-07T00:00:00Z\n")
    expect printed.contains("\nad            2027-01-07T00:00:00Z  set by {tied[first]}\n")
  })
}

test "the longest wait is printed in full" with scenarios {
  with_tool(() => {
    expect run_command("replay 1/1000000000d", input: "9999-12-31T23:59:59").stdout
      .contains("\nad            2747907-01-03T23:59:59Z  set by 1/1000000000d\n")
  })
}

test "an empty list holds nothing back" with scenarios {
  with_tool(() => {
    expect run_command("replay 1/day", input: "# nothing yet\n")
      == prints("No showings are listed, so the first may happen at any time.")
  })
}
