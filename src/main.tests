// These tests run the real main on a simulated machine.
import server/scenarios { CommandResult, run_command }

fn with_tool(scene: fn()) { scenarios.run(main, autostart: false, scene) }

fn prints(lines: Str) -> CommandResult { CommandResult { stdout: "{lines}\n" } }

fn refuses(exit_code: u8, message: Str) -> CommandResult {
  CommandResult { exit_code, stderr: "freqcap: {message}\n" }
}

test "explain puts each cap into words" with scenarios {
  expected = """
    2/1h            at most 2 showings of each ad in any 1 hour
    5/day@campaign  at most 5 showings across the campaign per day, resetting at midnight
    1/90s           at most 1 showing of each ad in any 90 seconds
    9/week          at most 9 showings of each ad per week, resetting at midnight as Monday begins

    Standard form: 1/90s,2/1h,9/week,5/day@campaign
    """
  with_tool(() => {
    expect run_command("explain 2/60m,5/day@campaign,1/90s@ad,9/week") == prints(expected)
  })
}

test "explain says why a cap is redundant" with scenarios {
  expected = """
    4/2h  at most 4 showings of each ad in any 2 hours
          redundant: 2/1h guarantees it
    2/1h  at most 2 showings of each ad in any 1 hour
    2/1h  at most 2 showings of each ad in any 1 hour
          redundant: it repeats an earlier cap

    Standard form: 2/1h
    """
  with_tool(() => {
    expect run_command("explain 4/2h,2/1h,2/60m") == prints(expected)
  })
}

test "explain says when it takes several caps to guarantee one" with scenarios {
  with_tool(() => {
    expect run_command("explain 1/10m,3/1h,4/70m").stdout.ends_with(
      "redundant: the remaining caps together guarantee it\n\nStandard form: 1/10m,3/1h\n"
    )
  })
}

test "simplify prints only the standard form" with scenarios {
  with_tool(() => {
    expect run_command("simplify 5/day@campaign,6/day,2/60m") == prints("2/1h,5/day@campaign")
  })
}

test "a bad cap is named" with scenarios {
  with_tool(() => {
    expect run_command("explain 2/1h,5/day@site")
      == refuses(1, `cap 2, "5/day@site": the scope must be @ad or @campaign`)
  })
}

test "a wrong command line exits with 2" with scenarios {
  with_tool(() => {
    expect run_command("").exit_code == 2
    expect run_command("explain").exit_code == 2
    expect run_command("--help").stdout.contains("COUNT/WINDOW")
  })
}
