// How a cap string is read, and what `explain` and `simplify` print for it.
import server/scenarios { run_command }
import ../main { morning, prints, refuses, with_tool }

// Reading

test "a bad cap is named" with scenarios {
  with_tool(() => {
    expect run_command("{each("explain", "simplify", "replay")} 2/1h,5/day@site")
      == refuses(1, `cap 2, "5/day@site": the scope must be @ad or @campaign`)
  })
}

test "a pasted cap string is read as if its spaces were plain" with scenarios {
  pasted = "1/1h,\u{a0}2\u{202f}/\u{3000}day\u{a0}@\u{2009}campaign\u{a0},3/day"
  command = each("explain", "simplify", "replay")
  with_tool(() => {
    ran = run_command("{command} '{pasted}'", input: morning)
    expect ran.exit_code == 0
    expect ran == run_command("{command} 1/1h,2/day@campaign,3/day", input: morning)
    expect run_command("simplify '{pasted}'") == prints("1/1h,2/day@campaign")
  })
}

// Explaining and simplifying

test "explain puts each cap into words" with scenarios {
  expected = """
    2/1h            at most 2 showings of each ad in any 1 hour
    5/day@campaign  at most 5 showings across the campaign per day, resetting at midnight
    1/90s           at most 1 showing of each ad in any 90 seconds
    9/week          at most 9 showings of each ad per week, resetting at midnight as Monday begins

    Standard form: 1/90s,2/1h,9/week,5/day@campaign
    """
  with_tool(() => {
    expect run_command("explain 2/60m,5/day@campaign,1/90s@ad,9/week") == prints(expected)
  })
}

test "explain says why a cap is redundant" with scenarios {
  expected = """
    4/2h  at most 4 showings of each ad in any 2 hours
          redundant: 2/1h guarantees it
    2/1h  at most 2 showings of each ad in any 1 hour
    2/1h  at most 2 showings of each ad in any 1 hour
          redundant: it repeats an earlier cap

    Standard form: 2/1h
    """
  with_tool(() => {
    expect run_command("explain 4/2h,2/1h,2/60m") == prints(expected)
  })
}

test "explain says when it takes several caps to guarantee one" with scenarios {
  with_tool(() => {
    expect run_command("explain 1/10m,3/1h,4/70m").stdout.ends_with(
      "redundant: the remaining caps together guarantee it\n\nStandard form: 1/10m,3/1h\n"
    )
  })
}

test "explain gives each kind of reason in one report" with scenarios {
  expected = """
    4/70m            at most 4 showings of each ad in any 70 minutes
                     redundant: the remaining caps together guarantee it
    1/10m            at most 1 showing of each ad in any 10 minutes
    3/1h             at most 3 showings of each ad in any 1 hour
    1/10m            at most 1 showing of each ad in any 10 minutes
                     redundant: it repeats an earlier cap
    9/week@campaign  at most 9 showings across the campaign per week, resetting at midnight as Monday begins
    9/day            at most 9 showings of each ad per day, resetting at midnight
                     redundant: 9/week@campaign guarantees it

    Standard form: 1/10m,3/1h,9/week@campaign
    """
  with_tool(() => {
    expect run_command("explain 4/70m,1/600s,3/1h,1/10m@ad,9/week@campaign,9/day")
      == prints(expected)
  })
}

test "simplify prints only the standard form" with scenarios {
  with_tool(() => {
    expect run_command("simplify 5/day@campaign,6/day,2/60m") == prints("2/1h,5/day@campaign")
  })
}

test "simplify combines days and weeks to remove a monthly cap" with scenarios {
  with_tool(() => {
    expect run_command("simplify 25/month,5/week,1/day") == prints("1/day,5/week")
  })
}

test "a count above 1,000 may stay without a zone, though it goes in one" with scenarios {
  command = "simplify 42/24h@campaign,1302/31d,1/30m@campaign,40/23h@campaign"
  with_tool(() => {
    expect run_command(command) == prints("1302/31d,1/30m@campaign,40/23h@campaign")
    expect run_command("{command} --zone America/New_York")
      == prints("1/30m@campaign,40/23h@campaign")
  })
}

test "explain and simplify remove only what's guaranteed in the zone" with scenarios {
  expected = """
    155/month  at most 155 showings of each ad per month, resetting at midnight as the month begins
               redundant: 5/day guarantees it
    5/day      at most 5 showings of each ad per day, resetting at midnight
    5/24h      at most 5 showings of each ad in any 24 hours

    Standard form in America/New_York: 5/24h,5/day
    """
  with_tool(() => {
    expect run_command("explain 155/month,5/day,5/24h --zone America/New_York") == prints(expected)
    expect run_command("explain 5/day,5/24h --zone Japan").stdout
      .ends_with("\nStandard form in Japan: 5/24h\n")
    expect run_command("simplify 1/day,2/24h,3/25h,7/week --zone Europe/Berlin")
      == prints("2/24h,1/day")
  })
}
