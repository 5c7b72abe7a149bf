// Compares all that `replay` prints with src/replay_model.tests, on generated caps and lists.
import time
import zone { Zone }
import server/scenarios { CommandResult, run_command }
import ../main { Name, with_tool }
import ../replay_model { Offset }
import ../zone_model

// Generated showings fall on or beside a quarter of a day, in the nine days from a Saturday. They
// come in any order, and with any offset or none.
type Quarter = Int where 0 <= it <= 36
type Nudge = Int where -1 <= it <= 1

data Line { quarter: Quarter, nudge: Nudge, name: Name, offset: Offset? }
type Lines = List<Line> where 1 <= it.size <= 12
type ModelCaps = List<replay_model.Cap> where 1 <= it.size <= 4

table Saturday    | date: Str {
  before_new_year | "2026-12-26"
  before_leap_day | "2028-02-26"
  before_1970     | "1969-12-27"
  before_2001     | "2000-12-30"
}

// Runs replay on these lines, both without --as-of and with it. `place` gives a line's second in
// UTC, and how that's written.
fn compare_with_model(
  model_caps: ModelCaps,
  lines: Lines,
  as_of: Line,
  clock_option: Str,
  rules: Zone,
  place: fn(Line) -> (Int, Text),
) {
  var input = "", listed = List<replay_model.Showing>()
  for line in lines {
    (utc, written) = place(line)
    input += "{written} {line.name.text}\n"
    listed.push(replay_model.Showing {
      utc,
      name: if line.name is :unnamed { "ad" } else { line.name.text },
    })
  }

  command = "replay {model_caps.map(cap => cap.written()).join(",")} {clock_option}"
  (chosen, chosen_text) = place(as_of)
  with_tool(() => {
    stdout = replay_model.output(model_caps, listed, rules, none) else panic("no time was chosen")
    expect run_command(command, input: input) == CommandResult { stdout }

    ran = run_command("{command} --as-of {chosen_text}", input: input)
    if replay_model.output(model_caps, listed, rules, chosen) is some(expected) {
      expect ran == CommandResult { stdout: expected }
    } else {
      expect ran.exit_code == 2 and ran.stdout == ""
      expect ran.stderr.starts_with("freqcap: --as-of \"{chosen_text}\": it can't be before")
    }
  })
}

test "replay prints just what the model does" (
  model_caps: ModelCaps,
  lines: Lines,
  as_of: Line,
  saturday: Saturday,
  campaign: Offset,
) with scenarios {
  date = time.Date.parse(saturday.date) else panic("{saturday.date} isn't a date")
  midnight = date.start_of_day().seconds() - campaign.minutes * 60
  option = "--utc-offset {campaign.suffix}"
  compare_with_model(model_caps, lines, as_of, option, campaign.rules(), line => {
    utc = midnight + line.quarter * 6 * 3600 + line.nudge
    suffix = if line.offset is some(offset) { offset.suffix } else { "" }
    (utc, replay_model.local_text(utc, (line.offset else campaign).rules()) + suffix)
  })
}

table Change           | zone: Str             | moment: Str {
  forward              | "America/New_York"    | "2027-03-14T07:00:00Z"
  back                 | "America/New_York"    | "2027-11-07T06:00:00Z"
  to_zero_at_month_end | "Europe/London"       | "2027-10-31T01:00:00Z"
  over_midnight        | "America/Santiago"    | "2024-09-08T04:00:00Z"
  from_midnight        | "America/Santiago"    | "2024-04-07T03:00:00Z"
  to_midnight          | "America/Havana"      | "2024-11-03T05:00:00Z"
  back_into_last_month | "America/St_Johns"    | "2009-11-01T02:31:00Z"
  into_monday          | "Asia/Tehran"         | "2021-03-21T20:30:00Z"
  half_an_hour         | "Australia/Lord_Howe" | "2027-04-03T15:00:00Z"
  over_a_date          | "Pacific/Apia"        | "2011-12-30T10:00:00Z"
}

test "in a zone, replay prints just what the model does" (
  model_caps: ModelCaps,
  lines: Lines,
  as_of: Line,
) with scenarios {
  change = each(Change.all)
  rules = zone_model.rules_of(change.zone)
  changed = time.parse(change.moment) else panic("{change.moment} isn't a time")
  expect rules.next_change(changed - 1s) == changed

  // Here the showings fall on or beside a half hour, at or near the change or a day to either side.
  compare_with_model(model_caps, lines, as_of, "--zone {change.zone}", rules, line => {
    utc = changed.seconds()
      + (line.quarter % 3 - 1) * 86_400
      + (line.quarter / 3 - 6) * 1800
      + line.nudge
    is_unique = rules.to_moment(rules.to_local(Moment.from_seconds(utc))) is :unique(_)
    if line.offset is none and is_unique { return (utc, replay_model.local_text(utc, rules)) }
    offset = line.offset else Offset.utc
    (utc, replay_model.local_text(utc, offset.rules()) + offset.suffix)
  })
}
