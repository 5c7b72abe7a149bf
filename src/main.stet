must only panic explicitly

import cli
import io
import system
import unicode
import ./calendars { Calendar }
import ./caps { Cap, Showing, Time }
import ./clock
import ./explain
import ./ledger
import ./listing
import ./standard
import ./syntax
import ./timeline
import ./zones

// Works with limits on how often one viewer may see an ad, such as 2/1h,5/day@campaign.
//
// A cap is COUNT/WINDOW for each ad, or COUNT/WINDOW@campaign for all ads together.
// A window such as 30s, 15m, 1h or 7d slides with the clock. day, week and month reset at midnight.
type Command =
  | explain(caps: Text, Place)   // say what each cap means, and which are redundant
  | simplify(caps: Text, Place)  // print the standard form, without redundant caps
  | replay(caps: Text, Replay)   // say which showings were allowed, and when the next could be

data Place {
  zone: Text?,  // the time zone whose calendar counts, such as America/New_York
}

data Replay {
  file: cli.FileOrDash?,      // lines such as "2027-01-06T09:30 banner" (default: standard input)
  zone: Text?,                // the time zone whose calendar counts, such as America/New_York
  utc_offset: clock.Offset?,  // the clock whose midnight counts, such as +02:00 (default: Z)
  as_of: Text?,               // when to look for the next showing from (default: the latest listed)
} where zone is none or utc_offset is none, "--zone and --utc-offset can't be used together"

Command is cli.Cli
Place is cli.Cli { zone as "--zone NAME" }

Replay is cli.Cli {
  file as "FILE",
  zone as "--zone NAME",
  utc_offset as "--utc-offset OFFSET",
  as_of as "--as-of TIME"
}

table Fault       | exit_code: u8 {
  bad_cap         | 1
  bad_line        | 1
  bad_option      | 2
  unreadable_list | 2
  lost_output     | 3
}

data Failure { fault: Fault, message: Text }

spec fn is_asked_for(calendar: Calendar, zone: Text?, offset: clock.Offset?) -> Bool {
  if zone is some(name) { return zones.load(name) == calendar }
  calendar == calendars.fixed(offset?.minutes else 0)
}

fn chosen_calendar(command: Command) -> Calendar {
  claim if succeeds {
    match command {
      :explain(_, place) | :simplify(_, place) => is_asked_for(result, place.zone, none)
      :replay(_, options) => is_asked_for(result, options.zone, options.utc_offset)
    }
  }

  asked: (Text?, clock.Offset?) = match command {
    :explain(_, place) | :simplify(_, place) => (place.zone, none)
    :replay(_, options) => (options.zone, options.utc_offset)
  }

  (zone, offset) = asked
  name = zone else return calendars.fixed((offset else clock.utc).minutes)
  zones.load(name) else fail Failure {
    fault: :bad_option,
    message: "unknown time zone \"{name}\": expected an IANA name, such as America/New_York",
  }
}

fn read_caps(text: Str) -> List<Cap> {
  syntax.parse(text) catch e {
    fail Failure {
      fault: :bad_cap,
      message: "cap {e.position}, \"{e.written}\": {e.problem.message}",
    }
  }
}

fn read_showings(options: Replay, calendar: Calendar) -> List<Showing> {
  // No ad can get a second allowance under another spelling.
  claim if succeeds {
    every one in result {
      every other in result {
        if unicode.nfc(one.ad.name) == unicode.nfc(other.ad.name) { one.ad == other.ad }
      }
    }
  }

  var listed = listing.Listing.new()
  io.reader_or_stdin(options.file?.path())
      .each_line(line => listed.read_line(line, calendar)) catch e {
    fail match e {
      listing.BadLine(line) => Failure {
        fault: :bad_line,
        message: "line {line.number}: {line.reason}",
      }
      io.Error(reason) => Failure { fault: :unreadable_list, message: "{reason}" }
    }
  }

  listed.showings
}

// The time that --as-of chose, with its text for messages to quote.
data AsOf { written: Text, time: Time }

fn bad_as_of(written: Str, reason: Str) -> Failure {
  Failure { fault: :bad_option, message: "--as-of \"{written}\": {reason}" }
}

fn read_as_of(options: Replay, calendar: Calendar) -> AsOf? {
  // It's read just like a listed time.
  claim if options.as_of is some(text) {
    if clock.read(text, calendar) is :at(time) { succeeds and result?.time == time } else { fails }
  } else {
    succeeds and result is none
  }

  written = try options.as_of
  match clock.read(written, calendar) {
    :at(time) => AsOf { written, time }
    :refused(problem) => fail bad_as_of(written, problem.message)
  }
}

fn replay_report(text: Str, options: Replay, calendar: Calendar) -> Text {
  // Once all is read, a time is refused just when a showing was allowed after it.
  claim every read_showings(_, _) returned showings {
    succeeds
      == if read_as_of(options, calendar) is some(chosen) {
        ledger.is_settled(ledger.replay(calendar, syntax.parse(text), showings), chosen.time)
      } else {
        true
      }
  }

  as_of = read_as_of(options, calendar)
  replayed = ledger.replay(calendar, read_caps(text), read_showings(options, calendar))

  // One more showing before an allowed one could break a cap that isn't full yet, so an answer
  // could go against rule 1 or rule 3 in NOTES.md.
  if as_of is some(chosen) and replayed.allowed_after(chosen.time) is some(last) {
    fail bad_as_of(
      chosen.written,
      "it can't be before the last allowed showing, at {clock.write(last, calendar)}",
    )
  }

  timeline.report(replayed, as_of?.time)
}

fn run(command: Command) {
  // Each command works on the caps just as they were written, and prints nothing but its report.
  claim if succeeds {
    match command {
      :explain(text, _) =>
        io.printed() == explain.report(chosen_calendar(command), syntax.parse(text))
      :simplify(text, _) => io.printed()
        == "{syntax.format(standard.simplify(chosen_calendar(command), syntax.parse(text)))}\n"
      :replay(text, options) => any read_showings(asked, used) returned showings {
        asked == options
          and used == chosen_calendar(command)
          and io.printed() == timeline.report(
            ledger.replay(used, syntax.parse(text), showings),
            read_as_of(options, used)?.time,
          )
      }
    }
  }

  // A bad zone, cap, line or --as-of stops it before anything is printed.
  claim if chosen_calendar failed _
      or read_caps failed _
      or read_showings failed _
      or replay_report failed _ {
    fails and io.printed() == ""
  }

  calendar = chosen_calendar(command)
  output = match command {
    :explain(text, _) => explain.report(calendar, read_caps(text))
    :simplify(text, _) => "{syntax.format(standard.simplify(calendar, read_caps(text)))}\n"
    :replay(text, options) => replay_report(text, options, calendar)
  }

  io.with_stdout(add => add(output)) catch e {
    fail Failure { fault: :lost_output, message: "output was lost: {e}" }
  }
}

fn main() -> u8 {
  command = cli.read<Command>("freqcap", reject_repeats: true) catch e { return cli.report(e) }
  run(command) catch e {
    return io.report(e.fault.exit_code, "freqcap: {system.unquoted_line(e.message)}")
  }

  0
}
