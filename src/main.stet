import cli
import io
import system
import ./caps { Cap }
import ./explain
import ./standard
import ./syntax

// Works with limits on how often one viewer may see an ad, such as 2/1h,5/day@campaign.
//
// A cap is COUNT/WINDOW for each ad, or COUNT/WINDOW@campaign for all ads together.
// A window such as 30s, 15m, 1h or 7d slides with the clock. day and week reset at midnight.
type Command =
  | explain(caps: Text)   // say what each cap means, and which are redundant
  | simplify(caps: Text)  // print the standard form, without redundant caps

Command is cli.Cli

data Failure { exit_code: u8, message: Text }

fn read_caps(text: Str) -> List<Cap> {
  syntax.parse(text) catch e {
    fail Failure { exit_code: 1, message: "cap {e.position}, \"{e.written}\": {e.problem.message}" }
  }
}

fn run(command: Command) {
  output = match command {
    :explain(text) => explain.report(read_caps(text))
    :simplify(text) => "{syntax.format(standard.simplify(read_caps(text)))}\n"
  }

  io.write_stdout(output) catch e {
    fail Failure { exit_code: 3, message: "output was lost: {e}" }
  }
}

fn main() -> u8 {
  command = cli.read<Command>("freqcap") catch e { return cli.report(e) }
  run(command) catch e {
    return io.report(e.exit_code, "freqcap: {system.unquoted_line(e.message)}")
  }

  0
}
