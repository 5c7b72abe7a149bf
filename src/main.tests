// Helpers for the tests in src/scenes, which run the real main on a simulated machine. A test of
// the whole command goes in the file for its rule:
//
//   command_line.tests   which commands and options are accepted
//   cap_strings.tests    reading caps, and what `explain` and `simplify` print
//   replay.tests         a replay's verdicts and next showings
//   clocks.tests         resets and times, on fixed offsets and in zones
//   as_of.tests          --as-of
//   lines.tests          bad lines, comments, and that no showing is lost
//   names.tests          which names are the same ad, and how they're printed
//   against_model.tests  all that `replay` prints, on generated input
//
// A test of one module goes beside it, as src/clock.tests does.
import server/scenarios { CommandResult }

pub fn with_tool(scene: fn()) { scenarios.run(main, autostart: false, scene) }

pub fn prints(lines: Str) -> CommandResult { CommandResult { stdout: "{lines}\n" } }

pub fn refuses(exit_code: u8, message: Str) -> CommandResult {
  CommandResult { exit_code, stderr: "freqcap: {message}\n" }
}

// A few names for generated lists, so that lines often share an ad.
pub table Name | text: Str {
  unnamed      | ""
  lower        | "banner"
  capital      | "Banner"
}

// A short list, for tests that are about something else.
pub const morning = """
  2027-01-06T09:00 banner
  2027-01-06T09:20:30 banner
  2027-01-06T09:45 banner
  2027-01-06T09:50 video
  """
