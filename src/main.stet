// The command, which reads a scenario, runs it and prints each search's answer as it ends.
import cli
import io
import printf
import system
import ./checker { Checker }
import ./report
import ./scenario { Scenario }
import ./simulation { Observation, Simulation }
import ./tally { Tally }

// Runs recipe searches on simulated nodes, while their index pieces move.
data Options {
  file: cli.FileOrDash,  // the scenario, or - for standard input
  seed: Int = 1,         // choose another run of the same scenario
  trace: Bool,           // also print every action and message
  check: Bool,           // compare each answer with a search on one machine
}

Options is cli.Cli { file as "FILE", seed as "--seed N" }

// All that's seen in a run passes through here before it's checked or printed. No scenario gives a
// wrong answer, so this is where a test spoils one.
port Witness {
  relay(take seen: Observation) -> Observation
}

type Faithful {}

Faithful is Witness {
  fn relay(self, take seen: Observation) -> Observation { seen }
}

default Witness = Faithful {}

fn read_scenario(file: cli.FileOrDash) -> Scenario {
  contents = io.reader_or_stdin(file.path()).read_all()
  text = contents.utf8() else fail scenario.Invalid { reason: "the scenario isn't UTF-8" }
  scenario.parse(text.trim_prefix("\u{feff}"))
}

fn run(
  scenario: Scenario,
  options: Options,
  edit checker: Checker,
  print: fn([u8]) fails io.Error,
) {
  var simulation = Simulation(scenario, options.seed), tally = Tally {}
  while simulation.step() is some(observations) {
    for observation in take observations {
      seen = Witness.relay(observation)
      tally.add(seen)
      if options.check { checker.check(seen, simulation.catalog) }
      for line in report.describe(seen, simulation, options.trace) {
        print("{printf.replace_control_chars(line)}\n")
      }
    }
  }

  print(tally.summary())
  if options.check { print(checker.summary()) }
}

fn report_error(exit_code: u8, message: Str) -> u8 {
  io.report(exit_code, "shardsearch: {system.unquoted_line(message)}")
}

fn main() -> u8 {
  options = cli.read<Options>("shardsearch") catch e { return cli.report(e) }
  loaded = read_scenario(options.file) catch e {
    return match e {
      scenario.Invalid { line: some(line), reason } => report_error(2, "line {line}: {reason}")
      scenario.Invalid { reason, .. } => report_error(2, reason)
      io.Error(failure) => report_error(2, "{failure}")
    }
  }

  var checker = Checker(), exit_code: u8 = 0
  io.with_stdout(print => run(loaded, options, edit checker, print)) catch e {
    exit_code = report_error(3, "the output is incomplete: {e}")
  }

  if checker.has_found_wrong() { 1 } else { exit_code }
}
