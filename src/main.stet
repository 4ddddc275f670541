// convoy [OPTIONS] [FILE]
//
// Reads the true calls, runs an agent for each service, and prints the plan that they find.
import cli
import io
import system
import ./advice { Advice }
import ./bookings { are_kept, first_clash }
import ./diagram { BookedWave, Diagram }
import ./network { Faults, Percent, Ticks }
import ./plan { GroupLimit }
import ./printout
import ./reader
import ./simulation { Scenario }

// Finds the services that must move together, and numbers their migration waves. FILE, or else
// standard input, has lines such as "payments -> ledger, fraud".
data Options {
  file: cli.File?,
  seed: Int = 1,                   // the same seed repeats a run
  loss: Percent = 10.0,            // the chance that a message is lost
  repeats: Percent = 5.0,          // the chance that a message arrives twice
  delay: Ticks = 2,                // the longest that a message takes
  crashes: Percent = 2.0,          // each agent's chance of a crash in each tick
  silent: List<Text>,              // an agent that never answers
  stop: List<(Text, u32)>,         // an agent that dies for good at that tick
  patience: Ticks = 200,           // give up after this long without progress
  max_group: GroupLimit?,          // the most services that can move together
  book: List<(Text, BookedWave)>,  // put that service in that wave, from 1 to 100,000
}

Options is cli.Cli {
  file as "FILE",
  loss as "--loss PERCENT",
  repeats as "--repeats PERCENT",
  delay as "--delay TICKS",
  crashes as "--crashes PERCENT",
  silent as "--silent NAME",
  stop as "--stop NAME TICK",
  patience as "--patience TICKS",
  max_group as "--max-group N",
  book as "--book NAME WAVE"
}

// The ways that a run can fail. Each one holds the message for the user.
type Failure = bad_input(Text) | write_failed(Text)

fn read_diagram(file: cli.File?) -> Diagram {
  bytes = io.reader_or_stdin(file?.path()).read_all() catch e { fail Failure.bad_input("{e}") }
  text = bytes.utf8() else fail Failure.bad_input("the input isn't UTF-8")
  reader.parse(text) catch refusal { fail Failure.bad_input(refusal.message()) }
}

fn service_named(name: Str, truth: Diagram) -> diagram.Service {
  truth.find(name) else fail Failure.bad_input("there's no service named {name}")
}

fn add_bookings(options: Options, edit truth: Diagram) {
  for (name, wave) in options.book {
    service = service_named(name, truth)
    if truth.bookings.get(service) is some(other) and other != wave {
      fail Failure.bad_input(
        "{truth.names[service]} is booked for both wave {other} and wave {wave}"
      )
    }

    truth.book(service, wave)
  }
}

fn scenario(options: Options, truth: Diagram) -> Scenario {
  var stops = Map<diagram.Service, Int>()
  for (name, tick) in options.stop + options.silent.map(name => (name, u32(0))) {
    service = service_named(name, truth)
    edit earliest = stops.get_or_insert(service, tick)
    earliest = min(earliest, tick)
  }

  Scenario {
    seed: options.seed,
    faults: Faults { loss: options.loss, repeats: options.repeats, max_delay: options.delay },
    crashes: options.crashes,
    stops,
    patience: options.patience,
  }
}

// Returns the exit code, which says whether the plan is complete.
fn run(options: Options) -> u8 {
  claim before printout.plan_text(found, _, _, bookings) { are_kept(found, bookings) }

  var truth = read_diagram(options.file)
  add_bookings(options, edit truth)
  outcome = simulation.run(truth, scenario(options, truth))
  if first_clash(outcome.plan, truth.bookings, truth.names.size) is some(clash) {
    fail Failure.bad_input(printout.clash_text(clash, truth.names, truth.bookings))
  }

  advice = Advice(outcome.plan, truth.bridges, options.max_group)
  text = printout.plan_text(outcome.plan, advice, truth.names, truth.bookings)
  io.with_stdout(printer => printer(text)) catch e {
    fail Failure.write_failed("the output was cut short: {e.text()}")
  }

  for names in truth.case_variants() { io.print_error(printout.case_warning(names)) }
  io.print_error(printout.traffic_line(outcome))
  if not outcome.plan.unanswered.is_empty() { io.print_error(printout.patience_hint) }
  if outcome.plan.is_complete() { 0 } else { 1 }
}

// Prints the message on standard error, with any control characters escaped, and returns the code.
fn report_error(exit_code: u8, message: Str) -> u8 {
  io.report(exit_code, "convoy: {system.unquoted_line(message)}")
}

fn main() -> u8 {
  options = cli.read<Options>("convoy") catch e { return cli.report(e) }
  run(options) catch failure {
    match failure {
      :bad_input(message) => report_error(2, message)
      :write_failed(message) => report_error(3, message)
    }
  }
}
