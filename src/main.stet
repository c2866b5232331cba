// The command that drives the simulator.
import cli
import io
import system
import ./generate { Changes, Count, Shape }
import ./quorum { GroupSize }
import ./report
import ./scenario { Scenario }
import ./search
import ./simulator { Run }
import ./wording

// Simulates a nanny agency's bookings over replicas that keep no common order.
type Command =
  | run(file: cli.FileOrDash)      // play a scenario, and report each booking's path
  | summary(file: cli.FileOrDash)  // play a scenario, and report only the outcomes
  | trace(file: cli.FileOrDash)    // play a scenario, and print every message
  | generate(Options)              // print a random scenario
  | search(runs: Runs, Options)    // play random scenarios with consecutive seeds, and audit them

type Runs = u32 where it >= 1

data Options {
  seed: u64 = 1,
  replicas: GroupSize = 3,  // for each calendar
  calendars: Count = 3,
  clients: Count = 3,
  bookings: Count = 12,
  changes: Changes = 0,  // cancels and moves
}

Command is cli.Cli
Options is cli.Cli

fn Options.shape(self) -> Shape {
  Shape {
    replicas: @replicas,
    calendars: @calendars,
    clients: @clients,
    bookings: @bookings,
    changes: @changes,
  }
}

data BadInput { message: Text }

fn read_scenario(file: cli.FileOrDash) -> Scenario {
  bytes = io.reader_or_stdin(file.path()).read_all() catch e { fail BadInput { message: "{e}" } }
  text = bytes.utf8() else fail BadInput { message: "{file.text()}: the scenario isn't UTF-8" }
  scenario.parse(text) catch e {
    fail BadInput { message: "{file.text()}:{e.number}: {e.problem}" }
  }
}

fn exit_code(run: Run) -> u8 {
  if run.violations.is_empty() and run.losses.is_empty() { 0 } else { 1 }
}

// Prints text that ends with a newline.
fn print_lines(text: Str) { Console.print(text.trim_suffix("\n")) }

fn print_report(played: Scenario) -> u8 {
  (paths, run) = report.follow(played)
  print_lines(paths.text(played, run))
  exit_code(run)
}

fn print_summary(played: Scenario) -> u8 {
  (paths, run) = report.follow(played)
  print_lines(paths.summary(played, run))
  exit_code(run)
}

fn print_trace(played: Scenario) -> u8 {
  run = simulator.play(played, (at, happening) => {
    print_lines(wording.timed_line(at, wording.of_happening(played, happening)))
  })

  print_lines("\nAudit\n{wording.of_audit(played, run)}")
  exit_code(run)
}

fn print_search(runs: Runs, options: Options) -> u8 {
  claim last search.search returned found and result == u8(not found.failures.is_empty())

  findings = search.search(options.shape(), options.seed, runs)
  print_lines(findings.text(runs))
  if findings.failures.is_empty() { 0 } else { 1 }
}

fn main() -> u8 {
  // A command's verdict is the exit code.
  claim every print_report returned code { result == code }
  claim every print_summary returned code { result == code }
  claim every print_trace returned code { result == code }
  claim every print_search returned code { result == code }

  command = cli.read<Command>("nannies") catch e { return cli.report(e) }
  match command {
    :run(file) => print_report(read_scenario(file))
    :summary(file) => print_summary(read_scenario(file))
    :trace(file) => print_trace(read_scenario(file))
    :search(runs, options) => print_search(runs, options)
    :generate(options) => {
      print_lines(generate.scenario_text(options.shape(), options.seed))
      0
    }
  } catch e {
    io.report(2, "nannies: {system.unquoted_line(e.message)}")
  }
}
