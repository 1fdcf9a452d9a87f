// The command line, and the files that it names.
import cli
import io
import sockets
import system
import ./arm { Patience }
import ./instrument { Arms }
import ./logged_run
import ./parser
import ./plan { Plan }
import ./protocol { Mistake }
import ./report
import ./scheduler { Summary }
import ./simulator { SimulatedArms, Speed, Stall }
import ./stopping

// Schedules two pipetting arms over a shared plate deck.
type Command =
  | plan(protocol: cli.File)             // check a protocol, and show how the arms would share it
  | run(protocol: cli.File, RunOptions)  // make a protocol's transfers, on simulated arms

data RunOptions {
  log: cli.File,                // the audit log to write, which has to be a new file
  stall_limit: Duration = 30m,  // give up on an arm that has been stalled this long
  speed: Speed = 1,             // make the simulated run N times as fast
  stalls: List<Stall>,          // stall an arm from one second of the run to another, or for good
}

Command is cli.Cli
RunOptions is cli.Cli { log as "--log FILE", stalls as "--stall ARM:FROM[-UNTIL]" }

// Why a command ends early, with the message for the user.
type Failure = refused(Text) | output_lost(Text)

fn load_plan(file: cli.File) -> Plan {
  text = io.read_text(file.path()) catch e { fail Failure.refused(e.unquoted()) }
  Plan.new(parser.parse(text)) catch Mistake { line, message } {
    place = if line is some(number) { "{file.text()}:{number}" } else { "{file.text()}" }
    fail Failure.refused("{place}: {message}")
  }
}

fn print(text: Str) {
  io.with_stdout(add => add(text)) catch e {
    fail Failure.output_lost("the output is incomplete: {e.text()}")
  }
}

fn run_on_simulator(plan: Plan, options: RunOptions) -> Summary {
  patience = Patience {
    retry_every: 1s / options.speed,
    limit: options.stall_limit / options.speed,
  }

  with Arms = SimulatedArms.new(options.speed, options.stalls) {
    logged_run.run(plan, patience, options.log.path())
  }
}

fn run(plan: Plan, options: RunOptions) -> u8 {
  io.save_new(options.log.path(), "") catch e { fail Failure.refused(e.unquoted()) }
  (summary, received) = stopping.until_signal(() => run_on_simulator(plan, options)) catch e {
    fail Failure.output_lost("the run ended with its log incomplete: {e.unquoted()}")
  }

  print(report.describe_run(summary))
  if received is some(signal) { Signals.exit_with_signal(signal) }
  if summary.totals.done == plan.transfer_count() { 0 } else { 1 }
}

fn execute(command: Command) -> u8 {
  match command {
    :plan(file) => {
      print(report.describe_plan(load_plan(file)))
      0
    }
    :run(file, options) => run(load_plan(file), options)
  }
}

fn report_error(exit_code: u8, message: Str) -> u8 {
  io.report(exit_code, "assay: {system.unquoted_line(message)}")
}

fn main() -> u8 {
  command = cli.read<Command>("assay") catch e { return cli.report(e) }
  execute(command) catch failure {
    match failure {
      :refused(message) => report_error(2, message)
      :output_lost(message) => report_error(3, message)
    }
  }
}
