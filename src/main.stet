// The command line, and the files that it names.
import cli
import io
import sockets
import system
import tasks
import unix
import ./arm { Patience }
import ./instrument { Arms }
import ./logged_run
import ./old_log
import ./parser
import ./plan { Plan }
import ./protocol { Mistake, Protocol }
import ./report
import ./scheduler { Summary }
import ./screen { Screen, ScreenLog, Unshown }
import ./simulator { SimulatedArms, Speed, Stall }
import ./spent
import ./stopping

// The limits have to allow any file, but all that it does is make new ones and add to its own log.
claim never uses files except [files.read, io.save_new, logged_run.append]

// Schedules two pipetting arms over a shared plate deck.
type Command =
  | plan(protocol: cli.File, Resume)  // check a protocol, and show how the arms would share it
  | run(protocol: cli.File, RunOptions, Resume)  // make a protocol's transfers, on simulated arms

data RunOptions {
  log: cli.File,                // the audit log to write, which has to be a new file
  stall_limit: Duration = 30m,  // give up on an arm that has been stalled this long
  speed: Speed = 1,             // make the simulated run N times as fast
  stalls: List<Stall>,          // stall an arm from one second of the run to another, or for good
}

data Resume {
  old_log: cli.File?,  // do only what's left after the run that wrote this log, which is the latest
  fresh_rack: Bool,    // the rack has just been refilled, as the protocol's tips line has it
} where old_log is not none or not fresh_rack, "--fresh-rack needs --resume"

Command is cli.Cli
Resume is cli.Cli { old_log as "--resume OLDLOG" }
RunOptions is cli.Cli { log as "--log FILE", stalls as "--stall ARM:FROM[-UNTIL]" }

// Why a command ends early, with any message for the user.
type Failure = refused(Text) | output_lost(Text) | reader_gone

fn load_plan(file: cli.File, resume: Resume) -> Plan {
  text = io.read_text(file.path()) catch e { fail Failure.refused(e.unquoted()) }
  Plan.new(apply_old_log(parser.parse(text), resume)) catch Mistake(mistake) {
    fail refusal_of(file.text(), mistake)
  }
}

fn apply_old_log(take protocol: Protocol, resume: Resume) -> Protocol {
  file = resume.old_log else return protocol
  refuse_if_spent(file, "it can't be resumed")
  log = io.read(file.path()) catch e { fail Failure.refused(e.unquoted()) }
  old_log.resume(protocol, log, file.setting(), resume.fresh_rack) catch mistake {
    fail refusal_of(file.text(), mistake)
  }
}

fn refuse_if_spent(log: cli.File, consequence: Str) {
  explanation = spent.explain(log.path()) catch e { fail Failure.refused(e.unquoted()) }
  if explanation is some(why) {
    fail Failure.refused("{log.text()} is spent, so {consequence}. {why}")
  }
}

fn refusal_of(file: Str, mistake: Mistake) -> Failure {
  place = if mistake.line is some(number) { "{file}:{number}" } else { "{file}" }
  :refused("{place}: {mistake.message}")
}

fn print(text: Str) {
  io.with_stdout(add => add(text)) catch e { fail incomplete_output(e) }
}

fn incomplete_output(cause: io.Error) -> Failure {
  :output_lost("the output is incomplete: {cause.text()}")
}

// Makes the log's file before the run, and afterward prints the totals and returns the exit code.
fn run_and_report(plan: Plan, options: RunOptions) -> u8 {
  refuse_if_spent(options.log, "a new log needs another name")
  io.save_new(options.log.path(), "") catch e { fail Failure.refused(e.unquoted()) }
  (summary, received) = run_with_screen(plan, options)
  print(report.describe_run(summary))
  if received is some(signal) { Signals.exit_with_signal(signal) }
  if plan.count(:done) + summary.totals.done == plan.transfers.size { 0 } else { 1 }
}

// Shows a resume's counts and then the entries, from a task of their own.
fn run_with_screen(plan: Plan, options: RunOptions) -> (Summary, unix.SignalKind?) {
  with Screen = Unshown.new() {
    tasks.cancel_when(
      () => {
        fail_if_counts_lost()
        run_until_signal(plan, options)
      },
      () => screen.show(report.describe_resumption(plan)),
    )
  }
}

fn fail_if_counts_lost() {
  screen.check_counts() catch e {
    fail if e.reason is :closed { Failure.reader_gone } else { incomplete_output(e) }
  }
}

// Also returns the signal that stopped the run, if one did.
fn run_until_signal(plan: Plan, options: RunOptions) -> (Summary, unix.SignalKind?) {
  stopping.until_signal(() => run_on_simulator(plan, options)) catch e {
    fail Failure.output_lost(report.describe_trouble(e))
  }
}

// Provides the simulated arms, and a Log that queues for the screen. It can't use the real Log,
// Stdout or Stderr, which hold up every task while nobody is reading.
fn run_on_simulator(plan: Plan, options: RunOptions) -> Summary
    uses Screen, Log.implement, Clock, Random, Timer, files, tasks {
  patience = Patience {
    retry_every: 1s / options.speed,
    limit: options.stall_limit / options.speed,
  }

  with Arms = SimulatedArms.new(options.speed, options.stalls), Log = ScreenLog {} {
    logged_run.run_and_save(plan, patience, options.log.path())
  }
}

fn execute(command: Command) -> u8 {
  match command {
    :plan(file, resume) => {
      print(report.describe_plan(load_plan(file, resume)))
      0
    }
    :run(file, options, resume) => run_and_report(load_plan(file, resume), options)
  }
}

fn report_error(exit_code: u8, message: Str) -> u8 {
  io.report(exit_code, "assay: {system.unquoted_line(message)}")
}

fn main() -> u8 {
  command = cli.read<Command>("assay") catch e { return cli.report(e) }
  execute(command) catch failure {
    match failure {
      :refused(message) => report_error(2, message)
      :output_lost(message) => report_error(3, message)
      :reader_gone => {
        Signals.exit_with_signal(:pipe)  // As after any other print to a closed pipe.
        3
      }
    }
  }
}
