// The command line, and the files that it names.
import cli
import io
import system
import ./parser
import ./plan { Plan }
import ./protocol { Mistake }
import ./report

// Schedules two pipetting arms over a shared plate deck.
type Command =
  | plan(protocol: cli.File)  // check a protocol, and show how the arms would share it

Command is cli.Cli

// Why a command ends early, with the message for the user.
type Failure = refused(Text) | output_lost(Text)

fn load_plan(file: cli.File) -> Plan {
  text = io.read_text(file.path()) catch e { fail Failure.refused(e.unquoted()) }
  Plan.new(parser.parse(text)) catch Mistake { line, message } {
    place = if line is some(number) { "{file.text()}:{number}" } else { "{file.text()}" }
    fail Failure.refused("{place}: {message}")
  }
}

fn print(text: Str) {
  io.with_stdout(add => add(text)) catch e {
    fail Failure.output_lost("the output is incomplete: {e.text()}")
  }
}

fn execute(command: Command) -> u8 {
  match command {
    :plan(file) => {
      print(report.describe_plan(load_plan(file)))
      0
    }
  }
}

fn report_error(exit_code: u8, message: Str) -> u8 {
  io.report(exit_code, "assay: {system.unquoted_line(message)}")
}

fn main() -> u8 {
  command = cli.read<Command>("assay") catch e { return cli.report(e) }
  execute(command) catch failure {
    match failure {
      :refused(message) => report_error(2, message)
      :output_lost(message) => report_error(3, message)
    }
  }
}
