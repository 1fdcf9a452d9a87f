// What a run shows as it goes. A task of its own writes that, since an ordinary print would hold up
// the arms and the log for as long as nobody was reading.
import exec { Exec }
import io
import net
import system
import tasks

// A print that's going to fail does so in far less than this, and one that takes longer is held.
const time_to_fail = 100ms

type Heading = unprinted | printed | lost(io.Error)

pub type Unshown { heading: Heading = :unprinted, lines: Text = "" }

pub shared port Screen = Unshown { add, has_lines, take_lines, heading, set_heading }

const changed = tasks.Notify.new()

pub fn Unshown.new() -> Unshown { Unshown {} }

fn Unshown.add(edit self, line: Str) {
  @lines.add("{line}\n")
  changed.wake_all()
}

fn Unshown.has_lines(self) -> Bool { not @lines.is_empty() }

fn Unshown.take_lines(edit self) -> Text { replace(edit @lines, "") }

fn Unshown.heading(self) -> Heading { @heading }

fn Unshown.set_heading(edit self, take heading: Heading) {
  @heading = heading
  changed.wake_all()
}

// Queues each line for `show`.
pub data ScreenLog {}

pub ScreenLog is Log {
  fn is_enabled(self, _level: system.LogLevel) -> Bool { true }

  fn line(self, line: LogLine) { Screen.add(line) }

  fn record(self, record: system.LogRecord) { Screen.add(record.text()) }
}

// Prints the heading on standard output, and then each queued line on standard error. Once it's
// canceled, it still waits to write all that has been queued.
pub fn show(heading: Str) {
  Screen.set_heading(print_heading(heading))
  stream = Exec.standard_stream(:error)
  while changed.wait_until(forever, () => Screen.has_lines()) {
    lines = Screen.take_lines()
    match stream {
      :ok(id) => write(id, lines)
      // That takes a simulated machine, or one with no descriptor left for the log either.
      :failed(_) => _ = Stderr.write(lines)
    }
  }
}

fn write(stream: net.ConnId, lines: Str) {
  connection = stream.into_owner()

  // Even a TCP socket's reader may take any time. If it has gone, the file still has each entry.
  _ = tasks.uncanceled(forever, () => {
    tasks.idle_write_timeout(forever, () => Net.write(connection, lines))
  })

  _ = connection.into_id()  // Closing it would lose whatever is written later.
}

fn print_heading(heading: Str) -> Heading {
  if heading.is_empty() { return :printed }
  tasks.uncanceled(forever, () => io.write_stdout(heading)) catch e { return :lost(e) }
  :printed
}

// Fails if the heading couldn't be printed, but not if it's only waiting for its reader.
pub fn check_heading() {
  _ = changed.wait_until(time_to_fail, () => Screen.heading() is not :unprinted)
  if Screen.heading() is :lost(e) { fail e }
}
