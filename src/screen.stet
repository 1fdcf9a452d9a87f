// What a run shows as it goes. A task of its own writes that, since an ordinary print would hold up
// the arms and the log for as long as nobody was reading.
import exec { Exec }
import io
import net
import system
import tasks

// A print that's going to fail does so in far less than this, and one that takes longer is held.
const time_to_fail = 100ms

// What has become of the counts that a resumed run prints before its entries.
type Printing = pending | printed | lost(io.Error)

pub type Unshown { counts: Printing = :pending, lines: Text = "" }

pub shared port Screen = Unshown { add, has_lines, take_lines, counts, set_counts }

const changed = tasks.Notify.new()

pub fn Unshown.new() -> Unshown { Unshown {} }

fn Unshown.add(edit self, line: Str) {
  @lines.add("{line}\n")
  changed.wake_all()
}

fn Unshown.has_lines(self) -> Bool { not @lines.is_empty() }

fn Unshown.take_lines(edit self) -> Text { replace(edit @lines, "") }

fn Unshown.counts(self) -> Printing { @counts }

fn Unshown.set_counts(edit self, take counts: Printing) {
  @counts = counts
  changed.wake_all()
}

// Queues each line for `show`.
pub data ScreenLog {}

pub ScreenLog is Log {
  fn is_enabled(self, _level: system.LogLevel) -> Bool { true }

  fn line(self, line: LogLine) { Screen.add(line) }

  fn record(self, record: system.LogRecord) { Screen.add(record.text()) }
}

// Prints the counts on standard output, and then each queued line on standard error. Once it's
// canceled, it still waits to write all that has been queued.
pub fn show(counts: Str) {
  Screen.set_counts(print_counts(counts))
  stream = Exec.standard_stream(:error)
  while changed.wait_until(forever, () => Screen.has_lines()) {
    lines = Screen.take_lines()
    match stream {
      :ok(id) => write(id, lines)
      // There's no stream on the tests' simulated machine, or if file descriptors have run out.
      // This plain write can hold up the arms, but the simulated screen is never held, and a run
      // with no descriptors has to stop anyway, since it can't open its log.
      :failed(_) => _ = Stderr.write(lines)
    }
  }
}

fn write(stream: net.ConnId, lines: Str) {
  connection = stream.into_owner()

  // Even a TCP socket's reader may take any time. If it has gone, the file still has each entry.
  _ = tasks.uncanceled(forever, () => {
    tasks.idle_write_timeout(forever, () => Net.write(connection, lines))
  })

  _ = connection.into_id()  // Closing it would lose whatever is written later.
}

fn print_counts(counts: Str) -> Printing {
  if counts.is_empty() { return :printed }
  tasks.uncanceled(forever, () => io.write_stdout(counts)) catch e { return :lost(e) }
  :printed
}

// Fails if the counts couldn't be printed, but not if they're only waiting for their reader.
pub fn check_counts() {
  _ = changed.wait_until(time_to_fail, () => Screen.counts() is not :pending)
  if Screen.counts() is :lost(e) { fail e }
}
