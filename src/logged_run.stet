// A run whose log is saved to a file. A third task does that, so the arms never wait for the disk.
import io
import system
import tasks
import ./arm { Patience }
import ./plan { Plan }
import ./scheduler { Summary }

type Backlog { lines: Text = "", is_closed: Bool = false }

shared port Unsaved = Backlog { add, close, has_news, take_lines }

const backlog_changed = tasks.Notify.new()

fn Backlog.add(edit self, line: Str) {
  @lines.add("{line}\n")
  backlog_changed.wake_all()
}

fn Backlog.close(edit self) {
  @is_closed = true
  backlog_changed.wake_all()
}

fn Backlog.has_news(self) -> Bool { @is_closed or not @lines.is_empty() }

fn Backlog.take_lines(edit self) -> Text { replace(edit @lines, "") }

// Queues each entry as JSON, with its time, and also shows it on standard error.
data QueuedLog {}

QueuedLog is Log {
  forward is_enabled, line

  fn record(self, record: system.LogRecord) {
    Unsaved.add(record.json(Clock.now()))
    Log.record(record)
  }
}

// If the log can't be saved, this stops the arms and fails, since they mustn't go on unrecorded.
pub fn run(plan: Plan, patience: Patience, log: Path) -> Summary {
  with Unsaved = Backlog {} {
    (_, summary) = tasks.all(() => save_whole_log(log), () => run_and_close(plan, patience))
    summary
  }
}

fn run_and_close(plan: Plan, patience: Patience) -> Summary {
  summary = with Log = QueuedLog {} { scheduler.run(plan, patience) }
  Unsaved.close()
  summary
}

// This outlasts a cancel, since the transfers that weren't made still have to be logged.
fn save_whole_log(path: Path) {
  tasks.uncanceled(forever, () => {
    var bookmark: io.Bookmark? = none
    while backlog_changed.wait_until(forever, () => Unsaved.has_news()) {
      lines = Unsaved.take_lines()
      if lines.is_empty() { return }
      bookmark = append(path, lines, bookmark.take())
    }
  })
}

// Fails unless the file is as this run left it, which is empty if there's no bookmark yet. A log
// that had been removed or saved over would otherwise lose entries with no warning.
fn append(path: Path, lines: Str, take since: io.Bookmark?) -> io.Bookmark {
  is_first = since is none
  var log = io.open_appender(path, since)
  is_intact = if is_first { log.size == 0 } else { log.change is :same }
  if not is_intact { fail io.error(path, :changed) }

  log.add(lines)
  log.sync()
  log.into_bookmark() else fail io.error(path, :changed)
}
