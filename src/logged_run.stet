// A run whose log is saved to a file. A third task does that, so that no arm is stuck in a write.
import io
import system
import tasks
import ./arm { Patience }
import ./backlog { Backlog, Unsaved }
import ./plan { Plan }
import ./scheduler { Logs, Summary }
import ./spent

// Queues each entry as JSON, with its time, and also shows it on standard error.
data QueuedLog {}

QueuedLog is Log {
  forward is_enabled, line

  fn record(self, record: system.LogRecord) {
    Unsaved.add(record.json(Clock.now()))
    Log.record(record)
  }
}

pub type Trouble =
  | not_saved(io.Error)
  | changed(io.Error, unmarked: io.Error?)  // The second is why it couldn't be marked as spent.
  | not_taken_over(io.Error)                // The old log couldn't be marked, so nothing moved.

// If the log can't be saved, this stops the arms and fails, since they mustn't go on unrecorded.
pub fn run(plan: Plan, patience: Patience, logs: Logs) -> Summary {
  with Unsaved = Backlog.new() {
    (_, summary) = tasks.all(
      // This outlasts a cancel, since the transfers that weren't made still have to be logged.
      () => tasks.uncanceled(forever, () => {
        save_whole_log(logs.own) catch e { fail give_up_on(logs.own, e) }
      }),
      () => run_and_close(plan, patience, logs),
    )

    if summary.obstacle is some(cause) { fail Trouble.not_taken_over(cause) }
    summary
  }
}

fn run_and_close(plan: Plan, patience: Patience, logs: Logs) -> Summary {
  summary = with Log = QueuedLog {} { scheduler.run(plan, patience, logs) }
  Unsaved.close()
  summary
}

// A log that has been changed may lack what the arms did, so it's marked as spent.
fn give_up_on(log: Path, take cause: io.Error) -> Trouble {
  Unsaved.give_up()

  // The others mean that its folder has gone, or that something else has its name.
  if cause.reason is not (:changed | :missing | :not_folder | :is_folder | :not_file | :invalid) {
    return :not_saved(cause)
  }

  spent.mark(log, "the log was moved, removed or changed during its run") catch e {
    if e.reason is not :exists { return :changed(cause, e) }
  }

  :changed(cause, none)
}

fn save_whole_log(path: Path) {
  // Lines count as saved only once they, and all before them, have been appended.
  claim before Unsaved.end_write {
    last Unsaved.begin_write returned some(lines) and last append(_, lines, _) returned _
  }

  claim before Unsaved.begin_write(_) { append never failed }

  var bookmark: io.Bookmark? = none
  while backlog.changed.wait_until(forever, () => Unsaved.has_news()) {
    lines = Unsaved.begin_write(Clock.monotonic()) else return
    bookmark = append(path, lines, bookmark.take())
    Unsaved.end_write()
  }
}

// Fails unless the file is as this run left it, which is empty if there's no bookmark yet. A log
// that had been removed or saved over would otherwise lose entries with no warning.
fn append(path: Path, lines: Str, take since: io.Bookmark?) -> io.Bookmark {
  claim if succeeds { io.Appender.add(_, lines.bytes) returned _ }
  claim if succeeds {
    after io.Appender.add returned _ { io.Appender.sync returned _ }
  }

  is_first = since is none
  var log = io.open_appender(path, since)
  is_intact = if is_first { log.size == 0 } else { log.change is :same }
  if not is_intact { fail io.error(path, :changed) }

  log.add(lines)
  log.sync()
  log.into_bookmark() else fail io.error(path, :changed)
}
