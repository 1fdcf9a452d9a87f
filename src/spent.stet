// A log is spent if there's a file with its name plus .spent. It then no longer says how the deck
// stands, so it mustn't be resumed.
import io
import tasks
import ./backlog { Unsaved }

fn marker_of(log: Path) -> Path { "{log}.spent" }

// If the log is spent, this names the file that says so, and gives its first line.
pub fn explain(log: Path) -> Text? {
  marker = marker_of(log)

  // A name that's too long for the disk is invalid, and no file can have it.
  is_spent = io.exists(marker) catch io.Error { reason: :invalid, .. } { false }
  if not is_spent { return none }

  line = io.reader(marker).read_line() catch e { return e.unquoted() }
  "{marker.display()} says: {(line else []).utf8_lossy()}"
}

// Fails with :exists if the log is spent already, so of several runs that try, only one succeeds.
pub fn mark(log: Path, line: Str) {
  claim if succeeds { io.save_new(marker_of(log), _, _) returned _ }

  io.save_new(marker_of(log), "{line}\n")
}

// Spends the old log once every entry so far is saved in the new one. This outlasts a cancel, which
// would otherwise leave two logs that could each be resumed.
pub fn take_over(old_log: Path, new_log: Path) {
  claim if succeeds { mark(old_log, _) returned _ }

  // Until what's carried over is saved, the old log is the one to resume.
  claim before mark(_, _) {
    last Unsaved.log_size returned size and Unsaved.has_saved(size) returned true
  }

  tasks.uncanceled(forever, () => {
    if not backlog.wait_until_saved(unless_given_up: true) { fail io.error(new_log, :canceled) }

    mark(old_log, new_log.display()) catch e {
      // If another run has taken over, what this one carried over is out of date too.
      if e.reason is :exists {
        mark(new_log, "another run resumed {old_log.display()} first") catch _ {}
      }

      fail e
    }
  })
}
