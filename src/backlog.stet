// The log's entries that haven't been saved yet.
import tasks

// How long the arms may go on during one write.
const max_lag = 10s

pub type Backlog { lines: Text = "", is_closed: Bool = false, write_began: MonotonicTime? = none }

pub shared port Unsaved = Backlog { add, close, has_news, begin_write, end_write, is_behind }

pub const changed = tasks.Notify.new()

pub fn Backlog.new() -> Backlog { Backlog {} }

fn Backlog.add(edit self, line: Str) {
  @lines.add("{line}\n")
  changed.wake_all()
}

fn Backlog.close(edit self) {
  @is_closed = true
  changed.wake_all()
}

fn Backlog.has_news(self) -> Bool { @is_closed or not @lines.is_empty() }

// Returns the lines to write, or none if there aren't any.
fn Backlog.begin_write(edit self, now: MonotonicTime) -> Text? {
  if @lines.is_empty() { return none }
  @write_began = now
  replace(edit @lines, "")
}

fn Backlog.end_write(edit self) {
  @write_began = none
  changed.wake_all()
}

fn Backlog.is_behind(self, now: MonotonicTime) -> Bool {
  @write_began is some(began) and now - began > max_lag
}
