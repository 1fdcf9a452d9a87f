// The log's entries that haven't been saved yet.
import tasks

// How long the arms may go on during one write.
const max_lag = 10s

pub type Backlog {
  lines: Text = "",
  is_closed: Bool = false,
  has_failed: Bool = false,
  write_began: MonotonicTime? = none,
  bytes_sent: Int = 0,   // To the file, by all the writes that have begun.
  bytes_saved: Int = 0,  // By those that have ended.
}

pub shared port Unsaved = Backlog {
  add,
  close,
  has_news,
  begin_write,
  end_write,
  give_up,
  has_given_up,
  is_behind,
  log_size,
  has_saved,
}

pub const changed = tasks.Notify.new()

pub fn Backlog.new() -> Backlog { Backlog {} }

fn Backlog.add(edit self, line: Str) {
  @lines.add("{line}\n")
  changed.wake_all()
}

fn Backlog.close(edit self) {
  @is_closed = true
  changed.wake_all()
}

fn Backlog.has_news(self) -> Bool { @is_closed or not @lines.is_empty() }

// Returns the lines to write, or none if there aren't any.
fn Backlog.begin_write(edit self, now: MonotonicTime) -> Text? {
  if @lines.is_empty() { return none }
  @write_began = now
  @bytes_sent += @lines.size
  replace(edit @lines, "")
}

fn Backlog.end_write(edit self) {
  @write_began = none
  @bytes_saved = @bytes_sent
  changed.wake_all()
}

// Notes that no more will ever be saved.
fn Backlog.give_up(edit self) {
  @has_failed = true
  changed.wake_all()
}

fn Backlog.has_given_up(self) -> Bool { @has_failed }

fn Backlog.is_behind(self, now: MonotonicTime) -> Bool {
  @write_began is some(began) and now - began > max_lag
}

// How long the log will be once every entry so far is saved.
fn Backlog.log_size(self) -> Int { @bytes_sent + @lines.size }

fn Backlog.has_saved(self, size: Int) -> Bool { size <= @bytes_saved }

// Waits until every entry so far is on the disk, where it would outlast a power cut. Returns false
// if the task is canceled first, or with `unless_given_up`, as soon as they can't be saved.
pub fn wait_until_saved(unless_given_up: Bool) -> Bool {
  claim if result {
    last Unsaved.log_size returned size and Unsaved.has_saved(size) returned true
  }

  size = Unsaved.log_size()
  has_ended = changed.wait_until(forever, () => {
    Unsaved.has_saved(size) or (unless_given_up and Unsaved.has_given_up())
  })

  has_ended and Unsaved.has_saved(size)
}
