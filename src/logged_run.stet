// A run whose log is saved to a file. A third task does that, so that no arm is stuck in a write.
import io
import system
import tasks
import ./arm { Patience }
import ./audit
import ./backlog { Backlog, Unsaved }
import ./instrument { Arms }
import ./plan { Plan, transfers_of }
import ./scheduler { Summary }
import ./spent

// Queues each entry for the file, as JSON with its time, and passes it on to the Log around this
// one.
data QueuedLog {}

QueuedLog is Log {
  forward is_enabled, line

  fn record(self, record: system.LogRecord) {
    Unsaved.add(record.json(Clock.now()))
    Log.record(record)
  }
}

pub type Trouble =
  | not_saved(io.Error)
  | changed(io.Error, unmarked: io.Error?)  // The second is why it couldn't be marked as spent.
  | not_taken_over(io.Error)                // The old log couldn't be marked, so nothing moved.

// A run that's called off can't just fail, since it would hide a later failure to save its log.
type Ending = ran(Summary) | called_off(io.Error)

// Saves the run's entries to the file as they're made. If they can't be saved, this stops the arms
// and fails, since they mustn't go on unrecorded.
pub fn run_and_save(plan: Plan, patience: Patience, log: Path) -> Summary {
  with Unsaved = Backlog.new() {
    (_, ending) = tasks.all(
      // This outlasts a cancel, since the transfers that weren't made still have to be logged.
      () => tasks.uncanceled(forever, () => {
        save_whole_log(log) catch e { fail give_up_on(log, e) }
      }),
      () => {
        ending = with Log = QueuedLog {} { take_over_and_run(plan, patience, log) }
        Unsaved.close()
        ending
      },
    )

    match ending {
      :ran(summary) => summary
      :called_off(cause) => fail Trouble.not_taken_over(cause)
    }
  }
}

// Starts the log, spends the old one if the run is resumed, and only then lets the arms work.
fn take_over_and_run(plan: Plan, patience: Patience, log: Path) -> Ending {
  // The arms work, unless the old log can't be spent, and then the run is called off.
  claim never uses Arms except [scheduler.run]
  claim never uses audit.transfer_ended except [scheduler.run, scheduler.call_off]
  claim arm.work.calls.size == if spent.take_over never failed { 2 } else { 0 }
  claim scheduler.call_off.calls.size == if spent.take_over never failed { 0 } else { 1 }
  claim before scheduler.run(given, _) { identical(given, plan) }

  // However the run ends, every transfer is logged.
  claim every transfer in transfers_of(plan.jobs) { audit.is_logged(transfer.number) }
  claim audit.transfer_carried_over.calls.size == plan.transfers.size
  claim before audit.transfer_carried_over(transfer) {
    plan.transfers.get(audit.transfer_carried_over.calls.size) == transfer
  }

  // What the earlier runs did is logged before either arm starts.
  claim before scheduler.run(_, _) { scheduler.log_start returned _ }
  claim before scheduler.log_start(given) { identical(given, plan) }

  // In a resumed run, the old log is spent after that, and no arm starts unless this run spent it.
  claim before spent.take_over(_, _) { scheduler.log_start returned _ }
  claim before scheduler.run(_, _) {
    if plan.resumption is some(resumption) { spent.take_over(resumption.log(), log) returned _ }
  }

  scheduler.log_start(plan)
  if plan.resumption is some(resumption) {
    spent.take_over(resumption.log(), log) catch e {
      scheduler.call_off(plan)
      return :called_off(e)
    }
  }

  :ran(scheduler.run(plan, patience))
}

// A log that has been changed may lack what the arms did, so it's marked as spent.
fn give_up_on(log: Path, take cause: io.Error) -> Trouble {
  Unsaved.give_up()

  // The others mean that its folder has gone, or that something else has its name.
  if cause.reason is not (:changed | :missing | :not_folder | :is_folder | :not_file | :invalid) {
    return :not_saved(cause)
  }

  spent.mark(log, "the log was moved, removed or changed during its run") catch e {
    if e.reason is not :exists { return :changed(cause, e) }
  }

  :changed(cause, none)
}

fn save_whole_log(path: Path) {
  // Lines count as saved only once they, and all before them, have been appended.
  claim before Unsaved.end_write {
    last Unsaved.begin_write returned some(lines) and last append(_, lines, _) returned _
  }

  claim before Unsaved.begin_write(_) { append never failed }

  var bookmark: io.Bookmark? = none
  while backlog.changed.wait_until(forever, () => Unsaved.has_news()) {
    lines = Unsaved.begin_write(Clock.monotonic()) else return
    bookmark = append(path, lines, bookmark.take())
    Unsaved.end_write()
  }
}

// Fails unless the file is as this run left it, which is empty if there's no bookmark yet. A log
// that had been removed or saved over would otherwise lose entries with no warning.
fn append(path: Path, lines: Str, take since: io.Bookmark?) -> io.Bookmark {
  claim if succeeds { io.Appender.add(_, lines.bytes) returned _ }
  claim if succeeds {
    after io.Appender.add returned _ { io.Appender.sync returned _ }
  }

  is_first = since is none
  var log = io.open_appender(path, since)
  is_intact = if is_first { log.size == 0 } else { log.change is :same }
  if not is_intact { fail io.error(path, :changed) }

  log.add(lines)
  log.sync()
  log.into_bookmark() else fail io.error(path, :changed)
}
