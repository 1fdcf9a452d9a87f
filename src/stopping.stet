// Stops a run at a signal, and gives it time to finish its log.
import sockets
import tasks
import unix

// After a signal, this is time for each arm to finish its step, and for the log to be saved.
const time_to_stop = 30s

type Latch { is_set: Bool = false }

shared port Ended = Latch { set, get }

const has_ended = tasks.Notify.new()

fn Latch.set(edit self) {
  @is_set = true
  has_ended.wake_all()
}

fn Latch.get(self) -> Bool { @is_set }

// Cancels `work` at the first signal, and returns its result and that signal.
pub fn until_signal<R: Owned, E>(work: concurrent fn() -> R fails E) -> (R, unix.SignalKind?) {
  sockets.until_signal([:int, :term, :hup], time_to_stop, () => with Ended = Latch {} {
    // Only main's own task can ignore a signal, so `work` runs in another.
    (_, outcome) = tasks.all(ignore_second_interrupt, () => {
      outcome = work() catch e {
        Ended.set()
        fail e
      }

      Ended.set()
      outcome
    })

    outcome
  })
}

// A second Ctrl-C usually ends a program at once, which would lose the entries that aren't saved.
fn ignore_second_interrupt() {
  if wait_for_end() { return }
  _ = sockets.ignore_signals([:int], () => tasks.uncanceled(forever, wait_for_end))
}

// Returns false if it's canceled first.
fn wait_for_end() -> Bool { has_ended.wait_until(forever, () => Ended.get()) }
