// Stands in for the instrument: each step takes a set time, and an arm stalls when it's told to.
import tasks
import ./instrument { Arms, Step }
import ./rail { Side }

pub type Speed = Int where it >= 1

// The arm is stuck between these seconds of the run. With no end, it's stuck for good.
pub data Stall { side: Side, from: u32, until: u32? }

pub Stall is Shown {
  fn text(self) -> Text {
    end = if @until is some(until) { "-{until}" } else { "" }
    "{@side.name}:{@from}{end}"
  }
}

pub Stall is FromText {
  misfit = "must be an arm and seconds, such as left:30 or right:30-90"

  fn read(text: Str) -> Stall? {
    (name, seconds) = text.cut(':')
    (start, end) = (try seconds).cut('-')
    side = try Side.from_name(name)
    from = try u32.of(try start.parse_digits(10))
    digits = end else return Stall { side, from, until: none }
    until = try u32.of(try digits.parse_digits(10))
    if until > from { Stall { side, from, until } } else { none }
  }
}

pub type SimulatedArms { speed: Speed, stalls: List<Stall>, started: MonotonicTime }

pub fn SimulatedArms.new(speed: Speed, take stalls: List<Stall>) -> SimulatedArms {
  SimulatedArms { speed, stalls, started: Clock.monotonic() }
}

table duration(step: Step) -> Duration {
  :move(_)           => 200ms
  :take_tip(_)       => 2s
  :aspirate(_, _)    => 2s
  :dispense(_, _, _) => 2s
  :mix(_, _)         => 1s
  :discard_tip       => 1s
}

// A stalled step hasn't changed anything here, so there's no need to remember the steps' numbers.
pub SimulatedArms is Arms {
  fn perform(self, side: Side, _number: Int, step: Step) -> Arms.perform {
    began = @run_time()
    if tasks.sleep(duration(step) / @speed) is not :woke { return :stalled }
    ended = @run_time()
    is_stuck = @stalls.any(stall => stall.side == side and stall.overlaps(began, ended))
    if is_stuck { :stalled } else { :done }
  }
}

fn SimulatedArms.run_time(self) -> Duration { (Clock.monotonic() - @started) * @speed }

fn Stall.overlaps(self, began: Duration, ended: Duration) -> Bool {
  if @until is some(until) and began >= Duration.from_seconds(until) { return false }
  ended >= Duration.from_seconds(@from)
}
