import json
import system { FakeDisk, FakeLog }
import ./bench { Bench, FakeArms, Jam, Model }
import ./helpers { Recipe, StepNumber, short_patience }
import ./instrument { Arms, Step }
import ./rail { Side }

with Log = FakeLog.new(), Fs, Disk, FileInfo, FileControl = FakeDisk.new()

data Entry is json.Json { msg: Text, arm: Text?, from: Text?, to: Text? }

// What the log would hold if the power were cut now, and all that wasn't synced were lost.
fn surviving_entries() -> List<Entry> {
  var disk = Fs.at_snapshot()
  disk.restart(0)
  text = disk.files["log"].utf8_lossy()
  text.lines().map(line => json.try_decode<Entry>("{line}") else panic("each entry is whole"))
}

// Fails the test if an arm is sent to a well that the saved log doesn't show it at work on.
data WatchedArms {}

WatchedArms is Arms {
  fn perform(self, side: Side, number: Int, step: Step) -> Arms.perform {
    if step is :aspirate(well, _) | :dispense(well, _, _) | :mix(well, _) {
      entries = surviving_entries()
      latest = entries.last_where(entry => entry.arm == side.name and entry.to is not none)
      expect (if step is :aspirate(_, _) { latest?.from } else { latest?.to }) == well.name
      expect latest?.msg != "transfer"
    }

    Arms.perform(side, number, step)
  }
}

test "whenever the power is cut, the saved log names each well that an arm has used" (
  recipe: Recipe,
  stall: (Side, StepNumber)?,
) {
  protocol = recipe.protocol()
  plan = Plan.new(protocol)
  jams: List<Jam> = if stall is some((side, number)) {
    [Jam { side, point: :at_step(number) }]
  } else {
    []
  }

  io.save_new("log", "")
  with Bench = Model.new(protocol, jams) {
    with Arms = FakeArms {} {
      with Arms = WatchedArms {} {
        // The disk may be slow or fail, and then so may the run.
        simulate(() => {
          _ = run_and_save(plan, short_patience, "log") catch _ { return }
        })
      }
    }
  }
}
