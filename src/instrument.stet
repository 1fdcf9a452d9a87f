// What the arms can be told to do.
import ./protocol { Slot, Well }
import ./rail { Side }
import ./volumes { Volume }

// From above, the tip touches nothing. Touching, it's in the well's liquid, or on a dry one's
// floor.
pub type Height = from_above | touching

pub type Step =
  | move(column: Int)  // The column is always next to the arm's own.
  | take_tip(Slot)
  | aspirate(Well, Volume)
  | dispense(Well, Volume, Height)
  | mix(Well, Volume)  // Draws the volume up and puts it back, once.
  | discard_tip

// Don't reword this. An `arm stalled` entry has its slot only in the step's description, so that's
// how a resume finds, in logs that are already written, a tip that may have been taken.
pub const take_tip_prefix = "take the tip in slot "

pub fn Step.describe(self) -> Text {
  match self {
    :move(column) => "move to column {column}"
    :take_tip(slot) => "{take_tip_prefix}{slot}"
    :aspirate(well, volume) => "aspirate {volumes.format(volume)} from {well.name}"
    :dispense(well, volume, _) => "dispense {volumes.format(volume)} into {well.name}"
    :mix(well, volume) => "mix {volumes.format(volume)} in {well.name}"
    :discard_tip => "discard the tip"
  }
}

pub port Arms {
  // Answers once the step is finished, or the arm has stalled partway through it. Each arm's steps
  // are numbered from 1, and it makes each only once, so it's safe to ask for one again.
  perform(side: Side, number: Int, step: Step) within 10s -> done | stalled
}
