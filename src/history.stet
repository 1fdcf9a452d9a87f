// Follows what earlier runs made of each transfer, and works out which can't safely be made now.
import json { Json }
import ./batches
import ./order
import ./protocol { Standing, Transfer }
import ./volumes { Amount }

pub type History {
  pub readonly transfers: [Transfer],
  pub readonly standings: List<Standing>,  // One for each transfer.
  waits: List<List<Int>>,
}

// A transfer was begun before this one, which it has to wait for, was done.
pub data OutOfOrder { awaited: Int }

pub fn History.new(transfers: [Transfer]) -> History {
  History {
    transfers,
    standings: List.filled(transfers.size, Standing.not_begun),
    waits: order.find_waits(transfers.map(batches.of_one)),
  }
}

// Notes how far an arm got with a transfer that it began.
pub fn History.advance(edit self, at: Int, standing: Standing) {
  require @standings[at] != :done

  for earlier in @waits[at] {
    if @standings[earlier] != :done { fail OutOfOrder { awaited: earlier } }
  }

  @standings[at] = standing
}

// Notes that an earlier resume skipped the transfer, whether or not it had been begun.
pub fn History.skip(edit self, at: Int) {
  require @standings[at] != :done

  @standings[at] = :skipped
}

// The transfers as they stand now. One that has to wait for a skipped one is skipped too.
pub fn History.outcome(self) -> List<Transfer> {
  var transfers = List<Transfer>(), filled = Set<Text>(), drawn = Set<Text>()
  for at, transfer in @transfers {
    source = transfer.source.name
    destination = transfer.destination.name
    is_held_up = filled.has(source) or filled.has(destination) or drawn.has(destination)
    standing: Standing = if is_held_up { :skipped } else { @standings[at] }
    if standing is :skipped {
      drawn.add(source)
      filled.add(destination)
    }

    transfers.push(Transfer { ..transfer, standing })
  }

  transfers
}

// What the log says of a transfer that an arm couldn't finish.
pub data Interruption is Json {
  earlier_nl: Amount = 0,
  dispensed_nl: Amount,
  in_tip_nl: Amount,
  unconfirmed: Stroke?,
}

pub type Stroke = aspirate | dispense | mix

// Returns none if the transfer was given more than its volume.
pub fn standing_after(transfer: Transfer, interruption: Interruption) -> Standing? {
  Interruption { earlier_nl, dispensed_nl, in_tip_nl, unconfirmed } = interruption
  if dispensed_nl > transfer.volume - earlier_nl { return none }

  // A trough or a sample has more to give, but a plate's well may have had none to spare.
  is_short = transfer.source.labware is :plate(_) and (in_tip_nl > 0 or unconfirmed == :aspirate)
  if is_short or unconfirmed is some(:dispense | :mix) { return :skipped }
  :unfinished(earlier_nl + dispensed_nl)
}
