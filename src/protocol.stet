// What a scientist asks for: a deck's layout, and a list of transfers.
import system { Setting }
import ./volumes { Amount, Volume }

pub type Count = Int where 1 <= it <= 65_535
pub type Column = Count
pub type Slot = Count

// A sample plate starts with a different sample in each well, and any other plate starts empty.
// `capacity` is how much each well holds, if the protocol says.
pub type Labware = samples | plate(capacity: Volume?) | trough

// A well has only one spelling, such as serum:A1, so two are the same well if they're equal.
pub data Well { name: Text, column: Column, labware: Labware }

pub data Mix { cycles: Count, volume: Volume }

// What earlier runs made of a transfer. An unfinished one has the total that they dispensed.
pub type Standing = not_begun | unfinished(Amount) | done | skipped

pub data Transfer {
  number: Int,  // Its place in the protocol, from 1.
  line: Int,
  source: Well,
  destination: Well,
  volume: Volume,
  touch: Bool = false,  // Whether to lower the tip into the destination for the last piece.
  mix: Mix?,            // This is done in the destination, after the last piece.
  standing: Standing = :not_begun,
} where if standing is :unfinished(dispensed) { dispensed <= volume } else { true }

pub fn Transfer.is_left(self) -> Bool {
  claim result == (@standing != :done and @standing != :skipped)

  @standing is :not_begun | :unfinished(_)
}

// How much of a transfer that's left has still to be dispensed.
pub fn Transfer.lacking(self) -> Amount {
  claim if @standing is :not_begun { result == @volume }
  claim if @standing is :unfinished(dispensed) { dispensed + result == @volume }

  if @standing is :unfinished(dispensed) { @volume - dispensed } else { @volume }
}

// With no volume left, there's no last piece to touch off.
pub fn Transfer.touches_off(self) -> Bool {
  claim result == (@touch and @standing != :unfinished(@volume))

  @touch and @lacking() > 0
}

// The log tells transfers apart by their numbers.
pub spec fn are_numbered(transfers: [Transfer]) -> Bool {
  every at, transfer in transfers { transfer.number == at + 1 }
}

pub data TipRack { column: Column, capacity: Volume, full_slots: Set<Slot> }
pub data Deck { rack: TipRack, waste: Column, last_column: Column }

// What a run carries on from.
pub data Resumption {
  log_name: Setting,       // As it was typed, which is how it's logged. A Path would drop any /./.
  empty_slots: Set<Slot>,  // The deck's rack already lacks these.
}

pub fn Resumption.log(self) -> Path { "{@log_name}" }

pub data Protocol { deck: Deck, transfers: List<Transfer>, resumption: Resumption? = none }

// Why a protocol is refused. It has no line if it's about the protocol as a whole.
pub data Mistake { line: Int?, message: Text }
