// Volumes of liquid, and how one that's too large for a tip is split.

pub type Volume = Int where it >= 1  // In nanolitres.
pub type Amount = Int where it >= 0  // The same, where there may be none.

// With these places, a Decimal's units are nanolitres.
type Nanolitres = Decimal(0)
type Microlitres = Decimal(3)
type Millilitres = Decimal(6)

// Reads a volume such as 500nL, 2.5uL or 1mL. A fraction of a nanolitre is refused, never rounded.
pub fn parse(text: Str) -> Volume? {
  if text.strip_suffix("nL") is some(number) {
    return Volume.of((try Nanolitres.read(number)).units)
  }

  if text.strip_suffix("mL") is some(number) {
    return Volume.of((try Millilitres.read(number)).units)
  }

  // The micro sign and the Greek mu look alike, and keyboards type either.
  number = try (text.strip_suffix("uL") else text.strip_suffix("µL") else text.strip_suffix("μL"))
  Volume.of((try Microlitres.read(number)).units)
}

pub fn format(nanolitres: Int) -> Text {
  "{Microlitres.units(nanolitres).text().without_trailing_zeros()}uL"
}

// The fewest tipfuls that hold the volume.
pub fn piece_count(volume: Amount, capacity: Volume) -> Int { volume.ceil_div(capacity) }

// How much of what's left of a transfer to move next. The pieces are nearly equal, since a tiny
// last one would be pipetted poorly.
pub fn next_piece(left: Volume, capacity: Volume) -> Volume {
  claim result <= capacity and result <= left
  claim if left <= capacity { result == left }

  left.ceil_div(piece_count(left, capacity))
}
