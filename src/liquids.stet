// Follows which liquid each well holds, to tell whether a tip that's been touched off in it may go
// back to its source.
import ./protocol { Transfer, Well }

// A liquid stays the same wherever it's moved. Two different ones make a new one when they meet.
type Liquid = started_in(Well) | blended_at(Int)

// The numbers of the transfers that touch off in another liquid than their source's.
pub fn find_soiling_touches(transfers: [Transfer]) -> Set<Int> {
  var soiling = Set<Int>(), filled = Map<Well, Liquid>()
  if not transfers.any(transfer => transfer.touches_off()) { return soiling }

  for at, transfer in transfers {
    poured = liquid_in(filled, transfer.source)
    held = liquid_in(filled, transfer.destination)
    if held is not none and held != poured {
      filled[transfer.destination] = :blended_at(at)
      if transfer.touches_off() { soiling.add(transfer.number) }
    } else if poured is some(liquid) {
      filled[transfer.destination] = liquid
    }
  }

  soiling
}

// This is none if the well is dry. One that's been emptied is still wet with what it held.
fn liquid_in(filled: Map<Well, Liquid>, well: Well) -> Liquid? {
  if filled.get(well) is some(liquid) { return liquid }
  if well.labware is :plate(_) { none } else { :started_in(well) }
}
