// Follows which liquid each well holds, to tell whether a tip that's been touched off in it may go
// back to its source.
import ./protocol { Transfer, Well }
import ./wells { Stock, finds_nothing_new, has_reached, starts_in }

// A liquid stays the same wherever it's moved. Two different ones make a new one when they meet.
type Liquid = started_in(Well) | blended_at(Int)

spec fn has_stock(liquid: Liquid, stock: Stock, transfers: [Transfer]) -> Bool {
  match liquid {
    :started_in(well) => starts_in(stock, well)
    :blended_at(at) => transfers.get(at) is some(blend)
      and has_reached(stock, blend.destination, transfers[..at + 1])
  }
}

spec fn is_unused(well: Well, transfers: [Transfer]) -> Bool {
  well.labware is :plate(_) and every transfer in transfers { transfer.destination != well }
}

// The numbers of the transfers that touch off in another liquid than their source's.
pub fn find_soiling_touches(transfers: [Transfer]) -> Set<Int> {
  // After any other touch, the tip has nothing on it that its source lacks.
  claim every at, transfer in transfers {
    result.has(transfer.number) or not transfer.touches_off() or finds_nothing_new(transfers, at)
  }

  // No tip is spent on a transfer that isn't touched off, or that's the first into a plate's well.
  claim every number in result {
    any at, transfer in transfers {
      transfer.number == number
        and transfer.touches_off()
        and not is_unused(transfer.destination, transfers[..at])
    }
  }

  var soiling = Set<Int>(), filled = Map<Well, Liquid>()
  if not transfers.any(transfer => transfer.touches_off()) { return soiling }

  for at, transfer in transfers {
    invariant every well: Well, stock: Stock {
      has_reached(stock, well, transfers[..at])
        == (liquid_in(filled, well) is some(liquid) and has_stock(liquid, stock, transfers))
    }

    invariant every well: Well {
      if filled.get(well) is some(:blended_at(made)) { 0 <= made < at }
    }

    invariant every well: Well {
      if is_unused(well, transfers[..at]) { not filled.has(well) }
    }

    invariant every done, made in transfers[..at] {
      soiling.has(made.number) or not made.touches_off() or finds_nothing_new(transfers, done)
    }

    poured = liquid_in(filled, transfer.source)
    held = liquid_in(filled, transfer.destination)
    if held is not none and held != poured {
      filled[transfer.destination] = :blended_at(at)
      if transfer.touches_off() { soiling.add(transfer.number) }
    } else if poured is some(liquid) {
      filled[transfer.destination] = liquid
    }
  }

  soiling
}

// This is none if the well is dry. One that's been emptied is still wet with what it held.
fn liquid_in(filled: Map<Well, Liquid>, well: Well) -> Liquid? {
  if filled.get(well) is some(liquid) { return liquid }
  if well.labware is :plate(_) { none } else { :started_in(well) }
}
