// Which batches have to wait for which, so that every well sees them in the protocol's order.
import ./batches { Batch }
import ./protocol { Transfer }

// The order of two batches matters if they share a well, unless both only draw from it.
pub spec fn does_order_matter(a: Batch, b: Batch) -> Bool {
  any well: Text { clash(a, b, well) }
}

spec fn clash(a: Batch, b: Batch, well: Text) -> Bool {
  is_user(a, well) and is_user(b, well) and (fills(a.transfers, well) or fills(b.transfers, well))
}

spec fn fills(transfers: [Transfer], well: Text) -> Bool {
  any transfer in transfers { transfer.destination.name == well }
}

spec fn is_user(batch: Batch, well: Text) -> Bool {
  batch.transfers[0].source.name == well or fills(batch.transfers, well)
}

// Whether two transfers share a well, other than one that both only draw from.
pub spec fn share_well(a: Transfer, b: Transfer) -> Bool {
  a.destination.name == b.destination.name
    or a.destination.name == b.source.name
    or a.source.name == b.destination.name
}

pub proof fn order_of_single_transfers(a: Batch, b: Batch) {
  require a.transfers.size == 1 and b.transfers.size == 1

  spec first = a.transfers[0]
  claim does_order_matter(a, b) == share_well(first, b.transfers[0])

  prove share_well(first, b.transfers[0])
    == (clash(a, b, first.source.name) or clash(a, b, first.destination.name))
}

pub spec fn is_kept(grouped: [Batch], waits: [List<Int>]) -> Bool {
  waits.size == grouped.size and every at in 0..waits.size { is_enough(grouped, at, waits[at]) }
}

// A batch waits only for earlier ones. If its order with one of those matters, it waits for that
// one, or for another that has to follow it.
spec fn is_enough(grouped: [Batch], at: Int, waits_for: [Int]) -> Bool {
  0 <= at < grouped.size
    and every awaited in waits_for { 0 <= awaited < at }
    and every earlier in 0..at {
      not does_order_matter(grouped[earlier], grouped[at]) or any awaited in waits_for {
        awaited == earlier
          or (earlier < awaited and does_order_matter(grouped[earlier], grouped[awaited]))
      }
    }
}

// The batches that have used a well, as far as a later one has to care.
type WellUse { last_filled_by: Int? = none, drawn_since_by: List<Int> = [] }
type WellUses = Map<Text, WellUse>

spec fn filler(well_uses: WellUses, well: Text) -> Int? { well_uses.get(well)?.last_filled_by }

spec fn has_drawn(well_uses: WellUses, well: Text, at: Int) -> Bool {
  well_uses.get(well) is some(well_use) and well_use.drawn_since_by.has(at)
}

spec fn are_before(well_uses: WellUses, end: Int) -> Bool {
  every well: Text, at: Int {
    if filler(well_uses, well) == at or has_drawn(well_uses, well, at) { 0 <= at < end }
  }
}

// For each batch, the indexes of those that must be done first.
pub fn find_waits(grouped: [Batch]) -> List<List<Int>> {
  claim is_kept(grouped, result)

  var well_uses: WellUses = Map(), waits = List<List<Int>>()
  for at, batch in grouped {
    invariant waits.size == at and every done in 0..at { is_enough(grouped, done, waits[done]) }

    // The map names only earlier batches. It accounts for each one that has used a well, either as
    // coming no later than the last to fill it, or as having drawn from it since.
    invariant are_before(well_uses, at)
    invariant every well: Text {
      if filler(well_uses, well) is some(last) { fills(grouped[last].transfers, well) }
    }

    invariant every well: Text, earlier: Int {
      if 0 <= earlier < at and is_user(grouped[earlier], well) {
        (filler(well_uses, well) is some(last) and earlier <= last)
          or (has_drawn(well_uses, well, earlier) and not fills(grouped[earlier].transfers, well))
      }
    }

    spec before = well_uses
    awaited = add_batch(edit well_uses, batch, at)
    waits_for = awaited.keys().sorted()
    prove every earlier: Int { waits_for.has(earlier) == awaited.has(earlier) }
    prove every well: Text, earlier: Int {
      if 0 <= earlier < at and clash(grouped[earlier], batch, well) and not waits_for.has(earlier) {
        filler(before, well) is some(last)
          and earlier < last
          and waits_for.has(last)
          and clash(grouped[earlier], grouped[last], well)
      }
    }

    prove is_enough(grouped, at, waits_for)
    waits.push(waits_for)
  }

  waits
}

// Notes the batch's use of its wells, and returns the batches that it waits for.
fn add_batch(edit well_uses: WellUses, batch: Batch, at: Int) -> Set<Int> {
  proved require are_before(well_uses, at)
  claim every awaited in result { 0 <= awaited < at }
  claim every well: Text, earlier: Int {
    if (is_user(batch, well) and filler(old well_uses, well) == earlier)
        or (fills(batch.transfers, well) and has_drawn(old well_uses, well, earlier)) {
      result.has(earlier)
    }
  }

  claim every well: Text {
    filler(well_uses, well)
      == if fills(batch.transfers, well) { at } else { filler(old well_uses, well) }
  }

  claim every well: Text, drawer: Int {
    has_drawn(well_uses, well, drawer)
      == ((drawer == at and well == batch.transfers[0].source.name)
        or (has_drawn(old well_uses, well, drawer) and not fills(batch.transfers, well)))
  }

  var awaited = Set<Int>()
  for done, transfer in batch.transfers {
    invariant every earlier in awaited { 0 <= earlier < at }
    invariant every well: Text {
      filler(well_uses, well)
        == if fills(batch.transfers[..done], well) { at } else { filler(old well_uses, well) }
    }

    invariant every well: Text, drawer: Int {
      has_drawn(well_uses, well, drawer)
        == (has_drawn(old well_uses, well, drawer) and not fills(batch.transfers[..done], well))
    }

    invariant every well: Text, earlier: Int {
      if fills(batch.transfers[..done], well)
          and (filler(old well_uses, well) == earlier or has_drawn(old well_uses, well, earlier)) {
        awaited.has(earlier)
      }
    }

    edit destination = well_uses.get_or_insert(transfer.destination.name, WellUse {})
    if destination.last_filled_by is some(last) and last != at { awaited.add(last) }
    awaited.extend(destination.drawn_since_by)
    destination = WellUse { last_filled_by: at }
  }

  edit source = well_uses.get_or_insert(batch.transfers[0].source.name, WellUse {})
  if source.last_filled_by is some(last) and last != at { awaited.add(last) }
  source.drawn_since_by.push(at)
  awaited
}
