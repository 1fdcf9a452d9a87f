// Which of the rack's slots can't be counted on after an earlier run.
import ./protocol { Slot, TipRack }

// `taken` has the slots that the run's log shows to be empty, or in doubt.
pub fn empty_slots(rack: TipRack, taken: Set<Slot>, has_run_ended: Bool) -> Set<Slot> {
  claim result.has_all(taken)
  claim if has_run_ended { result == taken } else { result.size <= taken.size + 2 }

  // If the run didn't end, a slot that's still counted on comes after two that were given up.
  claim every slot in rack.full_slots {
    has_run_ended or result.has(slot) or any first: Slot, second: Slot {
      first < second < slot and [first, second].all(lower => {
        rack.full_slots.has(lower) and result.has(lower) and not taken.has(lower)
      })
    }
  }

  var empty = copy taken
  if has_run_ended { return empty }

  // Each arm may have taken one more tip than was saved, and they're handed out lowest first.
  for _ in 0..2 {
    lowest = rack.full_slots.difference(empty).keys().min() else break
    empty.add(lowest)
  }

  empty
}
