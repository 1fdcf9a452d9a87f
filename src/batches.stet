// Which transfers share a tip.
import ./protocol { Transfer }

// The transfers that one tip makes, in order, before it's discarded.
pub type Batch { pub readonly transfers: List<Transfer> }
  claim @transfers.size >= 1
  // The tip draws from only one well, and never goes back there once it has mixed another.
  claim every transfer in @transfers { transfer.source == @transfers[0].source }
  claim every at in 0..@transfers.size - 1 { @transfers[at].mix is none }

pub spec fn Batch.is_last_if_in(self, numbers: Set<Int>) -> Bool {
  every at in 0..@transfers.size - 1 { not numbers.has(@transfers[at].number) }
}

// Groups neighbors in the protocol, as far as they can share a tip. `soiling` has the numbers of
// those that touch off in another liquid than their source's.
pub fn group(transfers: [Transfer], soiling: Set<Int>) -> List<Batch> {
  // Each transfer is in exactly one batch.
  claim result.flat_map(batch => batch.transfers) == transfers

  // A soiled tip makes no other transfer.
  claim every batch in result { batch.is_last_if_in(soiling) }

  var batches = List<Batch>(), start = 0
  while start < transfers.size {
    batch = first_batch(transfers[start..], soiling)
    start += batch.transfers.size
    batches.push(batch)
  }

  batches
}

pub fn of_one(transfer: Transfer) -> Batch {
  claim result.transfers == [transfer]

  Batch { transfers: [transfer] }
}

fn first_batch(transfers: [Transfer], soiling: Set<Int>) -> Batch {
  require not transfers.is_empty()
  claim result.transfers.size <= transfers.size
  claim result.transfers == transfers[..result.transfers.size]
  claim result.is_last_if_in(soiling)

  var end = 1
  while end < transfers.size and can_share_tip(transfers[end - 1], transfers[end], soiling) {
    end += 1
  }

  Batch { transfers: copy transfers[..end] }
}

fn can_share_tip(earlier: Transfer, later: Transfer, soiling: Set<Int>) -> Bool {
  earlier.source == later.source and earlier.mix is none and not soiling.has(earlier.number)
}
