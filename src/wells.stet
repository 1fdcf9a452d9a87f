// Follows what each well holds through a protocol, and refuses a transfer that can't safely be
// made.
//
// A tip is lowered into a well to draw from it, to mix it or to touch off in it. Otherwise it
// dispenses from above, which touches nothing.
import ./protocol { Mistake, Protocol, Transfer, Well }
import ./volumes { Volume }

// The samples that are in a well. A sample is named for the well that it starts in.
type Samples = no_sample | one(Text) | several

// A protocol doesn't say how much a trough or a sample plate starts with, so those have no amount.
type Contents { samples: Samples, nanolitres: Int? }

spec fn may_hold(samples: Samples, sample: Text) -> Bool {
  samples is :several or (samples is :one(only) and only == sample)
}

// What's on the deck from the start, named for its well or its trough.
pub spec type Stock = sample(Text) | reagent(Text)

pub spec fn starts_in(stock: Stock, well: Well) -> Bool {
  match stock {
    :sample(name) => well.labware is :samples and well.name == name
    :reagent(name) => well.labware is :trough and well.name == name
  }
}

// Whether the stock started in the well, or could have been carried there by these transfers.
pub spec fn has_reached(stock: Stock, well: Well, transfers: [Transfer]) -> Bool {
  last = transfers.last() else return starts_in(stock, well)
  earlier = transfers[..transfers.size - 1]
  has_reached(stock, well, earlier)
    or (last.destination == well and has_reached(stock, last.source, earlier))
}

// Whether the transfer at that index finds its destination dry, or with just its source's stocks.
pub spec fn finds_nothing_new(transfers: [Transfer], at: Int) -> Bool {
  transfer = transfers.get(at) else return false
  (every stock: Stock {
    not has_reached(stock, transfer.destination, transfers[..at])
  })
    or every stock: Stock {
      has_reached(stock, transfer.destination, transfers[..at])
        == has_reached(stock, transfer.source, transfers[..at])
    }
}

spec fn enters_destination(transfer: Transfer) -> Bool {
  transfer.touches_off() or transfer.mix is not none
}

// Whether a tip could meet the sample while it makes the transfer at that index.
pub spec fn meets(sample: Text, transfers: [Transfer], at: Int) -> Bool {
  transfer = transfers.get(at) else return false
  has_reached(:sample(sample), transfer.source, transfers[..at])
    or (enters_destination(transfer)
      and has_reached(:sample(sample), transfer.destination, transfers[..at]))
}

pub spec fn keep_samples_apart(transfers: [Transfer]) -> Bool {
  every at: Int, a: Text, b: Text {
    if meets(a, transfers, at) and meets(b, transfers, at) { a == b }
  }
}

// How much a well that started empty holds after these transfers.
spec fn level(well: Well, transfers: [Transfer]) -> Int {
  last = transfers.last() else return 0
  gained = if last.destination == well { last.volume } else { 0 }
  lost = if last.source == well { last.volume } else { 0 }
  level(well, transfers[..transfers.size - 1]) + gained - lost
}

// Whether no well is past its capacity at any point, if the transfers are made in order.
pub spec fn never_overflow(transfers: [Transfer]) -> Bool {
  every well: Well, made: Int {
    if 0 <= made <= transfers.size and well.labware is :plate(some(capacity)) {
      level(well, transfers[..made]) <= capacity
    }
  }
}

pub fn check(protocol: Protocol) {
  claim if succeeds { keep_samples_apart(protocol.transfers) }
  claim if succeeds { never_overflow(protocol.transfers) }

  var changed = Map<Well, Contents>()
  for done, transfer in protocol.transfers {
    invariant every sample: Text, well: Well {
      if has_reached(:sample(sample), well, protocol.transfers[..done]) {
        may_hold(contents_of(changed, well).samples, sample)
      }
    }

    invariant every well: Well {
      if well.labware is :plate(_) {
        contents_of(changed, well).nanolitres is some(held)
          and level(well, protocol.transfers[..done]) <= held
      }
    }

    var source = contents_of(changed, transfer.source)
    var destination = contents_of(changed, transfer.destination)
    destination.samples = samples_after(transfer, source.samples, destination.samples)
    move_volume(transfer, edit source.nanolitres, edit destination.nanolitres)
    check_mix(transfer, destination.nanolitres, protocol.deck.rack.capacity)
    changed[transfer.source] = source
    changed[transfer.destination] = destination
  }
}

// A well keeps each sample that has reached it.
pub proof fn source_keeps_samples(transfers: [Transfer], earlier: Int, later: Int, sample: Text) {
  require 0 <= earlier <= later < transfers.size
  require transfers[earlier].source == transfers[later].source
  require earlier == later or transfers[earlier].mix is none
  require earlier == later
    or not transfers[earlier].touches_off()
    or finds_nothing_new(transfers, earlier)
  claim if meets(sample, transfers, earlier) { meets(sample, transfers, later) }
}

fn contents_of(changed: Map<Well, Contents>, well: Well) -> Contents {
  if changed.get(well) is some(contents) { return contents }
  match well.labware {
    :samples => Contents { samples: :one(well.name), nanolitres: none }
    :plate(_) => Contents { samples: :no_sample, nanolitres: 0 }
    :trough => Contents { samples: :no_sample, nanolitres: none }
  }
}

// Returns what the destination holds after the transfer. Fails if its tip would touch two samples.
fn samples_after(transfer: Transfer, source: Samples, destination: Samples) -> Samples {
  // No sample is forgotten.
  claim if succeeds {
    every sample: Text {
      if may_hold(source, sample) or may_hold(destination, sample) { may_hold(result, sample) }
    }
  }

  // Whatever the tip is lowered into, it meets only one sample.
  claim if succeeds {
    every a: Text, b: Text {
      if is_touched(a, transfer, source, destination)
          and is_touched(b, transfer, source, destination) {
        a == b
      }
    }
  }

  claim if source is not :several and not enters_destination(transfer) { succeeds }

  if source is :several { fail two_samples(transfer, transfer.source) }
  combined: Samples = match (source, destination) {
    (:no_sample, _) => destination
    (_, :no_sample) => source
    else => if source == destination { source } else { :several }
  }

  if (transfer.touches_off() or transfer.mix is not none) and combined is :several {
    fail two_samples(transfer, transfer.destination)
  }

  combined
}

spec fn is_touched(
  sample: Text,
  transfer: Transfer,
  source: Samples,
  destination: Samples,
) -> Bool {
  may_hold(source, sample) or (enters_destination(transfer) and may_hold(destination, sample))
}

fn two_samples(transfer: Transfer, well: Well) -> Mistake {
  mistake(transfer, "a tip would touch two different samples in {well.name}")
}

fn move_volume(transfer: Transfer, edit source: Int?, edit destination: Int?) {
  if edit source is some(held) {
    if held < transfer.volume {
      fail mistake(transfer, "{transfer.source.name} holds only {volumes.format(held)} by then")
    }

    held -= transfer.volume
  }

  if edit destination is some(held) {
    held = held.checked_add(transfer.volume) else fail overflow(transfer, "too much to count")
    if transfer.destination.labware is :plate(some(capacity)) and held > capacity {
      fail overflow(transfer, volumes.format(held))
    }
  }
}

fn overflow(transfer: Transfer, amount: Str) -> Mistake {
  var message = "{transfer.destination.name} would hold {amount}"
  if transfer.destination.labware is :plate(some(capacity)) {
    message.add(", and its capacity is {volumes.format(capacity)}")
  }

  mistake(transfer, message)
}

fn check_mix(transfer: Transfer, in_well: Int?, capacity: Volume) {
  mix = transfer.mix else return
  if mix.volume > capacity {
    fail mistake(transfer, "a tip can mix at most {volumes.format(capacity)}")
  }

  if in_well is some(held) and mix.volume > held {
    fail mistake(transfer, "{transfer.destination.name} has only {volumes.format(held)} to mix")
  }
}

fn mistake(transfer: Transfer, take message: Text) -> Mistake {
  Mistake { line: transfer.line, message }
}
