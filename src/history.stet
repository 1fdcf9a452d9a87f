// Follows what earlier runs made of each transfer, and works out which can't safely be made now.
import json { Json }
import ./audit { Stroke }
import ./batches
import ./order { share_well }
import ./protocol { Standing, Transfer }
import ./volumes { Amount }

pub type History {
  pub readonly transfers: [Transfer],
  pub readonly standings: List<Standing>,  // One for each transfer.
  waits: List<List<Int>>,
  last_fills: Map<Text, Int>,  // The index of the last transfer that adds to each well.
}
  claim @standings.size == @transfers.size and @waits.size == @transfers.size
  claim are_last_fills(@last_fills, @transfers)
  claim every at, waits_for in @waits { is_enough(@transfers, at, waits_for) }
  claim is_in_order(@transfers, @standings)
  claim every method { @transfers == old @transfers }

// No part of a transfer was made until each earlier one that it has to follow was done.
pub spec fn is_in_order(transfers: [Transfer], standings: [Standing]) -> Bool {
  standings.size == transfers.size and every later, standing in standings {
    every earlier in 0..later {
      if standing is :done | :unfinished(_) and share_well(transfers[earlier], transfers[later]) {
        standings[earlier] == :done
      }
    }
  }
}

// If a transfer has to follow an earlier one, it waits for that, or for another that does too.
spec fn is_enough(transfers: [Transfer], at: Int, waits_for: [Int]) -> Bool {
  0 <= at < transfers.size
    and every awaited in waits_for { 0 <= awaited < at }
    and every earlier in 0..at {
      not share_well(transfers[earlier], transfers[at]) or any awaited in waits_for {
        awaited == earlier
          or (earlier < awaited and share_well(transfers[earlier], transfers[awaited]))
      }
    }
}

spec fn are_last_fills(last_fills: Map<Text, Int>, transfers: [Transfer]) -> Bool {
  (every well, last in last_fills { transfers.get(last)?.destination.name == well })
    and every at, transfer in transfers {
      last_fills.get(transfer.destination.name) is some(last) and at <= last
    }
}

// A transfer was begun before this one, which it has to wait for, was done.
pub data OutOfOrder { awaited: Int }

pub fn History.new(transfers: [Transfer]) -> History {
  claim result.transfers == transfers

  singles = transfers.map(batches.of_one)
  waits = order.find_waits(singles)

  // The order of two batches of one matters just when their transfers share a well.
  prove every a in 0..singles.size {
    every b in 0..singles.size {
      order.does_order_matter(singles[a], singles[b]) == share_well(transfers[a], transfers[b])
    }
  } by {
    order.order_of_single_transfers(singles[a], singles[b])
  }

  standings = List.filled(transfers.size, Standing.not_begun)
  History { transfers, standings, waits, last_fills: find_last_fills(transfers) }
}

fn find_last_fills(transfers: [Transfer]) -> Map<Text, Int> {
  claim are_last_fills(result, transfers)

  var last_fills = Map<Text, Int>()
  for at, transfer in transfers { last_fills[transfer.destination.name] = at }
  last_fills
}

// Notes how far an arm got with a transfer that it began.
pub fn History.advance(edit self, at: Int, standing: Standing) {
  require @standings[at] != :done
  claim every other, now in @standings {
    now == if succeeds and other == at { standing } else { (old @standings)[other] }
  }

  for earlier in @waits[at] {
    if @standings[earlier] != :done { fail OutOfOrder { awaited: earlier } }
  }

  @standings[at] = standing
}

// Notes that an arm began the transfer, and may have made any part of it. That doubt gets it
// skipped, unless `advance` then says how far the arm got.
pub fn History.put_in_doubt(edit self, at: Int) {
  require @standings[at] != :done

  @advance(at, :skipped)
}

// Notes that an earlier resume skipped the transfer. No arm need have begun it, so this can't be
// out of order.
pub fn History.carry_over_skip(edit self, at: Int) {
  require @standings[at] != :done

  @standings[at] = :skipped
}

// The transfers as they stand now. One that has to wait for a skipped one is skipped too.
pub fn History.outcome(self) -> List<Transfer> {
  claim result.size == @transfers.size
  claim every at, transfer in result {
    transfer == Transfer { ..@transfers[at], standing: transfer.standing }
      and transfer.standing == if follows_skipped(result, at) { :skipped } else { @standings[at] }
  }

  // Nothing that was made is forgotten, so it can't be made again.
  claim every at, standing in @standings {
    if standing is :done | :unfinished(_) { result[at].standing == standing }
  }

  var transfers = List<Transfer>(), filled = Set<Text>(), drawn = Set<Text>()
  for at, transfer in @transfers {
    invariant transfers.size == at
    invariant every done, made in transfers {
      made == Transfer { ..@transfers[done], standing: made.standing }
        and made.standing
          == if follows_skipped(transfers, done) { :skipped } else { @standings[done] }
        and (@standings[done] is not (:done | :unfinished(_)) or made.standing == @standings[done])
    }

    invariant every well: Text {
      filled.has(well)
        == any made in transfers { made.standing == :skipped and made.destination.name == well }
    }

    invariant every well: Text {
      drawn.has(well)
        == any made in transfers { made.standing == :skipped and made.source.name == well }
    }

    source = transfer.source.name
    destination = transfer.destination.name
    is_held_up = filled.has(source) or filled.has(destination) or drawn.has(destination)
    standing: Standing = if is_held_up { :skipped } else { @standings[at] }
    if standing is :skipped {
      drawn.add(source)
      filled.add(destination)
    }

    transfers.push(Transfer { ..transfer, standing })
  }

  transfers
}

pub spec fn follows_skipped(transfers: [Transfer], at: Int) -> Bool {
  0 <= at < transfers.size and any earlier in 0..at {
    transfers[earlier].standing == :skipped and share_well(transfers[earlier], transfers[at])
  }
}

// What the log says of a transfer that an arm couldn't finish.
pub data Interruption is Json {
  earlier_nl: Amount = 0,
  dispensed_nl: Amount,
  in_tip_nl: Amount,
  unconfirmed: Stroke?,
}

// Returns none if the transfer was given more than its volume.
pub fn History.standing_after(self, at: Int, entry: Interruption) -> Standing? {
  require 0 <= at < @transfers.size

  spec source = @transfers[at].source
  claim (result is none) == (entry.earlier_nl + entry.dispensed_nl > @transfers[at].volume)
  claim result is none or result is some(:skipped | :unfinished(_))

  // It's finished only if what it gave is certain.
  claim if result is some(:unfinished(given)) {
    given == entry.earlier_nl + entry.dispensed_nl
      and entry.unconfirmed != :dispense
      and entry.unconfirmed != :mix
  }

  // If its source may have lost more than that, it's no plate's well, and nothing is added to it.
  spec is_loss_harmless = (entry.in_tip_nl == 0 and entry.unconfirmed is none)
    or (source.labware is not :plate(_) and every later in at + 1..@transfers.size {
      @transfers[later].destination.name != source.name
    })

  claim if result is some(:unfinished(_)) { is_loss_harmless }

  // It's skipped for no other reason.
  claim if result is some(:skipped) {
    entry.unconfirmed is some(:dispense | :mix) or not is_loss_harmless
  }

  Interruption { earlier_nl, dispensed_nl, in_tip_nl, unconfirmed } = entry
  if dispensed_nl > @transfers[at].volume - earlier_nl { return none }

  may_have_lost = in_tip_nl > 0 or unconfirmed == :aspirate
  if may_have_lost and not @can_spare(at) { return :skipped }
  if unconfirmed is some(:dispense | :mix) { return :skipped }
  :unfinished(earlier_nl + dispensed_nl)
}

// Whether that transfer's source can lose a tipful. A plate's well may have had none to spare. A
// trough or a sample has more to give, but anything that's added to it would then be too strong.
fn History.can_spare(self, at: Int) -> Bool {
  source = @transfers[at].source
  is_added_to_later = @last_fills.get(source.name) is some(last) and last > at
  source.labware is not :plate(_) and not is_added_to_later
}
