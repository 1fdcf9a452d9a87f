// Splits a protocol between the arms, and works out what has to wait for what.
import ./batches { Batch }
import ./liquids
import ./order
import ./protocol { Deck, Mistake, Protocol, Resumption, Standing, Transfer, are_numbered }
import ./rail { Side, Span }
import ./volumes { Volume }
import ./wells

// A batch, as it's scheduled. `waits_for` has the indexes of earlier jobs that must be done first.
pub data Job { batch: Batch, arm: Side, waits_for: List<Int>, span: Span }

// Only a protocol that has passed every check becomes a Plan.
pub type Plan {
  pub readonly deck: Deck,
  pub readonly transfers: List<Transfer>,  // The whole protocol's.
  pub readonly jobs: List<Job>,
  pub readonly resumption: Resumption?,
}
  claim transfers_of(@jobs) == @transfers.filter(transfer => transfer.is_left())
  claim @jobs.size <= @deck.rack.full_slots.size  // There's a tip for every job.
  claim are_numbered(@transfers)
  claim wells.keep_samples_apart(@transfers)
  claim every job in @jobs { carries_nothing_back(job.batch, @transfers) }
  claim wells.never_overflow(@transfers)
  claim order.is_kept(@jobs.map(job => job.batch), @jobs.map(job => job.waits_for))

pub spec fn transfers_of(jobs: [Job]) -> [Transfer] {
  jobs.map(job => job.batch).flat_map(batch => batch.transfers)
}

// A tip goes on from a touch only if that can't have put anything on it that its source lacks.
pub spec fn carries_nothing_back(batch: Batch, all: [Transfer]) -> Bool {
  every at in 0..batch.transfers.size - 1 {
    not batch.transfers[at].touches_off()
      or wells.finds_nothing_new(all, batch.transfers[at].number - 1)
  }
}

pub fn Plan.new(take protocol: Protocol) -> Plan {
  proved require are_numbered(protocol.transfers)

  // Each batch is exactly one job, so each transfer that's left is in exactly one.
  claim if succeeds {
    result.jobs.map(job => job.batch) == batches.group(
      (old protocol).transfers.filter(transfer => transfer.is_left()),
      liquids.find_soiling_touches((old protocol).transfers),
    )
  }

  claim if succeeds { result.transfers == (old protocol).transfers }
  claim if succeeds { identical(result.deck, (old protocol).deck) }

  wells.check(protocol)
  soiling = liquids.find_soiling_touches(protocol.transfers)
  grouped = batches.group(protocol.transfers.filter(transfer => transfer.is_left()), soiling)
  rack = protocol.deck.rack
  if grouped.size > rack.full_slots.size {
    needed = grouped.size.with_noun("tip", "tips")
    message = if protocol.resumption is none {
      "the transfers need {needed}, and the rack has {rack.full_slots.size}"
    } else {
      "too few tips remain: what's left needs {needed}, and the rack has {rack.full_slots.size}"
    }

    fail Mistake { line: none, message }
  }

  arms = assign_arms(grouped, rack.capacity)
  waits = order.find_waits(grouped)
  jobs = List.filled_by(grouped.size, at => Job {
    batch: grouped[at],
    arm: arms[at],
    waits_for: waits[at],
    span: span_of(grouped[at]),
  })

  Plan { deck: protocol.deck, transfers: protocol.transfers, jobs, resumption: protocol.resumption }
}

// How many transfers are left to make.
pub fn Plan.transfer_count(self) -> Int { @jobs.sum(job => job.batch.transfers.size) }

pub fn Plan.count(self, standing: Standing) -> Int {
  @transfers.count(transfer => transfer.standing == standing)
}

// Each job's transfers are the protocol's own, and come after those of the jobs before it.
pub proof fn Plan.numbers_in_job(self, at: Int) {
  require 0 <= at < @jobs.size

  spec earlier = transfers_of(@jobs[..at])
  spec own = @jobs[at].batch.transfers
  claim transfers_of(@jobs[..at + 1]) == earlier + own
  claim are_rising(earlier + own) and are_rising(own)
  claim every transfer in own {
    transfer.is_left() and @transfers.get(transfer.number - 1) == transfer
  }

  left_in_order(@transfers)
}

pub spec fn are_rising(transfers: [Transfer]) -> Bool {
  every later in 0..transfers.size {
    every earlier in 0..later { transfers[earlier].number < transfers[later].number }
  }
}

proof fn left_in_order(transfers: [Transfer]) {
  require are_numbered(transfers)

  spec left = transfers.filter(transfer => transfer.is_left())
  claim are_rising(left)
  claim every transfer in left { transfers.get(transfer.number - 1) == transfer }

  if transfers.size > 0 { left_in_order(transfers[..transfers.size - 1]) }
}

// All through its job, a tip meets only one sample.
pub proof fn Plan.one_sample_for_each_tip(self, job: Int, i: Int, j: Int, a: Text, b: Text) {
  require 0 <= job < @jobs.size

  spec own = @jobs[job].batch.transfers
  spec all = @transfers

  require 0 <= i <= j < own.size

  claim if wells.meets(a, all, own[i].number - 1) and wells.meets(b, all, own[j].number - 1) {
    a == b
  }

  @numbers_in_job(job)
  wells.source_keeps_samples(all, own[i].number - 1, own[j].number - 1, a)
}

fn span_of(batch: Batch) -> Span {
  claim every transfer in batch.transfers {
    result.low <= transfer.source.column <= result.high
      and result.low <= transfer.destination.column <= result.high
  }

  source = batch.transfers[0].source.column
  var span = Span { low: source, high: source }
  for transfer in batch.transfers { span = span.including(transfer.destination.column) }
  span
}

// The left arm gets the half of the work that's further left, so the arms meet as little as they
// can.
fn assign_arms(grouped: [Batch], capacity: Volume) -> List<Side> {
  work = grouped.map(batch => strokes(batch, capacity))
  total = work.sum()
  spans = grouped.map(span_of)
  left_to_right =
    List.filled_by(grouped.size, at => at).sorted_by(at => spans[at].low + spans[at].high)

  var arms = List.filled(grouped.size, Side.right), work_so_far = 0.0
  for at in left_to_right {
    if work_so_far + work[at] / 2.0 <= total / 2.0 { arms[at] = :left }
    work_so_far += work[at]
  }

  arms
}

// An estimate of a batch's work, in which changing the tip counts as one stroke of the plunger.
fn strokes(batch: Batch, capacity: Volume) -> F64 {
  1.0 + batch.transfers.sum(transfer => {
    F64(volumes.piece_count(transfer.lacking(), capacity)) + F64(transfer.mix?.cycles else 0)
  })
}
