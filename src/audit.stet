// The entries of the audit log. README.md describes them for its readers. src/old_log.stet reads
// them back, perhaps as an earlier version wrote them, so their words can't be changed.
import logging
import ./instrument { Step }
import ./plan { Plan }
import ./protocol { Slot, Transfer }
import ./rail { Side }
import ./volumes { Volume }

// What became of a transfer. Only a resumed run has the last two.
pub table Outcome | level: logging.Level {
  done            | :info
  interrupted     | :error
  not_started     | :warn
  done_earlier    | :info
  skipped         | :warn
}

// A step that moves liquid, as an entry's `unconfirmed` field names it.
pub type Stroke = aspirate | dispense | mix

// What an arm has confirmed of a transfer so far. Volumes are in nanolitres.
pub data Progress {
  dispensed: Int = 0,
  in_tip: Int = 0,
  pieces: Int = 0,
  largest_piece: Int = 0,
  touched: Int = 0,
  mix_cycles: Int = 0,
  unconfirmed: Step? = none,  // It was asked for this too, and may have made any part of it.
}

pub data Attempt { arm: Side, slot: Slot, started: Moment, progress: Progress, is_done: Bool }

pub data Totals { done: Int, interrupted: Int, not_started: Int }

// A resumed run says how many entries it carries over, so that a reader can tell if it has them
// all.
pub fn run_started(plan: Plan) {
  var fields = List<(LogLine, LogLine)>()
  var numbers: List<(LogLine, Int)> = [("transfers", plan.transfers.size)]
  if plan.resumption is some(resumption) {
    fields.push(("resumes", "{resumption.log_name}"))
    carried_transfers = plan.transfers.size - plan.count(:not_begun)
    numbers.push(("carried_over", carried_transfers + resumption.empty_slots.size))
  }

  logging.log(:info, "run started", fields, numbers)
}

pub fn run_ended(plan: Plan, totals: Totals) {
  Totals { done, interrupted, not_started } = totals
  var numbers: List<(LogLine, Int)> = [
    ("done", done),
    ("interrupted", interrupted),
    ("not_started", not_started),
  ]
  if plan.resumption is not none {
    numbers.push(("done_earlier", plan.count(:done)))
    numbers.push(("skipped", plan.count(:skipped)))
  }

  logging.log(:info, "run ended", numbers: numbers)
}

pub fn slot_empty(slot: Slot) { logging.log(:info, "slot empty", numbers: [("slot", slot)]) }

// What earlier runs made of a transfer. One that's unfinished gets its `transfer` entry later.
pub fn transfer_carried_over(transfer: Transfer) {
  match transfer.standing {
    :not_begun => {}
    :unfinished(earlier) => logging.log(:info, "left to finish", wells_of(transfer), [
      ("number", transfer.number),
      ("requested_nl", transfer.volume),
      ("earlier_nl", earlier),
    ])
    :done => log_transfer(:done_earlier, transfer, [], [])
    :skipped => log_transfer(:skipped, transfer, [], [])
  }
}

pub fn tip_taken(arm: Side, slot: Slot) {
  logging.log(:info, "tip taken", [("arm", "{arm.name}")], [("slot", slot)])
}

pub fn tip_discarded(arm: Side, slot: Slot) {
  logging.log(:info, "tip discarded", [("arm", "{arm.name}")], [("slot", slot)])
}

pub fn arm_stalled(arm: Side, step: Step) {
  logging.warn("arm stalled", [("arm", "{arm.name}"), ("step", "{step.describe()}")])
}

pub fn arm_resumed(arm: Side) { logging.info("arm resumed", [("arm", "{arm.name}")]) }

pub fn arm_stopped(arm: Side, reason: Str) {
  logging.error("arm stopped", [("arm", "{arm.name}"), ("reason", "{reason}")])
}

pub fn transfer_begun(transfer: Transfer, arm: Side, slot: Slot) {
  logging.log(
    :info,
    "pipetting",
    [
      ("arm", "{arm.name}"),
      ("from", "{transfer.source.name}"),
      ("to", "{transfer.destination.name}"),
    ],
    [("slot", slot)],
  )
}

pub spec fn is_logged(number: Int) -> Bool {
  any transfer_ended(transfer, _, _) returned _ { transfer.number == number }
}

// This is for a transfer that was left to this run. It has no attempt if no arm began it.
pub fn transfer_ended(transfer: Transfer, planned_arm: Side, attempt: Attempt?) {
  var fields: List<(LogLine, LogLine)> = [("planned_arm", "{planned_arm.name}")]
  var numbers = List<(LogLine, Int)>()
  if transfer.standing is :unfinished(earlier) { numbers.push(("earlier_nl", earlier)) }
  if attempt is some(Attempt { arm, slot, started, progress, is_done }) {
    fields.push(("arm", "{arm.name}"))
    fields.push(("started", "{started}"))
    numbers.push(("dispensed_nl", progress.dispensed))
    if not is_done { numbers.push(("in_tip_nl", progress.in_tip)) }
    numbers.push(("pieces", progress.pieces))
    numbers.push(("largest_piece_nl", progress.largest_piece))
    if transfer.touch { numbers.push(("touched_nl", progress.touched)) }
    numbers.push(("mix_cycles", progress.mix_cycles))
    numbers.push(("slot", slot))
    if progress.unconfirmed is some(step) and stroke_of(step) is some((stroke, volume)) {
      fields.push(("unconfirmed", "{stroke.name}"))
      numbers.push(("unconfirmed_nl", volume))
    }
  }

  log_transfer(outcome_of(attempt), transfer, fields, numbers)
}

// This is the only entry with a `transfer` field, so that counting those finds each just once.
fn log_transfer(
  outcome: Outcome,
  transfer: Transfer,
  more_fields: [(LogLine, LogLine)],
  more_numbers: [(LogLine, Int)],
) {
  fields: List<(LogLine, LogLine)> = [("outcome", "{outcome.name}")]
  numbers: List<(LogLine, Int)> = [("transfer", transfer.number), ("requested_nl", transfer.volume)]
  all_fields = fields + wells_of(transfer) + more_fields
  logging.log(outcome.level, "transfer", all_fields, numbers + more_numbers)
}

fn wells_of(transfer: Transfer) -> List<(LogLine, LogLine)> {
  [("from", "{transfer.source.name}"), ("to", "{transfer.destination.name}")]
}

fn outcome_of(attempt: Attempt?) -> Outcome {
  made = attempt else return :not_started
  if made.is_done { :done } else { :interrupted }
}

// This is none for a step that moves no liquid, since that leaves no amount in doubt.
fn stroke_of(step: Step) -> (Stroke, Volume)? {
  match step {
    :aspirate(_, volume) => (:aspirate, volume)
    :dispense(_, volume, _) => (:dispense, volume)
    :mix(_, volume) => (:mix, volume)
    :move(_) | :take_tip(_) | :discard_tip => none
  }
}
