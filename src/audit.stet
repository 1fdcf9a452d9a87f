// The entries of the audit log. README.md describes them for its readers.
import logging
import ./instrument { Step }
import ./protocol { Slot, Transfer }
import ./rail { Side }
import ./volumes { Volume }

// What an arm has confirmed of a transfer so far. Volumes are in nanolitres.
pub data Progress {
  dispensed: Int = 0,
  in_tip: Int = 0,
  pieces: Int = 0,
  largest_piece: Int = 0,
  mix_cycles: Int = 0,
  unconfirmed: Step? = none,  // It was asked for this too, and may have made any part of it.
}

pub data Attempt { arm: Side, slot: Slot, started: Moment, progress: Progress, is_done: Bool }

pub data Totals { done: Int, interrupted: Int, not_started: Int }

pub fn run_started(transfers: Int) {
  logging.log(:info, "run started", numbers: [("transfers", transfers)])
}

pub fn run_ended(totals: Totals) {
  Totals { done, interrupted, not_started } = totals
  logging.log(:info, "run ended", numbers: [
    ("done", done),
    ("interrupted", interrupted),
    ("not_started", not_started),
  ])
}

pub fn tip_taken(arm: Side, slot: Slot) {
  logging.log(:info, "tip taken", [("arm", "{arm.name}")], [("slot", slot)])
}

pub fn tip_discarded(arm: Side, slot: Slot) {
  logging.log(:info, "tip discarded", [("arm", "{arm.name}")], [("slot", slot)])
}

pub fn arm_stalled(arm: Side, step: Step) {
  logging.warn("arm stalled", [("arm", "{arm.name}"), ("step", "{step.describe()}")])
}

pub fn arm_resumed(arm: Side) { logging.info("arm resumed", [("arm", "{arm.name}")]) }

pub fn arm_stopped(arm: Side, reason: Str) {
  logging.error("arm stopped", [("arm", "{arm.name}"), ("reason", "{reason}")])
}

pub fn transfer_begun(transfer: Transfer, arm: Side, slot: Slot) {
  logging.log(
    :info,
    "pipetting",
    [
      ("arm", "{arm.name}"),
      ("from", "{transfer.source.name}"),
      ("to", "{transfer.destination.name}"),
    ],
    [("slot", slot)],
  )
}

pub spec fn is_logged(number: Int) -> Bool {
  any transfer_ended(transfer, _, _) returned _ { transfer.number == number }
}

// This is the only entry with a transfer's number. It has no attempt if no arm began it.
pub fn transfer_ended(transfer: Transfer, planned_arm: Side, attempt: Attempt?) {
  (level, outcome) = describe_outcome(attempt)
  var fields: List<(LogLine, LogLine)> = [
    ("outcome", "{outcome}"),
    ("from", "{transfer.source.name}"),
    ("to", "{transfer.destination.name}"),
    ("planned_arm", "{planned_arm.name}"),
  ]
  var numbers: List<(LogLine, Int)> = [
    ("transfer", transfer.number),
    ("requested_nl", transfer.volume),
  ]
  if attempt is some(Attempt { arm, slot, started, progress, is_done }) {
    fields.push(("arm", "{arm.name}"))
    fields.push(("started", "{started}"))
    numbers.push(("dispensed_nl", progress.dispensed))
    if not is_done { numbers.push(("in_tip_nl", progress.in_tip)) }
    numbers.push(("pieces", progress.pieces))
    numbers.push(("largest_piece_nl", progress.largest_piece))
    numbers.push(("mix_cycles", progress.mix_cycles))
    numbers.push(("slot", slot))
    if progress.unconfirmed is some(step) and describe_pipetting(step) is some((name, volume)) {
      fields.push(("unconfirmed", "{name}"))
      numbers.push(("unconfirmed_nl", volume))
    }
  }

  logging.log(level, "transfer", fields, numbers)
}

fn describe_outcome(attempt: Attempt?) -> (logging.Level, Str) {
  made = attempt else return (:warn, "not_started")
  if made.is_done { (:info, "done") } else { (:error, "interrupted") }
}

// This is none for a step that moves no liquid, since that leaves no amount in doubt.
fn describe_pipetting(step: Step) -> (Str, Volume)? {
  match step {
    :aspirate(_, volume) => ("aspirate", volume)
    :dispense(_, volume) => ("dispense", volume)
    :mix(_, volume) => ("mix", volume)
    :move(_) | :take_tip(_) | :discard_tip => none
  }
}
