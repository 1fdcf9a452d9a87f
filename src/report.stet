// What the commands print for the scientist.
import ./arm { Halt }
import ./audit { Totals }
import ./logged_run { Trouble }
import ./plan { Plan }
import ./protocol { Transfer }
import ./scheduler { Summary }
import ./volumes { Volume }

// This is empty unless the plan carries on from an earlier run.
pub fn describe_resumption(planned: Plan) -> Text {
  if planned.resumption is none { return "" }
  var text = "resuming: {planned.count(:done)} done earlier, {planned.count(:skipped)} skipped\n"
  for transfer in planned.transfers {
    if transfer.standing is :skipped {
      text.add("  {transfer.number}. {transfer.source.name} to {transfer.destination.name}\n")
    }
  }

  text
}

pub fn describe_plan(planned: Plan) -> Text {
  var text = describe_resumption(planned)
  for at, job in planned.jobs {
    text.add("tip {at + 1}, {job.arm.name} arm")
    if not job.waits_for.is_empty() {
      text.add(", after tip {job.waits_for.map(earlier => "{earlier + 1}").join(", ")}")
    }

    text.add("\n")
    for transfer in job.batch.transfers {
      text.add("  {describe_transfer(transfer, planned.deck.rack.capacity)}\n")
    }
  }

  transfers = planned.transfer_count().with_noun("transfer", "transfers")
  tips = planned.deck.rack.full_slots.size.with_noun("tip", "tips")
  text + "{transfers}, using {planned.jobs.size.with_commas()} of {tips}\n"
}

fn describe_transfer(transfer: Transfer, capacity: Volume) -> Text {
  Transfer { number, source, destination, .. } = transfer
  volume = transfer.lacking()
  var text = "{number}. {volumes.format(volume)} from {source.name} to {destination.name}"
  pieces = volumes.piece_count(volume, capacity)
  if pieces > 1 { text.add(" in {pieces} pieces") }
  if transfer.touches_off() { text.add(", touch") }
  if transfer.mix is some(mix) {
    text.add(", mix {mix.cycles} x {volumes.format(mix.volume)}")
  }

  text
}

pub fn describe_run(summary: Summary) -> Text {
  var text = ""
  if summary.halts.0 is some(halt) { text.add("the left arm stopped: {explain(halt)}\n") }
  if summary.halts.1 is some(halt) { text.add("the right arm stopped: {explain(halt)}\n") }
  Totals { done, interrupted, not_started } = summary.totals
  text + "transfers: {done} done, {interrupted} interrupted, {not_started} not started\n"
}

table explain(halt: Halt) -> Str {
  :stalled_too_long => "it was stalled for too long"
  :blocked          => "the other arm is in its way"
  :canceled         => "the run was canceled"
}

pub fn describe_trouble(trouble: Trouble) -> Text {
  incomplete = "the run ended with its log incomplete"
  match trouble {
    :not_saved(cause) => "{incomplete}: {cause.unquoted()}"
    :changed(cause, unmarked) => {
      var text = "{incomplete}: {cause.unquoted()}. "
      if unmarked is some(e) {
        text.add("Never resume it, though it couldn't be marked as spent: {e.unquoted()}. ")
      }

      text + "The arms may have moved, so you must work out the rest by hand"
    }
    :not_taken_over(cause) =>
      "nothing moved, since the old log couldn't be marked as spent: {cause.unquoted()}"
  }
}
