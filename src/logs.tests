// Old logs for the other tests. They have no times, and few of the fields that a resume ignores.
import json
import ./protocol { Transfer }

pub fn log_of(entries: [Text]) -> Text { entries.map(line => "{line}\n").join("") }

fn entry(msg: Str) -> json.Writer { json.object().put("level", "info").text("msg", msg) }

fn entry_about(msg: Str, transfer: Transfer) -> json.Writer {
  entry(msg).text("from", transfer.source.name).text("to", transfer.destination.name)
}

fn ending(transfer: Transfer, outcome: Str) -> json.Writer {
  entry_about("transfer", transfer)
    .text("outcome", outcome)
    .int("transfer", transfer.number)
    .int("requested_nl", transfer.volume)
}

// This is for a log with no `transfer` entry.
pub const run_ended: Text = `{"msg":"run ended","done":0,"interrupted":0,"not_started":0}`

pub fn run_started(transfers: Int) -> Text {
  entry("run started").int("transfers", transfers).finish()
}

pub fn tip_taken(slot: Int) -> Text { entry("tip taken").int("slot", slot).finish() }

pub fn arm_stalled(step: Str) -> Text { entry("arm stalled").text("step", step).finish() }

pub fn pipetting(transfer: Transfer) -> Text { entry_about("pipetting", transfer).finish() }

pub fn done(transfer: Transfer) -> Text { ending(transfer, "done").finish() }

pub fn not_started(transfer: Transfer) -> Text { ending(transfer, "not_started").finish() }

pub fn left_to_finish(transfer: Transfer, earlier: Int) -> Text {
  entry_about("left to finish", transfer)
    .int("number", transfer.number)
    .int("requested_nl", transfer.volume)
    .int("earlier_nl", earlier)
    .finish()
}

pub fn interrupted(transfer: Transfer, dispensed: Int, in_tip: Int = 0, doubt: Str = "") -> Text {
  amounts = ending(transfer, "interrupted").int("dispensed_nl", dispensed).int("in_tip_nl", in_tip)
  if doubt.is_empty() { amounts.finish() } else { amounts.text("unconfirmed", doubt).finish() }
}
