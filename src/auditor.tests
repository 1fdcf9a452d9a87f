// Reads a run's log as README.md describes it, and holds it to what the bench saw the arms do.
import ./bench { Bench }
import ./instrument { Height, Step }
import ./plan { Plan }
import ./protocol { Protocol, Transfer }
import ./rail { Side }

pub fn field(line: Str, name: Str) -> Text? {
  line.words()
    .filter_map(word => word.strip_prefix("{name}=").map(value => value.replace(`"`, "")))
    .first()
}

fn number(line: Str, name: Str) -> Int {
  field(line, name)?.to_int() else panic("an entry lacks one of its numbers")
}

pub fn expect_true_log(protocol: Protocol, lines: [Text]) {
  entries =
    lines.filter(line => line.contains(": transfer ")).sorted_by(line => number(line, "transfer"))
  expect entries.size == protocol.transfers.size
  for job in Plan.new(protocol).jobs {
    for transfer in job.batch.transfers {
      expect_entry_for(transfer, job.arm, entries[transfer.number - 1])
    }
  }

  expect lines.count(line => line.contains(": pipetting "))
    == entries.count(entry => field(entry, "outcome") != "not_started")

  totals = ["done", "interrupted", "not_started"].map(
    outcome => "{outcome}={entries.count(entry => field(entry, "outcome") == outcome)}"
  )
  expect lines.first() == "info: run started transfers={entries.size}"
  expect lines.last() == "info: run ended {totals.join(" ")}"

  for side in Side.all {
    own = lines.filter(line => field(line, "arm") == side.name)
    expect_true_account(protocol, side, own)
    expect_transfers_announced(own)
    expect_true_doubts(side, own)
    expect_stalls_to_end(own)
  }
}

fn expect_entry_for(transfer: Transfer, planned_arm: Side, entry: Str) {
  expect number(entry, "transfer") == transfer.number
  expect number(entry, "requested_nl") == transfer.volume
  expect field(entry, "from") == transfer.source.name
  expect field(entry, "to") == transfer.destination.name
  expect field(entry, "planned_arm") == planned_arm.name
  if field(entry, "arm") is none {
    expect entry.starts_with(`warn: transfer outcome="not_started"`)
    expect field(entry, "dispensed_nl") is none and field(entry, "touched_nl") is none
    return
  }

  is_whole = number(entry, "dispensed_nl") == transfer.volume
    and number(entry, "mix_cycles") == (transfer.mix?.cycles else 0)
  expect field(entry, "outcome") == if is_whole { "done" } else { "interrupted" }
  expect entry.starts_with(if is_whole { "info" } else { "error" })
  expect (field(entry, "in_tip_nl") is none) == is_whole
}

// An arm's entries account for each thing that it did, in order, and for nothing else.
fn expect_true_account(protocol: Protocol, side: Side, lines: [Text]) {
  var actions = Bench.actions_of(side).reversed(), tip: Int? = none
  for line in lines {
    if line.contains(": tip taken ") {
      tip = number(line, "slot")
      expect actions.pop() is some(:take_tip(slot)) and slot == tip
    } else if line.contains(": tip discarded ") {
      expect actions.pop() == :discard_tip and number(line, "slot") == tip
    } else if line.contains(": transfer ") {
      expect number(line, "slot") == tip
      expect_true_transfer(protocol.transfers[number(line, "transfer") - 1], line, edit actions)
    }
  }

  expect actions.is_empty()
}

// Removes the actions that the entry accounts for. The next one is at the end of the list.
fn expect_true_transfer(transfer: Transfer, entry: Str, edit actions: List<Step>) {
  var pieces = List<Int>(), touched = 0
  for _ in 0..number(entry, "pieces") {
    some(:aspirate(source, piece)) = actions.pop() else panic("a logged piece was never drawn")
    pieces.push(piece)
    if transfer.touch and pieces.sum() == transfer.volume { touched = piece }
    height: Height = if touched > 0 { :touching } else { :from_above }
    expect source == transfer.source
    expect actions.pop() == :dispense(transfer.destination, piece, height)
  }

  expect field(entry, "touched_nl") == if transfer.touch { "{touched}" } else { none }
  expect number(entry, "dispensed_nl") == pieces.sum()
  expect number(entry, "largest_piece_nl") == (pieces.max() else 0)

  if field(entry, "in_tip_nl")?.to_int() is some(in_tip) and in_tip != 0 {
    expect actions.pop() == :aspirate(transfer.source, in_tip)
  }

  for _ in 0..number(entry, "mix_cycles") {
    mix = transfer.mix else panic("a mix was logged that wasn't asked for")
    expect actions.pop() == :mix(transfer.destination, mix.volume)
  }
}

// Each transfer that an arm begins has one `pipetting` entry, before its own.
fn expect_transfers_announced(lines: [Text]) {
  entries = lines.filter(line => line.contains(": pipetting ") or line.contains(": transfer "))
  for pair in entries.chunks(2) {
    [begun, ended] = pair else panic("a transfer lacks one of its two entries")
    expect begun.starts_with("info: pipetting ") and field(begun, "transfer") is none
    expect ended.contains(": transfer ")
    for name in ["slot", "from", "to"] { expect field(begun, name) == field(ended, name) }
  }
}

// A step that uses a well, as the log calls it, and its volume.
fn pipetting_of(step: Step) -> (Text, Int)? {
  match step {
    :aspirate(_, volume) => ("aspirate", volume)
    :dispense(_, volume, _) => ("dispense", volume)
    :mix(_, volume) => ("mix", volume)
    else => none
  }
}

fn doubt_in(entry: Str) -> (Text, Int)? {
  expect (field(entry, "unconfirmed") is none) == (field(entry, "unconfirmed_nl") is none)
  (try field(entry, "unconfirmed"), number(entry, "unconfirmed_nl"))
}

// If an arm was left partway through using a well, its last transfer says so. No other entry does.
fn expect_true_doubts(side: Side, lines: [Text]) {
  last = lines.find_last_where(line => line.contains(": transfer "))
  unfinished = if Bench.unfinished_pipetting(side) is some(step) {
    pipetting_of(step)
  } else {
    none
  }

  for at, line in lines {
    expect doubt_in(line) == if at == last { unfinished } else { none }
  }
}

// Even if commands and answers were lost, each use of a well is counted or is logged as in doubt.
pub fn expect_no_false_certainty(side: Side, lines: [Text]) {
  entries = lines.filter(line => line.contains(": transfer ") and field(line, "arm") == side.name)
  counted = entries.sum(entry => {
    is_holding = field(entry, "in_tip_nl") is some(in_tip) and in_tip != "0"
    2 * number(entry, "pieces") + number(entry, "mix_cycles") + if is_holding { 1 } else { 0 }
  })

  var steps = Bench.actions_of(side)
  if Bench.unfinished_pipetting(side) is some(step) { steps.push(step) }
  uncounted = copy steps.filter_map(pipetting_of)[counted..]
  doubts = entries.filter_map(entry => doubt_in(entry))
  expect doubts.size <= 1 and doubts.first_items(uncounted.size) == uncounted
}

// A stalled arm does nothing until it resumes, and a stopped one does nothing more.
fn expect_stalls_to_end(lines: [Text]) {
  var is_stalled = false
  for at, line in lines {
    if line.contains(": arm resumed ") {
      expect is_stalled
      is_stalled = false
    } else if line.contains(": arm stopped ") {
      expect at == lines.size - 1
      return
    } else if field(line, "outcome") != "interrupted" {
      expect not is_stalled
      is_stalled = line.contains(": arm stalled ")
    }
  }

  expect not is_stalled
}
