import ./helpers { protocol_of }
import ./instrument { Step }
import ./logs {
  arm_stalled, done, interrupted, left_to_finish, log_of, not_started, pipetting, run_ended,
  run_started, tip_taken,
}

fn dilution() -> Protocol {
  protocol_of([
    "150uL from dye to assay:A1 mix 2 x 9uL",
    "150uL from dye to assay:A1",
    "150uL from assay:A1 to assay:A2",
    "150uL from serum:A1 to assay:A3",
  ])
}

fn transfer(number: Int) -> Transfer { dilution().transfers[number - 1] }

fn resumed(log: [u8]) -> Protocol { resume(dilution(), log, "old", is_rack_fresh: false) }

fn standings(entries: [Text]) -> List<Standing> {
  resumed(log_of([run_started(4)] + entries)).transfers.map(each => each.standing)
}

fn made(number: Int) -> List<Text> { [pipetting(transfer(number)), done(transfer(number))] }

test "a transfer is done, left to finish or not begun, as its entry says" {
  stopped = [pipetting(transfer(2)), interrupted(transfer(2), 75_000), not_started(transfer(3))]
  expect standings(made(1) + stopped) == [:done, :unfinished(75_000), :not_begun, :not_begun]
}

test "a pipetting entry by itself skips the first open transfer between its wells" {
  begun = pipetting(transfer(1))
  expect standings([begun]) == [:skipped, :skipped, :skipped, :not_begun]
  expect standings(made(1) + [begun]) == [:done, :skipped, :skipped, :not_begun]
  expect standings(made(1) + [pipetting(transfer(4)), begun, done(transfer(2))])
    == [:done, :done, :not_begun, :skipped]
}

test "an interrupted transfer is skipped if a plate's well is in doubt or short" {
  (in_tip, unconfirmed, from_plate, from_samples) = each(
    (0, "", false, false),
    (1, "", true, false),
    (0, "aspirate", true, false),
    (1, "dispense", true, true),
    (0, "mix", true, true),
  )
  stopped = [3, 4].map(number => interrupted(transfer(number), 7, in_tip, unconfirmed))
  expect standings(made(1) + made(2) + stopped)[2..]
    == [from_plate, from_samples].map(is_skipped => {
      if is_skipped { Standing.skipped } else { Standing.unfinished(7) }
    })
}

test "what earlier runs dispensed is carried over, and added to" {
  carried = left_to_finish(transfer(4), 5)
  expect standings([carried])[3] == :unfinished(5)
  expect standings([carried, not_started(transfer(4))])[3] == :unfinished(5)
  expect standings([carried, pipetting(transfer(4))])[3] == :skipped

  again = interrupted(transfer(4), 7).replace("}", `,"earlier_nl":5}`)
  expect standings([carried, pipetting(transfer(4)), again])[3] == :unfinished(12)
}

test "a log may be torn anywhere in its last line" {
  whole = log_of([run_started(4), pipetting(transfer(4))])
  last = done(transfer(4))
  ending: [u8] = each([], [0, 0, 0], [0xff, '\n', 0, '\n'])
  torn = concat([whole, last.bytes[..each(0..last.size)], ending])
  expect resumed(torn).transfers[3].standing == :skipped
  expect resumed(concat([whole, last])).transfers[3].standing == :done
}

// The rack began with tips in slots 2 to 9, and 20 to 60.
fn lowest_tips(entries: [Text]) -> List<Slot> {
  rack = resumed(log_of([run_started(4)] + entries)).deck.rack
  copy rack.full_slots.keys().sorted()[..3]
}

test "a slot is empty if its tip was taken, or an arm stalled taking it" {
  stalls =
    [Step.take_tip(4), Step.move(5), Step.discard_tip].map(step => arm_stalled(step.describe()))
  expect lowest_tips([tip_taken(2)] + stalls + [run_ended]) == [3, 5, 6]
}

test "a stall's slot is found by the words that logs have always had" {
  expect lowest_tips([arm_stalled("take the tip in slot 2"), run_ended]) == [3, 4, 5]
}

test "if the run didn't end, so are the two lowest slots that would still have had a tip" {
  expect lowest_tips([]) == [4, 5, 6]
  expect lowest_tips([2, 4, 5, 6, 7, 8].map(slot => tip_taken(slot))) == [20, 21, 22]

  nearly_all = List.filled_by(59, at => tip_taken(at + 1))
  expect resumed(log_of([run_started(4)] + nearly_all)).deck.rack.full_slots.is_empty()
}

test "a fresh rack has all its tips" {
  protocol = resume(dilution(), log_of([run_started(4), tip_taken(2)]), "old", is_rack_fresh: true)
  expect protocol.deck == dilution().deck and protocol.resumption?.empty_slots.size == 0
}

fn refusal(entries: [Text]) -> Text {
  _ = resumed(log_of(entries)) catch Mistake { line, message } {
    return if line is some(number) { "{number}: {message}" } else { message }
  }

  "accepted"
}

test "a log that isn't one run's is refused" {
  expect refusal([]) == `it has no "run started" entry`
  expect refusal(["tips 5 100uL 1-96", "7"]) == `it has no "run started" entry`
  expect refusal(made(1)) == `1: no "run started" entry comes before this one`
  expect refusal([run_started(4), run_ended, run_started(4)]) == "3: a second run starts here"
}

test "a damaged log is refused at its first fault" {
  expect refusal([run_started(4), each("", "\{\"msg", "\{}"), "x", run_ended])
    == "2: this line is unreadable, and a later one isn't"
  expect refusal([run_started(4), interrupted(transfer(4), 7).replace("in_tip", "in_top")])
    .starts_with(`2: this entry is damaged: "in_tip_nl"`)
  expect refusal([run_started(4), arm_stalled("take the tip in slot 0")]) == "2: 0 isn't a slot"
  expect refusal([run_started(4), interrupted(transfer(4), 150_001)])
    == "2: transfer 4 was given more than was requested"
  expect refusal([run_started(4), done(transfer(4)), not_started(transfer(4))])
    == "3: transfer 4 has an earlier entry"
  expect refusal([run_started(4), left_to_finish(transfer(4), 150_001)])
    == "2: transfer 4 was given more than was requested"
  expect refusal([run_started(4), pipetting(transfer(4)), left_to_finish(transfer(4), 1)])
    == "3: transfer 4 has an earlier entry"
}

test "another protocol's log is refused" {
  expect refusal([run_started(5)]) == "1: that run had 5 transfers, and the protocol has 4"
  expect refusal([run_started(4), done(Transfer { ..transfer(4), number: each(0, 5) })])
    .starts_with("2: the protocol has no transfer ")
  expect refusal([run_started(4), pipetting(transfer(4)).replace("A3", "B3")])
    == "2: the protocol has no transfer left from serum:A1 to assay:B3"
  expect refusal([run_started(4)] + made(4) + [pipetting(transfer(4))])
    == "4: the protocol has no transfer left from serum:A1 to assay:A3"

  (was, now) = each(("serum:A1", "dye"), ("assay:A3", "assay:A2"), ("150000", "150001"))
  expect refusal([run_started(4), not_started(transfer(4)).replace(was, now)])
    .ends_with(", and in the protocol it's 150uL from serum:A1 to assay:A3")
}

test "a log that shows transfers out of order is refused" {
  begun = each(pipetting(transfer(3)), done(transfer(3)), interrupted(transfer(3), 0))
  expect refusal([run_started(4)] + made(1) + [begun, done(transfer(2))])
    == "4: transfer 3 was begun before transfer 2 was done"
}

test "a log is refused at its end if any total disagrees with its entries" {
  outcome = each(Outcome.all)
  entry = interrupted(transfer(4), 0).replace("interrupted", outcome.name)
  totals = Outcome.all.map(other => "\"{other.name}\":{if other == outcome { 1 } else { 0 }}")
  ended = `{"msg":"run ended",` + totals.join(",") + "}"
  expect refusal([run_started(4), entry, ended]) == "accepted"
  expect refusal([run_started(4), ended])
    == "2: this counts 1 transfer as {outcome.name}, and the log has entries for 0"

  extra = "this counts 0 transfers as {outcome.name}, and the log has entries for 1"
  expect refusal([run_started(4), entry, run_ended]) == "3: {extra}"
  expect refusal([run_started(4), run_ended, entry]) == "2: {extra}"
}

test "a log may end more than once, if each end has the right totals" {
  wrong = run_ended.replace(`"done":0`, `"done":1`)
  fault = "this counts 1 transfer as done, and the log has entries for 0"
  expect refusal([run_started(4), run_ended, run_ended]) == "accepted"
  expect refusal([run_started(4), wrong, run_ended]) == "2: {fault}"
  expect refusal([run_started(4), run_ended, wrong]) == "3: {fault}"
}

test "a finished log that has lost what it carried over is refused for its totals" {
  started = run_started(4).replace("}", `,"carried_over":1}`)
  expect refusal([started, run_ended.replace("}", `,"done_earlier":1}`)])
    == "2: this counts 1 transfer as done_earlier, and the log has entries for 0"
}
