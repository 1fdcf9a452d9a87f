// Reads the log of an earlier run, whose entries src/audit.stet wrote, to find what's left to do.
import json { Json }
import system { Setting }
import ./audit { Outcome }
import ./history { History, Interruption, OutOfOrder }
import ./instrument { take_tip_prefix }
import ./protocol { Mistake, Protocol, Resumption, Slot, Standing, Transfer }
import ./used_tips
import ./volumes { Amount }

// These have just the fields that a resume needs.
data AnyEntry is Json { msg: Text }
data RunStarted is Json { transfers: Int, carried_over: Int = 0 }

data RunEnded is Json {
  done: Int,
  interrupted: Int,
  not_started: Int,
  done_earlier: Int = 0,  // Only a resumed run has these two.
  skipped: Int = 0,
}

data Tip is Json { slot: Slot }
data Stall is Json { step: Text }
data Wells is Json { from: Text, to: Text }
data Ending is Json { transfer: Int, outcome: Outcome, from: Text, to: Text, requested_nl: Int }
data Leftover is Json { number: Int, from: Text, to: Text, requested_nl: Int, earlier_nl: Amount }

type Reader {
  history: History,
  unclaimed: Map<Wells, Deque<Int>>,    // The transfers that a `pipetting` entry could be for.
  logged: Set<Int> = Set(),             // Those that have had their `transfer` entry.
  outcomes: Map<Outcome, Int> = Map(),  // How many of those entries have each outcome.
  taken_slots: Set<Slot> = Set(),
  start: RunStarted? = none,
  carried_over: Int = 0,
  // Each `run ended` entry, after its line's number. A run writes only one, but a log that has been
  // edited may have more, or entries after one. So each is checked once the whole log is read.
  ends: List<(Int, RunEnded)> = [],
  line: Int = 0,
  first_unreadable: Int? = none,
}

// Returns the protocol as that run left it. A Mistake's line is the log's.
pub fn resume(protocol: Protocol, log: [u8], log_name: Setting, is_rack_fresh: Bool) -> Protocol {
  // Only the transfers' standings change, and none that's left has to wait for a skipped one.
  claim if succeeds {
    result.transfers.size == protocol.transfers.size and every at, transfer in result.transfers {
      transfer == Transfer { ..protocol.transfers[at], standing: transfer.standing }
        and not (transfer.is_left() and history.follows_skipped(result.transfers, at))
    }
  }

  claim if succeeds {
    history.is_in_order(result.transfers, result.transfers.map(transfer => transfer.standing))
  }

  // The rack has lost just the slots that the next log will carry over as empty.
  claim if succeeds {
    result.resumption is some(resumption) and every slot: Slot {
      result.deck.rack.full_slots.has(slot)
        == (protocol.deck.rack.full_slots.has(slot) and not resumption.empty_slots.has(slot))
    }
  }

  var reader = Reader.new(protocol.transfers)
  for line in log.split('\n') { reader.read_line(line) }
  for (line, totals) in reader.ends { reader.check_totals(line, totals) }
  reader.check_start()

  empty_slots: Set<Slot> = if is_rack_fresh {
    Set()
  } else {
    used_tips.empty_slots(protocol.deck.rack, reader.taken_slots, not reader.ends.is_empty())
  }

  var deck = protocol.deck
  deck.rack.full_slots = deck.rack.full_slots.difference(empty_slots)
  resumption = Resumption { log_name, empty_slots }
  Protocol { deck, transfers: reader.history.outcome(), resumption }
}

fn Reader.new(transfers: [Transfer]) -> Reader {
  var unclaimed = Map<Wells, Deque<Int>>()
  for at, transfer in transfers {
    wells = Wells { from: transfer.source.name, to: transfer.destination.name }
    unclaimed.get_or_insert(wells, Deque()).push_back(at)
  }

  Reader { history: History.new(transfers), unclaimed }
}

// A transfer whose entries have been lost would be made a second time.
fn Reader.check_totals(self, line: Int, totals: RunEnded) {
  for outcome in Outcome.all {
    (counted, logged) = (totals.count(outcome), @outcomes.get(outcome) else 0)
    if counted != logged {
      transfers = counted.with_noun("transfer", "transfers")
      message = "this counts {transfers} as {outcome.name}, and the log has entries for {logged}"
      fail Mistake { line, message }
    }
  }
}

fn RunEnded.count(self, outcome: Outcome) -> Int {
  match outcome {
    :done => @done
    :interrupted => @interrupted
    :not_started => @not_started
    :done_earlier => @done_earlier
    :skipped => @skipped
  }
}

// With only some of what a resumed run carried over, transfers would be made a second time.
fn Reader.check_start(self) {
  start = @start else fail Mistake { line: none, message: `it has no "run started" entry` }
  if @carried_over < start.carried_over {
    message = "it lacks some of what it carried over. If its run broke off before anything moved, "
      + "resume from the log before it"
    fail Mistake { line: none, message }
  }
}

fn Reader.read_line(edit self, line: [u8]) {
  @line += 1
  entry = json.decode<AnyEntry>(line) catch _ {
    @first_unreadable = @first_unreadable else @line
    return
  }

  // Only the end of a log can have been torn. Anywhere else, a saved entry may have been lost.
  if @first_unreadable is some(unreadable) {
    fail Mistake { line: unreadable, message: "this line is unreadable, and a later one isn't" }
  }

  @read_entry(entry.msg, line) catch json.Error(e) { fail @mistake("this entry is damaged: {e}") }
}

fn Reader.read_entry(edit self, msg: Str, line: [u8]) {
  if @start is none and msg != "run started" {
    fail @mistake(`no "run started" entry comes before this one`)
  }

  match msg {
    "run started" => @start_run(json.decode<RunStarted>(line))
    "run ended" => @ends.push((@line, json.decode<RunEnded>(line)))
    "left to finish" => @leave_to_finish(json.decode<Leftover>(line))
    "slot empty" => {
      @taken_slots.add(json.decode<Tip>(line).slot)
      @carried_over += 1
    }
    "tip taken" => @taken_slots.add(json.decode<Tip>(line).slot)
    "arm stalled" => @note_stall(json.decode<Stall>(line))
    "pipetting" => @begin_transfer(json.decode<Wells>(line))
    "transfer" => @end_transfer(json.decode<Ending>(line), line)
    else => {}
  }
}

fn Reader.start_run(edit self, take start: RunStarted) {
  if @start is not none { fail @mistake("a second run starts here") }
  if start.transfers != @history.transfers.size {
    logged = start.transfers.with_noun("transfer", "transfers")
    fail @mistake("that run had {logged}, and the protocol has {@history.transfers.size}")
  }

  @start = start
}

fn Reader.leave_to_finish(edit self, leftover: Leftover) {
  Leftover { number, from, to, requested_nl, earlier_nl } = leftover
  at = @find(number, from, to, requested_nl)
  if @history.standings[at] != :not_begun { fail @repeat_of(number) }
  if earlier_nl > requested_nl { fail @excess_in(number) }
  @advance(at, :unfinished(earlier_nl))
  @carried_over += 1
}

// An arm that stalled while it was taking a tip may have got it.
fn Reader.note_stall(edit self, stall: Stall) {
  digits = stall.step.strip_prefix(take_tip_prefix) else return
  number = digits.parse_digits(10) else fail @mistake("{digits} isn't a slot")
  @taken_slots.add(Slot.of(number) else fail @mistake("{digits} isn't a slot"))
}

// Transfers between the same two wells are made in order, so this is the first that's still open.
fn Reader.begin_transfer(edit self, wells: Wells) {
  while @claim_transfer(wells) is some(at) {
    if @logged.has(at) { continue }
    @history.put_in_doubt(at) catch e { fail @out_of_order(at, e) }
    return
  }

  fail @mistake("the protocol has no transfer left from {wells.from} to {wells.to}")
}

fn Reader.claim_transfer(edit self, wells: Wells) -> Int? {
  edit queue = @unclaimed.get(wells) else return none
  queue.pop_front()
}

fn Reader.end_transfer(edit self, ending: Ending, line: [u8]) {
  at = @find(ending.transfer, ending.from, ending.to, ending.requested_nl)
  if not @logged.add(at) { fail @repeat_of(ending.transfer) }
  @outcomes.increment(ending.outcome)

  match ending.outcome {
    :done | :done_earlier => @advance(at, :done)
    :skipped => @history.carry_over_skip(at)
    :interrupted => {
      standing = @history.standing_after(at, json.decode<Interruption>(line))
        else fail @excess_in(ending.transfer)
      @advance(at, standing)
    }
    :not_started => {}
  }

  if ending.outcome is :done_earlier | :skipped { @carried_over += 1 }
}

// Returns the index of the transfer that an entry describes, if the protocol agrees with it.
fn Reader.find(self, number: Int, from: Str, to: Str, requested: Int) -> Int {
  if not (1 <= number <= @history.transfers.size) {
    fail @mistake("the protocol has no transfer {number}")
  }

  Transfer { source, destination, volume, .. } = @history.transfers[number - 1]
  if from != source.name or to != destination.name or requested != volume {
    fail @mistake(
      "transfer {number} was {volumes.format(requested)} from {from} to {to}, and in the protocol "
        + "it's {volumes.format(volume)} from {source.name} to {destination.name}"
    )
  }

  number - 1
}

fn Reader.advance(edit self, at: Int, standing: Standing) {
  @history.advance(at, standing) catch e { fail @out_of_order(at, e) }
}

fn Reader.out_of_order(self, at: Int, cause: OutOfOrder) -> Mistake {
  @mistake("transfer {at + 1} was begun before transfer {cause.awaited + 1} was done")
}

fn Reader.repeat_of(self, number: Int) -> Mistake {
  @mistake("transfer {number} has an earlier entry")
}

fn Reader.excess_in(self, number: Int) -> Mistake {
  @mistake("transfer {number} was given more than was requested")
}

fn Reader.mistake(self, take message: Text) -> Mistake { Mistake { line: @line, message } }
