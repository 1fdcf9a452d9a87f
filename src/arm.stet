// One arm's part in a run. The two arms share the rail and the board.
import tasks
import ./audit { Attempt, Progress }
import ./backlog { Unsaved }
import ./board { Board, Ticket }
import ./instrument { Arms, Height, Step }
import ./plan { Plan }
import ./protocol { Slot, Transfer, Well }
import ./rail { Condition, Move, Rail, Side }
import ./volumes { Volume }

pub shared port Track = Rail {
  ask_for_way,
  give_up_way,
  next_move,
  enter,
  finish_move,
  condition,
  set_condition,
  can_reach,
  reach_alone,
}

pub shared port Jobs = Board { has_waiting_jobs, next_job, begin, finish }

const track_changed = tasks.Notify.new()
const jobs_changed = tasks.Notify.new()

// How often a stalled step is tried again, and for how long.
pub data Patience { retry_every: Duration, limit: Duration }

// Why an arm can't go on. It's blocked if the other arm has stopped in its way.
pub type Halt = stalled_too_long | blocked | canceled

// What an arm did in a run. `attempted` has the numbers of the transfers that it has logged.
pub data Shift { attempted: Set<Int> = Set(), done: Int = 0, halt: Halt? = none }

type Arm {
  side: Side,
  plan: read Plan,
  patience: Patience,
  steps_done: Int = 0,
  progress: Progress = Progress {},  // Of its latest transfer.
  shift: Shift = Shift {},
}

// Makes jobs until there are none left for this arm, and leaves it parked, unless it has to stop
// where it is.
pub fn work(side: Side, plan: Plan, patience: Patience) -> Shift {
  // The arm acts only for itself.
  claim before Arms.perform(mover, _, _) { mover == side }
  claim before Track.enter(mover, _) { mover == side }
  claim before Track.finish_move(mover) { mover == side }

  // It moves only into a column that the rail has given it.
  claim before Track.enter(_, column) {
    last Track.next_move(side, _) returned some(:enter(column))
  }

  claim before Arms.perform(_, _, step) {
    if step is :move(column) { is_entering(column) }
  }

  // It frees the column behind it only once it's known to be out, and before it asks for another.
  claim before Track.finish_move(_) {
    last Arms.perform(_, _, step) returned :done and step is :move(column) and is_entering(column)
  }

  claim before Track.next_move(_, _) {
    after Track.enter returned _ { Track.finish_move called }
  }

  // It does everything else in the right column.
  claim before Arms.perform(_, _, step) {
    match step {
      :move(_) => true
      :take_tip(_) => has_arrived(side, plan.deck.rack.column)
      :aspirate(well, _) | :dispense(well, _, _) | :mix(well, _) => has_arrived(side, well.column)
      :discard_tip => has_arrived(side, plan.deck.waste)
    }
  }

  // It reports exactly the transfers that it has logged.
  claim every number: Int { result.attempted.has(number) == audit.is_logged(number) }

  // Nothing goes around the claims below.
  claim Arm.make_jobs.calls.size == 1
  claim never uses Arms except [Arm.make_jobs]
  claim never uses audit.transfer_ended except [Arm.make_transfer]
  claim never uses audit.transfer_begun except [Arm.make_transfer]
  claim never uses Jobs.finish except [Arm.make_job]
  claim never uses audit.tip_taken except [Arm.take_tip]
  claim never uses audit.tip_discarded except [Arm.discard_tip]

  var arm = Arm { side, plan, patience }
  arm.make_jobs() catch halt {
    arm.announce(:stopped)
    audit.arm_stopped(side, halt.name)
    arm.shift.halt = halt
  }

  arm.shift
}

spec fn is_entering(column: Int) -> Bool {
  last Track.enter(_, entered) returned _ and entered == column
}

spec fn has_arrived(side: Side, column: Int) -> Bool {
  last Track.next_move(side, goal) returned some(:arrived) and goal == column
}

spec fn has_noted_entries(earlier: Shift, later: Shift) -> Bool {
  every number: Int {
    later.attempted.has(number) == (earlier.attempted.has(number) or audit.is_logged(number))
  }
}

fn Arm.make_jobs(edit self) {
  // It takes the tip on its ticket, and takes no other until it has discarded that one.
  claim before Arm.take_tip(_, slot) {
    last Jobs.begin returned some(ticket) and slot == ticket.slot
  }

  claim before Arm.take_tip(_, _) {
    Arm.take_tip never failed
      and after Arm.take_tip returned _ {
        Arm.discard_tip returned _ and Jobs.begin returned some(_)
      }
  }

  claim before Arm.discard_tip(_, slot) { last Arm.take_tip(_, slot) returned _ }

  // It makes the job on its ticket with that tip, and no other job.
  claim before Arm.make_job(_, ticket) {
    last Jobs.begin returned some(ticket) and last Arm.take_tip(_, ticket.slot) returned _
  }

  claim before Arm.make_job(_, _) {
    after Arm.make_job returned _ { Arm.take_tip returned _ }
      and after Arm.make_job failed _ { Arm.take_tip returned _ }
  }

  claim before Arm.discard_tip(_, _) {
    after Arm.take_tip returned _ { Arm.make_job called }
  }

  claim never uses Arms except [Arm.travel, Arm.take_tip, Arm.make_job, Arm.discard_tip]
  claim has_noted_entries(old @shift, @shift)

  while @wait_for_job() {
    @travel(@plan.deck.rack.column) catch :blocked { continue }
    ticket = Jobs.begin(@side, Track.reach_alone(@side)) else continue
    jobs_changed.wake_all()
    @take_tip(ticket.slot)

    // A blocked arm goes on to other jobs, unless that would throw away what's in its tip.
    @make_job(ticket) catch :blocked {
      if @progress.in_tip > 0 { fail Halt.blocked }
    }

    @travel(@plan.deck.waste)
    @discard_tip(ticket.slot)
  }
}

fn Arm.take_tip(edit self, slot: Slot) {
  // A tip change is logged if, and only if, the arm has confirmed it.
  claim before Arms.perform(_, _, step) { step == :take_tip(slot) }
  claim before audit.tip_taken(side, logged) {
    side == old @side and logged == slot and Arms.perform returned :done
  }

  claim succeeds == (Arms.perform returned :done)
  claim audit.tip_taken.calls.size == if succeeds { 1 } else { 0 }

  @perform(:take_tip(slot))
  audit.tip_taken(@side, slot)
}

fn Arm.discard_tip(edit self, slot: Slot) {
  claim before Arms.perform(_, _, step) { step == :discard_tip }
  claim before audit.tip_discarded(side, logged) {
    side == old @side and logged == slot and Arms.perform returned :done
  }

  claim succeeds == (Arms.perform returned :done)
  claim audit.tip_discarded.calls.size == if succeeds { 1 } else { 0 }

  @perform(:discard_tip)
  audit.tip_discarded(@side, slot)
}

// Returns false if no job will come. An idle arm parks, so it never has to be asked to give way.
fn Arm.wait_for_job(edit self) -> Bool {
  if @has_job() { return true }
  @travel(rail.parking(@side, @plan.deck.last_column))
  wait(jobs_changed, () => @has_job() or not Jobs.has_waiting_jobs() or @is_alone())
  @has_job()
}

fn Arm.is_alone(self) -> Bool { Track.condition(@side.other) is :stopped }

fn Arm.has_job(self) -> Bool { Jobs.next_job(@side, Track.reach_alone(@side)) is not none }

fn Arm.make_job(edit self, ticket: Ticket) {
  spec transfers = (old @plan).jobs[ticket.job].batch.transfers

  // The transfers are made in order, each once, and none after one that failed.
  claim before Arm.make_transfer(_, transfer, given) {
    given == ticket
      and transfers.get(Arm.make_transfer.calls.size) == transfer
      and Arm.make_transfer never failed
  }

  // None of them was done earlier, or skipped.
  claim before Arm.make_transfer(_, transfer, _) { transfer.is_left() }

  // What waits for this job is let go ahead if, and only if, they've all been made.
  claim before Jobs.finish(job) {
    job == ticket.job
      and Arm.make_transfer.calls.size == transfers.size
      and Arm.make_transfer never failed
  }

  claim succeeds == (Jobs.finish called)
  claim never uses Arms except [Arm.make_transfer]
  claim has_noted_entries(old @shift, @shift)

  batch = @plan.jobs[ticket.job].batch
  proof @plan.numbers_in_job(ticket.job)
  for transfer in batch.transfers { @make_transfer(transfer, ticket) }
  Jobs.finish(ticket.job)
  jobs_changed.wake_all()
}

fn Arm.make_transfer(edit self, transfer: Transfer, ticket: Ticket) {
  // Its start is logged once, and the arm is asked for nothing until that entry is saved.
  claim audit.transfer_begun.calls.size == 1
  claim before audit.transfer_begun(logged, side, slot) {
    logged == transfer and side == old @side and slot == ticket.slot
  }

  claim before audit.transfer_ended(_, _, _) { audit.transfer_begun returned _ }
  claim before Arms.perform(_, _, _) {
    audit.transfer_begun returned _
      and after audit.transfer_begun returned _ { backlog.wait_until_saved returned true }
  }

  // However the transfer ends, it's logged once, and as done only if it was.
  claim audit.transfer_ended.calls.size == 1
  claim before audit.transfer_ended(logged, _, attempt) {
    logged == transfer and attempt?.is_done == (Arm.pipette returned _)
  }

  // The entry has the arm and the tip that made it, and all that the arm confirmed.
  claim every audit.transfer_ended(_, _, attempt) returned _ {
    attempt is some(Attempt { arm, slot, progress, .. })
      and arm == @side
      and slot == ticket.slot
      and progress == @progress
  }

  // It has the step that the arm was asked for and never confirmed, if there's one.
  claim is_unanswered(@progress.unconfirmed)

  claim Arm.pipette.calls.size == 1 and succeeds == (Arm.pipette(_, transfer) returned _)
  claim never uses Arms except [Arm.pipette]
  claim has_noted_entries(old @shift, @shift)

  started = Clock.now()
  audit.transfer_begun(transfer, @side, ticket.slot)
  var halt: Halt? = none
  @pipette(transfer) catch e { halt = e }

  is_done = halt is none
  attempt = Attempt { arm: @side, slot: ticket.slot, started, progress: @progress, is_done }
  audit.transfer_ended(transfer, @plan.jobs[ticket.job].arm, attempt)
  @shift.attempted.add(transfer.number)
  if halt is some(reason) { fail reason }
  @shift.done += 1
}

// Whether the arm's latest try was at this step, and failed. For none, it mustn't have failed.
spec fn is_unanswered(step: Step?) -> Bool {
  if step is none {
    Arms.perform never called or last Arms.perform returned :done
  } else {
    last Arms.perform(_, _, asked) returned answer and answer != :done and asked == step
  }
}

// If no step was in doubt, one is now only if its try failed, and then so did the call.
spec fn has_noted_doubt(earlier: Progress, later: Progress, has_succeeded: Bool) -> Bool {
  if earlier.unconfirmed is none {
    is_unanswered(later.unconfirmed) and (later.unconfirmed is none or not has_succeeded)
  }
}

fn Arm.pipette(edit self, transfer: Transfer) {
  // The tip enters only the transfer's own wells, and the destination only to touch off or to mix.
  claim before Arms.perform(_, _, step) {
    match step {
      :move(_) => true
      :aspirate(well, piece) => well == transfer.source and piece <= (old @plan).deck.rack.capacity
      :dispense(well, _, height) =>
        well == transfer.destination and (height == :from_above or transfer.touches_off())
      :mix(well, volume) => well == transfer.destination and volume == transfer.mix?.volume
      :take_tip(_) | :discard_tip => false
    }
  }

  // Every piece fits the tip, and all of it goes between the transfer's own wells.
  claim before Arm.aspirate(arm, well, piece) {
    well == transfer.source and arm.progress.in_tip == 0 and piece <= arm.plan.deck.rack.capacity
  }

  claim before Arm.dispense(arm, well, piece, _) {
    well == transfer.destination and piece == arm.progress.in_tip
  }

  // The pieces add up to exactly the volume that the transfer lacks, and never to more.
  claim @progress.dispensed + @progress.in_tip <= transfer.lacking()
  claim if succeeds { @progress.dispensed == transfer.lacking() }
  claim @progress.dispensed == confirmed_volume()

  // Only the last piece is touched off, so the tip isn't then taken back for another.
  claim before Arm.dispense(arm, _, piece, height) {
    (height == :touching)
      == (transfer.touch and arm.progress.dispensed + piece == transfer.lacking())
  }

  claim before Arm.aspirate(arm, _, _) { arm.progress.touched == 0 }
  claim (@progress.touched > 0)
    == (transfer.touches_off() and @progress.dispensed == transfer.lacking())

  // A touch has no say in the pieces.
  claim before Arm.aspirate(arm, _, piece) {
    Volume.of(transfer.lacking() - arm.progress.dispensed) is some(left)
      and piece == volumes.next_piece(left, arm.plan.deck.rack.capacity)
  }

  // It's mixed as often as was asked, after the last piece.
  claim before Arm.mix(arm, _, _) { arm.progress.dispensed == transfer.lacking() }
  claim if succeeds { @progress.mix_cycles == (transfer.mix?.cycles else 0) }
  claim if succeeds { @progress.mix_cycles == Arm.mix.calls.size }
  claim is_unanswered(@progress.unconfirmed)
  claim never uses Arms except [Arm.travel, Arm.aspirate, Arm.dispense, Arm.mix]

  @progress = Progress {}

  // If the log is given up on, the arm still waits for the cancel that follows. Were it to stop
  // sooner, the other arm would take over its jobs, or stop as blocked.
  if not backlog.wait_until_saved(unless_given_up: false) { fail Halt.canceled }

  while @progress.dispensed < transfer.lacking() {
    invariant @progress.dispensed == 0 or has_arrived(@side, transfer.destination.column)
    invariant @progress.dispensed == confirmed_volume()
    invariant if transfer.touches_off() and @progress.dispensed == transfer.lacking() {
      @progress.touched > 0
    } else {
      @progress.touched == 0
    }

    piece = volumes.next_piece(transfer.lacking() - @progress.dispensed, @plan.deck.rack.capacity)
    @travel(transfer.source.column)
    @wait_for_access(transfer.destination.column)
    @aspirate(transfer.source, piece)
    @travel(transfer.destination.column)
    is_last = @progress.dispensed + piece == transfer.lacking()
    height: Height = if transfer.touch and is_last { :touching } else { :from_above }
    @dispense(transfer.destination, piece, height)
  }

  mix = transfer.mix else return
  if transfer.lacking() == 0 { @travel(transfer.destination.column) }
  while @progress.mix_cycles < mix.cycles {
    invariant @progress.dispensed == confirmed_volume()

    @mix(transfer.destination, mix.volume)
  }
}

// How much the arm has said that it dispensed.
spec fn confirmed_volume() -> Int {
  Arms.perform.calls.sum(call => {
    if call.result == :done and call.args.step is :dispense(_, piece, _) { piece } else { 0 }
  })
}

fn Arm.aspirate(edit self, well: Well, piece: Volume) {
  claim before Arms.perform(_, _, step) { step == :aspirate(well, piece) }
  claim @progress.in_tip == if Arms.perform returned :done { piece } else { old @progress.in_tip }

  @perform(:aspirate(well, piece))
  @progress.in_tip = piece
}

fn Arm.dispense(edit self, well: Well, piece: Volume, height: Height) {
  // A piece is counted if, and only if, the arm has confirmed it.
  claim before Arms.perform(_, _, step) { step == :dispense(well, piece, height) }
  claim @progress.dispensed - old @progress.dispensed
    == if Arms.perform returned :done { piece } else { 0 }

  claim @progress.touched
    == if height == :touching and Arms.perform returned :done {
      piece
    } else {
      old @progress.touched
    }

  @perform(:dispense(well, piece, height))
  @progress.in_tip = 0
  @progress.dispensed += piece
  @progress.pieces += 1
  @progress.largest_piece = max(@progress.largest_piece, piece)
  if height is :touching { @progress.touched = piece }
}

fn Arm.mix(edit self, well: Well, volume: Volume) {
  claim before Arms.perform(_, _, step) { step == :mix(well, volume) }
  claim @progress.mix_cycles - old @progress.mix_cycles
    == if Arms.perform returned :done { 1 } else { 0 }

  @perform(:mix(well, volume))
  @progress.mix_cycles += 1
}

// Liquid isn't drawn while a stalled arm is in the way of where it has to go.
fn Arm.wait_for_access(self, column: Int) {
  wait(track_changed, () => {
    @fail_if_blocked(column)
    Track.can_reach(@side, column)
  })
}

fn Arm.fail_if_blocked(self, column: Int) {
  if @is_alone() and not Track.can_reach(@side, column) { fail Halt.blocked }
}

// Goes a column at a time. Once it's there, the arm keeps its column until it next travels.
fn Arm.travel(edit self, goal: Int) {
  // It only moves, and leaves no move half made unless the arm has to stop.
  claim before Arms.perform(_, _, step) { step is :move(_) }
  claim confirmed_volume() == 0
  claim has_noted_doubt(old @progress, @progress, succeeds)
  claim if succeeds { has_arrived(@side, goal) }
  claim if succeeds or fails :blocked {
    after Track.enter returned _ { Track.finish_move called }
  }

  while @wait_for_move(goal) is :enter(column) {
    @perform(:move(column))
    Track.finish_move(@side)
    track_changed.wake_all()
  }

  Track.give_up_way(@side)
  track_changed.wake_all()
}

fn Arm.wait_for_move(self, goal: Int) -> Move {
  while not tasks.is_canceled() {
    @fail_if_blocked(goal)
    if claim_move(@side, goal) is some(move) { return move }
    if track_changed.wait() is not :woke { break }
  }

  fail Halt.canceled
}

// Finding a column clear and entering it are one step, so the other arm can't come between them.
fn claim_move(side: Side, goal: Int) -> Move? {
  atomic Track {
    Track.ask_for_way(side, goal)
    move = Track.next_move(side, goal)
    if move is some(:enter(column)) { Track.enter(side, column) }
    move
  }
}

// An arm that doesn't answer is treated as stalled, since it may be anywhere in its step.
fn Arm.perform(edit self, step: Step) {
  // However often it's asked for, the step keeps its number, so the arm makes it only once.
  claim before Arms.perform(side, number, asked) {
    side == old @side and number == old @steps_done + 1 and asked == step
  }

  claim succeeds == (Arms.perform returned :done)
  claim confirmed_volume() == if succeeds and step is :dispense(_, piece, _) { piece } else { 0 }
  claim @steps_done == old @steps_done + if succeeds { 1 } else { 0 }
  claim has_noted_doubt(old @progress, @progress, succeeds)

  wait_for_log()
  if not @try_step(step) {
    @progress.unconfirmed = step
    @announce(:stalled)
    audit.arm_stalled(@side, step)
    @retry_step(step)
    @progress.unconfirmed = none
    @announce(:working)
    audit.arm_resumed(@side)
  }

  @steps_done += 1
}

// The arms mustn't go on unrecorded, so they pause while a write to the log is held up.
fn wait_for_log() {
  wait(backlog.changed, () => not Unsaved.is_behind(Clock.monotonic()))
}

// A cancel lets the step that's under way finish, so that the log can say just what was moved.
fn Arm.try_step(self, step: Step) -> Bool {
  if tasks.is_canceled() { fail Halt.canceled }
  tasks.uncanceled(forever, () => Arms.perform(@side, @steps_done + 1, step)) is :done
}

// A failed try shows only that the arm was stuck when it began, so the last begins after the limit.
fn Arm.retry_step(self, step: Step) {
  stalled_at = Clock.monotonic()
  var tried_at = stalled_at
  while tried_at - stalled_at < @patience.limit {
    if tasks.sleep(@patience.retry_every) is not :woke { fail Halt.canceled }
    tried_at = Clock.monotonic()
    if @try_step(step) { return }
  }

  fail Halt.stalled_too_long
}

fn Arm.announce(self, condition: Condition) {
  Track.set_condition(@side, condition)
  track_changed.wake_all()
  jobs_changed.wake_all()
}

fn wait(change: tasks.Notify, is_ready: nonblocking fn() -> Bool fails Halt) {
  if not change.wait_until(forever, is_ready) { fail Halt.canceled }
}
