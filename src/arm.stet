// One arm's part in a run. The two arms share the rail and the board.
import tasks
import ./board { Board, Ticket }
import ./instrument { Arms, Step }
import ./plan { Job, Plan }
import ./protocol { Transfer }
import ./rail { Move, Rail, Side }
import ./volumes

pub shared port Track = Rail { ask_for_way, give_up_way, next_move, enter, finish_move }
pub shared port Jobs = Board { has_waiting_jobs, next_job, begin, finish }

const track_changed = tasks.Notify.new()
const jobs_changed = tasks.Notify.new()

// Why an arm can't go on.
pub type Halt = no_answer | canceled

type Arm { side: Side, plan: read Plan }

// Makes jobs until there are none left for this arm, and leaves it parked.
pub fn work(side: Side, plan: Plan) {
  var arm = Arm { side, plan }
  while arm.wait_for_job() {
    arm.travel(plan.deck.rack.column)
    ticket = Jobs.begin(side) else continue
    jobs_changed.wake_all()
    arm.make_job(ticket)
  }
}

// Returns false if no job will come. An idle arm parks, so it never has to be asked to give way.
fn Arm.wait_for_job(edit self) -> Bool {
  if @has_job() { return true }
  @travel(rail.parking(@side, @plan.deck.last_column))
  if not jobs_changed.wait_until(forever, () => @has_job() or not Jobs.has_waiting_jobs()) {
    fail Halt.canceled
  }

  @has_job()
}

fn Arm.has_job(self) -> Bool { Jobs.next_job(@side) is not none }

fn Arm.make_job(edit self, ticket: Ticket) {
  @perform(:take_tip(ticket.slot))
  for transfer in @plan.jobs[ticket.job].batch.transfers { @pipette(transfer) }
  Jobs.finish(ticket.job)
  jobs_changed.wake_all()

  @travel(@plan.deck.waste)
  @perform(:discard_tip)
}

fn Arm.pipette(edit self, transfer: Transfer) {
  var left: Int = transfer.volume
  while left > 0 {
    piece = volumes.next_piece(left, @plan.deck.rack.capacity)
    @travel(transfer.source.column)
    @perform(:aspirate(transfer.source, piece))
    @travel(transfer.destination.column)
    @perform(:dispense(transfer.destination, piece))
    left -= piece
  }

  if transfer.mix is some(mix) {
    for _ in 0..mix.cycles { @perform(:mix(transfer.destination, mix.volume)) }
  }
}

// Goes a column at a time. Once it's there, the arm keeps its column until it next travels.
fn Arm.travel(edit self, goal: Int) {
  while @wait_for_move(goal) is :enter(column) {
    @perform(:move(column))
    Track.finish_move(@side)
    track_changed.wake_all()
  }

  Track.give_up_way(@side)
  track_changed.wake_all()
}

fn Arm.wait_for_move(self, goal: Int) -> Move {
  :ok(move) = track_changed.wait_for_item(() => claim_move(@side, goal)) else fail Halt.canceled
  move
}

// Finding a column clear and entering it are one step, so the other arm can't come between them.
fn claim_move(side: Side, goal: Int) -> Move? {
  atomic Track {
    Track.ask_for_way(side, goal)
    move = Track.next_move(side, goal)
    if move is some(:enter(column)) { Track.enter(side, column) }
    move
  }
}

fn Arm.perform(self, step: Step) {
  if Arms.perform(@side, step) is not :done { fail Halt.no_answer }
}
