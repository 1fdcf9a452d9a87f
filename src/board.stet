// Which jobs have been handed out during a run, and which tips are left.
import ./order { does_order_matter }
import ./plan { Job, Plan }
import ./protocol { Slot }
import ./rail { Side, Span }

pub type Status = waiting | begun | done

// An arm's permission to make one job, with the tip in one slot.
pub data Ticket { job: Int, slot: Slot }

pub type Board {
  pub readonly plan: Plan,
  pub readonly statuses: List<Status>,  // One for each job.
  pub readonly full_slots: Set<Slot>,
}
  claim @statuses.size == @plan.jobs.size
  // The rack never runs out.
  claim @statuses.count(status => status == :waiting) <= @full_slots.size
  // No job is begun until every earlier one is done, if their order matters to a well.
  claim every later, status in @statuses {
    every earlier in 0..later {
      if status != :waiting
          and does_order_matter(@plan.jobs[earlier].batch, @plan.jobs[later].batch) {
        @statuses[earlier] == :done
      }
    }
  }

  claim every method { identical(@plan, old @plan) }

pub fn Board.new(take plan: Plan) -> Board {
  claim result.full_slots == (old plan).deck.rack.full_slots
  claim identical(result.plan, old plan) and every status in result.statuses { status == :waiting }

  statuses = List.filled(plan.jobs.size, Status.waiting)
  full_slots = copy plan.deck.rack.full_slots
  Board { plan, statuses, full_slots }
}

pub fn Board.has_waiting_jobs(self) -> Bool { @statuses.has(:waiting) }

// The earliest job that the arm could begin now. `reach` is what's left to it while the other arm
// is stalled or stopped.
pub fn Board.next_job(self, side: Side, reach: Span?) -> Int? {
  claim if result is some(at) { 0 <= at < @statuses.size and @can_begin(at, side, reach) }
  claim if result is none {
    every at in 0..@statuses.size { not @can_begin(at, side, reach) }
  }

  for at, job in @plan.jobs {
    if @statuses[at] is :waiting and @is_for(job, side, reach) and @is_ready(job) { return at }
  }

  none
}

spec fn Board.can_begin(self, at: Int, side: Side, reach: Span?) -> Bool {
  @statuses[at] is :waiting
    and @is_for(@plan.jobs[at], side, reach)
    and every earlier in @plan.jobs[at].waits_for { @statuses[earlier] == :done }
}

// An arm that's on its own takes any job that it can finish, whichever arm that was planned for.
fn Board.is_for(self, job: Job, side: Side, reach: Span?) -> Bool {
  columns = reach else return job.arm == side
  columns.covers(job.span.including(@plan.deck.rack.column).including(@plan.deck.waste))
}

fn Board.is_ready(self, job: Job) -> Bool {
  job.waits_for.all(earlier => @statuses[earlier] is :done)
}

pub fn Board.begin(edit self, side: Side, reach: Span?) -> Ticket? {
  claim (result is none) == ((old self).next_job(side, reach) is none)

  // A job is handed out only once, and only when those that it waits for are done.
  claim if result is some(ticket) {
    (old @statuses)[ticket.job] == :waiting
      and @statuses[ticket.job] == :begun
      and every earlier in @plan.jobs[ticket.job].waits_for { (old @statuses)[earlier] == :done }
  }

  claim every at, status in @statuses { status == (old @statuses)[at] or result?.job == at }

  // The slot had a tip, and is never handed out again.
  claim if result is some(ticket) {
    (old @full_slots).has(ticket.slot) and not @full_slots.has(ticket.slot)
  }

  claim (old @full_slots).has_all(@full_slots)

  job = try @next_job(side, reach)
  slot = @full_slots.keys().min() else panic("there's a tip for every waiting job")
  @full_slots.swap_remove(slot)
  @statuses[job] = :begun
  Ticket { job, slot }
}

pub fn Board.finish(edit self, job: Int) {
  require @statuses[job] == :begun
  claim every at, status in @statuses {
    status == if at == job { :done } else { (old @statuses)[at] }
  }

  claim @full_slots == old @full_slots

  @statuses[job] = :done
}

// While jobs are waiting and none is under way, one of two working arms has a job to begin.
pub proof fn one_job_can_begin(board: Board) {
  require board.has_waiting_jobs() and not board.statuses.has(:begun)
  claim board.next_job(:left, none) is not none or board.next_job(:right, none) is not none

  if board.statuses.find(:waiting) is some(first) {
    prove every earlier in board.plan.jobs[first].waits_for { board.statuses[earlier] == :done }
  }
}
