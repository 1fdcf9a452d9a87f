// Which jobs have been handed out during a run, and which tips are left.
import ./plan { Job, Plan }
import ./protocol { Slot }
import ./rail { Side, Span }

pub type Status = waiting | begun | done

// An arm's permission to make one job, with the tip in one slot.
pub data Ticket { job: Int, slot: Slot }

pub type Board {
  pub readonly plan: Plan,
  pub readonly statuses: List<Status>,  // One for each job.
  pub readonly full_slots: Set<Slot>,
}
  claim @statuses.size == @plan.jobs.size
  // The rack never runs out.
  claim @statuses.count(status => status == :waiting) <= @full_slots.size

pub fn Board.new(take plan: Plan) -> Board {
  claim result.full_slots == (old plan).deck.rack.full_slots

  statuses = List.filled(plan.jobs.size, Status.waiting)
  full_slots = copy plan.deck.rack.full_slots
  Board { plan, statuses, full_slots }
}

pub fn Board.has_waiting_jobs(self) -> Bool { @statuses.has(:waiting) }

// The earliest job that the arm could begin now. `reach` is what's left to it while the other arm
// is stalled or stopped.
pub fn Board.next_job(self, side: Side, reach: Span?) -> Int? {
  for at, job in @plan.jobs {
    if @statuses[at] is :waiting and @is_for(job, side, reach) and @is_ready(job) { return at }
  }

  none
}

// An arm that's on its own takes any job that it can finish, whichever arm that was planned for.
fn Board.is_for(self, job: Job, side: Side, reach: Span?) -> Bool {
  columns = reach else return job.arm == side
  columns.covers(job.span.including(@plan.deck.rack.column).including(@plan.deck.waste))
}

fn Board.is_ready(self, job: Job) -> Bool {
  job.waits_for.all(earlier => @statuses[earlier] is :done)
}

pub fn Board.begin(edit self, side: Side, reach: Span?) -> Ticket? {
  claim (result is none) == ((old self).next_job(side, reach) is none)

  // A job is handed out only once, and only when those that it waits for are done.
  claim if result is some(ticket) {
    (old @statuses)[ticket.job] == :waiting
      and @statuses[ticket.job] == :begun
      and every earlier in @plan.jobs[ticket.job].waits_for { (old @statuses)[earlier] == :done }
  }

  claim every at, status in @statuses { status == (old @statuses)[at] or result?.job == at }

  // The slot had a tip, and is never handed out again.
  claim if result is some(ticket) {
    (old @full_slots).has(ticket.slot) and not @full_slots.has(ticket.slot)
  }

  claim (old @full_slots).has_all(@full_slots)

  job = try @next_job(side, reach)
  slot = @full_slots.keys().min() else panic("there's a tip for every waiting job")
  @full_slots.swap_remove(slot)
  @statuses[job] = :begun
  Ticket { job, slot }
}

pub fn Board.finish(edit self, job: Int) {
  require @statuses[job] == :begun
  claim every at, status in @statuses {
    status == if at == job { :done } else { (old @statuses)[at] }
  }

  claim @full_slots == old @full_slots

  @statuses[job] = :done
}
