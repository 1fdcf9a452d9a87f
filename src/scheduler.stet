// Runs a plan on both arms at once.
import tasks
import ./arm { Halt, Jobs, Patience, Shift, Track }
import ./audit { Totals }
import ./board { Board }
import ./instrument { Arms }
import ./plan { Plan, transfers_of }
import ./protocol { Transfer }
import ./rail { Rail }

pub data Summary {
  totals: Totals,
  halts: (Halt?, Halt?),  // Why the left and the right arm stopped early, if they did.
}

// Makes a run's first entries, with all that the next resume would need to know of earlier runs.
// Either `run` or `call_off` then makes the rest.
pub fn log_start(plan: Plan) {
  claim audit.transfer_carried_over.calls.size == plan.transfers.size
  claim before audit.transfer_carried_over(transfer) {
    plan.transfers.get(audit.transfer_carried_over.calls.size) == transfer
  }

  claim if plan.resumption is some(resumption) {
    every slot in resumption.empty_slots { audit.slot_empty(slot) called }
  }

  audit.run_started(plan)
  for transfer in plan.transfers { audit.transfer_carried_over(transfer) }
  resumption = plan.resumption else return
  for slot in resumption.empty_slots.keys().sorted() { audit.slot_empty(slot) }
}

pub fn run(plan: Plan, patience: Patience) -> Summary {
  // What's proved of one arm's work covers every step of the run.
  claim never uses Arms except [arm.work]
  claim never uses audit.transfer_ended except [arm.work, log_not_started]
  claim arm.work(:left) called and arm.work(:right) called
  claim if succeeds { arm.work.calls.size == 2 }
  claim before arm.work(_, given, _) { identical(given, plan) }
  claim before Board.new(given) { identical(given, plan) }

  // However the run ends, every transfer is logged.
  claim every transfer in transfers_of(plan.jobs) { audit.is_logged(transfer.number) }

  // A transfer is logged as not started only if it has no other entry.
  claim before log_not_started(_, attempted) {
    every number: Int { attempted.has(number) == audit.is_logged(number) }
  }

  (left, right) = with Track = Rail.new(plan.deck.last_column), Jobs = Board.new(plan) {
    tasks.all(() => arm.work(:left, plan, patience), () => arm.work(:right, plan, patience))
  }

  // The arms have logged each transfer that they began, which leaves the rest.
  attempted = left.attempted.union(right.attempted)
  log_not_started(plan, attempted)

  done = left.done + right.done
  totals = Totals {
    done,
    interrupted: attempted.size - done,
    not_started: plan.transfer_count() - attempted.size,
  }

  audit.run_ended(plan, totals)
  Summary { totals, halts: (left.halt, right.halt) }
}

// Ends a run without starting either arm.
pub fn call_off(plan: Plan) {
  claim every transfer in transfers_of(plan.jobs) { audit.is_logged(transfer.number) }

  log_not_started(plan, Set())
  audit.run_ended(plan, Totals { done: 0, interrupted: 0, not_started: plan.transfer_count() })
}

fn log_not_started(plan: Plan, attempted: Set<Int>) {
  claim before audit.transfer_ended(transfer, _, attempt) {
    attempt is none and not attempted.has(transfer.number) and not audit.is_logged(transfer.number)
  }

  claim before audit.transfer_ended(transfer, _, _) { transfer.is_left() }
  claim every transfer in transfers_of(plan.jobs) {
    attempted.has(transfer.number) or audit.is_logged(transfer.number)
  }

  for at, job in plan.jobs {
    invariant has_logged_rest(transfers_of(plan.jobs[..at]), attempted)

    spec earlier = transfers_of(plan.jobs[..at])
    proof plan.numbers_in_job(at)
    for offset, transfer in job.batch.transfers {
      invariant has_logged_rest(earlier + job.batch.transfers[..offset], attempted)

      if not attempted.has(transfer.number) { audit.transfer_ended(transfer, job.arm, none) }
    }
  }
}

spec fn has_logged_rest(transfers: [Transfer], attempted: Set<Int>) -> Bool {
  every number: Int {
    audit.is_logged(number)
      == (transfers.any(transfer => transfer.number == number) and not attempted.has(number))
  }
}
