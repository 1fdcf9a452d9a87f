// Runs a plan on both arms at once.
import tasks
import ./arm { Halt, Jobs, Patience, Track }
import ./audit { Totals }
import ./board { Board }
import ./instrument { Arms }
import ./plan { Plan }
import ./rail { Rail }

// `halts` has why the left and the right arm stopped early, if they did.
pub data Summary { totals: Totals, halts: (Halt?, Halt?) }

pub fn run(plan: Plan, patience: Patience) -> Summary {
  // What's proved of one arm's work covers every step of the run.
  claim never uses Arms except [arm.work]
  claim if succeeds { arm.work.calls.size == 2 }
  claim arm.work(:left) called and arm.work(:right) called

  audit.run_started(plan.transfer_count())
  (left, right) = with Track = Rail.new(plan.deck.last_column), Jobs = Board.new(plan) {
    tasks.all(() => arm.work(:left, plan, patience), () => arm.work(:right, plan, patience))
  }

  // The arms have logged each transfer that they began, which leaves the rest.
  attempted = left.attempted.union(right.attempted)
  for job in plan.jobs {
    for transfer in job.batch.transfers {
      if not attempted.has(transfer.number) { audit.transfer_ended(transfer, job.arm, none) }
    }
  }

  done = left.done + right.done
  totals = Totals {
    done,
    interrupted: attempted.size - done,
    not_started: plan.transfer_count() - attempted.size,
  }

  audit.run_ended(totals)
  Summary { totals, halts: (left.halt, right.halt) }
}
