// Runs a plan on both arms at once.
import tasks
import ./arm { Halt, Jobs, Patience, Track }
import ./board { Board }
import ./plan { Plan }
import ./rail { Rail }

// Returns why the left and the right arm stopped early, if they did.
pub fn run(plan: Plan, patience: Patience) -> (Halt?, Halt?) {
  with Track = Rail.new(plan.deck.last_column), Jobs = Board.new(plan) {
    tasks.all(() => arm.work(:left, plan, patience), () => arm.work(:right, plan, patience))
  }
}
