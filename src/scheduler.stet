// Runs a plan on both arms at once.
import tasks
import ./arm { Jobs, Track }
import ./board { Board }
import ./plan { Plan }
import ./rail { Rail }

pub fn run(plan: Plan) {
  with Track = Rail.new(plan.deck.last_column), Jobs = Board.new(plan) {
    _ = tasks.all(() => arm.work(:left, plan), () => arm.work(:right, plan))
  }
}
