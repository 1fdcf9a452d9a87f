import ./bench { Bench, FakeArms, Model, by_hand }
import ./helpers { Recipe }
import ./instrument { Arms }
import ./parser
import ./protocol { Protocol }

const bradford_bytes: [u8] = embed "../protocols/bradford.txt"

fn bradford() -> Protocol { parser.parse(bradford_bytes.utf8_lossy()) }

fn run_on_bench(protocol: Protocol) {
  plan = Plan.new(protocol)
  with Arms = FakeArms {} {
    always(() => Bench.are_arms_apart(), () => simulate(only: [], () => run(plan)))
  }
}

test "the arms make a Bradford assay together" with Bench = Model.new(bradford()) {
  run_on_bench(bradford())
  expect Bench.well_histories() == by_hand(bradford())
  expect Bench.is_tidy() and Bench.overlap_count() > 10
}

test "on any deck, the wells end up as if the transfers were made by hand" (recipe: Recipe) {
  protocol = recipe.protocol()
  with Bench = Model.new(protocol) {
    run_on_bench(protocol)
    expect Bench.well_histories() == by_hand(protocol)
    expect Bench.is_tidy()
  }
}
