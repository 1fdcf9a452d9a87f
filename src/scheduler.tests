import ./bench { Bench, FakeArms, Jam, Model, by_hand }
import ./helpers { Recipe, protocol_of }
import ./instrument { Arms }
import ./parser
import ./protocol { Protocol }
import ./rail { Side }

const bradford_bytes: [u8] = embed "../protocols/bradford.txt"

fn bradford() -> Protocol { parser.parse(bradford_bytes.utf8_lossy()) }

const patience = Patience { retry_every: 5s, limit: 30m }

// This also loses, delays and repeats the arms' steps and answers.
fn run_on_bench(protocol: Protocol) -> (Halt?, Halt?) {
  plan = Plan.new(protocol)
  with Arms = FakeArms {} {
    always(() => Bench.are_arms_apart(), () => simulate(() => run(plan, patience)))
  }
}

test "the arms make a Bradford assay together" with Bench = Model.new(bradford()) {
  expect run_on_bench(bradford()) == (none, none)
  expect Bench.well_histories() == by_hand(bradford())
  expect Bench.is_tidy() and Bench.overlap_count() > 10
}

type StepNumber = Int where 1 <= it <= 80
type Tries = Int where 1 <= it <= 20

test "on any deck, stalls that clear leave the wells as if the transfers were made by hand" (
  recipe: Recipe,
  stalls: List<(Side, StepNumber, Tries)>,
) {
  protocol = recipe.protocol()
  jams = stalls.first_items(8)
    .map(((side, number, tries)) => Jam { side, point: :at_step(number), tries })
  with Bench = Model.new(protocol, jams) {
    expect run_on_bench(protocol) == (none, none)
    expect Bench.well_histories() == by_hand(protocol)
    expect Bench.is_tidy()
  }
}

// Without faults, so that a test can say just where each arm will be.
fn run_with_jam(transfers: [Str], jam: Jam) -> ((Halt?, Halt?), List<Text>) {
  protocol = protocol_of(transfers)
  plan = Plan.new(protocol)
  with Bench = Model.new(protocol, [jam]) {
    with Arms = FakeArms {} {
      halts = always(() => Bench.are_arms_apart(), () => run(plan, patience))
      (halts, Bench.well_histories().keys().sorted())
    }
  }
}

test "an arm that's blocked for good goes on to a job that it can reach" {
  (halts, filled) = run_with_jam(
    [
      "900uL from serum:A1 to assay:A1",
      "5uL from stock:A1 to standards:A1",
      "5uL from stock:A1 to assay:A2",
      "5uL from stock:A2 to standards:A2",
    ],
    Jam { side: :left, point: :aspirating },
  )
  expect halts == (:stalled_too_long, none) and filled == ["standards:A1", "standards:A2"]
}

test "an arm that's blocked for good with liquid in its tip keeps it" {
  // The right arm has drawn its sample by the time that the left one stalls.
  (halts, filled) = run_with_jam(
    ["900uL from serum:A1 to assay:A1", "5uL from stock:A1 to assay:A2"],
    Jam { side: :left, point: :aspirating },
  )
  expect halts == (:stalled_too_long, :blocked) and filled.is_empty()
}

test "a stalled arm's jobs move to the other arm, as far as that can reach them" {
  (halts, filled) = run_with_jam(
    [
      "5uL from serum:A1 to assay:A1",
      "5uL from buffer to assay:A2",
      "5uL from stock:A1 to standards:A1",
      "5uL from stock:A2 to standards:A2",
    ],
    Jam { side: :left, point: :entering(0) },
  )
  expect halts == (:stalled_too_long, none)
  expect filled == ["assay:A2", "standards:A1", "standards:A2"]
}
