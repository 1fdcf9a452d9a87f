import sim
import system { FakeLog }
import tasks
import ./auditor { expect_no_false_certainty, expect_true_log, field }
import ./backlog { Backlog, Unsaved }
import ./bench { Bench, FakeArms, Jam, Model, by_hand, expect_start_of_run_by_hand, total_given }
import ./helpers { Place, Recipe, StepNumber, deck, long_patience, protocol_after, protocol_of }
import ./instrument { Arms, Height }
import ./parser
import ./protocol { Protocol, Standing }
import ./rail { Side }

const bradford_bytes: [u8] = embed "../protocols/bradford.txt"

with Log = FakeLog.new(), Unsaved = Backlog.new()
with Bench = Model.new(protocol_of([])), Arms = FakeArms {}

fn bradford() -> Protocol { parser.parse(bradford_bytes.utf8_lossy()) }

// Lays the protocol's deck out on a clean bench, and returns its plan.
fn set_up(protocol: Protocol, jams: [Jam] = []) -> Plan {
  Bench.start_over(protocol, jams)
  Plan.new(protocol)
}

fn start_and_run(plan: Plan, stall_limit: Duration = long_patience.limit) -> Summary {
  log_start(plan)
  run(plan, Patience { ..long_patience, limit: stall_limit })
}

// This also loses, delays and repeats the arms' steps and answers.
fn run_with_faults(plan: Plan) -> (Halt?, Halt?) {
  always(() => Bench.are_arms_apart(), () => simulate(() => start_and_run(plan).halts))
}

test "the arms make a Bradford assay together" {
  expect run_with_faults(set_up(bradford())) == (none, none)
  expect Bench.well_histories() == by_hand(bradford())
  expect_true_log(bradford(), Log.lines)
  expect Bench.is_tidy() and Bench.overlap_count() > 10
}

// This run is short, so that the simulation can try far more of its faults and orders.
test "two arms that want the same columns both get their turn" {
  protocol = parser.parse("""
    samples 1 serum 1x2
    tips 2 10uL 1-2
    plate 3 assay 1x2
    waste 4
    transfer 5uL from serum:A1 to assay:A1
    transfer 5uL from serum:A2 to assay:A2
    """)
  plan = set_up(protocol)
  expect run_with_faults(plan) == (none, none)
  expect Bench.well_histories() == by_hand(protocol) and Bench.is_tidy()
  expect_true_log(protocol, Log.lines)
}

type Tries = Int where 1 <= it <= 20

test "on any deck, stalls that clear leave the wells as if the transfers were made by hand" (
  recipe: Recipe,
  stalls: List<(Side, StepNumber, Tries)>,
) {
  protocol = recipe.protocol()
  jams = stalls.first_items(8)
    .map(((side, number, tries)) => Jam { side, point: :at_step(number), tries })
  plan = set_up(protocol, jams)
  expect run_with_faults(plan) == (none, none)
  expect Bench.well_histories() == by_hand(protocol)
  expect Bench.is_tidy()
  expect_true_log(protocol, Log.lines)
}

test "if an arm stalls for good, the run ends, and the log has each transfer once" (
  recipe: Recipe,
  side: Side,
  number: StepNumber,
  other_stall: (StepNumber, Tries?),
) {
  protocol = recipe.protocol()
  jams = [
    Jam { side, point: :at_step(number) },
    Jam { side: side.other, point: :at_step(other_stall.0), tries: other_stall.1.map(n => Int(n)) },
  ]
  plan = set_up(protocol, jams)
  (left, right) = run_with_faults(plan)
  expect_true_ending(:left, left)
  expect_true_ending(:right, right)
  expect_start_of_run_by_hand(protocol)
  expect_true_log(protocol, Log.lines)
}

test "whichever command or answer is lost, no amount that's in doubt is logged as certain" {
  protocol =
    protocol_of(["150uL from buffer to assay:A1 mix 2 x 50uL", "5uL from dye to standards:A1"])
  plan = set_up(protocol)

  // An arm is given up on at its first failed try, whether or not it made the step.
  _ = simulate(() => start_and_run(plan, stall_limit: 0s))
  for side in Side.all { expect_no_false_certainty(side, Log.lines) }
}

type Milliseconds = Int where 0 <= it <= 40_000

test "whenever a run is canceled, the log says what reached the wells" (
  recipe: Recipe,
  delay: Milliseconds,
) {
  protocol = recipe.protocol()
  plan = set_up(protocol)
  _ = always(
    () => Bench.are_arms_apart(),
    () => tasks.cancel_when(
      () => start_and_run(plan),
      () => { _ = tasks.sleep(Duration.from_ms(delay)) },
    ),
  )

  expect_start_of_run_by_hand(protocol)
  expect_true_log(protocol, Log.lines)
  expect not Log.lines.any(line => line.contains("stalled"))
}

test "a run that's canceled during a stall has a true log too" {
  protocol = protocol_of(interlocked)
  jam = Jam { side: each(Side.all), point: :at_step(each(1..=30)) }
  plan = set_up(protocol, [jam])
  summary = tasks.cancel_when(() => start_and_run(plan), () => { _ = tasks.sleep(10m) })
  expect_true_ending(:left, summary.halts.0)
  expect_true_ending(:right, summary.halts.1)
  expect_start_of_run_by_hand(protocol)
  expect_true_log(protocol, Log.lines)
}

test "a cancel lets a step finish, even one that takes nearly as long as an arm may" {
  protocol = protocol_of(["5uL from buffer to assay:A1"])
  plan = set_up(protocol)
  with Arms = FakeArms { action_time: 9s } {
    // The arm has just begun to dispense.
    summary = tasks.cancel_when(() => start_and_run(plan), () => { _ = tasks.sleep(21s) })
    expect summary.totals.done == 1
  }

  expect_true_log(protocol, Log.lines)
}

// An arm ends up parked, or else the log says why not.
fn expect_true_ending(side: Side, halt: Halt?) {
  stop = Log.lines.first_where(line => line.starts_with(`error: arm stopped arm="` + side.name))
  expect stop.map(line => field(line, "reason") else "") == halt.map(reason => "{reason.name}")
  expect halt is not none or Bench.is_parked(side)
}

// Without faults, so that a test can say just where each arm will be.
fn run_with_jam(transfers: [Str], jam: Jam) -> ((Halt?, Halt?), List<Text>) {
  protocol = protocol_of(transfers)
  plan = set_up(protocol, [jam])
  halts = always(() => Bench.are_arms_apart(), () => start_and_run(plan).halts)
  expect_start_of_run_by_hand(protocol)
  expect_true_log(protocol, Log.lines)
  expect_true_ending(:left, halts.0)
  expect_true_ending(:right, halts.1)
  stalls = Log.lines.filter(line => line.contains(": arm stalled "))
  expect stalls.map(line => field(line, "arm")) == [jam.side.name]

  histories = Bench.well_histories()
  (halts, histories.keys().filter(well => total_given(histories, well) > 0).sorted())
}

test "an arm that's blocked for good goes on to a job that it can reach" {
  (halts, filled) = run_with_jam(
    [
      "900uL from serum:A1 to assay:A1",
      "5uL from stock:A1 to standards:A1",
      "5uL from stock:A1 to assay:A2",
      "5uL from stock:A2 to standards:A2",
    ],
    Jam { side: :left, point: :aspirating },
  )
  expect halts == (:stalled_too_long, none) and filled == ["standards:A1", "standards:A2"]
}

test "what waits for a dropped transfer isn't made, even if it's within reach" {
  // The right arm fills standards:A1, and is then kept from assay:A2, and so from standards:A2.
  later = each(
    "5uL from standards:A2 to standards:A3",
    "5uL from dye to standards:A2 mix 1 x 5uL",
    "5uL from dye to stock:A1",
  )
  (halts, filled) = run_with_jam(
    [
      "900uL from serum:A1 to assay:A1",
      "5uL from stock:A1 to standards:A1",
      "5uL from stock:A1 to assay:A2",
      "5uL from stock:A1 to standards:A2",
      later,
    ],
    Jam { side: :left, point: :aspirating },
  )
  expect halts == (:stalled_too_long, none) and filled == ["standards:A1"]
}

// Each arm has work on its own side, work that crosses the deck, and work that waits for that.
const interlocked: [Str] = [
  "150uL from serum:A1 to assay:A1",
  "5uL from stock:A1 to standards:A1",
  "5uL from stock:A1 to assay:A2",
  "5uL from stock:A1 to standards:A2",
  "5uL from assay:A1 to assay:B1",
  "5uL from assay:A1 to standards:B1",
  "5uL from assay:A1 to assay:B2",
  "2uL from standards:A2 to standards:A3 mix 2 x 1uL",
  "5uL from buffer to assay:B2 mix 2 x 1uL",
]

test "whichever step an arm stalls in for good, the wells and the log are right so far" {
  side = each(Side.all)
  (halts, _) = run_with_jam(interlocked, Jam { side, point: :at_step(each(1..=70)) })
  expect (if side is :left { halts.0 } else { halts.1 }) == :stalled_too_long
}

test "a full well isn't refilled until it's been drawn from, whichever arm is held up" {
  protocol = parser.parse(
    deck + """
      plate 7 small 1x1 150uL
      transfer 150uL from dye to small:A1
      transfer 150uL from small:A1 to assay:A1
      transfer 150uL from stock:A1 to small:A1
      """
  )

  tries: Int? = each(20, none)
  jam = Jam { side: each(Side.all), point: :at_step(each(1..=60)), tries }
  plan = set_up(protocol, [jam])
  expect plan.jobs[1].arm != plan.jobs[2].arm

  // The bench fails the test at a dispense that doesn't fit.
  summary = start_and_run(plan)
  expect tries is none or summary.totals.done == 3
}

test "an arm that's blocked for good with liquid in its tip keeps it" {
  // The right arm has drawn its sample by the time that the left one stalls.
  (halts, filled) = run_with_jam(
    ["900uL from serum:A1 to assay:A1", "5uL from stock:A1 to assay:A2"],
    Jam { side: :left, point: :aspirating },
  )
  expect halts == (:stalled_too_long, :blocked) and filled.is_empty()
  expect Log.lines.any(
    line => field(line, "transfer") == "2" and field(line, "in_tip_nl") == "5000"
  )
}

test "a stalled arm's jobs move to the other arm, as far as that can reach them" {
  (halts, filled) = run_with_jam(
    [
      "5uL from serum:A1 to assay:A1",
      "5uL from buffer to assay:A2",
      "5uL from stock:A1 to standards:A1",
      "5uL from stock:A2 to standards:A2",
    ],
    Jam { side: :left, point: :entering(0) },
  )
  expect halts == (:stalled_too_long, none)
  expect filled == ["assay:A2", "standards:A1", "standards:A2"]

  moved = Log.lines.first_where(line => field(line, "transfer") == "2") else panic("it's logged")
  expect field(moved, "planned_arm") == "left" and field(moved, "arm") == "right"
}

test "the other arm takes over at once, and not only when a stalled one is given up on" {
  (halts, _) = run_with_jam(
    ["5uL from buffer to assay:A1", "5uL from stock:A1 to standards:A1"],
    Jam { side: :left, point: :at_step(1), tries: 20 },
  )
  expect halts == (none, none)
  entries = Log.lines.filter(line => field(line, "transfer") is not none)
  expect entries.map(entry => field(entry, "arm")) == ["right", "right"]
}

test "a tip that a jammed arm still holds isn't logged as discarded" {
  // Seven moves, the tip, two moves, a draw, a move, a dispense and four moves come first.
  _ = run_with_jam(["5uL from buffer to assay:A1"], Jam { side: :left, point: :at_step(18) })
  expect Log.lines[4..] == [
    `warn: arm stalled arm="left" step="discard the tip"`,
    `error: arm stopped arm="left" reason="stalled_too_long"`,
    `info: run ended done=1 interrupted=0 not_started=0`,
  ]
}

test "the log has each tip change, stall and transfer" {
  sim.set_max_delay(0ms)
  _ = run_with_jam(["250uL from buffer to assay:A1 mix 2 x 50uL"], Jam {
    side: :left,
    point: :aspirating,
    tries: 1,
  })

  started = field(Log.lines[5], "started") else panic("the transfer has its start")
  expect started.starts_with("2027-03-01T09:00:02.4")  // Seven moves, and taking the tip.
  expect Log.lines == [
    `info: run started transfers=1`,
    `info: tip taken arm="left" slot=2`,
    `info: pipetting arm="left" from="buffer" to="assay:A1" slot=2`,
    `warn: arm stalled arm="left" step="aspirate 83.334uL from buffer"`,
    `info: arm resumed arm="left"`,
    `info: transfer outcome="done" from="buffer" to="assay:A1" planned_arm="left" arm="left" `
      + "started={started} transfer=1 requested_nl=250000 dispensed_nl=250000 pieces=3 "
      + "largest_piece_nl=83334 mix_cycles=2 slot=2",
    `info: tip discarded arm="left" slot=2`,
    `info: run ended done=1 interrupted=0 not_started=0`,
  ]
}

test "an unfinished transfer gets what it lacks, perhaps nothing, and then its whole mix" {
  (earlier, steps) =
    each((100_000, "aspirate 50uL from buffer, dispense 50uL into assay:A1, "), (150_000, ""))
  protocol = protocol_after([("150uL from buffer to assay:A1 mix 2 x 9uL", :unfinished(earlier))])
  plan = set_up(protocol)
  expect run_with_faults(plan) == (none, none)
  actions = Bench.actions_of(:left) + Bench.actions_of(:right)
  expect actions.map(step => step.describe()).join(", ")
    == "take the tip in slot 2, {steps}mix 9uL in assay:A1, mix 9uL in assay:A1, discard the tip"
}

// The volume and height of each dispense that the bench has seen.
fn dispenses() -> List<(Int, Height)> {
  (Bench.actions_of(:left) + Bench.actions_of(:right)).filter_map(step => {
    :dispense(_, piece, height) = step else return none
    (Int(piece), height)
  })
}

fn dispenses_for(transfer: Str, standing: Standing) -> List<(Int, Height)> {
  protocol = protocol_after([(transfer, standing)])
  plan = set_up(protocol)
  expect start_and_run(plan).totals.done == 1
  dispenses()
}

test "a touch changes only how the last piece of what's left is dispensed" {
  transfer = "{each(1, 100_000, 100_001, 250_000, 300_000)}nL from buffer to assay:A1"
  standing = each(Standing.not_begun, Standing.unfinished(0), Standing.unfinished(1))
  mix = each("", " mix 2 x 1nL")
  var expected = dispenses_for(transfer + mix, standing)
  expect expected.all(((_, height)) => height == :from_above)
  expect not Log.lines.any(line => line.contains("touched_nl"))

  var touched = 0
  if expected.pop() is some((piece, _)) {
    expected.push((piece, :touching))
    touched = piece
  }

  expect dispenses_for("{transfer} touch{mix}", standing) == expected
  expect Log.lines.filter_map(line => field(line, "touched_nl")) == ["{touched}"]
}

test "whichever step an arm stalls in, a touch is logged only if it was confirmed" {
  jam = Jam { side: :left, point: :at_step(each(1..=24)), tries: each(none, 2) }
  _ = run_with_jam(["150.001uL from buffer to assay:A1 touch mix 2 x 50uL"], jam)
}

// Generated protocols seldom draw from one well twice running, so here each source gives twice.
test "no tip that's touched off takes anything back to its source" (
  pairs: List<(Place, Place, Place)>,
) {
  var transfers = List<Text>()
  for (from, first, second) in pairs.first_items(8) {
    longer = transfers + [first, second].map(to => "5uL from {from.well} to {to.well} touch")
    _ = Plan.new(protocol_of(longer.map(line => line[..]))) catch _ { continue }
    transfers = longer
  }

  protocol = protocol_of(transfers.map(line => line[..]))
  plan = set_up(protocol)
  _ = start_and_run(plan)
  expect Bench.well_histories() == by_hand(protocol)
}
