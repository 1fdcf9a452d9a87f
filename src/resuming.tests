// Breaks a protocol's run off again and again on one bench, and resumes each from its latest log.
import io
import system { FakeDisk, FakeLog }
import tasks
import ./bench {
  Bench, Event, FakeArms, Histories, Jam, Model, by_hand, concentration, level, record, total_given,
}
import ./helpers { Recipe, StepNumber, short_patience }
import ./instrument { Arms }
import ./logged_run
import ./old_log
import ./plan { Plan }
import ./protocol { Protocol, Standing }
import ./rail { Side }

with Log = FakeLog.new(), Fs, Disk, FileInfo, FileControl = FakeDisk.new()

type Second = Int where 0 <= it <= 40
type Percent = Int where 0 <= it <= 100

data Mishap {
  canceled_at: Second? = none,
  jam: (Side, StepNumber)? = none,
  was_jammed_step_made: Bool = false,
  saved: Percent = 100,  // Of the entries that no arm had waited for.
}

type Mishaps = List<Mishap> where it.size <= 5

// Returns what's left of the run's log. The bench fails the test if a tip, a slot or a well's
// capacity is misused.
fn run_until(mishap: Mishap, plan: Plan) -> Text {
  if mishap.jam is some((side, step)) { Bench.set_jams([Jam { side, point: :at_step(step) }]) }
  io.save("log", "")
  io.remove("old.spent")  // Each log in turn is resumed under the name old.
  with Arms = FakeArms {} {
    _ = always(
      () => Bench.are_arms_apart(),
      () => tasks.cancel_when(
        () => logged_run.run_and_save(plan, short_patience, "log"),
        () => {
          _ = tasks.sleep(mishap.canceled_at.map(at => 1s * at) else 24h)
        },
      ),
    )
  }

  Bench.clear_up(mishap.was_jammed_step_made)
  lose_end(io.read_text("log"), mishap.saved)
}

// A kill or a power cut can lose whatever follows the last entry that an arm waited for.
fn lose_end(log: Str, saved: Percent) -> Text {
  awaited: [Str] = ["run started", "done_earlier", "skipped", "left to", "slot empty", "pipetting"]
  var size = 0, safe = 0
  for line in log.lines() {
    size += line.size + 1
    if not line.contains("run ended") and awaited.any(word => line.contains(word)) { safe = size }
  }

  "{log.first_bytes(safe + (size - safe) * saved / 100)}"
}

fn resume(protocol: Protocol, log: Str) -> Plan {
  Plan.new(old_log.resume(protocol, log, "old", is_rack_fresh: false)) catch mistake {
    expect mistake.message.starts_with("too few tips remain")
    Bench.refill_rack()
    Plan.new(old_log.resume(protocol, log, "old", is_rack_fresh: true))
  }
}

// What a well was given, in order. An interrupted mix is made again, so mixes aren't counted.
fn doses(histories: Histories, well: Str) -> List<Event> {
  history: List<Event> = histories.get(well) else []
  var joined: Histories = Map.of_pairs([("{well}", [])])
  for event in history {
    if event is :given(source, had, _, amount) {
      record(edit joined, well, :given(source, had, 0, amount))
    }
  }

  joined[well]
}

fn mixes(histories: Histories, well: Str) -> Int {
  history: List<Event> = histories.get(well) else []
  history.count(event => event is :mixed(_))
}

fn expect_no_extra_dose(protocol: Protocol) {
  histories = Bench.well_histories()
  for well in histories.keys() {
    given = doses(histories, well)
    wanted = doses(by_hand(protocol), well)
    expect given.size <= wanted.size
    for at, dose in given {
      expect dose == wanted[at] or (at == given.size - 1 and dose.is_part_of(wanted[at]))
    }
  }
}

fn expect_wells_as_by_hand(plan: Plan, protocol: Protocol) {
  skipped = plan.transfers.filter(transfer => transfer.standing is :skipped)
  (real, wanted) = (Bench.well_histories(), by_hand(protocol))
  for transfer in protocol.transfers {
    well = transfer.destination
    if skipped.any(other => other.source == well or other.destination == well) { continue }
    expect doses(real, well.name) == doses(wanted, well.name)
    expect mixes(real, well.name) >= mixes(wanted, well.name)
    if well.labware is :plate(_) {
      expect level(real, well.name) == level(wanted, well.name)
      expect_same_concentrations(real, wanted, protocol, well.name)
    }
  }
}

fn expect_same_concentrations(real: Histories, wanted: Histories, protocol: Protocol, well: Str) {
  wells = protocol.transfers.flat_map(transfer => [transfer.source, transfer.destination])
  stocks = Set.of(wells.filter(used => used.labware is not :plate(_)).map(used => used.name))
  for stock in stocks {
    found = concentration(real, stocks, stock, well, total_given(real, well))
    right = concentration(wanted, stocks, stock, well, total_given(wanted, well))
    expect (found - right).abs() <= right * 1e-12  // This allows only for rounding.
  }
}

// Ends with a run that nothing disturbs, and returns what's left after that.
fn run_through(protocol: Protocol, mishaps: [Mishap]) -> Plan {
  with Bench = Model.new(protocol) {
    var plan = Plan.new(protocol)
    for mishap in mishaps + [Mishap {}] {
      next = resume(protocol, run_until(mishap, plan))
      expect_no_extra_dose(protocol)
      for at, transfer in plan.transfers {
        expect transfer.is_left() or next.transfers[at].standing == transfer.standing
      }

      plan = next
    }

    expect plan.jobs.is_empty()
    expect_wells_as_by_hand(plan, protocol)
    plan
  }
}

test "however a run breaks off, no well is dosed twice, and those not skipped end up right" (
  recipe: Recipe,
  mishaps: Mishaps,
) {
  _ = run_through(recipe.protocol(), mishaps)
}

// Each arm has transfers in several pieces, with mixes, and one carries from plate to plate.
fn dilutions() -> Protocol {
  helpers.protocol_of([
    "250uL from buffer to assay:A1 mix 3 x 50uL",
    "250uL from dye to standards:A1",
    "150uL from stock:A1 to standards:A1 mix 3 x 50uL",
    "150uL from assay:A1 to standards:A2",
    "5uL from buffer to assay:A1",
  ])
}

test "whichever step an arm jams in, and whether or not it made it, the rest is safely made" {
  jam = (each(Side.all), StepNumber(each(1..=50)))
  mishap = Mishap { jam, was_jammed_step_made: each(false, true), saved: each(0, 100) }
  _ = run_through(dilutions(), [mishap, mishap])
}

test "whichever step an arm jams in, a dilution is as it would have been, wherever it's made" {
  (well, diluent) = each(("serum:A1", "buffer"), ("dye", "buffer"), ("assay:A3", "dye"))
  protocol = helpers.protocol_of([
    "250uL from buffer to {well}",
    "150uL from {well} to assay:A1",
    "50uL from {diluent} to {well}",
    "50uL from {well} to assay:A2",
  ])
  jam = (each(Side.all), StepNumber(each(1..=50)))
  _ = run_through(protocol, [Mishap { jam, was_jammed_step_made: each(false, true) }])
}

test "whichever step an arm jams in, a resumed touch carries nothing back to its source" {
  protocol = helpers.protocol_of([
    "150uL from buffer to assay:A1 touch mix 2 x 50uL",
    "150uL from serum:A1 to assay:A2 touch",
    "150uL from serum:A1 to assay:A1 touch",
    "5uL from serum:A1 to assay:A3 touch",
  ])
  jam = (each(Side.all), StepNumber(each(1..=50)))
  mishap = Mishap { jam, was_jammed_step_made: each(false, true) }
  _ = run_through(protocol, [mishap, mishap])
}

test "a protocol that draws from no plate loses nothing, however often it's canceled" {
  var protocol = dilutions()
  protocol.transfers.truncate(3)
  mishap = Mishap { canceled_at: Second(each(0..=25)) }
  expect run_through(protocol, List.filled(4, mishap)).count(:done) == 3
}

fn standings_from(protocol: Protocol, log: Str) -> List<Standing> {
  old_log.resume(protocol, log, "old", is_rack_fresh: true).transfers.map(each => each.standing)
}

test "whichever entries a finished log loses, it's refused or it still says the same" (
  recipe: Recipe,
  first: Mishap,
  second: Mishap,
) {
  protocol = recipe.protocol()
  with Bench = Model.new(protocol) {
    var plan = Plan.new(protocol)
    for mishap in [first, second] {
      log = run_until(Mishap { ..mishap, saved: 100 }, plan)
      truth = standings_from(protocol, log)
      lines = log.lines().map(line => "{line}\n")
      for from in 1..lines.size - 1 {
        for until in from + 1..min(from + 4, lines.size) {
          shorter = lines[..from].join("") + lines[until..].join("")
          believed = standings_from(protocol, shorter) catch _ { continue }
          expect believed == truth
        }
      }

      plan = resume(protocol, log)
    }
  }
}
