// A model of the physical deck, written from SPEC.md. It knows only the steps that the arms are
// given, and fails a test at any step that would do harm.
import tasks
import ./instrument { Arms, Step }
import ./protocol { Protocol, Well }
import ./rail { Side }

// Something that happened to a well. `source_had` is how much the source had been given by then,
// and `source_mixes` how often it had been mixed, which together say what liquid this was.
pub type Event =
  | given(source: Text, source_had: Int, source_mixes: Int, nanolitres: Int)
  | taken(Int)
  | mixed(Int)

pub type Histories = Map<Text, List<Event>>

type Tip {
  wells: Set<Text> = Set(),    // That it has drawn from or mixed.
  liquids: Set<Text> = Set(),  // That it has drawn, or been touched off in.
  samples: Set<Text> = Set(),
  load: Event? = none,
}

type Hand {
  column: Int,
  entering: Int,
  tip: Tip? = none,
  unfinished: Step? = none,  // A draw, dispense or mix that it's partway through.
  pending: Step? = none,     // Any step that it's partway through.
  steps: Int = 0,
  actions: List<Step> = [],
}

pub type JamPoint = at_step(Int) | aspirating | entering(column: Int)

// The arm stalls partway through a step, for so many tries, or for good.
pub data Jam { side: Side, point: JamPoint, tries: Int? = none }

pub type Model {
  protocol: Protocol,
  hands: List<Hand>,
  full_slots: Set<Int>,
  samples: Map<Text, Set<Text>> = Map(),
  liquids: Map<Text, Text> = Map(),  // A name for what's in each well, unless it's dry.
  histories: Histories = Map(),
  overlaps: Int = 0,
  jams: List<Jam>,
}

pub shared port Bench = Model {
  start,
  finish,
  are_arms_apart,
  is_tidy,
  is_parked,
  well_histories,
  actions_of,
  unfinished_pipetting,
  overlap_count,
  start_over,
  set_jams,
  clear_up,
  refill_rack,
}

pub fn Model.new(protocol: Protocol, jams: [Jam] = []) -> Model {
  ends: [Int] = [-2, protocol.deck.last_column + 3]
  Model {
    protocol,
    jams,
    hands: ends.map(column => Hand { column, entering: column }),
    full_slots: Set.of(protocol.deck.rack.full_slots.map(slot => Int(slot))),
  }
}

fn Model.start_over(edit self, protocol: Protocol, jams: [Jam]) { self = Model.new(protocol, jams) }

fn Model.set_jams(edit self, jams: [Jam]) { @jams = jams }

// The scientist takes off the tips and parks the arms. A stalled step may have been made after all.
fn Model.clear_up(edit self, were_steps_made: Bool) {
  @jams.clear()
  for side in Side.all {
    hand = @hands[Int(side)]
    if were_steps_made and hand.pending is some(step) { _ = @finish(side, hand.steps + 1, step) }
  }

  @hands = Model.new(@protocol).hands
}

fn Model.refill_rack(edit self) { @full_slots = Model.new(@protocol).full_slots }

fn Model.are_arms_apart(self) -> Bool {
  max(@hands[0].column, @hands[0].entering) + 1 < min(@hands[1].column, @hands[1].entering)
}

fn Model.is_tidy(self) -> Bool { @is_parked(:left) and @is_parked(:right) }

// Whether the arm is off the deck, with no tip.
fn Model.is_parked(self, side: Side) -> Bool {
  hand = @hands[Int(side)]
  hand.tip is none and not (1 <= hand.column <= @protocol.deck.last_column)
}

fn Model.well_histories(self) -> Histories { @histories }

// The steps that an arm has finished, apart from its moves.
fn Model.actions_of(self, side: Side) -> List<Step> { @hands[Int(side)].actions }

fn Model.unfinished_pipetting(self, side: Side) -> Step? { @hands[Int(side)].unfinished }

// How many times one arm began to pipette while the other was pipetting.
fn Model.overlap_count(self) -> Int { @overlaps }

fn Model.start(edit self, side: Side, number: Int, step: Step) {
  if number <= @hands[Int(side)].steps { return }
  expect number == @hands[Int(side)].steps + 1
  is_other_busy = @hands[1 - Int(side)].unfinished is not none
  edit hand = @hands[Int(side)]
  hand.pending = step
  match step {
    :move(column) => {
      expect (column - hand.column).abs() == 1 and -2 <= column <= @protocol.deck.last_column + 3
      hand.entering = column
    }
    :aspirate(well, _) | :dispense(well, _, _) | :mix(well, _) => {
      expect hand.column == well.column
      hand.unfinished = step
      if step is :dispense(_, volume, _) and well.labware is :plate(some(capacity)) {
        expect level(@histories, well.name) + volume <= capacity
      }

      if is_other_busy { @overlaps += 1 }
    }
    :take_tip(_) => expect hand.column == @protocol.deck.rack.column
    :discard_tip => expect hand.column == @protocol.deck.waste
  }
}

fn JamPoint.is_at(self, number: Int, step: Step) -> Bool {
  match self {
    :at_step(jammed) => number == jammed
    :aspirating => step is :aspirate(_, _)
    :entering(column) => step == :move(column)
  }
}

// Returns false if the arm is jammed.
fn Model.finish(edit self, side: Side, number: Int, step: Step) -> Bool {
  var hand = @hands[Int(side)]
  if number <= hand.steps { return true }
  for edit jam in @jams {
    if jam.side == side and jam.point.is_at(number, step) and jam.tries != 0 {
      jam.tries = jam.tries.map(tries => tries - 1)
      return false
    }
  }

  match step {
    :move(column) => hand.column = column
    :take_tip(slot) => {
      expect hand.tip is none and @full_slots.has(slot)
      @full_slots.swap_remove(slot)
      hand.tip = Tip {}
    }
    :aspirate(well, _) | :dispense(well, _, _) | :mix(well, _) => {
      edit tip = hand.tip else panic("the arm has no tip")
      @use_tip(edit tip, well, step)
    }
    :discard_tip => {
      expect hand.tip is some(tip) and tip.load is none  // No liquid is thrown away.
      hand.tip = none
    }
  }

  if step is not :move(_) { hand.actions.push(step) }
  hand.unfinished = none
  hand.pending = none
  hand.steps = number
  @hands[Int(side)] = hand
  true
}

fn Model.use_tip(edit self, edit tip: Tip, well: Well, step: Step) {
  edit in_well = @samples.get_or_insert(well.name, Set())
  if well.labware is :samples { in_well.add(well.name) }
  if well.labware is not :plate(_) and not @liquids.has(well.name) {
    @liquids[well.name] = well.name
  }

  if step is not :dispense(_, _, _) {
    tip.wells.add(well.name)
    tip.samples.add_all(in_well)
    expect tip.samples.size <= 1 and tip.load is none
  }

  match step {
    :aspirate(_, volume) => {
      expect volume <= @protocol.deck.rack.capacity

      // Nothing is carried back into a source.
      tip.liquids.add(@liquids[well.name])
      expect tip.wells.size == 1 and tip.liquids.size == 1
      tip.load = draw(edit @histories, well.name, volume)
    }
    :dispense(_, volume, height) => {
      load = tip.load.take() else panic("the tip is empty")
      expect load is :given(_, _, _, held) and held == volume
      in_well.add_all(tip.samples)
      record(edit @histories, well.name, load)

      [poured] = tip.liquids.keys() else panic("the tip drew one liquid")
      edit liquid = @liquids.get_or_insert(well.name, poured)
      if liquid != poured {
        liquid = "{well.name} at {total_given(@histories, well.name)} nL"
      }

      if height is :touching {
        tip.liquids.add(liquid)
        tip.samples.add_all(in_well)
        expect tip.samples.size <= 1
      }
    }
    :mix(_, volume) => {
      expect volume <= @protocol.deck.rack.capacity
      record(edit @histories, well.name, :mixed(volume))
    }
    else => panic("that step doesn't use a well")
  }
}

// Takes liquid from a well, and returns what giving it to another would be.
fn draw(edit histories: Histories, source: Str, nanolitres: Int) -> Event {
  record(edit histories, source, :taken(nanolitres))
  mixes = histories[source].count(event => event is :mixed(_))
  :given(source, total_given(histories, source), mixes, nanolitres)
}

// Pieces of the same liquid are added together, so a history doesn't depend on the split.
pub fn record(edit histories: Histories, well: Str, event: Event) {
  edit history = histories.get_or_insert(well, [])
  if history.last() is some(last) and last.joined(event) is some(both) {
    history[history.size - 1] = both
  } else {
    history.push(event)
  }
}

fn Event.joined(self, next: Event) -> Event? {
  match (self, next) {
    (:given(source, had, mixes, amount), :given(a, b, c, more))
      if (a, b, c) == (source, had, mixes) => :given(source, had, mixes, amount + more)
    (:taken(amount), :taken(more)) => :taken(amount + more)
    else => none
  }
}

pub fn Event.is_part_of(self, whole: Event) -> Bool {
  match (self, whole) {
    (:given(source, had, mixes, amount), :given(a, b, c, total)) =>
      (a, b, c) == (source, had, mixes) and amount <= total
    (:taken(amount), :taken(total)) => amount <= total
    else => self == whole
  }
}

// How much a well has been given in all.
pub fn total_given(histories: Histories, well: Str) -> Int {
  history: List<Event> = histories.get(well) else []
  history.sum(event => if event is :given(_, _, _, amount) { amount } else { 0 })
}

// How much is in a well that started empty. A draw counts only once it's finished.
pub fn level(histories: Histories, well: Str) -> Int {
  history: List<Event> = histories.get(well) else []
  total_given(histories, well)
    - history.sum(event => if event is :taken(amount) { amount } else { 0 })
}

// Each sample well and trough starts with this much, which is enough for any test.
const starting_nanolitres = 20_000_000.0

// How much of a well's liquid began in `stock`, from 0 to 1, once the well had been given `had`.
pub fn concentration(
  histories: Histories,
  stocks: Set<Text>,
  stock: Str,
  well: Str,
  had: Int,
) -> F64 {
  var volume = if stocks.has(well) { starting_nanolitres } else { 0.0 }
  var share = if well == stock { 1.0 } else { 0.0 }, given = 0
  history: List<Event> = histories.get(well) else []
  for event in history {
    if given == had { break }
    match event {
      :given(source, source_had, _, amount) => {
        poured = concentration(histories, stocks, stock, source, source_had)
        share = (share * volume + poured * F64(amount)) / (volume + F64(amount))
        volume += F64(amount)
        given += amount
      }
      :taken(amount) => volume -= F64(amount)
      :mixed(_) => {}
    }
  }

  share
}

// What the wells would have been through if someone had made each transfer by hand, in order.
pub fn by_hand(protocol: Protocol) -> Histories {
  var histories: Histories = Map()
  for transfer in protocol.transfers {
    liquid = draw(edit histories, transfer.source.name, transfer.volume)
    record(edit histories, transfer.destination.name, liquid)
    if transfer.mix is some(mix) {
      for _ in 0..mix.cycles {
        record(edit histories, transfer.destination.name, :mixed(mix.volume))
      }
    }
  }

  histories
}

// However early a run ends, no well may have skipped anything that it would have had by hand.
pub fn expect_start_of_run_by_hand(protocol: Protocol) {
  whole = by_hand(protocol)
  for well, history in Bench.well_histories() {
    last = history.size - 1
    expect whole.has(well) and history.size <= whole[well].size
    expect history[..last] == whole[well][..last] and history[last].is_part_of(whole[well][last])
  }
}

pub data FakeArms { action_time: Duration = 1s }

pub FakeArms is Arms {
  fn perform(self, side: Side, number: Int, step: Step) -> Arms.perform {
    Bench.start(side, number, step)
    _ = tasks.sleep(if step is :move(_) { 200ms } else { @action_time })
    if Bench.finish(side, number, step) { :done } else { :stalled }
  }
}
