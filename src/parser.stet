// Reads a protocol's text, whose format is in README.md.
import ./protocol {
  Column, Count, Deck, Labware, Mistake, Mix, Protocol, Slot, TipRack, Transfer, Well,
}
import ./volumes { Volume }

const name_characters = ascii_set_where(c => c.is_letter() or c.is_digit() or c is '_' | '-')

type Grid { rows: Count, wells_per_row: Count }
type Container { labware: Labware, column: Column, grid: Grid? }  // A trough has no grid.

type Parser {
  line: Int = 0,
  rack: TipRack? = none,
  waste: Column? = none,
  containers: Map<Text, Container> = Map(),
  used_columns: Set<Column> = Set(),
  transfers: List<Transfer> = [],
}
  claim protocol.are_numbered(@transfers)

pub fn parse(text: Str) -> Protocol {
  claim if succeeds { protocol.are_numbered(result.transfers) }

  var parser = Parser {}
  for index, line in text.trim_prefix("\u{feff}").lines() {
    parser.line = index + 1
    (statement, comment) = line.cut('#')
    parser.check_comment(comment else "")
    parser.read_statement(statement.words().list())
  }

  rack = parser.rack else fail Mistake { line: none, message: "the deck has no tip rack" }
  waste = parser.waste else fail Mistake { line: none, message: "the deck has no waste chute" }
  last_column = parser.used_columns.keys().max() else panic("the rack has a column")
  Protocol { deck: Deck { rack, waste, last_column }, transfers: parser.transfers }
}

// Some editors end a line at these characters and others don't, so it's not safe to guess.
const odd_line_breaks: [Str] = ["\r", "\u{b}", "\u{c}", "\u{85}", "\u{2028}", "\u{2029}"]

fn Parser.check_comment(self, comment: Str) {
  if odd_line_breaks.any(line_break => comment.trim_end().contains(line_break)) {
    fail @mistake("a line break in this comment isn't LF or CR LF, so it could hide a transfer")
  }
}

table usage(keyword: Str) -> Str {
  "tips"     => "tips COLUMN CAPACITY SLOTS, as in: tips 6 200uL 1-96"
  "waste"    => "waste COLUMN, as in: waste 7"
  "samples"  => "samples COLUMN NAME SHAPE, as in: samples 4 serum 8x12"
  "plate"    => "plate COLUMN NAME SHAPE [CAPACITY], as in: plate 9 assay 8x12 360uL"
  "trough"   => "trough COLUMN NAME, as in: trough 11 dye"
  "transfer" => "transfer VOLUME from WELL to WELL [touch] [mix CYCLES x VOLUME]"
  else       => "tips, waste, samples, plate, trough or transfer"
}

fn Parser.read_statement(edit self, words: [Str]) {
  match words {
    [] => {}
    ["tips", column, capacity, slots] => @add_rack(column, capacity, slots)
    ["waste", column] => @add_waste(column)
    ["samples", column, name, shape] => @add_container(:samples, column, name, @grid(shape))
    ["plate", column, name, shape] => @add_container(:plate(none), column, name, @grid(shape))
    ["plate", column, name, shape, capacity] =>
      @add_container(:plate(@volume(capacity)), column, name, @grid(shape))
    ["trough", column, name] => @add_container(:trough, column, name, none)
    ["transfer", volume, "from", source, "to", destination, ..] =>
      @add_transfer(volume, source, destination, words[6..])
    [keyword, ..] => fail @mistake("expected {usage(keyword)}")
  }
}

fn Parser.add_rack(edit self, column: Str, capacity: Str, slots: Str) {
  if @rack is not none { fail @mistake("the deck already has a tip rack") }
  @rack = TipRack {
    column: @occupy(column),
    capacity: @volume(capacity),
    full_slots: @slots(slots),
  }
}

fn Parser.add_waste(edit self, column: Str) {
  if @waste is not none { fail @mistake("the deck already has a waste chute") }
  @waste = @occupy(column)
}

fn Parser.add_container(edit self, labware: Labware, column: Str, name: Str, grid: Grid?) {
  if not name.bytes.all(c => name_characters.has(c)) {
    fail @mistake("{name} isn't a name, which has only a to z, A to Z, digits, - and _")
  }

  if @containers.has(name) { fail @mistake("the name {name} is already in use") }
  container = Container { labware, column: @occupy(column), grid }
  @containers[name] = container
}

fn Parser.add_transfer(edit self, volume: Str, source: Str, destination: Str, rest: [Str]) {
  touch = rest.first() == "touch"
  mix = @mix(if touch { rest[1..] } else { rest })
  transfer = Transfer {
    number: @transfers.size + 1,
    line: @line,
    volume: @volume(volume),
    source: @well(source),
    destination: @well(destination),
    touch,
    mix,
  }

  if transfer.source == transfer.destination { fail @mistake("a transfer needs two wells") }
  @transfers.push(transfer)
}

fn Parser.mix(self, words: [Str]) -> Mix? {
  match words {
    [] => none
    ["mix", cycles, "x", volume] => Mix { cycles: @count(cycles), volume: @volume(volume) }
    else => fail @mistake("expected {usage("transfer")}")
  }
}

fn Parser.occupy(edit self, word: Str) -> Column {
  column = @count(word)
  if not @used_columns.add(column) { fail @mistake("column {column} is already in use") }
  column
}

fn Parser.well(self, word: Str) -> Well {
  (name, place) = word.cut(':')
  container = @containers.get(name) else fail @mistake("no plate or trough above is named {name}")
  Container { labware, column, grid } = container
  shape = grid else {
    if place is not none { fail @mistake("{name} is a trough, which has no wells") }
    return Well { name, column, labware }
  }

  position = shape.position(place else "")
    else fail @mistake("{word} isn't a well from {name}:A1 to {name}:{shape.last_position()}")
  Well { name: "{name}:{position}", column, labware }
}

// Gives a position in the grid its one spelling, so that a01 is A1.
fn Grid.position(self, text: Str) -> Text? {
  letter = (try text.bytes.first()).upper_ascii()
  number = try text.bytes[1..].parse_digits(10)
  if not (0 <= Int(letter) - Int('A') < @rows and 1 <= number <= @wells_per_row) { return none }
  "{Char(letter)}{number}"
}

fn Grid.last_position(self) -> Text { "{Char(u8(Int('A') + @rows - 1))}{@wells_per_row}" }

fn Parser.grid(self, word: Str) -> Grid {
  (rows, some(wells)) = word.cut('x') else fail @mistake("{word} isn't a shape, such as 8x12")
  grid = Grid { rows: @count(rows), wells_per_row: @count(wells) }
  if grid.rows > 26 {
    fail @mistake("a plate's rows are A to Z, so it can't have {grid.rows}")
  }

  grid
}

// Reads slots and ranges of them, as in 1-40,43,49-96.
fn Parser.slots(self, word: Str) -> Set<Slot> {
  var slots = Set<Slot>()
  for range in word.split(',') {
    (from, to) = range.cut('-')
    first = @count(from)
    last = @count(to else from)
    if first > last { fail @mistake("the slots {range} are backward") }
    for slot in first..=last {
      if not slots.add(slot) { fail @mistake("slot {slot} is listed twice") }
    }
  }

  slots
}

fn Parser.count(self, word: Str) -> Count {
  if word.parse_digits(10) is some(number) and Count.of(number) is some(count) { return count }
  fail @mistake("\"{word}\" isn't a whole number from 1 to 65535")
}

fn Parser.volume(self, word: Str) -> Volume {
  volumes.parse(word) else fail @mistake(
    "{word} isn't a volume of one or more whole nanolitres, such as 500nL or 2.5uL"
  )
}

fn Parser.mistake(self, take message: Text) -> Mistake { Mistake { line: @line, message } }
