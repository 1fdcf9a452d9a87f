const deck = """
  samples 4 serum 8x12
  tips 6 200uL 1-3,7  # Some tips were used yesterday.
  waste 7
  trough 11 dye
  plate 9 assay 2x3

  """

test "a protocol is read" {
  text = deck + "\n\ttransfer 2.5uL from serum:h012 to assay:B3 mix 3 x 2uL\r\n"
  expect parse("\u{feff}" + text) == Protocol {
    deck: Deck {
      rack: TipRack { column: 6, capacity: 200_000, full_slots: Set.of([1, 2, 3, 7]) },
      waste: 7,
      last_column: 11,
    },
    transfers: [
      Transfer {
        number: 1,
        line: 7,
        source: Well { name: "serum:H12", column: 4, labware: :samples },
        destination: Well { name: "assay:B3", column: 9, labware: :plate(none) },
        volume: 2500,
        mix: Mix { cycles: 3, volume: 2000 },
      },
    ],
  }
}

fn refusal(text: Str) -> Text {
  _ = parse(text) catch e { return e.message }
  "accepted"
}

test refusal {
  ""                 => "the deck has no tip rack"
  "tips 1 1uL 1"     => "the deck has no waste chute"
  "tips 1 1uL 5-2"   => "the slots 5-2 are backward"
  "tips 1 1uL 1-5,5" => "slot 5 is listed twice"
  "tips 1 1uL 1,"    => `"" isn't a whole number from 1 to 65535`
  "waste 0"          => `"0" isn't a whole number from 1 to 65535`
  "waste 65536"      => `"65536" isn't a whole number from 1 to 65535`
  "waste"            => "expected waste COLUMN, as in: waste 7"
  "shake 3"          => "expected tips, waste, samples, plate, trough or transfer"
  "plate 1 p 96"     => "96 isn't a shape, such as 8x12"
  "plate 1 p 27x2"   => "a plate's rows are A to Z, so it can't have 27"
  "trough 1 a:b"     => "a:b isn't a name, which has only a to z, A to Z, digits, - and _"
}

test "only a plate may have a capacity, which has to be a volume" {
  protocol = parse(deck + "plate 1 deep 8x12 2mL\ntransfer 1uL from dye to deep:H12")
  expect protocol.transfers[0].destination.labware == :plate(2_000_000)

  expect refusal("samples 1 s 8x12 360uL").starts_with("expected samples COLUMN NAME SHAPE,")
  expect refusal("trough 1 t 360uL").starts_with("expected trough COLUMN NAME,")
  expect refusal("plate 1 p 8x12 360 uL").starts_with("expected plate COLUMN NAME SHAPE [CAPACITY]")
  capacity = each("360", "0uL", "-1uL", "0.5nL")
  expect refusal("plate 1 p 8x12 {capacity}").starts_with("{capacity} isn't a volume")
}

fn refusal_on_deck(line: Str) -> Text { refusal(deck + line) }

test refusal_on_deck {
  "tips 1 1uL 1"                           => "the deck already has a tip rack"
  "waste 1"                                => "the deck already has a waste chute"
  "trough 7 water"                         => "column 7 is already in use"
  "trough 1 serum"                         => "the name serum is already in use"
  "transfer 1uL from ink to assay:A1"      => "no plate or trough above is named ink"
  "transfer 1uL from dye:A1 to assay:A1"   => "dye is a trough, which has no wells"
  "transfer 1uL from serum:a1 to serum:A1" => "a transfer needs two wells"
}

test "a well has to be on its plate" {
  well = each("assay", "assay:", "assay:C1", "assay:A4", "assay:A0", "assay:11", "assay:é1")
  expect parse(deck + "transfer 1uL from dye to {well}") fails Mistake {
    line: 6,
    message: "{well} isn't a well from assay:A1 to assay:B3",
  }
}

test "a volume needs its unit" {
  expect refusal_on_deck("transfer 10 from dye to assay:A1").starts_with("10 isn't a volume")
}

test "a comment that ends in a lone carriage return doesn't hide the next line" {
  expect parse(deck + "# The blank.\rtransfer 5uL from dye to assay:A1\n") fails Mistake {
    line: 6,
    ..,
  }
}

test "no transfer is silently lost, whatever ends the line before it" {
  // These are all the ways in which Unicode says that a line must end.
  ending = each("\n", "\r\n", "\r", "\u{b}", "\u{c}", "\u{85}", "\u{2028}", "\u{2029}")
  transfer = "transfer 5uL from dye to assay:A1"
  before = each("", "#", "# 5 µL", "trough 1 water", "trough 1 water # fresh", "{transfer} # one")
  text = deck + before + ending + transfer + each("", " # two", "\n")
  protocol = parse(text) catch e {
    expect not ending.ends_with("\n") and e.line == 6
    return
  }

  expect protocol.transfers.size == text.count("transfer ")
}

test "a comment may hold other text, and end in stray white space" {
  comment = each("transfer 5uL from dye to assay:A1", "5 µL\tat 37 °C – #2", "old\r", "page\u{c}")
  expect parse(deck + "# {comment}\r\n") == parse(deck)
}

test "touch comes once, after the destination and before any mix" {
  transfer = "transfer 5uL from dye to assay:A1"
  mix = each("", " mix 2 x 1uL")
  plain = parse(deck + transfer + mix).transfers[0]
  expect not plain.touch
  expect parse(deck + "{transfer} touch{mix}").transfers == [Transfer { ..plain, touch: true }]

  wrong = each("touch touch{mix}", "mix 2 x 1uL touch", "touch mix 2 x 1uL touch", "touch mix")
  expect parse(deck + "{transfer} {wrong}") fails Mistake {
    line: 6,
    message: "expected transfer VOLUME from WELL to WELL [touch] [mix CYCLES x VOLUME]",
  }
}

test "a plate or a trough may be named touch" {
  (labware, well) = each(("trough 1 touch", "touch"), ("plate 1 touch 1x1", "touch:A1"))
  (word, touch) = each(("", false), (" touch", true))
  transfer = parse(deck + "{labware}\ntransfer 5uL from dye to {well}{word}").transfers[0]
  expect transfer.destination.name == well and transfer.touch == touch
}
