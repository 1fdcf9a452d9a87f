import ./helpers { deck, protocol_of }
import ./parser

fn verdict(transfers: [Str]) -> Text {
  protocol = protocol_of(transfers)
  check(protocol) catch e { return e.message }
  "accepted"
}

test "a sample may be diluted, and meet itself again" {
  expect verdict([
    "50uL from buffer to assay:A2",
    "50uL from serum:A1 to assay:A1",
    "50uL from dye to assay:A1 mix 2 x 100uL",
    "100uL from assay:A1 to assay:A2 mix 2 x 50uL",
    "5uL from serum:A1 to assay:A2 mix 2 x 50uL",
  ]) == "accepted"
}

test "two samples may share a well, but no tip may enter it" {
  pool: [Str] = ["5uL from serum:A1 to assay:A1", "5uL from serum:A2 to assay:A1"]
  expect verdict(pool + ["5uL from dye to assay:A1"]) == "accepted"

  last = each(
    "5uL from dye to assay:A1 mix 1 x 1uL",
    "5uL from dye to assay:A1 touch",
    "1uL from assay:A1 to assay:A2",
  )
  expect verdict(pool + [last]) == "a tip would touch two different samples in assay:A1"
}

test "a sample isn't touched off in a well that has another" {
  first = "5uL from serum:A1 to assay:A1 touch"
  expect verdict([first, first, "5uL from dye to assay:A1 touch"]) == "accepted"
  expect verdict([first, "5uL from serum:A2 to assay:A1"]) == "accepted"

  well = each("assay:A1", "serum:A1")
  expect verdict([first, "5uL from serum:A2 to {well} touch"])
    == "a tip would touch two different samples in {well}"
}

test "a sample is followed through other wells, even one that's been emptied" {
  via = each("assay:A1", "buffer")
  expect verdict([
    "5uL from serum:A1 to {via}",
    "5uL from {via} to assay:B1",
    "5uL from dye to {via}",
    "5uL from {via} to stock:A1 mix 1 x 1uL",
  ]) == "a tip would touch two different samples in stock:A1"
}

test "a plate's well gives only what it was given" {
  expect verdict(["1nL from assay:A1 to assay:A2"]) == "assay:A1 holds only 0uL by then"
  expect verdict([
    "5uL from dye to assay:A1",
    "3uL from assay:A1 to assay:A2",
    "2001nL from assay:A1 to assay:A3",
  ]) == "assay:A1 holds only 2uL by then"
}

test "a mix has to fit the tip and the well" {
  expect verdict(["300uL from dye to assay:A1 mix 1 x 100001nL"]) == "a tip can mix at most 100uL"
  expect verdict(["5uL from dye to assay:A1 mix 1 x 5001nL"]) == "assay:A1 has only 5uL to mix"
}

test "a well's total can't overflow" {
  expect verdict(["{Int.max_value()}nL from dye to assay:A1", "1nL from dye to assay:A1"])
    == "assay:A1 would hold too much to count"
}

test "a total that's too much to count is past any capacity" {
  protocol = parser.parse(
    deck + """
      plate 4 small 1x1 360uL
      transfer 1nL from dye to small:A1
      transfer {Int.max_value()}nL from dye to small:A1
      """
  )
  expect check(protocol) fails Mistake {
    line: 11,
    message: "small:A1 would hold too much to count, and its capacity is 360uL",
  }
}

table Vessel | well: Str  | limit: Int? {
  trough     | "dye"      | none
  unlimited  | "assay:A1" | none
  first      | "small:A1" | 6
  second     | "small:A2" | 6
  deep       | "deep:A1"  | 9
}

type Drops = Int where 1 <= it <= 7

test "a protocol is refused at the first transfer that overfills a well, and only then" (
  pours: List<(Vessel, Vessel, Drops)>,
) {
  var text = deck + "plate 4 small 1x2 6uL\nplate 7 deep 1x1 9uL\n"
  var levels = List.filled(Vessel.all.size, 0), first: Mistake? = none
  for (wanted, to, drops) in pours {
    from = if levels[Int(wanted)] >= drops { wanted } else { Vessel.trough }
    if from == to { continue }
    text.add("transfer {drops}uL from {from.well} to {to.well}\n")
    levels[Int(from)] -= drops
    levels[Int(to)] += drops
    if first is none and to.limit is some(limit) and levels[Int(to)] > limit {
      message = "{to.well} would hold {levels[Int(to)]}uL, and its capacity is {limit}uL"
      first = Mistake { line: text.count("\n"), message }
    }
  }

  protocol = parser.parse(text)
  var refusal: Mistake? = none
  check(protocol) catch e { refusal = e }
  expect refusal == first
}
