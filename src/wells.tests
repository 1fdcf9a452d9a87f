import ./helpers { protocol_of }

fn verdict(transfers: [Str]) -> Text {
  protocol = protocol_of(transfers)
  check(protocol) catch e { return e.message }
  "accepted"
}

test "a sample may be diluted, and meet itself again" {
  expect verdict([
    "50uL from buffer to assay:A2",
    "50uL from serum:A1 to assay:A1",
    "50uL from dye to assay:A1 mix 2 x 100uL",
    "100uL from assay:A1 to assay:A2 mix 2 x 50uL",
    "5uL from serum:A1 to assay:A2 mix 2 x 50uL",
  ]) == "accepted"
}

test "two samples may share a well, but no tip may enter it" {
  pool: [Str] = ["5uL from serum:A1 to assay:A1", "5uL from serum:A2 to assay:A1"]
  expect verdict(pool + ["5uL from dye to assay:A1"]) == "accepted"

  last = each("5uL from dye to assay:A1 mix 1 x 1uL", "1uL from assay:A1 to assay:A2")
  expect verdict(pool + [last]) == "a tip would touch two different samples in assay:A1"
}

test "a sample is followed through other wells, even one that's been emptied" {
  via = each("assay:A1", "buffer")
  expect verdict([
    "5uL from serum:A1 to {via}",
    "5uL from {via} to assay:B1",
    "5uL from dye to {via}",
    "5uL from {via} to stock:A1 mix 1 x 1uL",
  ]) == "a tip would touch two different samples in stock:A1"
}

test "a plate's well gives only what it was given" {
  expect verdict(["1nL from assay:A1 to assay:A2"]) == "assay:A1 holds only 0uL by then"
  expect verdict([
    "5uL from dye to assay:A1",
    "3uL from assay:A1 to assay:A2",
    "2001nL from assay:A1 to assay:A3",
  ]) == "assay:A1 holds only 2uL by then"
}

test "a mix has to fit the tip and the well" {
  expect verdict(["300uL from dye to assay:A1 mix 1 x 100001nL"]) == "a tip can mix at most 100uL"
  expect verdict(["5uL from dye to assay:A1 mix 1 x 5001nL"]) == "assay:A1 has only 5uL to mix"
}

test "a well's total can't overflow" {
  expect verdict(["{Int.max_value()}nL from dye to assay:A1", "1nL from dye to assay:A1"])
    == "assay:A1 would hold too much to count"
}
