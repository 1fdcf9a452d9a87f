import ./helpers { protocol_of }

// Each transfer is of 5uL, and is written from its source on.
fn soiling(transfers: Str) -> List<Int> {
  lines = transfers.split(',').map(transfer => "5uL from {transfer}")
  find_soiling_touches(protocol_of(lines.map(line => line[..])).transfers).keys()
}

test "a touch is clean on a dry floor, and in the source's own liquid however it got there" {
  source = each("serum:A1", "dye")
  expect soiling("{source} to assay:A1 touch, {source} to assay:A1 touch").is_empty()
  expect soiling("{source} to assay:A1, assay:A1 to assay:A2, {source} to assay:A2 touch")
    .is_empty()
  expect soiling("{source} to assay:A1, assay:A1 to {source} touch").is_empty()
}

test "a dilution is one liquid from then on" {
  expect soiling(
    "buffer to assay:A1, serum:A1 to assay:A1, assay:A1 to assay:A2, assay:A1 to assay:A2 touch"
  ).is_empty()
}

test "a touch in any other liquid soils the tip" {
  expect soiling("dye to assay:A1, serum:A1 to assay:A1 touch") == [2]
  expect soiling("serum:A1 to assay:A1, dye to assay:A1 touch") == [2]
  expect soiling("buffer to assay:A1, dye to assay:A1 touch") == [2]
  expect soiling("dye to {each("buffer", "serum:A1")} touch") == [1]
}

test "a well isn't clean again for being emptied, or for getting the source's liquid last" {
  between = each("assay:A1 to assay:A2", "serum:A1 to assay:A1")
  expect soiling("dye to assay:A1, {between}, serum:A1 to assay:A1 touch") == [3]
}

test "a dilution is neither its sample, nor its water, nor what it was before" {
  dilution = "buffer to assay:A1, serum:A1 to assay:A1"
  other = each("buffer", "serum:A1")
  expect soiling("{dilution}, {other} to assay:A2, assay:A1 to assay:A2 touch") == [4]
  expect soiling("{dilution}, assay:A1 to assay:A2, buffer to assay:A1, assay:A1 to assay:A2 touch")
    == [5]
}
