import ./helpers { protocol_of }

fn numbers(transfers: [Str]) -> List<List<Int>> {
  group(protocol_of(transfers).transfers, Set())
    .map(batch => batch.transfers.map(each => each.number))
}

test "a tip is kept until the source changes or it mixes" {
  expect numbers([
    "5uL from dye to assay:A1",
    "5uL from dye to assay:A2 mix 1 x 1uL",
    "5uL from dye to assay:A3",
    "5uL from serum:A1 to assay:A1",
    "5uL from serum:A1 to assay:A2",
    "5uL from serum:A2 to assay:A3",
  ]) == [[1, 2], [3], [4, 5], [6]]
}

test "no transfers need no tips" { expect numbers([]).is_empty() }
