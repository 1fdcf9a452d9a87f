import ./helpers { Recipe, protocol_of }

const dilution: [Str] = [
  "50uL from buffer to assay:A1",
  "5uL from assay:A1 to assay:A2",
  "5uL from assay:A1 to assay:A3",
  "5uL from dye to assay:A1",
  "5uL from dye to assay:A4",
  "5uL from assay:A1 to assay:A5",
]

test "a skip spreads to later transfers in its wells, unless both only draw from them" {
  protocol = protocol_of(dilution)
  var history = History.new(protocol.transfers)
  history.advance(0, :done)
  history.advance(1, :skipped)
  history.advance(2, :unfinished(0))
  expect history.outcome().map(transfer => transfer.standing)
    == [:done, :skipped, :unfinished(0), :skipped, :not_begun, :skipped]
}

test "a transfer can't have been begun before one that it waits for was done" {
  protocol = protocol_of(dilution)
  var history = History.new(protocol.transfers)
  history.advance(4, :done)
  history.advance(0, each(Standing.skipped, Standing.unfinished(50_000)))
  expect history.advance(2, :done) fails OutOfOrder { awaited: 0 }
}

// A transfer has to follow an earlier one that shares a well with it, unless both only draw from
// it.
fn follows(later: Transfer, earlier: Transfer) -> Bool {
  [later.source, later.destination].any(well => {
    is_shared = well == earlier.source or well == earlier.destination
    is_shared and not (well == later.source and well == earlier.source)
  })
}

type Index = Int where 0 <= it < 14

test "on any protocol, the order and the skips match a plain model" (
  recipe: Recipe,
  tries: List<(Index, Bool)>,
) {
  transfers = recipe.protocol().transfers
  var history = History.new(transfers), expected = List.filled(transfers.size, Standing.not_begun)
  for (index, is_done) in tries {
    at = index % transfers.size
    if expected[at] != :not_begun { continue }
    standing: Standing = if is_done { :done } else { :skipped }
    awaited = transfers[..at].filter(earlier => follows(transfers[at], earlier))
    if awaited.all(earlier => expected[earlier.number - 1] == :done) {
      history.advance(at, standing)
      expected[at] = standing
    } else {
      expect history.advance(at, standing) fails OutOfOrder { .. }
    }
  }

  for at, later in transfers {
    awaited = transfers[..at].filter(earlier => follows(later, earlier))
    if awaited.any(earlier => expected[earlier.number - 1] == :skipped) { expected[at] = :skipped }
  }

  expect history.outcome().map(transfer => transfer.standing) == expected
}
