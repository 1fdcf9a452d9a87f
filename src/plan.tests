import ./helpers { protocol_of }

fn jobs_of(transfers: [Str]) -> List<Job> { Plan.new(protocol_of(transfers)).jobs }

test "each arm gets the work on its side" {
  jobs = jobs_of([
    "5uL from stock:A1 to standards:A1",
    "5uL from serum:A1 to assay:A1",
    "5uL from dye to standards:A2",
    "5uL from buffer to assay:A2",
  ])
  expect jobs.map(job => job.arm) == [:right, :left, :right, :left]
  expect jobs[0].span == Span { low: 9, high: 11 }
}

test "work on one side is still shared, by its size" {
  jobs = jobs_of([
    "500uL from serum:A1 to assay:A1",
    "5uL from serum:A2 to assay:A2",
    "5uL from serum:A3 to assay:A3",
    "5uL from serum:A4 to assay:A4",
  ])
  expect jobs.map(job => job.arm) == [:left, :right, :right, :right]
}

test "a job waits for those that fill its wells, or draw from one that it fills" {
  jobs = jobs_of([
    "5uL from dye to assay:A1",
    "5uL from dye to assay:A1",
    "1uL from assay:A1 to assay:B1 mix 1 x 1uL",
    "1uL from assay:A1 to assay:B2",
    "5uL from buffer to assay:A1",
    "5uL from dye to assay:C1",
  ])
  expect jobs.map(job => job.waits_for) == [[], [0], [0], [0, 1, 2], []]
}

test "a protocol is refused if the rack would run out" {
  mixes = List.filled(49, Str("5uL from dye to assay:A1 mix 1 x 1uL"))
  expect jobs_of(mixes).size == 49
  expect jobs_of(mixes + ["5uL from dye to assay:A1"]) fails Mistake {
    line: none,
    message: "the transfers need 50 tips, and the rack has 49",
  }
}

test "a protocol is refused if a tip would touch two samples" {
  expect jobs_of(["5uL from serum:A1 to serum:A2 mix 1 x 1uL"]) fails Mistake { line: 9, .. }
}
