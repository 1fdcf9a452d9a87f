import ./helpers { protocol_after, protocol_of }

fn jobs_of(transfers: [Str]) -> List<Job> { Plan.new(protocol_of(transfers)).jobs }

test "each arm gets the work on its side" {
  jobs = jobs_of([
    "5uL from stock:A1 to standards:A1",
    "5uL from serum:A1 to assay:A1",
    "5uL from dye to standards:A2",
    "5uL from buffer to assay:A2",
  ])
  expect jobs.map(job => job.arm) == [:right, :left, :right, :left]
  expect jobs[0].span == Span { low: 9, high: 11 }
}

test "work on one side is still shared, by its size" {
  jobs = jobs_of([
    "500uL from serum:A1 to assay:A1",
    "5uL from serum:A2 to assay:A2",
    "5uL from serum:A3 to assay:A3",
    "5uL from serum:A4 to assay:A4",
  ])
  expect jobs.map(job => job.arm) == [:left, :right, :right, :right]
}

test "a job waits for those that fill its wells, or draw from one that it fills" {
  jobs = jobs_of([
    "5uL from dye to assay:A1",
    "5uL from dye to assay:A1",
    "1uL from assay:A1 to assay:B1 mix 1 x 1uL",
    "1uL from assay:A1 to assay:B2",
    "5uL from buffer to assay:A1",
    "5uL from dye to assay:C1",
  ])
  expect jobs.map(job => job.waits_for) == [[], [0], [0], [0, 1, 2], []]
}

test "a protocol is refused if the rack would run out" {
  mixes = List.filled(49, Str("5uL from dye to assay:A1 mix 1 x 1uL"))
  expect jobs_of(mixes).size == 49
  expect jobs_of(mixes + ["5uL from dye to assay:A1"]) fails Mistake {
    line: none,
    message: "the transfers need 50 tips, and the rack has 49",
  }
}

test "a protocol is refused if a tip would touch two samples" {
  expect jobs_of(["5uL from serum:A1 to serum:A2 mix 1 x 1uL"]) fails Mistake { line: 9, .. }
}

test "the transfers that are left keep their numbers, and share tips as if there were no others" {
  jobs = Plan.new(protocol_after([
    ("5uL from buffer to assay:A1", :done),
    ("5uL from dye to assay:A1", :unfinished(2000)),
    ("5uL from serum:A1 to assay:A2", :skipped),
    ("5uL from dye to assay:A3", :not_begun),
    ("5uL from buffer to assay:A3", :not_begun),
  ])).jobs
  expect jobs.map(job => job.batch.transfers.map(transfer => transfer.number)) == [[2, 4], [5]]
  expect jobs.map(job => job.waits_for) == [[], [0]]
}

test "work is shared by the volume that's still lacking" {
  jobs = Plan.new(protocol_after([
    ("500uL from serum:A1 to assay:A1", :unfinished(400_000)),
    ("5uL from serum:A2 to assay:A2", :not_begun),
    ("5uL from serum:A3 to assay:A3", :not_begun),
    ("5uL from serum:A4 to assay:A4", :not_begun),
  ])).jobs
  expect jobs.map(job => job.arm) == [:left, :left, :right, :right]
}

test "what's left is checked with the samples that earlier runs moved" {
  protocol = protocol_after([
    ("5uL from serum:A1 to assay:A1", :done),
    ("5uL from serum:A2 to assay:A1 mix 1 x 1uL", :not_begun),
  ])
  expect Plan.new(protocol) fails Mistake { line: 10, .. }
}

test "a tip is discarded once it's touched off in what an earlier run put there" {
  (standing, tips) = each(
    (Standing.not_begun, [2, 1]),
    (Standing.unfinished(4999), [2, 1]),
    (Standing.unfinished(5000), [3, 0]),  // There's nothing left to touch off.
  )
  jobs = Plan.new(protocol_after([
    ("5uL from dye to assay:A2", :done),
    ("5uL from serum:A1 to assay:A1 touch", :unfinished(1000)),
    ("5uL from serum:A1 to assay:A2 touch", standing),
    ("5uL from serum:A1 to assay:A3 touch", :not_begun),
  ])).jobs
  expect jobs.map(job => job.batch.transfers.size) == tips.filter(size => size > 0)
}
