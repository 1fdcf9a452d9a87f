import ./helpers { protocol_of }

fn new_board() -> Board {
  Board.new(Plan.new(protocol_of([
    "5uL from serum:A1 to assay:A1",
    "5uL from dye to assay:A1",
    "5uL from stock:A1 to standards:A1",
  ])))
}

test "each job is handed out once, with the next tip that's there" {
  var board = new_board()
  expect board.begin(:right, none) == Ticket { job: 2, slot: 2 }
  expect board.begin(:right, none) is none
  expect board.begin(:left, none) == Ticket { job: 0, slot: 3 }
}

test "a job isn't handed out until those that it waits for are done" {
  var board = new_board()
  expect board.begin(:left, none)?.job == 0
  expect board.begin(:left, none) is none
  board.finish(0)
  expect board.begin(:left, none)?.job == 1
  expect board.has_waiting_jobs()
  expect board.begin(:right, none)?.job == 2
  expect not board.has_waiting_jobs()
}

test "an arm that's on its own takes the other's job, if it can also reach the rack and the chute" {
  expect new_board().next_job(:right, Span { low: 1, high: 13 }) == 0
  expect new_board().next_job(:right, Span { low: 2, high: 13 }) == 2
  expect new_board().next_job(:right, Span { low: 6, high: 13 }) is none
  expect new_board().next_job(:left, Span { low: -1, high: 5 }) is none
}
