import ./helpers { protocol_of }

fn new_board() -> Board {
  Board.new(Plan.new(protocol_of([
    "5uL from serum:A1 to assay:A1",
    "5uL from dye to assay:A1",
    "5uL from stock:A1 to standards:A1",
  ])))
}

test "each job is handed out once, with the next tip that's there" {
  var board = new_board()
  expect board.begin(:right) == Ticket { job: 2, slot: 2 }
  expect board.begin(:right) is none
  expect board.begin(:left) == Ticket { job: 0, slot: 3 }
}

test "a job isn't handed out until those that it waits for are done" {
  var board = new_board()
  expect board.begin(:left)?.job == 0
  expect board.begin(:left) is none
  board.finish(0)
  expect board.begin(:left)?.job == 1
  expect board.has_waiting_jobs()
  expect board.begin(:right)?.job == 2
  expect not board.has_waiting_jobs()
}
