test parse {
  "500nL"      => 500
  "5.0nL"      => 5
  "5.5nL"      => none
  "0.0nL"      => none
  "1.0000uL"   => 1000
  "2.5uL"      => 2500
  "2.5µL"      => 2500
  "2.5μL"      => 2500
  "1.000001mL" => 1_000_001
  "0.0005uL"   => none
  "0.5nL"      => none
  "0uL"        => none
  "-3uL"       => none
  "25"         => none
  "uL"         => none
  "1e30mL"     => none
}

test format {
  1       => "0.001uL"
  2500    => "2.5uL"
  100_000 => "100uL"
}

test "a volume reads back as it's printed" (volume: Volume) {
  expect parse(format(volume)) == volume
}

test "zeros after the point change nothing, in any unit" (volume: Volume) {
  zeros = "0".repeat(each(1, 4, 30))
  expect parse("{volume}nL") == volume and parse("{volume}.{zeros}nL") == volume
  expect parse("{volume / 1000}.{(volume % 1000).zero_pad(3)}{zeros}uL") == volume
  expect parse("{volume / 1_000_000}.{(volume % 1_000_000).zero_pad(6)}{zeros}mL") == volume
}

fn pieces(volume: Volume, capacity: Volume) -> List<Int> {
  var all = List<Int>(), left: Int = volume
  while left > 0 {
    piece = next_piece(left, capacity)
    all.push(piece)
    left -= piece
  }

  all
}

test pieces {
  200, 200 => [200]
  201, 200 => [101, 100]
  500, 200 => [167, 167, 166]
}

test "the pieces are as few and as equal as they can be" {
  for volume in 1..=60 {
    for capacity in 1..=20 {
      all = pieces(volume, capacity)
      expect all.sum() == volume
      expect (all.size - 1) * capacity < volume and all.size == piece_count(volume, capacity)
      expect all.all(piece => piece <= capacity and (piece - all[0]).abs() <= 1)
    }
  }
}

test "the largest volume is split without overflow" {
  expect pieces(Int.max_value(), Int.max_value()) == [Int.max_value()]
  expect pieces(Int.max_value(), 1 << 62) == [1 << 62, (1 << 62) - 1]
}
