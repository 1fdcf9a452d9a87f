import sim

test "a stall is read as it's printed" {
  text = each("left:0", "right:30-90")
  expect Stall.read(text).map(stall => stall.text()) == text
}

test "a stall needs an arm, and has to end after it starts" {
  expect Stall.read(each("left", "middle:3", "left:", "left:3-", "left:3-3", "left:-3")) is none
}

test "an arm stalls in each step that overlaps its stall, at any speed" {
  sim.set_max_delay(0ms)
  stall = Stall { side: :left, from: 3, until: 5 }
  with Arms = SimulatedArms.new(each(1, 10), [stall]) {
    // Each of these takes two seconds.
    answers = List.filled_by(4, at => Arms.perform(:left, at + 1, :take_tip(1)))
    expect answers == [:done, :stalled, :stalled, :done]
  }
}
