// Takes one turn for an arm, as a run does. Returns whether it has arrived.
fn Rail.take_turn(edit self, side: Side, goal: Int) -> Bool {
  @finish_move(side)
  @ask_for_way(side, goal)
  match @next_move(side, goal) {
    some(:enter(column)) => @enter(side, column)
    some(:arrived) => {
      @give_up_way(side)
      return true
    }
    none => {}
  }

  false
}

fn rail_with(left: Int, right: Int) -> Rail {
  require right - left > 1

  Rail { left: at_rest(left), right: at_rest(right) }
}

test "while one arm is in column 4, the other may be in 9 or 6, but not in 5" {
  rail = rail_with(4, 9)
  expect rail.is_clear(:right, 9) and rail.is_clear(:right, 6)
  expect not rail.is_clear(:right, each(5, 4, 3, 2))
}

test "a moving arm holds both columns" {
  var rail = rail_with(4, 6)
  rail.enter(:left, 3)
  expect not rail.is_clear(:right, 5)
  rail.finish_move(:left)
  expect rail.is_clear(:right, 5)
}

test "an arm backs off, even from its own goal, for one that asked first" {
  var rail = rail_with(4, 6)
  rail.ask_for_way(:left, 8)
  rail.ask_for_way(:right, 6)
  expect rail.next_move(:left, 8) is none
  expect rail.next_move(:right, 6) == :enter(7)
}

type SmallColumn = Int where 1 <= it <= 6

test "whatever their goals and turns, both arms arrive, and stay on the rail" (
  left_goals: List<SmallColumn>,
  right_goals: List<SmallColumn>,
  turns: List<Side>,
) {
  var rail = Rail.new(6)
  var goals = [left_goals.map(goal => Int(goal)), right_goals.map(goal => Int(goal))]
  fair_turns = List.filled_by(40 * (left_goals.size + right_goals.size), i => Side.all[i % 2])
  for side in turns + fair_turns {
    edit remaining = goals[Int(side)]
    if rail.take_turn(side, remaining.last() else parking(side, 6)) { _ = remaining.pop() }
    expect rail.left.entering >= -2 and rail.right.entering <= 9
  }

  expect goals.all(remaining => remaining.is_empty())
}
