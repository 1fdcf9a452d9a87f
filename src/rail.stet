// Where the two arms are on their rail, and which of them may move.
//
// The arms can't pass each other. The rail runs three columns past each end of the deck, so an arm
// leaves the whole deck to the other when it's parked there, or stalls in its first move.
import ./protocol { Column }

const clearance = 2  // One column always stays empty between the arms.

pub table Side | other: Side {
  left         | :right
  right        | :left
}

// An arm holds the column that it's in. While it moves, it also holds the one that it's entering.
pub data Carriage { column: Int, entering: Int }

// A stalled arm may move again, and a stopped one won't. Both keep the columns that they hold.
pub type Condition = working | stalled | stopped

// The columns from `low` to `high`, including both.
pub data Span { low: Int, high: Int }

pub data Trip { side: Side, goal: Int }
pub type Move = enter(Int) | arrived

pub type Rail {
  pub readonly left: Carriage,
  pub readonly right: Carriage,
  pub readonly right_of_way: Trip? = none,
  conditions: [Condition; 2] = [:working, :working],
}
  // The arms never hold the same column or neighboring ones, and never cross.
  claim @right.column - @left.column > 1 and @right.column - @left.entering > 1
  claim @right.entering - @left.column > 1 and @right.entering - @left.entering > 1
  // Nothing but a move changes which columns are held. In particular, a stalled arm keeps its own.
  claim every method except [enter, finish_move] { @left == old @left and @right == old @right }

pub fn Span.including(self, column: Int) -> Span {
  Span { low: min(@low, column), high: max(@high, column) }
}

pub fn Span.covers(self, other: Span) -> Bool { @low <= other.low and other.high <= @high }

pub fn parking(side: Side, last_column: Column) -> Int {
  match side {
    :left => 1 - (clearance + 1)
    :right => last_column + (clearance + 1)
  }
}

pub fn Rail.new(last_column: Column) -> Rail {
  Rail { left: at_rest(parking(:left, last_column)), right: at_rest(parking(:right, last_column)) }
}

fn at_rest(column: Int) -> Carriage { Carriage { column, entering: column } }

fn Rail.carriage(self, side: Side) -> Carriage {
  if side is :left { @left } else { @right }
}

// The first arm to ask has the right of way until it arrives, and the other backs off for it.
// Otherwise two arms that wanted each other's columns would wait forever.
pub fn Rail.ask_for_way(edit self, side: Side, goal: Int) {
  claim @right_of_way == Trip { side, goal }
    or (@right_of_way == old @right_of_way and @right_of_way?.side == side.other)

  if @right_of_way?.side != side.other { @right_of_way = Trip { side, goal } }
}

pub fn Rail.give_up_way(edit self, side: Side) {
  if @right_of_way?.side == side { @right_of_way = none }
}

pub fn Rail.condition(self, side: Side) -> Condition { @conditions[Int(side)] }

pub fn Rail.set_condition(edit self, side: Side, condition: Condition) {
  @conditions[Int(side)] = condition
  if condition is not :working { @give_up_way(side) }
}

// The columns that are left to this arm while the other can't move, or none if the other can.
pub fn Rail.reach_alone(self, side: Side) -> Span? {
  claim if result is some(span) {
    every column: Int { (span.low <= column <= span.high) == @is_clear(side, column) }
  }

  if @condition(side.other) is :working { return none }
  match side {
    :left => Span { low: Int.min_value(), high: min(@right.column, @right.entering) - clearance }
    :right => Span { low: max(@left.column, @left.entering) + clearance, high: Int.max_value() }
  }
}

// Whether the arm can get to the column, supposing that the other backs off if it's able to.
pub fn Rail.can_reach(self, side: Side, column: Int) -> Bool {
  @condition(side.other) is :working or @is_clear(side, column)
}

// Returns what an arm that's heading for `goal` can do now, or none if it has to wait.
pub fn Rail.next_move(self, side: Side, goal: Int) -> Move? {
  claim if result is some(:enter(column)) {
    @is_clear(side, column) and (column - @carriage(side).column).abs() == 1
  }

  claim if result is some(:arrived) { @carriage(side).column == goal }

  here = @carriage(side).column
  target = @nearest_allowed(side, goal)
  if here == target {
    return if here == goal { :arrived } else { none }
  }

  next = if target > here { here + 1 } else { here - 1 }
  if @is_clear(side, next) { :enter(next) } else { none }
}

// The column nearest to `goal` that's out of the way of the other arm's trip.
fn Rail.nearest_allowed(self, side: Side, goal: Int) -> Int {
  trip = @right_of_way else return goal
  if trip.side == side { return goal }
  match side {
    :left => min(goal, trip.goal - clearance)
    :right => max(goal, trip.goal + clearance)
  }
}

// Whether an arm could be in this column, with the other where it is now.
pub fn Rail.is_clear(self, side: Side, column: Int) -> Bool {
  match side {
    :left => column <= min(@right.column, @right.entering) - clearance
    :right => column >= max(@left.column, @left.entering) + clearance
  }
}

pub fn Rail.enter(edit self, side: Side, column: Int) {
  require @is_clear(side, column)
  claim @carriage(side) == Carriage { column: (old self).carriage(side).column, entering: column }
  claim @carriage(side.other) == (old self).carriage(side.other)

  if side is :left { @left.entering = column } else { @right.entering = column }
}

// Frees the column that the arm has left.
pub fn Rail.finish_move(edit self, side: Side) {
  claim @carriage(side) == at_rest((old self).carriage(side).entering)
  claim @carriage(side.other) == (old self).carriage(side.other)

  if side is :left { @left.column = @left.entering } else { @right.column = @right.entering }
}

// When both arms want to go somewhere, they're never both told to wait.
pub proof fn one_arm_can_move(rail: Rail, left_goal: i32, right_goal: i32) {
  require rail.left.entering == rail.left.column and rail.right.entering == rail.right.column
  require rail.right_of_way == Trip { side: :left, goal: left_goal }
    or rail.right_of_way == Trip { side: :right, goal: right_goal }

  claim rail.next_move(:left, left_goal) is not none
    or rail.next_move(:right, right_goal) is not none
}
