// Places 0 to 4 in a row, listed from the far end: a plain gate, a gap, and then a swing gate that
// leads from place 2 to either 3 or 4.
const row = Farm {
  is_road: [false, false, false, false, false],
  openings: [
    Opening { a: 4, b: 2, barrier: :right(1) },
    Opening { a: 2, b: 3, barrier: :left(1) },
    Opening { a: 2, b: 1, barrier: :gap },
    Opening { a: 0, b: 1, barrier: :plain(0) },
  ],
  may_mix: [],
}

fn reached_from(start: Size, positions: [Position]) -> List<Int> {
  var range = List.filled_by(5, place => place == start)
  spread(row, positions, edit range)
  List.filled_by(5, place => Int(place)).filter(place => range[place])
}

expect reached_from(0, [:closed, :left_open]) == [0]
expect reached_from(0, [:open, :left_open]) == [0, 1, 2, 3]
expect reached_from(0, [:open, :right_open]) == [0, 1, 2, 4]
expect reached_from(3, [:open, :right_open]) == [3]
expect reached_from(each(0..5), [:unknown, :unknown]) == [0, 1, 2, 3, 4]

fn after(steps: [Step]) -> List<Bool> {
  range_after(row, [:closed, :left_open], [true, false, false, false, false], steps)
}

const open_gate = Step { gate: 0, position: :open }
const close_gate = Step { gate: 0, position: :closed }
const swing_right = Step { gate: 1, position: :right_open }

test "shutting a gate doesn't bring animals back" {
  expect after([open_gate, close_gate]) == [true, true, true, true, false]
  expect after([open_gate, close_gate, swing_right]) == [true, true, true, true, true]
}

test "the order of the steps matters" {
  expect after([swing_right, open_gate]) == [true, true, true, false, true]
  expect after([open_gate, swing_right]) == [true, true, true, true, true]
}
