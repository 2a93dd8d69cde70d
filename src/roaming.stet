// Where animals could get to. A group's range has a flag for each place, which is set if one of its
// animals could be there. A range only grows as gates move, since shutting a gate doesn't bring
// back an animal that has already gone through it.
import ./farm { Barrier, Farm, Opening, Position, Step }

// ## What an animal can do
// These definitions are for the claims, and share no code with the functions that they judge.

pub spec fn holds_back(barrier: Barrier, positions: [Position]) -> Bool {
  match barrier {
    :gap => false
    :plain(gate) => positions.get(gate) == some(:closed)
    :left(gate) => positions.get(gate) == some(:right_open)
    :right(gate) => positions.get(gate) == some(:left_open)
  }
}

pub spec fn can_cross(farm: Farm, positions: [Position], from: Int, to: Int) -> Bool {
  any opening in farm.openings {
    not holds_back(opening.barrier, positions)
      and ((opening.a == from and opening.b == to) or (opening.b == from and opening.a == to))
  }
}

// A walk lists the places that an animal goes through while the gates stand still.
pub spec fn is_walk(farm: Farm, positions: [Position], walk: [Int]) -> Bool {
  walk.size > 0 and every i in 1..walk.size { can_cross(farm, positions, walk[i - 1], walk[i]) }
}

pub spec fn positions_after(positions: [Position], steps: [Step]) -> [Position] {
  claim result.size == positions.size

  last = steps.last() else return positions
  before = positions_after(positions, steps[..steps.size - 1])
  if last.gate < before.size { before.with_item_at(last.gate, last.position) } else { before }
}

// Whether an animal that starts in the range could be in this place once the steps are done, if it
// walks as far as it likes before the first step and after each one.
pub spec fn could_reach(
  farm: Farm,
  positions: [Position],
  range: [Bool],
  steps: [Step],
  place: Int,
) -> Bool {
  any walk: [Int] {
    is_walk(farm, positions_after(positions, steps), walk)
      and walk[walk.size - 1] == place
      and if steps.size == 0 {
        is_in(range, walk[0])
      } else {
        could_reach(farm, positions, range, steps[..steps.size - 1], walk[0])
      }
  }
}

pub spec fn is_in(range: [Bool], place: Int) -> Bool { range.get(place) == some(true) }

// No opening that lets animals through leads out of the range.
pub spec fn is_fenced(farm: Farm, positions: [Position], range: [Bool]) -> Bool {
  every opening in farm.openings {
    holds_back(opening.barrier, positions) or is_in(range, opening.a) == is_in(range, opening.b)
  }
}

pub spec fn is_within(inner: [Bool], outer: [Bool]) -> Bool {
  every place in 0..inner.size {
    if inner[place] { is_in(outer, place) }
  }
}

// The range is what `start` grows to while the gates stand still. No walk leaves it (see
// `no_walk_leaves`), and it has no place too many, since it's inside any other such range.
pub spec fn is_spread_of(range: [Bool], farm: Farm, positions: [Position], start: [Bool]) -> Bool {
  is_within(start, range) and is_fenced(farm, positions, range) and every other: [Bool] {
    if is_within(start, other) and is_fenced(farm, positions, other) { is_within(range, other) }
  }
}

// The range is what `start` grows to, if it spreads before the first step and after each one.
pub spec fn is_range_after(
  range: [Bool],
  farm: Farm,
  positions: [Position],
  start: [Bool],
  steps: [Step],
) -> Bool {
  if steps.size == 0 { return is_spread_of(range, farm, positions, start) }

  any before: [Bool] {
    is_range_after(before, farm, positions, start, steps[..steps.size - 1])
      and is_spread_of(range, farm, positions_after(positions, steps), before)
  }
}

pub proof fn no_walk_leaves(farm: Farm, positions: [Position], range: [Bool], walk: [Int]) {
  require is_fenced(farm, positions, range), is_walk(farm, positions, walk), is_in(range, walk[0])

  claim is_in(range, walk[walk.size - 1])

  if walk.size > 1 {
    no_walk_leaves(farm, positions, range, walk[..walk.size - 1])
  }
}

pub proof fn no_walk_enters(farm: Farm, positions: [Position], range: [Bool], walk: [Int]) {
  require is_fenced(farm, positions, range), is_walk(farm, positions, walk)

  claim if is_in(range, walk[walk.size - 1]) { is_in(range, walk[0]) }

  if walk.size > 1 {
    no_walk_enters(farm, positions, range, walk[..walk.size - 1])
  }
}

// The range has every place that an animal could reach by the end of these steps.
pub spec fn covers(
  range: [Bool],
  farm: Farm,
  positions: [Position],
  start: [Bool],
  steps: [Step],
) -> Bool {
  every place: Int {
    if could_reach(farm, positions, start, steps, place) { is_in(range, place) }
  }
}

proof fn covers_next(
  range: [Bool],
  farm: Farm,
  positions: [Position],
  start: [Bool],
  steps: [Step],
  before: [Bool],
) {
  require is_fenced(farm, positions_after(positions, steps), range), is_within(before, range)
  require if steps.size == 0 {
    before == start
  } else {
    covers(before, farm, positions, start, steps[..steps.size - 1])
  }

  claim covers(range, farm, positions, start, steps)

  now = positions_after(positions, steps)
  prove every walk: [Int] {
    if is_walk(farm, now, walk) and is_in(range, walk[0]) { is_in(range, walk[walk.size - 1]) }
  } by {
    // The range is fenced, so the latest walk ends inside it if it began there.
    no_walk_leaves(farm, now, range, walk)
  }
}

// ## Working out a range

// Adds every place that animals can walk to from the range, while the gates stand still.
pub fn spread(farm: Farm, positions: [Position], edit range: List<Bool>) {
  claim range.size == (old range).size
  claim is_spread_of(range, farm, positions, old range)

  loop {
    var has_grown = false
    for opening in farm.openings {
      if range[opening.a] != range[opening.b] and opening.barrier.lets_through(positions) {
        range[opening.a] = true
        range[opening.b] = true
        has_grown = true
      }
    }

    if not has_grown { return }
  }
}

// A group's range once the gates have been moved, one at a time.
pub fn range_after(farm: Farm, positions: [Position], start: [Bool], steps: [Step]) -> List<Bool> {
  claim result.size == start.size
  claim is_within(start, result) and is_fenced(farm, positions_after(positions, steps), result)
  claim is_range_after(result, farm, positions, start, steps)

  // It misses no place that an animal could have reached, after any of the steps.
  claim every done in 0..=steps.size { covers(result, farm, positions, start, steps[..done]) }

  var now = copy positions, range = copy start
  spread(farm, now, edit range)

  // Animals may walk before the first step too.
  proof covers_next(range, farm, positions, start, steps[..0], start)
  for at, step in steps {
    invariant now == positions_after(positions, steps[..at]) and range.size == start.size

    // The range is just what the steps so far have let the group reach.
    invariant is_range_after(range, farm, positions, start, steps[..at])

    // It still has every place that could be reached after any one of them.
    invariant every done in 0..=at { covers(range, farm, positions, start, steps[..done]) }

    spec before = range
    now[step.gate] = step.position
    spread(farm, now, edit range)
    proof covers_next(range, farm, positions, start, steps[..at + 1], before)
  }

  range
}
