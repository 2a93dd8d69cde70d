// Where animals could get to. A group's range has a flag for each place, which is set if one of its
// animals could be there. A range only grows as gates move, since shutting a gate doesn't bring
// back an animal that has already gone through it.
import ./farm { Barrier, Farm, Opening, Position, Step }

// ## What an animal can do
// These definitions are for the claims, and share no code with the functions that they judge.

pub spec fn holds_back(barrier: Barrier, positions: [Position]) -> Bool {
  match barrier {
    :gap => false
    :plain(gate) => positions.get(gate) == some(:closed)
    :left(gate) => positions.get(gate) == some(:right_open)
    :right(gate) => positions.get(gate) == some(:left_open)
  }
}

pub spec fn can_cross(farm: Farm, positions: [Position], from: Int, to: Int) -> Bool {
  any opening in farm.openings {
    not holds_back(opening.barrier, positions)
      and ((opening.a == from and opening.b == to) or (opening.b == from and opening.a == to))
  }
}

// A walk lists the places that an animal goes through while the gates stand still.
pub spec fn is_walk(farm: Farm, positions: [Position], walk: [Int]) -> Bool {
  walk.size > 0 and every i in 1..walk.size { can_cross(farm, positions, walk[i - 1], walk[i]) }
}

pub spec fn is_in(range: [Bool], place: Int) -> Bool { range.get(place) == some(true) }

// No opening that lets animals through leads out of the range.
pub spec fn is_fenced(farm: Farm, positions: [Position], range: [Bool]) -> Bool {
  every opening in farm.openings {
    holds_back(opening.barrier, positions) or is_in(range, opening.a) == is_in(range, opening.b)
  }
}

pub spec fn is_within(inner: [Bool], outer: [Bool]) -> Bool {
  every place in 0..inner.size {
    if inner[place] { is_in(outer, place) }
  }
}

pub proof fn no_walk_leaves(farm: Farm, positions: [Position], range: [Bool], walk: [Int]) {
  require is_fenced(farm, positions, range), is_walk(farm, positions, walk), is_in(range, walk[0])

  claim is_in(range, walk[walk.size - 1])

  if walk.size > 1 {
    no_walk_leaves(farm, positions, range, walk[..walk.size - 1])
  }
}

// ## Working out a range

// Adds every place that animals can walk to from the range, while the gates stand still.
pub fn spread(farm: Farm, positions: [Position], edit range: List<Bool>) {
  claim range.size == (old range).size

  // It keeps the places that it had, and no walk leaves it (see `no_walk_leaves`).
  claim is_within(old range, range) and is_fenced(farm, positions, range)

  // It has no place too many, since it's inside any other such range.
  claim every other: [Bool] {
    if is_within(old range, other) and is_fenced(farm, positions, other) { is_within(range, other) }
  }

  loop {
    var has_grown = false
    for opening in farm.openings {
      if range[opening.a] != range[opening.b] and opening.barrier.lets_through(positions) {
        range[opening.a] = true
        range[opening.b] = true
        has_grown = true
      }
    }

    if not has_grown { return }
  }
}
