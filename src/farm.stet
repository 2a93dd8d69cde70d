// A farm as the rules see it. Places, gates and groups are numbered from 0, and have no names.
import json { Json }
import sql { Row }

// A plain gate is open or closed. A swing gate hangs between two ways, its left and its right, and
// always has one open and the other shut. Either kind is `unknown` until somebody reports it.
pub type Position = open | closed | left_open | right_open | unknown
pub Position is Json
pub Position is Row

// What can shut an opening: nothing, a plain gate, or one side of a swing gate.
pub type Barrier = gap | plain(Size) | left(Size) | right(Size)

// A way between two places, which animals can take in either direction.
pub data Opening { a: Size, b: Size, barrier: Barrier }

pub data Farm {
  is_road: List<Bool>,  // for each place
  openings: List<Opening>,
  may_mix: List<(Size, Size)>,  // pairs of groups, in either order
}

// Puts one gate in a position.
pub data Step { gate: Size, position: Position }

pub fn Barrier.gate(self) -> Size? {
  match self {
    :gap => none
    :plain(gate) | :left(gate) | :right(gate) => gate
  }
}

// Only a gate that's known to be across an opening holds animals back.
pub fn Barrier.lets_through(self, positions: [Position]) -> Bool {
  match self {
    :gap => true
    :plain(gate) => positions[gate] != :closed
    :left(gate) => positions[gate] != :right_open
    :right(gate) => positions[gate] != :left_open
  }
}

// The step that opens it, which a gap doesn't need.
pub fn Barrier.opened_by(self) -> Step? {
  match self {
    :gap => none
    :plain(gate) => Step { gate, position: :open }
    :left(gate) => Step { gate, position: :left_open }
    :right(gate) => Step { gate, position: :right_open }
  }
}

// An unknown gate may let the bull out, but it can't be relied on to let the cows in.
pub fn Barrier.is_known_open(self, positions: [Position]) -> Bool {
  step = @opened_by() else return true
  positions[step.gate] == step.position
}

// Whether the step is for this barrier's gate, and suits its kind.
pub fn Barrier.can_take(self, step: Step) -> Bool {
  @gate() == some(step.gate) and match step.position {
    :open | :closed => self is :plain(_)
    :left_open | :right_open => self is :left(_) | :right(_)
    :unknown => false
  }
}

pub fn Farm.has_swing_gates(self) -> Bool { @openings.any(opening => opening.barrier is :left(_)) }

pub fn Opening.joins(self, a: Size, b: Size) -> Bool { (@a, @b) == (a, b) or (@a, @b) == (b, a) }

pub fn Opening.other_end(self, place: Size) -> Size {
  if @a == place { @b } else { @a }
}

pub proof fn an_unknown_gate_lets_animals_through(positions: [Position], gate: Size) {
  require gate < positions.size, positions[gate] == :unknown

  claim Barrier.plain(gate).lets_through(positions)
  claim Barrier.left(gate).lets_through(positions) and Barrier.right(gate).lets_through(positions)
}

pub proof fn a_swing_gate_shuts_one_way(positions: [Position], gate: Size) {
  require gate < positions.size

  claim Barrier.left(gate).lets_through(positions) or Barrier.right(gate).lets_through(positions)
  claim if positions[gate] is :left_open | :right_open {
    Barrier.left(gate).lets_through(positions) != Barrier.right(gate).lets_through(positions)
  }
}
