// Finds the steps that shut a group in once it has arrived. Its pen is everywhere that it can then
// get to from its destination.
import ./budget { Budget }
import ./farm { Position, Step }
import ./trial { Ground, Trial }

// Shuts every plain gate that leads out of the pen, and turns each swing gate that can safely make
// it smaller. `arrived` has stragglers everywhere along the way, so no turn relies on their having
// kept up.
pub fn shut_behind(ground: Ground, arrived: Trial, edit budget: Budget) -> List<Step> {
  var steps = pen_of(ground, arrived.positions, edit budget).shuts
  loop {
    now = arrived.after(ground, steps) else panic("the steps were safe when they were chosen")
    more = shrinking_steps(ground, now, edit budget)
    if more.is_empty() { return steps }

    shuts_first = (steps + more).sorted_by(step => step.position != :closed)
    steps = without_needless(ground, arrived, shuts_first, edit budget)
  }
}

// The pen has `size` places once the `shuts` are done.
data Pen { size: Size, shuts: List<Step>, turns: List<Step> }

fn pen_of(ground: Ground, positions: [Position], edit budget: Budget) -> Pen {
  var is_inside = List.filled(ground.exits.size, false), pending: List<Size> = [ground.errand.to]
  var unshut = Set<Size>(), swings = Set<Size>()
  while pending.pop() is some(place) {
    if is_inside[place] { continue }
    is_inside[place] = true
    for exit in ground.exits[place] {
      if not exit.barrier.lets_through(positions) { continue }
      match exit.barrier {
        :plain(gate) => {
          unshut.add(gate)
          continue
        }
        :left(gate) | :right(gate) => { swings.add(gate) }
        :gap => {}
      }

      pending.push(if exit.a == place { exit.b } else { exit.a })
    }
  }

  budget.exert_lightly(unshut.size + swings.size)
  ways_out = unshut.keys()
    .sorted()
    .filter(gate => ground.gate_openings[gate].any(way => is_inside[way.a] != is_inside[way.b]))
  Pen {
    size: is_inside.count(is_here => is_here),
    shuts: ways_out.map(gate => Step { gate, position: :closed }),
    turns: swings.keys()
      .sorted()
      .flat_map(gate => [Step { gate, position: :left_open }, Step { gate, position: :right_open }])
      .filter(turn => positions[turn.gate] != turn.position),
  }
}

fn pen_after(ground: Ground, positions: [Position], turn: Step, edit budget: Budget) -> Pen {
  var turned = copy positions
  turned[turn.gate] = turn.position
  pen_of(ground, turned, edit budget)
}

// Tries each turn once, beginning with the one that would gain the most. A turn can open a new way
// from the pen, so it comes with the plain gates that then have to be shut.
fn shrinking_steps(ground: Ground, take now: Trial, edit budget: Budget) -> List<Step> {
  pen = pen_of(ground, now.positions, edit budget)
  sized = pen.turns.map(turn => (pen_after(ground, now.positions, turn, edit budget).size, turn))

  var steps = List<Step>(), size = pen.size
  for (_, turn) in sized.sorted_by(pair => pair.0) {
    smaller = pen_after(ground, now.positions, turn, edit budget)
    if smaller.size >= size { continue }

    more = smaller.shuts + [turn]
    now = now.after(ground, more) else continue
    steps.append(more)
    size = smaller.size
  }

  steps
}

// No one step of the result can be left out, or the pen would be larger or a turn unsafe.
fn without_needless(
  ground: Ground,
  arrived: Trial,
  take steps: List<Step>,
  edit budget: Budget,
) -> List<Step> {
  var size = shut_size(ground, arrived, steps, edit budget) else panic("the steps leave a way out")
  loop {
    count_before = steps.size
    var at = 0
    while at < steps.size {
      shorter = steps[..at] + steps[at + 1..]
      if shut_size(ground, arrived, shorter, edit budget) is some(new_size) and new_size <= size {
        steps = shorter
        size = new_size
      } else {
        at += 1
      }
    }

    if steps.size == count_before { return steps }
  }
}

// The pen's size, if the steps are safe and no plain gate then leads out of it.
fn shut_size(ground: Ground, arrived: Trial, steps: [Step], edit budget: Budget) -> Size? {
  budget.exert_lightly(steps.size)
  end = try arrived.after(ground, steps)
  pen = pen_of(ground, end.positions, edit budget)
  if pen.shuts.is_empty() { pen.size } else { none }
}
