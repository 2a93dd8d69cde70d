// Finds the steps that shut a group in once it has arrived. Its pen is everywhere that it can then
// get to from its destination.
import ./budget { Budget }
import ./farm { Position, Step }
import ./tidy
import ./trial { Ground, Trial }

// Shuts every plain gate that leads out of the pen, and turns each swing gate that can safely make
// it smaller. `arrived` has stragglers everywhere along the way, so no turn relies on their having
// kept up.
pub fn shut_behind(ground: Ground, arrived: Trial, edit budget: Budget) -> List<Step> {
  var steps = pen_of(ground, arrived.positions, edit budget).shuts
  loop {
    now = arrived.after(ground, steps) else panic("the steps were safe when they were chosen")
    more = shrinking_steps(ground, now, edit budget)
    if more.is_empty() { return steps }

    steps = without_needless(ground, arrived, shuts_first(steps + more), edit budget)
  }
}

fn shuts_first(steps: [Step]) -> List<Step> { steps.sorted_by(step => step.position != :closed) }

// The group has the places that are flagged in `is_inside` once the `shuts` are done.
data Pen { is_inside: List<Bool>, size: Size, shuts: List<Step>, turns: List<Step> }

fn pen_of(ground: Ground, positions: [Position], edit budget: Budget) -> Pen {
  var is_inside = List.filled(ground.exits.size, false), pending: List<Size> = [ground.errand.to]
  var unshut = Set<Size>(), swings = Set<Size>()
  while pending.pop() is some(place) {
    if is_inside[place] { continue }
    is_inside[place] = true
    for exit in ground.exits[place] {
      if not exit.barrier.lets_through(positions) { continue }
      match exit.barrier {
        :plain(gate) => {
          unshut.add(gate)
          continue
        }
        :left(gate) | :right(gate) => { swings.add(gate) }
        :gap => {}
      }

      pending.push(exit.other_end(place))
    }
  }

  budget.exert_lightly(unshut.size + swings.size)
  ways_out = unshut.keys()
    .sorted()
    .filter(gate => ground.gate_openings[gate].any(way => is_inside[way.a] != is_inside[way.b]))
  Pen {
    is_inside,
    size: is_inside.count(is_here => is_here),
    shuts: ways_out.map(gate => Step { gate, position: :closed }),
    turns: swings.keys()
      .sorted()
      .flat_map(gate => [Step { gate, position: :left_open }, Step { gate, position: :right_open }])
      .filter(turn => positions[turn.gate] != turn.position),
  }
}

fn pen_after(ground: Ground, positions: [Position], turn: Step, edit budget: Budget) -> Pen {
  var turned = copy positions
  turned[turn.gate] = turn.position
  pen_of(ground, turned, edit budget)
}

// Tries each turn once, beginning with the one that would gain the most. A turn can open a new way
// from the pen, so it comes with the plain gates that then have to be shut.
fn shrinking_steps(ground: Ground, take now: Trial, edit budget: Budget) -> List<Step> {
  pen = pen_of(ground, now.positions, edit budget)
  sized = pen.turns.map(turn => (pen_after(ground, now.positions, turn, edit budget).size, turn))

  var steps = List<Step>(), size = pen.size
  for (_, turn) in sized.sorted_by(pair => pair.0) {
    smaller = pen_after(ground, now.positions, turn, edit budget)
    if smaller.size >= size { continue }

    more = smaller.shuts + [turn]
    now = now.after(ground, more) else continue
    steps.append(more)
    size = smaller.size
  }

  steps
}

// No one step of the result can be left out, or the pen would be larger or a turn unsafe.
fn without_needless(
  ground: Ground,
  arrived: Trial,
  take steps: List<Step>,
  edit budget: Budget,
) -> List<Step> {
  var size = (shut_in(ground, arrived, steps, edit budget) else panic("they leave a way out")).size
  tidy.fewest(steps, shorter => {
    pen = shut_in(ground, arrived, shorter, edit budget) else return false
    if pen.size > size { return false }
    size = pen.size
    true
  })
}

// The pen, if the steps are safe and no plain gate then leads out of it.
fn shut_in(ground: Ground, arrived: Trial, steps: [Step], edit budget: Budget) -> Pen? {
  budget.exert_lightly(steps.size)
  end = try arrived.after(ground, steps)
  pen = pen_of(ground, end.positions, edit budget)
  if pen.shuts.is_empty() { pen } else { none }
}

// ## Turning a gate to clear the way

// Which swing gate may be turned although the pen gets no smaller. A group's own gates are those
// that are open within its pen.
pub type Leeway = no_gate | own_gate | any_gate

data Shutting { steps: List<Step>, free_turn: Step? = none }

// Every way to shut the group in by safe turns, of which at most one leaves the pen no smaller. The
// smallest pens come first, and then the fewest steps.
pub fn every_shutting(
  ground: Ground,
  arrived: Trial,
  leeway: Leeway,
  edit budget: Budget,
) -> List<List<Step>> {
  var pending = Deque<Shutting>(), tried = Set<(Trial, Bool)>(), found = List<(Size, List<Step>)>()
  pending.push_back(Shutting { steps: pen_of(ground, arrived.positions, edit budget).shuts })
  while pending.pop_front() is some(shutting) {
    now = arrived.after(ground, shutting.steps) else panic("the steps were safe when chosen")
    has_leeway = leeway != :no_gate and shutting.free_turn is none
    if tried.has((now, has_leeway)) { continue }

    budget.keep(now.positions.size + 8 * now.groups_at.size)
    tried.add((now, has_leeway))
    pen = pen_of(ground, now.positions, edit budget)
    found.push((pen.size, copy shutting.steps))

    // What helps may be the plain gates that came with the free turn, and then it's needless.
    if shutting.free_turn is some(turn) {
      rest = shutting.steps.filter(step => step != turn)
      if shut_in(ground, arrived, rest, edit budget) is some(other) and other.size <= pen.size {
        found.push((other.size, rest))
      }
    }

    turns = if has_leeway and leeway == :any_gate { every_turn(ground, now) } else { pen.turns }
    for turn in turns.filter(turn => shutting.free_turn?.gate != some(turn.gate)) {
      next = pen_after(ground, now.positions, turn, edit budget)
      is_free = next.size >= pen.size
      if is_free and not has_leeway { continue }

      longer = Shutting {
        steps: shuts_first(copy shutting.steps + next.shuts + [turn]),
        free_turn: if is_free { turn } else { shutting.free_turn },
      }

      pending.push_back(longer.trimmed(ground, arrived, edit budget) else continue)
    }
  }

  found.sorted_by(((size, steps)) => (size, steps.size)).map(((_, steps)) => copy steps)
}

fn every_turn(ground: Ground, now: Trial) -> List<Step> {
  ground.errand.farm.openings
    .filter(way => way.barrier is :left(_) | :right(_))
    .filter_map(way => way.barrier.opened_by())
    .filter(turn => now.positions[turn.gate] != turn.position)
}

// Leaves out the steps that the free turn has made needless. Which places the pen has now matters,
// and not just how many. Returns none if the steps aren't safe.
fn Shutting.trimmed(self, ground: Ground, arrived: Trial, edit budget: Budget) -> Shutting? {
  pen = try shut_in(ground, arrived, @steps, edit budget)
  steps = tidy.fewest(copy @steps, shorter => {
    if @free_turn is some(turn) and position_after(arrived, shorter, turn.gate) != turn.position {
      return false
    }

    budget.exert(pen.size / 4)  // A large pen takes longer to walk through.
    shut_in(ground, arrived, shorter, edit budget) is some(other)
      and is_among(other.is_inside, pen.is_inside)
  })

  Shutting { ..self, steps }
}

fn position_after(trial: Trial, steps: [Step], gate: Size) -> Position {
  steps.last_where(step => step.gate == gate)?.position else trial.positions[gate]
}

pub fn is_among(places: [Bool], others: [Bool]) -> Bool {
  for place, is_here in places {
    if is_here and not others[place] { return false }
  }

  true
}
