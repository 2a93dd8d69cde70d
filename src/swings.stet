// Finds how to move the swing gates so that a given way can be opened safely.
//
// Shutting a plain gate never lets an animal anywhere, and opening one never keeps it from
// anywhere. So nothing is lost by shutting them all first, and opening those on the way last. Only
// the swing gates' order needs a search, since each opens one way as it shuts another.
import ./budget { Budget }
import ./farm { Barrier, Opening, Position, Step }
import ./trial { Ground, Trial }

// `start` has every plain gate shut. Returns none if no order of swings makes the way safe.
pub fn find(ground: Ground, start: Trial, way: [Opening], edit budget: Budget) -> List<Step>? {
  // The search first moves only the gates on the way, as if the rest were walls. Walls can only
  // help, so if it finds nothing, there's nothing to find. Others join in only if animals get
  // through them.
  var is_walled = walls_beside(way, start)
  loop {
    found = try search(ground, start, way, is_walled, edit budget)
    if is_safe_without_walls(ground, start, way, found.swings) { return found.swings }

    leaks = ground.errand.farm.openings.filter_map(
      opening => leak(opening, start, found.trial, is_walled)
    )
    if leaks.is_empty() { panic("walls made a difference, but no animal came to one") }
    for gate in leaks { is_walled[gate] = false }
  }
}

fn walls_beside(way: [Opening], start: Trial) -> List<Bool> {
  var is_walled = List.filled(start.positions.size, true)
  for opening in way {
    if opening.barrier.gate() is some(gate) { is_walled[gate] = false }
  }

  is_walled
}

fn is_safe_without_walls(ground: Ground, start: Trial, way: [Opening], swings: [Step]) -> Bool {
  trial = start.after(ground, swings) else return false
  driven(ground, trial, List.filled(start.positions.size, false), way) is not none
}

// The opening's gate, if animals came to it and only a wall held them back.
fn leak(opening: Opening, start: Trial, end: Trial, is_walled: [Bool]) -> Size? {
  gate = try opening.barrier.gate()
  was_reached = [opening.a, opening.b].any(place => start.groups_at[place] != end.groups_at[place])
  if was_reached and is_walled[gate] and opening.barrier.lets_through(start.positions) {
    gate
  } else {
    none
  }
}

// Some swings in order, and the trial that they lead to.
data Sequence {
  trial: Trial,
  swings: List<Step>,
  left_to_do: Int,  // how many gates aren't yet where the search hopes to leave them
  moves_tried: Size = 0,
}

fn is_more_promising(a: Sequence, b: Sequence) -> Bool {
  (a.left_to_do, a.swings.size) < (b.left_to_do, b.swings.size)
}

// This is high because a sequence is kept in memory.
const sequence_work = 25

// Tries the gates that aren't walled in every order, and may move one more than once. The result's
// trial has the group driven through the way.
fn search(
  ground: Ground,
  start: Trial,
  way: [Opening],
  is_walled: [Bool],
  edit budget: Budget,
) -> Sequence? {
  needed = way.filter_map(opening => swing_to_open(opening.barrier))
  others = ground.errand.farm.openings
    .filter_map(opening => swing_to_open(opening.barrier))
    .filter(move => not is_walled[move.gate] and not needed.has(move))
  most_walls = walls_beside(way, start)

  // Animals don't go back, so if the way is unsafe however the gates end up, no order will help.
  budget.spend(1)
  at_best = try driven(ground, start, most_walls, way)
  side_gates = Set.of(others.map(move => move.gate)).keys().filter(gate => most_walls[gate])
  ending = try safe_ending(ground, at_best, most_walls, side_gates, edit budget)

  // It heads for that ending first, though it may have to settle for another.
  aims = ending + needed
  moves = aims + others.filter(move => not ending.has(move))

  var queue = Heap<Sequence>(), seen = Set<Trial>()
  queue.push(sequence_of(start, [], aims), is_more_promising)
  while queue.pop(is_more_promising) is some(popped) {
    var sequence = popped
    if sequence.moves_tried == 0 and undone_count(sequence.trial, needed) == 0 {
      if driven(ground, sequence.trial, is_walled, way) is some(trial) {
        return Sequence { ..sequence, trial }
      }
    }

    // A sequence tries one move and goes back in the queue, so that a long lane of swing gates that
    // gives no trouble takes just one sequence for each.
    move = moves.get(sequence.moves_tried) else continue
    sequence.moves_tried += 1
    if sequence.trial.positions[move.gate] != move.position {
      budget.spend(1)
      var next = copy sequence.trial
      if next.take_step(ground, is_walled, move)
          and not seen.has(next)
          and driven(ground, next, most_walls, way) is not none {
        budget.spend(sequence_work)
        seen.add(next)
        queue.push(sequence_of(next, sequence.swings + [move], aims), is_more_promising)
      }
    }

    queue.push(sequence, is_more_promising)
  }

  none
}

// A position for each of these walled gates in which they could all be left. It prefers the one
// that a gate is in already.
fn safe_ending(
  ground: Ground,
  trial: Trial,
  is_walled: [Bool],
  gates: [Size],
  edit budget: Budget,
) -> List<Step>? {
  decreases gates.size

  gate = gates.first() else return List<Step>()
  var fewer_walls = copy is_walled
  fewer_walls[gate] = false
  for position in [Position.left_open, Position.right_open].sorted_by(
    side => side != trial.positions[gate]
  ) {
    budget.spend(1)
    step = Step { gate, position }
    var next = copy trial
    if not next.take_step(ground, fewer_walls, step) { continue }

    // allow(deep-input): it goes one level down for each gate, and a map has at most 500.
    if safe_ending(ground, next, fewer_walls, gates[1..], edit budget) is some(rest) {
      return [step] + rest
    }
  }

  none
}

fn sequence_of(take trial: Trial, take swings: List<Step>, aims: [Step]) -> Sequence {
  left_to_do = undone_count(trial, aims)
  Sequence { trial, swings, left_to_do }
}

fn undone_count(trial: Trial, steps: [Step]) -> Int {
  steps.count(step => trial.positions[step.gate] != step.position)
}

// The trial once the group has gone through the way, or none if that isn't safe.
fn driven(ground: Ground, trial: Trial, is_walled: [Bool], way: [Opening]) -> Trial? {
  var after = copy trial
  if after.drive_through(ground, is_walled, way) { after } else { none }
}

fn swing_to_open(barrier: Barrier) -> Step? {
  if barrier is :plain(_) { none } else { barrier.opened_by() }
}
