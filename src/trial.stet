// Tries steps out quickly, for the search. It keeps a bit for each group in each place, and looks
// only at the places that a step changes. It's separate from roaming.stet so that the final check
// shares none of its mistakes.
import ./farm { Opening, Position, Step }
import ./plan { Errand }

// An errand, with lookups that stay the same during a search.
pub data Ground {
  errand: Errand,
  exits: List<List<Opening>>,          // for each place
  gate_openings: List<List<Opening>>,  // for each gate
  kept_from: List<u64>,                // for each group
  latecomers: List<Latecomer>,
}

// A group that's off the farm while the gates are moved, and turns up in this place once the way is
// open. The errand's range for it is just that place.
pub data Latecomer { group: Size, place: Size }

pub data Trial { positions: List<Position>, groups_at: List<u64> }

fn bit(group: Size) -> u64 { u64(1) << group }

pub fn Ground.new(take errand: Errand, take latecomers: List<Latecomer> = []) -> Ground {
  require errand.ranges.size <= 64

  var exits = List.filled(errand.farm.is_road.size, List<Opening>())
  var gate_openings = List.filled(errand.positions.size, List<Opening>())
  for opening in errand.farm.openings {
    exits[opening.a].push(opening)
    exits[opening.b].push(opening)
    if opening.barrier.gate() is some(gate) { gate_openings[gate].push(opening) }
  }

  var kept_from = List.filled(errand.ranges.size, u64.max_value())
  for group in 0..kept_from.size { kept_from[group] &= ~bit(group) }
  for (a, b) in errand.farm.may_mix {
    kept_from[a] &= ~bit(b)
    kept_from[b] &= ~bit(a)
  }

  Ground { errand, exits, gate_openings, kept_from, latecomers }
}

pub fn Ground.keeps_apart(self, group: Size, other: Size) -> Bool {
  (@kept_from[group] & bit(other)) != 0
}

// How things stand before the first step, or none if that isn't safe.
pub fn Ground.start(self) -> Trial? {
  var groups_at = List.filled(@exits.size, u64(0))
  for group, range in @errand.ranges {
    for place, is_here in range {
      if is_here { groups_at[place] |= bit(group) }
    }
  }

  for late in @latecomers { groups_at[late.place] &= ~bit(late.group) }

  for place, groups in groups_at {
    if not @can_hold(place, groups) { return none }
  }

  Trial { positions: @errand.positions, groups_at }
}

fn Ground.can_hold(self, place: Size, groups: u64) -> Bool {
  if @errand.farm.is_road[place] { return groups == 0 }

  var rest = groups
  while rest != 0 {
    if (@kept_from[Int(rest.trailing_zeros())] & groups) != 0 { return false }
    rest &= rest - 1
  }

  true
}

// Two groups that must be kept apart, and could each be in one of these places.
pub fn Ground.clash(self, trial: Trial, places: [Size]) -> (Size, Size)? {
  var groups: u64 = 0
  for place in places { groups |= trial.groups_at[place] }
  for late in @latecomers {
    if places.has(late.place) { groups |= bit(late.group) }
  }

  for group, kept_from in @kept_from {
    if (groups & bit(group)) != 0 and (groups & kept_from) != 0 {
      return (group, Size((groups & kept_from).trailing_zeros()))
    }
  }

  none
}

pub fn Trial.range_of(self, group: Size) -> List<Bool> {
  @groups_at.map(groups => (groups & bit(group)) != 0)
}

// Each of these returns false at the first danger, and the trial is then of no more use. They treat
// each gate that's flagged in `is_walled` as a wall, on both sides if it's a swing gate.

pub fn Trial.take_step(edit self, ground: Ground, is_walled: [Bool], step: Step) -> Bool {
  @positions[step.gate] = step.position
  var ends = List<Size>()
  for opening in ground.gate_openings[step.gate] {
    if opening.barrier.lets_through(@positions) { ends.extend([opening.a, opening.b]) }
  }

  @flood(ground, is_walled, ends)
}

// Opens all of these at once, and sends the errand's group through them.
pub fn Trial.drive_through(edit self, ground: Ground, is_walled: [Bool], way: [Opening]) -> Bool {
  var ends = List<Size>()
  for opening in way {
    if opening.barrier.opened_by() is some(step) { @positions[step.gate] = step.position }
    ends.extend([opening.a, opening.b])
  }

  // A way can't use both sides of one swing gate.
  if not way.all(opening => opening.barrier.is_known_open(@positions)) { return false }

  for place in ends { @groups_at[place] |= bit(ground.errand.group) }
  for late in ground.latecomers {
    @groups_at[late.place] |= bit(late.group)
    ends.push(late.place)
  }

  @flood(ground, is_walled, ends)
}

fn Trial.flood(edit self, ground: Ground, is_walled: [Bool], take pending: List<Size>) -> Bool {
  while pending.pop() is some(place) {
    groups = @groups_at[place]
    if not ground.can_hold(place, groups) { return false }

    for exit in ground.exits[place] {
      next = exit.other_end(place)
      if (groups & ~@groups_at[next]) == 0 or not exit.barrier.lets_through(@positions) { continue }
      if exit.barrier.gate() is some(gate) and is_walled[gate] { continue }

      @groups_at[next] |= groups
      pending.push(next)
    }
  }

  true
}

// How things stand after these steps with no walls, or none if any of them isn't safe.
pub fn Trial.after(self, ground: Ground, steps: [Step]) -> Trial? {
  no_walls = List.filled(@positions.size, false)
  var trial = copy self
  for step in steps {
    if not trial.take_step(ground, no_walls, step) { return none }
  }

  trial
}

// The errand's ground, and how things stand after steps that are already known to be safe.
pub fn replay(take errand: Errand, steps: [Step]) -> (Ground, Trial) {
  ground = Ground(errand)
  start = ground.start() else panic("safe steps can't begin in danger")
  end = start.after(ground, steps) else panic("the steps have to be safe")
  (ground, end)
}
