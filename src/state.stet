// All that's known about the farm, and how reports and a new map change it.
import ./farm { Farm, Position, Step }
import ./farm_map { Chart, Gate }
import ./roaming { covers, is_fenced, is_in, is_range_after, is_within, positions_after }

// When a report was made, and the name of whoever made it.
pub data Stamp { at: Moment, by: Text }

pub data GateState { position: Position = :unknown, reported: Stamp? = none }

// Where most of a group was.
pub data Sighting { place: Size, stamp: Stamp }

pub data GroupState { seen: Sighting?, range: List<Bool> }

// The lists are in the chart's order.
pub type State {
  pub readonly chart: Chart,
  pub readonly gates: List<GateState>,
  pub readonly groups: List<GroupState>,
}
  claim @gates.size == @chart.map.gates.size and @groups.size == @chart.map.groups.size
  claim every at, gate in @chart.map.gates { suits(gate, @gates[at].position) }
  claim every group in @groups { is_whole(group, @chart.farm, positions_of(@gates)) }

pub spec fn suits(gate: Gate, position: Position) -> Bool {
  match gate {
    :plain(_) => position is :open | :closed | :unknown
    :swing(_) => position is :left_open | :right_open | :unknown
  }
}

pub spec fn positions_of(gates: [GateState]) -> [Position] { gates.map(gate => gate.position) }

// The group's range has the place where it was seen, or every place if it hasn't been, and no
// animal can walk out of it.
pub spec fn is_whole(group: GroupState, farm: Farm, positions: [Position]) -> Bool {
  group.range.size == farm.is_road.size
    and is_fenced(farm, positions, group.range)
    and if group.seen is some(seen) {
      is_in(group.range, seen.place)
    } else {
      every is_here in group.range { is_here }
    }
}

// Puts together a state that was saved. Returns none if no reports could have led to it.
pub fn State.restored(
  take chart: Chart,
  take gates: List<GateState>,
  take groups: List<GroupState>,
) -> State? {
  claim if result is some(state) {
    identical(state.chart, chart) and state.gates == gates and state.groups == groups
  }

  if gates.size != chart.map.gates.size or groups.size != chart.map.groups.size { return none }
  for at, gate in chart.map.gates {
    if not gate.can_be(gates[at].position) { return none }
  }

  positions = gates.map(gate => gate.position)
  for group in groups {
    if not group.adds_up(chart.farm, positions) { return none }
  }

  State { chart, gates, groups }
}

fn GroupState.adds_up(self, farm: Farm, positions: [Position]) -> Bool {
  claim result == is_whole(self, farm, positions)

  @range.size == farm.is_road.size
    and farm.openings.all(
      opening => @range[opening.a] == @range[opening.b]
        or not opening.barrier.lets_through(positions)
    )
    and if @seen is some(seen) { @range[seen.place] } else { not @range.has(false) }
}

pub fn State.positions(self) -> List<Position> { @gates.map(gate => gate.position) }

pub fn State.ranges(self) -> List<List<Bool>> { @groups.map(group => copy group.range) }

// The gates were moved in this order, and animals may have wandered after each one.
pub fn State.report_gates(edit self, steps: [Step], stamp: Stamp) {
  proved require every step in steps {
    step.gate < @gates.size and suits(@chart.map.gates[step.gate], step.position)
  }

  claim identical(@chart, old @chart)

  // Each gate is as its last report left it, and one that isn't named is left alone.
  claim positions_of(@gates) == positions_after(positions_of(old @gates), steps)
  claim every at, gate in @gates {
    if any step in steps { step.gate == at } {
      gate.reported == some(stamp)
    } else {
      gate == (old @gates)[at]
    }
  }

  // A range gains every place that an animal could have reached, and no other.
  claim every at, was in old @groups {
    covers(@groups[at].range, @chart.farm, positions_of(old @gates), was.range, steps)
      and is_range_after(@groups[at].range, @chart.farm, positions_of(old @gates), was.range, steps)
  }

  // No report of a gate takes a place off a group's list, or changes where it was seen.
  claim every at, was in old @groups {
    is_within(was.range, @groups[at].range) and @groups[at].seen == was.seen
  }

  before = @positions()
  for edit group in @groups {
    group.range = roaming.range_after(@chart.farm, before, group.range, steps)
  }

  for at, step in steps {
    invariant positions_of(@gates) == positions_after(before, steps[..at])

    @gates[step.gate] = GateState { position: step.position, reported: stamp }
  }
}

// All of the group's animals have been found. Nothing else makes a range smaller.
pub fn State.report_group(edit self, group: Size, seen: Sighting, strays: [Size]) {
  // It changes nothing else.
  claim identical(@chart, old @chart) and @gates == old @gates
  claim every at, was in old @groups { at == group or @groups[at] == was }

  claim @groups[group].seen == some(seen)
  claim every stray in strays { is_in(@groups[group].range, stray) }

  // It has no place too many, since it's inside any other such range.
  claim every other: [Bool] {
    if is_in(other, seen.place)
        and strays.all(stray => is_in(other, stray))
        and is_fenced(@chart.farm, positions_of(@gates), other) {
      is_within(@groups[group].range, other)
    }
  }

  var range = List.filled(@chart.farm.is_road.size, false)
  range[seen.place] = true
  for stray in strays { range[stray] = true }
  roaming.spread(@chart.farm, @positions(), edit range)
  @groups[group] = GroupState { seen, range }
}

// Carries over to a new map what's still known to be true there.
pub fn State.redrawn(self, take chart: Chart) -> State {
  // A gate keeps its position only if it's just as it was, since one that's been rehung may lie
  // either way.
  gates = chart.map.gates.map(gate => {
    at = @chart.map.gates.find(gate) else return GateState {}
    copy @gates[at]
  })

  positions = gates.map(gate => gate.position)
  groups = chart.map.groups.map(name => @group_on(chart, positions, name))
  State { chart, gates, groups }
}

fn State.group_on(self, chart: Chart, positions: [Position], name: Str) -> GroupState {
  claim is_whole(result, chart.farm, positions)

  var group = @renumbered(chart, name)
    else return GroupState { seen: none, range: List.filled(chart.map.places.size, true) }
  roaming.spread(chart.farm, positions, edit group.range)
  group
}

// Returns none if the group is new or hasn't been seen, or could be in a place that the new map
// lacks.
fn State.renumbered(self, chart: Chart, name: Str) -> GroupState? {
  claim if result is some(group) {
    group.range.size == chart.map.places.size
      and group.seen is some(seen)
      and is_in(group.range, seen.place)
  }

  group = @groups[try @chart.groups.get(name)]
  seen = try group.seen
  var range = List.filled(chart.map.places.size, false)
  for place in @chart.places_in(group.range) { range[try chart.places.get(place)] = true }

  place = try chart.places.get(@chart.place_name(seen.place))
  GroupState { seen: Sighting { place, stamp: seen.stamp }, range }
}
