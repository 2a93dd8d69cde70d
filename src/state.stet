// All that's known about the farm, and how reports and a new map change it.
import ./farm { Position, Step }
import ./farm_map { Chart }
import ./roaming { covers, is_fenced, is_in, is_within }

// When a report was made, and the name of whoever made it.
pub data Stamp { at: Moment, by: Text }

pub data GateState { position: Position = :unknown, reported: Stamp? = none }

// Where most of a group was.
pub data Sighting { place: Size, stamp: Stamp }

pub data GroupState { seen: Sighting?, range: List<Bool> }

// The lists are in the chart's order.
pub data State { chart: Chart, gates: List<GateState>, groups: List<GroupState> }

pub fn State.positions(self) -> List<Position> { @gates.map(gate => gate.position) }

pub fn State.ranges(self) -> List<List<Bool>> { @groups.map(group => copy group.range) }

// The gates were moved in this order, and animals may have wandered after each one.
pub fn State.report_gates(edit self, steps: [Step], stamp: Stamp) {
  claim @groups.size == (old @groups).size
  claim every at in 0..@groups.size {
    covers(@groups[at].range, @chart.farm, (old self).positions(), (old @groups)[at].range, steps)
  }

  before = @positions()
  for edit group in @groups {
    group.range = roaming.range_after(@chart.farm, before, group.range, steps)
  }

  for step in steps {
    @gates[step.gate] = GateState { position: step.position, reported: stamp }
  }
}

// All of the group's animals have been found. Nothing else makes a range smaller.
pub fn State.report_group(edit self, group: Size, seen: Sighting, strays: [Size]) {
  claim is_in(@groups[group].range, seen.place)
  claim every stray in strays { is_in(@groups[group].range, stray) }
  claim is_fenced(@chart.farm, @positions(), @groups[group].range)

  // It has no place too many, since it's inside any other such range.
  claim every other: [Bool] {
    if is_in(other, seen.place)
        and strays.all(stray => is_in(other, stray))
        and is_fenced(@chart.farm, @positions(), other) {
      is_within(@groups[group].range, other)
    }
  }

  var range = List.filled(@chart.farm.is_road.size, false)
  range[seen.place] = true
  for stray in strays { range[stray] = true }
  roaming.spread(@chart.farm, @positions(), edit range)
  @groups[group] = GroupState { seen, range }
}

// Carries over to a new map what's still known to be true there.
pub fn State.redrawn(self, take chart: Chart) -> State {
  // A gate keeps its position only if it's just as it was, since one that's been rehung may lie
  // either way.
  gates = chart.map.gates.map(gate => {
    at = @chart.map.gates.find(gate) else return GateState {}
    copy @gates[at]
  })

  anywhere = GroupState { seen: none, range: List.filled(chart.map.places.size, true) }
  var groups = chart.map.groups.map(name => @group_on(chart, name) else copy anywhere)
  positions = gates.map(gate => gate.position)
  for edit group in groups { roaming.spread(chart.farm, positions, edit group.range) }

  State { chart, gates, groups }
}

// Returns none if the group is new or hasn't been seen, or could be in a place that the new map
// lacks.
fn State.group_on(self, chart: Chart, name: Str) -> GroupState? {
  group = @groups[try @chart.groups.get(name)]
  seen = try group.seen
  var range = List.filled(chart.map.places.size, false)
  for place in @chart.places_in(group.range) { range[try chart.places.get(place)] = true }

  place = try chart.places.get(@chart.place_name(seen.place))
  GroupState { seen: Sighting { place, stamp: seen.stamp }, range }
}
