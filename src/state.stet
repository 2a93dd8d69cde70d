// All that's known about the farm, and how reports and a new map change it.
import ./farm { Farm, Position, Step }
import ./farm_map { Chart, Gate }
import ./names { Name }
import ./roaming { covers, is_fenced, is_in, is_range_after, is_within, positions_after }

// When a report was made, and the name of whoever made it.
pub data Stamp { at: Moment, by: Text }

pub data GateState { position: Position = :unknown, reported: Stamp? = none }

// Where most of a group was.
pub data Sighting { place: Size, stamp: Stamp }

pub data GroupState { seen: Sighting?, range: List<Bool> }

// The lists are in the chart's order.
pub type State {
  pub readonly chart: Chart,
  pub readonly gates: List<GateState>,
  pub readonly groups: List<GroupState>,
}
  claim @gates.size == @chart.map.gates.size and @groups.size == @chart.map.groups.size
  claim every at, gate in @chart.map.gates { suits(gate, @gates[at].position) }
  claim every group in @groups { is_whole(group, @chart.farm, positions_of(@gates)) }

pub spec fn suits(gate: Gate, position: Position) -> Bool {
  match gate {
    :plain(_) => position is :open | :closed | :unknown
    :swing(_) => position is :left_open | :right_open | :unknown
  }
}

pub spec fn positions_of(gates: [GateState]) -> [Position] { gates.map(gate => gate.position) }

// The group's range has the place where it was seen, or every place if it hasn't been, and no
// animal can walk out of it.
pub spec fn is_whole(group: GroupState, farm: Farm, positions: [Position]) -> Bool {
  group.range.size == farm.is_road.size
    and is_fenced(farm, positions, group.range)
    and if group.seen is some(seen) {
      is_in(group.range, seen.place)
    } else {
      every is_here in group.range { is_here }
    }
}

// Puts together a state that was saved. Returns none if no reports could have led to it.
pub fn State.restored(
  take chart: Chart,
  take gates: List<GateState>,
  take groups: List<GroupState>,
) -> State? {
  claim if result is some(state) {
    identical(state.chart, chart) and state.gates == gates and state.groups == groups
  }

  if gates.size != chart.map.gates.size or groups.size != chart.map.groups.size { return none }
  for at, gate in chart.map.gates {
    if not gate.can_be(gates[at].position) { return none }
  }

  positions = gates.map(gate => gate.position)
  for group in groups {
    if not group.adds_up(chart.farm, positions) { return none }
  }

  State { chart, gates, groups }
}

fn GroupState.adds_up(self, farm: Farm, positions: [Position]) -> Bool {
  claim result == is_whole(self, farm, positions)

  @range.size == farm.is_road.size
    and farm.openings.all(
      opening => @range[opening.a] == @range[opening.b]
        or not opening.barrier.lets_through(positions)
    )
    and if @seen is some(seen) { @range[seen.place] } else { not @range.has(false) }
}

pub fn State.positions(self) -> List<Position> { @gates.map(gate => gate.position) }

pub fn State.ranges(self) -> List<List<Bool>> { @groups.map(group => copy group.range) }

// ## Reports

// The gates were moved in this order, and animals may have wandered after each one.
pub fn State.report_gates(edit self, steps: [Step], stamp: Stamp) {
  proved require every step in steps {
    step.gate < @gates.size and suits(@chart.map.gates[step.gate], step.position)
  }

  claim identical(@chart, old @chart)

  // Each gate is as its last report left it, and one that isn't named is left alone.
  claim positions_of(@gates) == positions_after(positions_of(old @gates), steps)
  claim every at, gate in @gates {
    if any step in steps { step.gate == at } {
      gate.reported == some(stamp)
        and any step in steps { step.gate == at and step.position == gate.position }
    } else {
      gate == (old @gates)[at]
    }
  }

  // A range gains every place that an animal could have reached, and no other.
  claim every at, was in old @groups {
    covers(@groups[at].range, @chart.farm, positions_of(old @gates), was.range, steps)
      and is_range_after(@groups[at].range, @chart.farm, positions_of(old @gates), was.range, steps)
  }

  // No report of a gate takes a place off a group's list, or changes where it was seen.
  claim every at, was in old @groups {
    is_within(was.range, @groups[at].range) and @groups[at].seen == was.seen
  }

  before = @positions()
  for edit group in @groups {
    group.range = roaming.range_after(@chart.farm, before, group.range, steps)
  }

  for at, step in steps {
    invariant positions_of(@gates) == positions_after(before, steps[..at])

    @gates[step.gate] = GateState { position: step.position, reported: stamp }
  }
}

// All of the group's animals have been found. Nothing else makes a range smaller.
pub fn State.report_group(edit self, group: Size, seen: Sighting, strays: [Size]) {
  // It changes nothing else.
  claim identical(@chart, old @chart) and @gates == old @gates
  claim every at, was in old @groups { at == group or @groups[at] == was }

  claim @groups[group].seen == some(seen)
  claim every stray in strays { is_in(@groups[group].range, stray) }

  // It has no place too many, since it's inside any other such range.
  claim every other: [Bool] {
    if is_in(other, seen.place)
        and strays.all(stray => is_in(other, stray))
        and is_fenced(@chart.farm, positions_of(@gates), other) {
      is_within(@groups[group].range, other)
    }
  }

  var range = List.filled(@chart.farm.is_road.size, false)
  range[seen.place] = true
  for stray in strays {
    // Marking a stray's place never unmarks the group's own.
    invariant is_in(range, seen.place)

    range[stray] = true
  }

  roaming.spread(@chart.farm, @positions(), edit range)

  // Spreading keeps that place and fences the range, which is what a State asks of each group.
  prove is_whole(GroupState { seen, range }, @chart.farm, positions_of(@gates))
  @groups[group] = GroupState { seen, range }
}

// ## A new map

// The group has been seen, and the new map has every place where it could be.
spec fn can_be_placed(group: GroupState, old_chart: Chart, chart: Chart) -> Bool {
  group.seen is not none and every at, place in old_chart.map.places {
    if is_in(group.range, at) {
      any same in chart.map.places { same.name == place.name }
    }
  }
}

// By the places' names, the group was seen where it was before, and could still be wherever it
// could.
spec fn is_carried_over(was: GroupState, old_chart: Chart, now: GroupState, chart: Chart) -> Bool {
  was.seen is some(before)
    and now.seen is some(seen)
    and seen.stamp == before.stamp
    and seen.place < chart.map.places.size
    and before.place < old_chart.map.places.size
    and chart.map.places[seen.place].name == old_chart.map.places[before.place].name
    and has_places_of(now.range, chart, was.range, old_chart)
}

spec fn has_places_of(range: [Bool], chart: Chart, old_range: [Bool], old_chart: Chart) -> Bool {
  every at, place in chart.map.places {
    if old_chart.has_place(old_range, place.name) { is_in(range, at) }
  }
}

// What's known on the new map of the group that has this name.
spec fn is_right_on(
  state: State,
  chart: Chart,
  positions: [Position],
  name: Name,
  now: GroupState,
) -> Bool {
  (state.chart.map.groups.has(name) or now.seen is none) and every at, was in state.groups {
    if state.chart.map.groups[at] == name {
      if can_be_placed(was, state.chart, chart) {
        is_carried_over(was, state.chart, now, chart) and every other: [Bool] {
          if has_places_of(other, chart, was.range, state.chart)
              and is_fenced(chart.farm, positions, other) {
            is_within(now.range, other)
          }
        }
      } else {
        now.seen is none
      }
    }
  }
}

// Carries over to a new map what's still known to be true there.
pub fn State.redrawn(self, take chart: Chart) -> State {
  claim identical(result.chart, chart)

  // A gate keeps its position only if it's just as it was, since one that's been rehung may lie
  // either way.
  claim every at, gate in chart.map.gates {
    every was_at, was in @chart.map.gates {
      if was == gate { result.gates[at] == @gates[was_at] }
    }
  }

  claim every at, gate in chart.map.gates {
    @chart.map.gates.has(gate)
      or result.gates[at] == GateState { position: :unknown, reported: none }
  }

  claim every at, name in chart.map.groups {
    is_right_on(self, chart, positions_of(result.gates), name, result.groups[at])
  }

  // Whatever has changed, no place is taken off a group's list while both are on the map.
  claim every at, name in chart.map.groups {
    every was_at, was in @groups {
      if @chart.map.groups[was_at] == name {
        has_places_of(result.groups[at].range, chart, was.range, @chart)
      }
    }
  }

  gates = chart.map.gates.map(gate => {
    at = @chart.map.gates.find(gate) else return GateState {}
    copy @gates[at]
  })

  positions = gates.map(gate => gate.position)
  groups = chart.map.groups.map(name => @group_on(chart, positions, name))
  State { chart, gates, groups }
}

fn State.group_on(self, chart: Chart, positions: [Position], name: Name) -> GroupState {
  claim is_whole(result, chart.farm, positions)
  claim is_right_on(self, chart, positions, name, result)

  anywhere = GroupState { seen: none, range: List.filled(chart.map.places.size, true) }
  at = @chart.groups.get(name) else return anywhere
  var group = @renumbered(at, chart) else return anywhere
  roaming.spread(chart.farm, positions, edit group.range)
  group
}

fn State.renumbered(self, at: Size, chart: Chart) -> GroupState? {
  claim (result is not none) == can_be_placed(@groups[at], @chart, chart)
  claim if result is some(group) {
    is_carried_over(@groups[at], @chart, group, chart) and group.range.size == chart.map.places.size
  }

  claim if result is some(group) {
    every number, place in chart.map.places {
      group.range[number] == @chart.has_place(@groups[at].range, place.name)
    }
  }

  group = @groups[at]
  seen = try group.seen
  var range = List.filled(chart.map.places.size, false)
  for place in @chart.places_in(group.range) { range[try chart.places.get(place)] = true }

  place = try chart.places.get(@chart.place_name(seen.place))
  GroupState { seen: Sighting { place, stamp: seen.stamp }, range }
}
