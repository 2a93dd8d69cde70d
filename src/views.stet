// How a group is shown in a reply.
import json { Json }
import ./safety
import ./state { Stamp, State }

pub data GroupView {
  name: Text,
  seen_in: Text?,
  seen: Stamp?,
  could_be_in: List<Text>,
  could_pass: List<Text>,  // the gates in its range that aren't known to be shut
  could_reach_road: Bool,
  could_meet: List<Text>,  // only those that it must be kept from
}

pub GroupView is Json

pub fn group_view(state: State, number: Size) -> GroupView {
  (chart, group, ranges) = (state.chart, state.groups[number], state.ranges())
  var could_meet = List<Text>()
  for other, name in chart.map.groups {
    if safety.could_meet(chart.farm, ranges, number, other) { could_meet.push(name) }
  }

  GroupView {
    name: chart.map.groups[number],
    seen_in: group.seen.map(seen => chart.place_name(seen.place)),
    seen: group.seen?.stamp,
    could_be_in: chart.places_in(group.range),
    could_pass: passable_gates(state, group.range),
    could_reach_road: safety.could_reach_road(chart.farm, group.range),
    could_meet,
  }
}

fn passable_gates(state: State, range: [Bool]) -> List<Text> {
  positions = state.positions()
  var gates = Set<Size>()
  for opening in state.chart.farm.openings {
    gate = opening.barrier.gate() else continue
    if range[opening.a] and opening.barrier.lets_through(positions) { gates.add(gate) }
  }

  gates.map(gate => copy state.chart.map.gates[gate].name())
}
