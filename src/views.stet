// How groups and steps are shown in a reply.
import json { Json }
import ./farm { Position, Step }
import ./farm_map { Chart }
import ./safety { are_kept_apart, overlap }
import ./state { Stamp, State }
import ./wording

// ## Groups

pub data GroupView {
  name: Text,
  seen_in: Text?,
  seen: Stamp?,
  could_be_in: List<Text>,
  could_pass: List<Text>,  // the gates in its range that aren't known to be shut
  could_reach_road: Bool,
  could_meet: List<Text>,  // only those that it must be kept from
}

pub GroupView is Json

pub fn group_view(state: State, number: Size) -> GroupView {
  claim result.name == state.chart.map.groups[number]

  // It shows every place in the group's range and every danger that it's in, and no others.
  claim every name: Text {
    result.could_be_in.has(name) == state.chart.has_place(state.groups[number].range, name)
  }

  claim result.could_reach_road == overlap(state.groups[number].range, state.chart.farm.is_road)
  claim every other in 0..state.groups.size {
    result.could_meet.has(state.chart.groups.names[other]) == is_threat(state, number, other)
  }

  (chart, group) = (state.chart, state.groups[number])
  GroupView {
    name: chart.map.groups[number],
    seen_in: group.seen.map(seen => chart.place_name(seen.place)),
    seen: group.seen?.stamp,
    could_be_in: chart.places_in(group.range),
    could_pass: passable_gates(state, group.range),
    could_reach_road: safety.could_reach_road(chart.farm, group.range),
    could_meet: could_meet(state, number),
  }
}

spec fn is_threat(state: State, group: Int, other: Int) -> Bool {
  0 <= group < state.groups.size
    and 0 <= other < state.groups.size
    and are_kept_apart(state.chart.farm, group, other)
    and overlap(state.groups[group].range, state.groups[other].range)
}

fn could_meet(state: State, group: Size) -> List<Text> {
  claim every other in 0..state.groups.size {
    result.has(state.chart.groups.names[other]) == is_threat(state, group, other)
  }

  ranges = state.ranges()
  var names = List<Text>()
  for at, name in state.chart.groups.names {
    invariant every other in 0..state.groups.size {
      names.has(state.chart.groups.names[other]) == (other < at and is_threat(state, group, other))
    }

    if safety.could_meet(state.chart.farm, ranges, group, at) { names.push(name) }
  }

  names
}

fn passable_gates(state: State, range: [Bool]) -> List<Text> {
  positions = state.positions()
  var gates = Set<Size>()
  for opening in state.chart.farm.openings {
    gate = opening.barrier.gate() else continue
    if range[opening.a] and opening.barrier.lets_through(positions) { gates.add(gate) }
  }

  gates.map(gate => copy state.chart.map.gates[gate].name())
}

pub spec fn are_views_of(shown: [GroupView], groups: [Size], chart: Chart) -> Bool {
  shown.size == groups.size and every at, group in groups {
    group < chart.groups.names.size and shown[at].name == chart.groups.names[group]
  }
}

pub fn views_of(state: State, groups: [Size]) -> List<GroupView> {
  claim are_views_of(result, groups, state.chart)

  groups.map(group => group_view(state, group))
}

// ## Steps and names

pub data StepView { gate: Text, position: Position, say: Text }

pub spec fn shows_steps(shown: [StepView], chart: Chart, steps: [Step]) -> Bool {
  shown.size == steps.size and every at, step in steps {
    chart.gates.names.get(step.gate) == some(shown[at].gate) and shown[at].position == step.position
  }
}

pub fn step_view(chart: Chart, step: Step) -> StepView {
  gate = chart.map.gates[step.gate]
  StepView { gate: gate.name(), position: step.position, say: wording.for_step(chart, step) }
}

// `shown` has the name of each of these things, in order.
pub spec fn are_names_of(shown: [Text], numbers: [Size], names: [Text]) -> Bool {
  shown.size == numbers.size
    and every at, number in numbers { names.get(number) == some(shown[at]) }
}
