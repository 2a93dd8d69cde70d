// Whoever does the chores reports how the gates lie and where the groups are, and sees where each
// group could be.
import json { Json }
import server/db { Tx }
import server/http
import server/verbs { Verbs }
import ./access { Hand }
import ./farm { Position, Step }
import ./farm_map { Chart, Gate, invalid }
import ./names { Name }
import ./records
import ./roaming { covers, is_fenced, is_range_after, is_within, positions_after }
import ./state { GroupState, Sighting, Stamp, State, positions_of, suits }
import ./views { GroupView }

pub fn add_routes(edit router: http.Router<Text>) {
  router.change("POST /reports", add_report)
  router.query("GET /gates", list_gates)
  router.query("GET /groups", list_groups)
}

pub data GateReport { gate: Name, position: Position }

// A leg may shut a gate, open it and shut it again, and its report has to say so.
pub const max_moves = 3 * farm_map.max_gates

type GateReports = List<GateReport>
  where it.size <= max_moves, "can have at most 500 gates, and 1,500 moves of them",
    gate_count(it) <= farm_map.max_gates, "can have at most 500 gates"

// It counts every entry but those that move an earlier entry's gate again.
fn gate_count(reports: [GateReport]) -> Int {
  var latest = Map<Text, Position>(), count = 0
  for report in reports {
    is_moved_again = latest.get(report.gate) is some(was) and was != report.position
    if not is_moved_again { count += 1 }
    latest[report.gate] = report.position
  }

  count
}

// All of the group is in `place`, apart from any animals in the places that `strays` lists.
pub data GroupReport { group: Name, place: Name, strays: List<Name> = [] }
pub GroupReport is Json { omits_defaults = true }

// If `all_shut` is true, somebody first went round and shut the gates. Then `gates` were moved, in
// order, and the groups were seen after that. A leg's report leaves `all_shut` out.
pub data Report { all_shut: Bool? = none, gates: GateReports = [], groups: List<GroupReport> = [] }
pub Report is Json { null_is_none = false }

// ## What a report means

spec fn are_gates_valid(reports: [GateReport], chart: Chart) -> Bool {
  every report in reports {
    any gate in chart.map.gates { gate.name() == report.gate and suits(gate, report.position) }
  }
}

spec fn is_group_valid(report: GroupReport, chart: Chart) -> Bool {
  chart.groups.has(report.group)
    and chart.places.has(report.place)
    and every stray in report.strays { chart.places.has(stray) }
}

spec fn are_groups_valid(reports: [GroupReport], chart: Chart) -> Bool {
  every at, report in reports {
    is_group_valid(report, chart)
      and every earlier in 0..at { reports[earlier].group != report.group }
  }
}

pub spec fn are_steps_of(steps: [Step], reports: [GateReport], chart: Chart) -> Bool {
  steps.size == reports.size and every at, step in steps {
    step.gate < chart.gates.names.size
      and chart.gates.names[step.gate] == reports[at].gate
      and step.position == reports[at].position
  }
}

// The group was seen where the report says, and its range has each place that has a stray.
spec fn is_as_reported(group: GroupState, report: GroupReport, chart: Chart, stamp: Stamp) -> Bool {
  group.seen is some(seen)
    and seen.stamp == stamp
    and seen.place < chart.places.names.size
    and chart.places.names[seen.place] == report.place
    and every stray in report.strays { chart.has_place(group.range, stray) }
}

// The range has no place too many, since it's inside any other that has the places that were named.
spec fn is_no_wider(
  range: [Bool],
  report: GroupReport,
  chart: Chart,
  positions: [Position],
) -> Bool {
  every other: [Bool] {
    if chart.has_place(other, report.place)
        and (every stray in report.strays { chart.has_place(other, stray) })
        and is_fenced(chart.farm, positions, other) {
      is_within(range, other)
    }
  }
}

pub spec fn has_sightings(state: State, reports: [GroupReport], stamp: Stamp) -> Bool {
  every report in reports {
    every at, name in state.chart.groups.names {
      if name == report.group {
        is_as_reported(state.groups[at], report, state.chart, stamp)
          and is_no_wider(state.groups[at].range, report, state.chart, positions_of(state.gates))
      }
    }
  }
}

spec fn is_named_in(reports: [GroupReport], name: Str) -> Bool {
  any report in reports { report.group == name }
}

// The group wasn't seen again, so it could be wherever these steps let it go, and nowhere else.
spec fn has_wandered(now: GroupState, was: GroupState, before: State, steps: [Step]) -> Bool {
  (farm, positions) = (before.chart.farm, positions_of(before.gates))
  now.seen == was.seen
    and covers(now.range, farm, positions, was.range, steps)
    and is_range_after(now.range, farm, positions, was.range, steps)
}

// The entries that would have had to be listed in place of a round.
spec fn round_entries(gates: [Gate]) -> [GateReport] {
  last = gates.last() else return []
  earlier = round_entries(gates[..gates.size - 1])
  :plain(gate) = last else return earlier
  earlier + [GateReport { gate: gate.name, position: :closed }]
}

spec fn entries_of(report: Report, chart: Chart) -> [GateReport] {
  if report.all_shut == some(true) {
    round_entries(chart.map.gates) + report.gates
  } else {
    report.gates
  }
}

pub spec fn has_moves(now: State, was: State, report: Report) -> Bool {
  any steps: [Step] {
    are_steps_of(steps, entries_of(report, was.chart), was.chart)
      and positions_of(now.gates) == positions_after(positions_of(was.gates), steps)
      and now.groups.size == was.groups.size
      and every at, group in was.groups {
        is_named_in(report.groups, was.chart.groups.names[at])
          or has_wandered(now.groups[at], group, was, steps)
      }
  }
}

// A gate that the report doesn't list is closed and signed if a round could shut it, and is
// otherwise left just as it was. One that it lists is signed too.
spec fn has_gates_signed(now: State, was: State, report: Report, stamp: Stamp) -> Bool {
  every at, gate in was.chart.map.gates {
    now.gates.get(at) is some(known)
      and if any entry in report.gates { entry.gate == gate.name() } {
        known.reported == some(stamp)
      } else if report.all_shut == some(true) and suits(gate, :closed) {
        known.position == :closed and known.reported == some(stamp)
      } else {
        known == was.gates[at]
      }
  }
}

// ## Taking a report

fn add_report(hand: Hand, edit tx: Tx, report: Report) {
  stamp = Stamp { at: Clock.now(), by: access.name_of(edit tx, hand) }
  records.update(edit tx, hand, state => take_report(edit state, report, stamp))
}

pub fn take_report(edit state: State, report: Report, stamp: Stamp) {
  claim identical(state.chart, (old state).chart)

  // Only its names and positions can get a report refused, and never a danger that it shows.
  claim succeeds
    == (are_gates_valid(report.gates, state.chart) and are_groups_valid(report.groups, state.chart))
  claim if succeeds {
    has_moves(state, old state, report) and has_sightings(state, report.groups, stamp)
  }

  claim if succeeds { has_gates_signed(state, old state, report, stamp) }

  // Shutting gates brings no animal back. Only a sighting takes a place off a group's list.
  claim every at, was in (old state).groups {
    is_named_in(report.groups, state.chart.groups.names[at])
      or is_within(was.range, state.groups[at].range)
  }

  round: List<Step> = if report.all_shut == some(true) { round_steps(state.chart) } else { [] }
  state.report_gates(round + steps_of(state.chart, report.gates), stamp)
  report_groups(edit state, report.groups, stamp)
}

// A swing gate can't be shut, and a round doesn't say which way it lies, so it's left alone.
fn round_steps(chart: Chart) -> List<Step> {
  claim are_steps_of(result, round_entries(chart.map.gates), chart)
  claim every step in result {
    step.position == :closed and chart.map.gates[step.gate] is :plain(_)
  }

  claim every at, gate in chart.map.gates {
    gate is :swing(_) or any step in result { step.gate == at }
  }

  var steps = List<Step>()
  for at, gate in chart.map.gates {
    if gate is :plain(_) { steps.push(Step { gate: at, position: :closed }) }
  }

  steps
}

fn steps_of(chart: Chart, reports: [GateReport]) -> List<Step> {
  claim succeeds == are_gates_valid(reports, chart)
  claim if succeeds {
    are_steps_of(result, reports, chart)
      and every step in result { suits(chart.map.gates[step.gate], step.position) }
  }

  var steps = List<Step>()
  for at, report in reports {
    gate = chart.gates.of_field("gates[{at}].gate", report.gate)
    field = "gates[{at}].position"
    match (chart.map.gates[gate], report.position) {
      (:plain(_), :left_open | :right_open) =>
        fail invalid(field, "A plain gate is open or closed.")
      (:swing(_), :open | :closed) =>
        fail invalid(field, "A swing gate is left_open or right_open.")
      else => steps.push(Step { gate, position: report.position })
    }
  }

  steps
}

fn report_groups(edit state: State, reports: [GroupReport], stamp: Stamp) {
  claim identical(state.chart, (old state).chart) and state.gates == (old state).gates
  claim succeeds == are_groups_valid(reports, state.chart)
  claim if succeeds { has_sightings(state, reports, stamp) }
  claim every at, was in (old state).groups {
    is_named_in(reports, state.chart.groups.names[at]) or state.groups[at] == was
  }

  var done = Set<Size>()
  for at, report in reports {
    invariant identical(state.chart, (old state).chart) and state.gates == (old state).gates
    invariant has_sightings(state, reports[..at], stamp)
    invariant every earlier in 0..at {
      any number in done {
        number < state.chart.groups.names.size
          and reports[earlier].group == state.chart.groups.names[number]
      }
    }

    invariant every number in done {
      number < state.chart.groups.names.size
        and any earlier in 0..at { reports[earlier].group == state.chart.groups.names[number] }
    }

    group = state.chart.groups.of_field("groups[{at}].group", report.group)
    if done.has(group) {
      fail invalid("groups[{at}].group", "That group is in the report twice.")
    }

    done.add(group)

    place = state.chart.places.of_field("groups[{at}].place", report.place)
    strays = report.strays.map(name => state.chart.places.of_field("groups[{at}].strays", name))
    state.report_group(group, Sighting { place, stamp }, strays)
    prove is_as_reported(state.groups[group], report, state.chart, stamp)
    prove is_no_wider(state.groups[group].range, report, state.chart, positions_of(state.gates))
  }
}

// ## Showing what's known

data GateView { name: Text, position: Position, reported: Stamp? }
data GateList is Json { gates: List<GateView> }

fn list_gates(hand: Hand, edit tx: Tx) -> GateList {
  state = records.load(edit tx, hand)
  GateList {
    gates: List.filled_by(state.gates.size, at => GateView {
      name: state.chart.map.gates[at].name(),
      position: state.gates[at].position,
      reported: state.gates[at].reported,
    }),
  }
}

data GroupList is Json { groups: List<GroupView> }

fn list_groups(hand: Hand, edit tx: Tx) -> GroupList {
  state = records.load(edit tx, hand)
  GroupList { groups: List.filled_by(state.groups.size, group => views.group_view(state, group)) }
}
