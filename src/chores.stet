// Whoever does the chores reports how the gates lie and where the groups are, and sees where each
// group could be.
import json { Json }
import server/db { Tx }
import server/http
import server/verbs { Verbs }
import ./access { Hand }
import ./farm { Position, Step }
import ./farm_map { Chart, invalid }
import ./names { Name }
import ./records
import ./state { Sighting, Stamp, State }
import ./views { GroupView }

pub fn add_routes(edit router: http.Router<Text>) {
  router.change("POST /reports", add_report)
  router.query("GET /gates", list_gates)
  router.query("GET /groups", list_groups)
}

data GateReport { gate: Name, position: Position }

type GateReports = List<GateReport>
  where it.size <= farm_map.max_gates, "can have at most 500 gates"

// All of the group is in `place`, apart from any animals in the places that `strays` lists.
data GroupReport { group: Name, place: Name, strays: List<Name> = [] }

// The gates are in the order that they were moved, and the groups were seen after that.
data Report is Json { gates: GateReports = [], groups: List<GroupReport> = [] }

fn add_report(hand: Hand, edit tx: Tx, report: Report) {
  stamp = Stamp { at: Clock.now(), by: access.name_of(edit tx, hand) }
  records.update(edit tx, hand, state => {
    state.report_gates(steps_of(state.chart, report.gates), stamp)
    report_groups(edit state, report.groups, stamp)
  })
}

fn steps_of(chart: Chart, reports: [GateReport]) -> List<Step> {
  var steps = List<Step>()
  for at, report in reports {
    gate = chart.gates.of_field("gates[{at}].gate", report.gate)
    field = "gates[{at}].position"
    match (chart.map.gates[gate], report.position) {
      (:plain(_), :left_open | :right_open) =>
        fail invalid(field, "A plain gate is open or closed.")
      (:swing(_), :open | :closed) =>
        fail invalid(field, "A swing gate is left_open or right_open.")
      else => steps.push(Step { gate, position: report.position })
    }
  }

  steps
}

fn report_groups(edit state: State, reports: [GroupReport], stamp: Stamp) {
  var done = Set<Size>()
  for at, report in reports {
    group = state.chart.groups.of_field("groups[{at}].group", report.group)
    if done.has(group) {
      fail invalid("groups[{at}].group", "That group is in the report twice.")
    }

    done.add(group)

    place = state.chart.places.of_field("groups[{at}].place", report.place)
    strays = report.strays.map(name => state.chart.places.of_field("groups[{at}].strays", name))
    state.report_group(group, Sighting { place, stamp }, strays)
  }
}

data GateView { name: Text, position: Position, reported: Stamp? }
data GateList is Json { gates: List<GateView> }

fn list_gates(hand: Hand, edit tx: Tx) -> GateList {
  state = records.load(edit tx, hand)
  GateList {
    gates: List.filled_by(state.gates.size, at => GateView {
      name: state.chart.map.gates[at].name(),
      position: state.gates[at].position,
      reported: state.gates[at].reported,
    }),
  }
}

data GroupList is Json { groups: List<GroupView> }

fn list_groups(hand: Hand, edit tx: Tx) -> GroupList {
  state = records.load(edit tx, hand)
  GroupList { groups: List.filled_by(state.groups.size, group => views.group_view(state, group)) }
}
