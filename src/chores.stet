// Whoever does the chores reports how the gates lie, and sees what others have reported.
import json { Json }
import server/db { Tx }
import server/http
import server/verbs { Verbs }
import ./access { Hand }
import ./farm { Position, Step }
import ./farm_map { Chart, invalid }
import ./names { Name }
import ./records
import ./state { Stamp }

pub fn add_routes(edit router: http.Router<Text>) {
  router.change("POST /reports", add_report)
  router.query("GET /gates", list_gates)
}

data GateReport { gate: Name, position: Position }

type GateReports = List<GateReport>
  where it.size <= farm_map.max_gates, "can have at most 500 gates"

// The gates are in the order that they were moved.
data Report is Json { gates: GateReports = [] }

fn add_report(hand: Hand, edit tx: Tx, report: Report) {
  stamp = Stamp { at: Clock.now(), by: access.name_of(edit tx, hand) }
  records.update(edit tx, hand, state => {
    state.report_gates(steps_of(state.chart, report.gates), stamp)
  })
}

fn steps_of(chart: Chart, reports: [GateReport]) -> List<Step> {
  var steps = List<Step>()
  for at, report in reports {
    gate = chart.gates.of_field("gates[{at}].gate", report.gate)
    field = "gates[{at}].position"
    match (chart.map.gates[gate], report.position) {
      (:plain(_), :left_open | :right_open) =>
        fail invalid(field, "A plain gate is open or closed.")
      (:swing(_), :open | :closed) =>
        fail invalid(field, "A swing gate is left_open or right_open.")
      else => steps.push(Step { gate, position: report.position })
    }
  }

  steps
}

data GateView { name: Text, position: Position, reported: Stamp? }
data GateList is Json { gates: List<GateView> }

fn list_gates(hand: Hand, edit tx: Tx) -> GateList {
  state = records.load(edit tx, hand)
  GateList {
    gates: List.filled_by(state.gates.size, at => GateView {
      name: state.chart.map.gates[at].name(),
      position: state.gates[at].position,
      reported: state.gates[at].reported,
    }),
  }
}
