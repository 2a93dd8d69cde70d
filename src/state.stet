// All that's known about the farm, and how reports and a new map change it.
import ./farm { Position, Step }
import ./farm_map { Chart }

// When a report was made, and the name of whoever made it.
pub data Stamp { at: Moment, by: Text }

pub data GateState { position: Position = :unknown, reported: Stamp? = none }

// The list is in the chart's order.
pub data State { chart: Chart, gates: List<GateState> }

pub fn State.positions(self) -> List<Position> { @gates.map(gate => gate.position) }

pub fn State.report_gates(edit self, steps: [Step], stamp: Stamp) {
  for step in steps {
    @gates[step.gate] = GateState { position: step.position, reported: stamp }
  }
}

// A gate keeps its position only if it's just as it was, since one that's been rehung may lie
// either way.
pub fn State.redrawn(self, take chart: Chart) -> State {
  gates = chart.map.gates.map(gate => {
    at = @chart.map.gates.find(gate) else return GateState {}
    copy @gates[at]
  })

  State { chart, gates }
}
