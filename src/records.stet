// Loads the farm's state from the database, and saves what has changed.
import error
import json
import sql { Row }
import server/db { Tx }
import server/http
import server/row
import ./access { Hand, Parent }
import ./farm { Position }
import ./farm_map { Chart, FarmMap }
import ./state { GateState, Stamp, State }

pub data FarmRow { version: Int, map: json.AsText<FarmMap> }
FarmRow is Row

data GateRow is Row {
  name: Text,
  is_swing: Bool,
  position: Position,
  reported_at: Moment?,
  reported_by: Text?,
}

pub fn load_map(edit tx: Tx, hand: Hand) -> FarmRow {
  row.required(tx.one<FarmRow>("select * from {access.farm(hand)}"))
}

pub fn load(edit tx: Tx, hand: Hand) -> State {
  chart = Chart(load_map(edit tx, hand).map.value) catch _ { panic("the saved map makes no sense") }

  saved_gates = Map.of(
    tx.all<GateRow>("select * from {access.gates(hand)}"),
    saved => (copy saved.name, copy saved),
  )
  gates = chart.map.gates.map(gate => {
    saved = saved_gates.get(gate.name()) else panic("a gate on the map has no row")
    GateState { position: saved.position, reported: stamp_of(saved.reported_at, saved.reported_by) }
  })

  State { chart, gates }
}

// Changes what's known of the farm, but not its map.
pub fn update(edit tx: Tx, hand: Hand, change: pure fn(edit State) fails error.Error) {
  access.lock_farm(edit tx)
  before = load(edit tx, hand)
  var after = copy before
  change(edit after)
  save(edit tx, hand, before, after)
}

// Replaces the map that has this version, and returns the new one's.
pub fn redraw(edit tx: Tx, parent: Parent, version: Int, take chart: Chart) -> Int {
  access.lock_farm(edit tx)
  hand = http.caller_of_staff(parent)
  before = load(edit tx, hand)
  new_version = tx.execute_one<Int>("""
    update {access.farm_to_redraw(parent)} set version = version + 1, map = {json.AsText(chart.map)}
    where version = {version} returning version
    """)
    else fail error.conflict("The map has changed since that version.", code: "stale_map")

  save(edit tx, hand, before, before.redrawn(chart))
  new_version
}

fn save(edit tx: Tx, hand: Hand, before: State, after: State) {
  (old_gates, new_gates) = (gate_rows(before), gate_rows(after))
  stale_gates = missing_from(new_gates, old_gates).map(gate => copy gate.name)
  tx.execute("delete from {access.gates(hand)} where name = any({stale_gates})")
  _ = tx.insert_all(access.gates(hand), missing_from(old_gates, new_gates))
}

fn missing_from<R: Equal + Copy + Owned>(others: [R], rows: [R]) -> List<R> {
  rows.filter(each_row => not others.has(each_row))
}

fn gate_rows(state: State) -> List<GateRow> {
  List.filled_by(state.gates.size, at => {
    (gate, known) = (state.chart.map.gates[at], state.gates[at])
    GateRow {
      name: gate.name(),
      is_swing: gate is :swing(_),
      position: known.position,
      reported_at: known.reported?.at,
      reported_by: known.reported?.by,
    }
  })
}

fn stamp_of(at: Moment?, by: Text?) -> Stamp? { Stamp { at: try at, by: try by } }
