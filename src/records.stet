// Loads the farm's state from the database, and saves what has changed.
import error
import json
import sql { Row }
import server/db { Tx }
import server/http
import server/row
import ./access { Hand, Parent }
import ./farm { Position }
import ./farm_map { Chart, FarmMap }
import ./state { GateState, GroupState, Sighting, Stamp, State }

pub data FarmRow { version: Int, map: json.AsText<FarmMap> }
FarmRow is Row

data GateRow is Row {
  name: Text,
  is_swing: Bool,
  position: Position,
  reported_at: Moment?,
  reported_by: Text?,
}

data GroupRow is Row {
  name: Text,
  seen_in: Text?,
  seen_at: Moment?,
  seen_by: Text?,
  could_be_in: List<Text>,
}

pub fn load_map(edit tx: Tx, hand: Hand) -> FarmRow {
  row.required(tx.one<FarmRow>("select * from {access.farm(hand)}"))
}

pub fn load(edit tx: Tx, hand: Hand) -> State {
  map = load_map(edit tx, hand).map.value
  chart = Chart(map) catch _ { panic("the saved map makes no sense") }

  saved_gates = Map.of(
    tx.all<GateRow>("select * from {access.gates(hand)}"),
    saved => (copy saved.name, copy saved),
  )
  gates = chart.map.gates.map(gate => {
    saved = saved_gates.get(gate.name()) else panic("a gate on the map has no row")
    GateState { position: saved.position, reported: stamp_of(saved.reported_at, saved.reported_by) }
  })

  saved_groups = tx.all<GroupRow>("select * from {access.groups(hand)}")
  groups = chart.map.groups.map(name => {
    group_of(
      chart,
      saved_groups.first_where(saved => saved.name == name)
        else panic("a group on the map has no row"),
    )
  })

  State.restored(chart, gates, groups) else panic("the saved gates and groups don't fit together")
}

// Changes what's known of the farm, but not its map.
pub fn update(edit tx: Tx, hand: Hand, change: pure fn(edit State) fails error.Error) {
  // Nobody else's report can come between the load and the save.
  claim before load(_, _) { access.lock_farm(_) returned _ }
  claim before save(_, _, was, _) { last load(_, _) returned loaded and identical(was, loaded) }
  claim if succeeds { save returned _ }

  access.take_turn(edit tx, hand)
  before = load(edit tx, hand)
  var after = copy before
  change(edit after)
  save(edit tx, hand, before, after)
}

// Replaces the map that has this version, and returns the new one's.
pub fn redraw(edit tx: Tx, parent: Parent, version: Int, take chart: Chart) -> Int {
  claim before load(_, _) { access.lock_farm(_) returned _ }
  claim before save(_, _, was, now) {
    last load(_, _) returned loaded
      and identical(was, loaded)
      and identical(now, loaded.redrawn(chart))
  }

  claim if succeeds { save returned _ }

  hand = http.caller_of_staff(parent)
  access.take_turn(edit tx, hand)
  before = load(edit tx, hand)
  new_version = tx.execute_one<Int>("""
    update {access.farm_to_redraw(parent)} set version = version + 1, map = {json.AsText(chart.map)}
    where version = {version} returning version
    """)
    else fail error.conflict("The map has changed since that version.", code: "stale_map")

  save(edit tx, hand, before, before.redrawn(chart))
  new_version
}

// A row that has changed is deleted and added again.
fn save(edit tx: Tx, hand: Hand, before: State, after: State) {
  (old_gates, new_gates) = (gate_rows(before), gate_rows(after))
  stale_gates = missing_from(new_gates, old_gates).map(gate => copy gate.name)
  tx.execute("delete from {access.gates(hand)} where name = any({stale_gates})")
  _ = tx.insert_all(access.gates(hand), missing_from(old_gates, new_gates))

  (old_groups, new_groups) = (group_rows(before), group_rows(after))
  stale_groups = missing_from(new_groups, old_groups).map(group => copy group.name)
  tx.execute("delete from {access.groups(hand)} where name = any({stale_groups})")
  _ = tx.insert_all(access.groups(hand), missing_from(old_groups, new_groups))
}

fn missing_from<R: Equal + Copy + Owned>(others: [R], rows: [R]) -> List<R> {
  rows.filter(each_row => not others.has(each_row))
}

fn gate_rows(state: State) -> List<GateRow> {
  List.filled_by(state.gates.size, at => {
    (gate, known) = (state.chart.map.gates[at], state.gates[at])
    GateRow {
      name: gate.name(),
      is_swing: gate is :swing(_),
      position: known.position,
      reported_at: known.reported?.at,
      reported_by: known.reported?.by,
    }
  })
}

fn group_rows(state: State) -> List<GroupRow> {
  List.filled_by(state.groups.size, at => {
    group = state.groups[at]
    GroupRow {
      name: state.chart.map.groups[at],
      seen_in: group.seen.map(seen => state.chart.place_name(seen.place)),
      seen_at: group.seen?.stamp.at,
      seen_by: group.seen?.stamp.by,
      could_be_in: state.chart.places_in(group.range),
    }
  })
}

fn group_of(chart: Chart, saved: GroupRow) -> GroupState {
  var range = List.filled(chart.map.places.size, false)
  for name in saved.could_be_in { range[saved_place(chart, name)] = true }
  GroupState { seen: sighting_of(chart, saved), range }
}

fn sighting_of(chart: Chart, saved: GroupRow) -> Sighting? {
  Sighting {
    place: saved_place(chart, try saved.seen_in),
    stamp: try stamp_of(saved.seen_at, saved.seen_by),
  }
}

fn saved_place(chart: Chart, name: Str) -> Size {
  chart.places.get(name) else panic("a group's row names a place that isn't on the map")
}

fn stamp_of(at: Moment?, by: Text?) -> Stamp? { Stamp { at: try at, by: try by } }
