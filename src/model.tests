// A slow, plain model of the whole service, written from SPEC.md and NOTES.md. It knows everything
// by name, and shares no code and no types with the program.
import json { Json }

pub type Way = (Text, Text)

pub data Place { name: Text, kind: Text }

// A plain gate has `between`, and a swing gate has `left` and `right`.
pub data Gate {
  name: Text,
  kind: Text,
  between: Way? = none,
  left: Way? = none,
  right: Way? = none,
}

pub data Drawing {
  places: List<Place> = [],
  gates: List<Gate> = [],
  gaps: List<Way> = [],
  groups: List<Text> = [],
  may_mix: List<(Text, Text)> = [],
}

pub Drawing is Json

pub data GateReport { gate: Text, position: Text }
pub data GroupReport { group: Text, place: Text, strays: List<Text> = [] }
pub data Report { gates: List<GateReport> = [], groups: List<GroupReport> = [] }
pub Report is Json

pub data Reporter { by: Text }

// This is also how a reply shows a gate.
pub data KnownGate { name: Text, position: Text = "unknown", reported: Reporter? = none }
pub KnownGate is Json

pub data KnownGroup {
  name: Text,
  seen_in: Text? = none,
  seen: Reporter? = none,
  could_be_in: List<Text>,
}

pub data ShownGroup {
  name: Text,
  seen_in: Text? = none,
  seen: Reporter? = none,
  could_be_in: List<Text>,
  could_pass: List<Text>,
  could_reach_road: Bool,
  could_meet: List<Text>,
}

pub ShownGroup is Json

pub data Model {
  map: Drawing = Drawing {},
  gates: List<KnownGate> = [],
  groups: List<KnownGroup> = [],
}

// ## Where animals can go

pub fn Gate.positions(self) -> List<Text> {
  if @kind == "plain" { ["open", "closed"] } else { ["left_open", "right_open"] }
}

pub fn Gate.open_ways(self, position: Str) -> List<Way> {
  ways: List<Way?> = match position {
    "closed" => []
    "open" => [@between]
    "left_open" => [@left]
    "right_open" => [@right]
    else => [@between, @left, @right]
  }

  ways.filter_map(way => copy way)
}

pub fn Drawing.place_names(self) -> List<Text> { @places.map(place => copy place.name) }

fn Model.position_of(self, gate: Gate) -> Text {
  (@gates.first_where(known => known.name == gate.name) else panic("no such gate")).position
}

fn Model.open_ways(self) -> List<Way> {
  @map.gaps + @map.gates.flat_map(gate => gate.open_ways(@position_of(gate)))
}

// The places that these ways lead to, in the map's order.
fn Drawing.reached(self, from: [Text], ways: [Way]) -> List<Text> {
  var found = copy from
  loop {
    (a, b) = ways.first_where(way => found.has(way.0) != found.has(way.1)) else break
    found.extend([a, b])
  }

  @place_names().filter(name => found.has(name))
}

fn Model.let_wander(edit self) {
  ways = @open_ways()
  for edit group in @groups { group.could_be_in = @map.reached(group.could_be_in, ways) }
}

fn Model.has_road(self, places: [Text]) -> Bool {
  @map.places.any(place => place.kind == "road" and places.has(place.name))
}

fn Model.could_meet(self, group: KnownGroup) -> List<Text> {
  @groups
    .filter(other => other.name != group.name)
    .filter(other => not @map.may_mix.has((group.name, other.name)))
    .filter(other => not @map.may_mix.has((other.name, group.name)))
    .filter(other => other.could_be_in.any(place => group.could_be_in.has(place)))
    .map(other => copy other.name)
}

pub fn Model.shown_groups(self) -> List<ShownGroup> {
  @groups.map(group => ShownGroup {
    name: group.name,
    seen_in: group.seen_in,
    seen: group.seen,
    could_be_in: group.could_be_in,
    could_pass: @map.gates.filter(gate => @could_pass(group, gate)).map(gate => copy gate.name),
    could_reach_road: @has_road(group.could_be_in),
    could_meet: @could_meet(group),
  })
}

fn Model.could_pass(self, group: KnownGroup, gate: Gate) -> Bool {
  gate.open_ways(@position_of(gate))
    .any(way => group.could_be_in.has(way.0) or group.could_be_in.has(way.1))
}

// ## Changes

pub fn Model.redrawn(self, map: Drawing) -> Model {
  places = map.place_names()
  gates = map.gates.map(gate => {
    kept = @gates.first_where(known => known.name == gate.name and @map.gates.has(gate))
    copy kept else KnownGate { name: gate.name }
  })

  groups = map.groups.map(name => {
    kept = @groups.first_where(known => known.name == name and known.seen is not none)
    if kept is some(known) and known.could_be_in.all(place => places.has(place)) {
      return copy known
    }

    KnownGroup { name, could_be_in: places }
  })

  var model = Model { map, gates, groups }
  model.let_wander()
  model
}

pub fn Model.accepts(self, report: Report) -> Bool {
  places = @map.place_names()
  report.gates.all(
    told => @map.gates.any(
      gate => gate.name == told.gate and (gate.positions() + ["unknown"]).has(told.position)
    )
  )
    and report.groups.all(told => @map.groups.has(told.group))
    and report.groups.all(told => report.groups.count(other => other.group == told.group) == 1)
    and report.groups.all(told => (told.strays + [told.place]).all(place => places.has(place)))
}

pub fn Model.move_gate(edit self, name: Str, position: Str, reported: Reporter? = none) {
  for edit gate in @gates {
    if gate.name == name { gate = KnownGate { name, position, reported } }
  }

  @let_wander()
}

pub fn Model.take_report(edit self, report: Report, by: Str) {
  for told in report.gates { @move_gate(told.gate, told.position, Reporter { by }) }
  for told in report.groups {
    for edit group in @groups {
      if group.name != told.group { continue }
      group.seen_in = told.place
      group.seen = Reporter { by }
      group.could_be_in = told.strays + [told.place]
    }
  }

  @let_wander()
}
