// A slow, plain model of the whole service, written from SPEC.md and NOTES.md. It knows everything
// by name, and shares no code and no types with the program.
import json { Json }

pub type Way = (Text, Text)

pub data Place { name: Text, kind: Text }

// A plain gate has `between`, and a swing gate has `left` and `right`.
pub data Gate {
  name: Text,
  kind: Text,
  between: Way? = none,
  left: Way? = none,
  right: Way? = none,
}

pub data Drawing {
  places: List<Place> = [],
  gates: List<Gate> = [],
  gaps: List<Way> = [],
  groups: List<Text> = [],
  may_mix: List<(Text, Text)> = [],
  holding: List<Text> = [],
}

pub Drawing is Json

pub data GateReport { gate: Text, position: Text }
pub data GroupReport { group: Text, place: Text, strays: List<Text> = [] }

pub data Report {
  all_shut: Bool? = none,
  gates: List<GateReport> = [],
  groups: List<GroupReport> = [],
}

pub Report is Json

pub data Reporter { by: Text }

// This is also how a reply shows a gate.
pub data KnownGate { name: Text, position: Text = "unknown", reported: Reporter? = none }
pub KnownGate is Json

pub data KnownGroup {
  name: Text,
  seen_in: Text? = none,
  seen: Reporter? = none,
  could_be_in: List<Text>,
}

pub data ShownGroup {
  name: Text,
  seen_in: Text? = none,
  seen: Reporter? = none,
  could_be_in: List<Text>,
  could_pass: List<Text>,
  could_reach_road: Bool,
  could_meet: List<Text>,
}

pub ShownGroup is Json

pub data Model {
  map: Drawing = Drawing {},
  gates: List<KnownGate> = [],
  groups: List<KnownGroup> = [],
}

// ## Where animals can go

pub fn Gate.positions(self) -> List<Text> {
  if @kind == "plain" { ["open", "closed"] } else { ["left_open", "right_open"] }
}

pub fn Gate.open_ways(self, position: Str) -> List<Way> {
  ways: List<Way?> = match position {
    "closed" => []
    "open" => [@between]
    "left_open" => [@left]
    "right_open" => [@right]
    else => [@between, @left, @right]
  }

  ways.filter_map(way => copy way)
}

pub fn Drawing.place_names(self) -> List<Text> { @places.map(place => copy place.name) }

fn Model.position_of(self, gate: Gate) -> Text {
  (@gates.first_where(known => known.name == gate.name) else panic("no such gate")).position
}

fn Model.open_ways(self) -> List<Way> {
  @map.gaps + @map.gates.flat_map(gate => gate.open_ways(@position_of(gate)))
}

// The places that these ways lead to, in the map's order.
fn Drawing.reached(self, from: [Text], ways: [Way]) -> List<Text> {
  var found = copy from
  loop {
    (a, b) = ways.first_where(way => found.has(way.0) != found.has(way.1)) else break
    found.extend([a, b])
  }

  @place_names().filter(name => found.has(name))
}

fn Model.let_wander(edit self) {
  ways = @open_ways()
  for edit group in @groups { group.could_be_in = @map.reached(group.could_be_in, ways) }
}

fn Model.has_road(self, places: [Text]) -> Bool {
  @map.places.any(place => place.kind == "road" and places.has(place.name))
}

fn Model.could_meet(self, group: KnownGroup) -> List<Text> {
  @groups
    .filter(other => other.name != group.name)
    .filter(other => not @map.may_mix.has((group.name, other.name)))
    .filter(other => not @map.may_mix.has((other.name, group.name)))
    .filter(other => other.could_be_in.any(place => group.could_be_in.has(place)))
    .map(other => copy other.name)
}

pub fn Model.shown_groups(self) -> List<ShownGroup> {
  @groups.map(group => ShownGroup {
    name: group.name,
    seen_in: group.seen_in,
    seen: group.seen,
    could_be_in: group.could_be_in,
    could_pass: @map.gates.filter(gate => @could_pass(group, gate)).map(gate => copy gate.name),
    could_reach_road: @has_road(group.could_be_in),
    could_meet: @could_meet(group),
  })
}

fn Model.could_pass(self, group: KnownGroup, gate: Gate) -> Bool {
  gate.open_ways(@position_of(gate))
    .any(way => group.could_be_in.has(way.0) or group.could_be_in.has(way.1))
}

// ## Changes

pub fn Model.redrawn(self, map: Drawing) -> Model {
  places = map.place_names()
  gates = map.gates.map(gate => {
    kept = @gates.first_where(known => known.name == gate.name and @map.gates.has(gate))
    copy kept else KnownGate { name: gate.name }
  })

  groups = map.groups.map(name => {
    kept = @groups.first_where(known => known.name == name and known.seen is not none)
    if kept is some(known) and known.could_be_in.all(place => places.has(place)) {
      return copy known
    }

    KnownGroup { name, could_be_in: places }
  })

  var model = Model { map, gates, groups }
  model.let_wander()
  model
}

pub fn Model.accepts(self, report: Report) -> Bool {
  places = @map.place_names()
  report.gates.all(
    told => @map.gates.any(
      gate => gate.name == told.gate and (gate.positions() + ["unknown"]).has(told.position)
    )
  )
    and report.groups.all(told => @map.groups.has(told.group))
    and report.groups.all(told => report.groups.count(other => other.group == told.group) == 1)
    and report.groups.all(told => (told.strays + [told.place]).all(place => places.has(place)))
}

pub fn Model.move_gate(edit self, name: Str, position: Str, reported: Reporter? = none) {
  for edit gate in @gates {
    if gate.name == name { gate = KnownGate { name, position, reported } }
  }

  @let_wander()
}

pub fn Model.take_report(edit self, report: Report, by: Str) {
  if report.all_shut == some(true) {
    for gate in copy @map.gates {
      if gate.positions().has("closed") { @move_gate(gate.name, "closed", Reporter { by }) }
    }
  }

  for told in report.gates { @move_gate(told.gate, told.position, Reporter { by }) }
  for told in report.groups {
    for edit group in @groups {
      if group.name != told.group { continue }
      group.seen_in = told.place
      group.seen = Reporter { by }
      group.could_be_in = told.strays + [told.place]
    }
  }

  @let_wander()
}

// ## Plans

pub fn Model.unseen(self) -> List<ShownGroup> {
  @shown_groups().filter(group => group.seen is none)
}

pub fn Model.endangered(self) -> List<ShownGroup> {
  @shown_groups().filter(group => group.could_reach_road or not group.could_meet.is_empty())
}

pub fn Model.group(self, name: Str) -> KnownGroup {
  @groups.first_where(group => group.name == name) else panic("no such group")
}

pub fn Model.seen_in(self, group: Str) -> Text { @group(group).seen_in else panic("it's unseen") }

fn Model.known_open_ways(self) -> List<Way> {
  known = @map.gates.filter(gate => @position_of(gate) != "unknown")
  @map.gaps + known.flat_map(gate => gate.open_ways(@position_of(gate)))
}

pub fn Model.is_open_route(self, route: [Text]) -> Bool {
  ways = @known_open_ways()
  for at in 1..route.size {
    (a, b) = (route[at - 1], route[at])
    if not ways.has((a, b)) and not ways.has((b, a)) { return false }
  }

  true
}

pub fn Model.has_plan(self, group: Str, to: Str) -> Bool {
  @can_safely_get(now => @map.reached([@seen_in(group)], now.known_open_ways()).has(to))
}

// Whether the group could be left in this place, with the gates as they are.
pub fn Model.would_be_safe_in(self, group: Str, place: Str) -> Bool {
  could_be_in = @map.reached([place], @open_ways())
  not @has_road(could_be_in) and @could_meet(KnownGroup { name: group, could_be_in }).is_empty()
}

pub fn Model.can_be_made_safe(self, group: Str, place: Str) -> Bool {
  @can_safely_get(now => now.would_be_safe_in(group, place))
}

// Tries every order of every step.
fn Model.can_safely_get(self, is_wanted: fn(Model) -> Bool) -> Bool {
  var pending: List<Model> = [copy self], tried = Set<(List<KnownGate>, List<KnownGroup>)>()
  while pending.pop() is some(now) {
    if tried.has((now.gates, now.groups)) or not now.endangered().is_empty() { continue }
    tried.add((now.gates, now.groups))
    if is_wanted(now) { return true }

    for gate in @map.gates {
      for position in gate.positions().filter(position => position != now.position_of(gate)) {
        var next = copy now
        next.move_gate(gate.name, position)
        pending.push(next)
      }
    }
  }

  false
}

pub fn Model.without(self, groups: [Text]) -> Model {
  Model { ..self, groups: @groups.filter(group => not groups.has(group.name)) }
}

pub fn Model.after_walking(self, group: Str, place: Str) -> Model {
  var after = copy self
  after.take_report(Report { groups: [GroupReport { group, place }] }, by: "anybody")
  after
}

// The ways that the group may be led along to this place. They keep clear of the groups that it's
// kept from, and of the road unless the map has no other way there.
pub fn Model.ways_by_hand(self, group: Str, to: Str) -> List<Way> {
  every_way = @map.gaps + @map.gates.flat_map(gate => gate.open_ways("unknown"))
  off_road = every_way.filter(way => not @has_road([way.0, way.1]))
  ways = if @map.reached([@seen_in(group)], off_road).has(to) { off_road } else { every_way }
  ways.filter(
    way => @could_meet(KnownGroup { name: group, could_be_in: [way.0, way.1] }).is_empty()
  )
}

pub fn Model.is_open_to_road(self, place: Str) -> Bool {
  not @has_road([place]) and @has_road(@map.reached([place], @open_ways()))
}

pub fn Model.can_walk(self, group: Str, to: Str) -> Bool {
  @map.reached([@seen_in(group)], @ways_by_hand(group, to)).has(to)
}

// Whether the group can be walked to any place from which the gates can do the rest.
pub fn Model.has_walk_with_nobody_moved(self, group: Str, to: Str) -> Bool {
  @map.place_names()
    .any(place => @can_walk(group, place) and @after_walking(group, place).has_plan(group, to))
}

// Whether the map has no way there, or no steps make it safe even on an otherwise empty farm.
pub fn Model.is_hopeless(self, group: Str, to: Str) -> Bool {
  every_way = @map.gaps + @map.gates.flat_map(gate => gate.open_ways("unknown"))
  not @map.reached([@seen_in(group)], every_way).has(to)
    or not @without(@map.groups.filter(other => other != group)).can_be_made_safe(group, to)
}

// What somebody in the lane would do on being told this.
pub fn Model.obeying(self, words: Str) -> GateReport? {
  for gate in @map.gates {
    for position in gate.positions() {
      if gate.words_for(position) == words { return GateReport { gate: gate.name, position } }
    }
  }

  none
}

fn Gate.words_for(self, position: Str) -> Text {
  if position == "open" { return "Open {@name}." }
  if position == "closed" { return "Shut {@name}." }

  opens = @open_ways(position)[0]
  shuts = @open_ways("unknown").filter(way => way != opens)[0]
  "Swing {@name} so that {opens.0} opens to {opens.1}, and {shuts.0} is shut off from {shuts.1}."
}
