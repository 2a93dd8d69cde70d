// Draws small maps and reports at random, for comparing the service with its model.
import random { Rng }
import ./model { Drawing, Gate, GateReport, GroupReport, Model, Place, Report, Way }

// Places, gates and groups all take their names from here, so a name that's looked up among the
// wrong ones is often found. Most of them need care in JSON, in a URL or in a SQL array.
pub const names: List<Text> = [
  "Top",
  "top",
  "NULL",
  "Bull's pen",
  "a,b",
  "\{\"c\"}",
  "d\\e",
  "Whāea & 100%",
]

pub fn one_of<T: Copy>(edit rng: Rng, items: [T]) -> T {
  rng.choice(items) else panic("there's nothing to choose from")
}

// A map that's mostly like the last one, in a new order. Things are added, removed, renamed and
// rehung.
pub fn next_map(edit rng: Rng, last: Drawing) -> Drawing {
  var places = last.places.filter(_ => rng.chance(0.9))
  for name in names_to_add(edit rng, places.map(place => copy place.name), 6) {
    kind = one_of<Text>(edit rng, ["paddock", "paddock", "lane", "lane", "shed"])
    has_road = places.any(place => place.kind == "road")
    places.push(Place { name, kind: if has_road and rng.chance(0.95) { kind } else { "road" } })
  }

  ends = places.map(place => copy place.name)
  var gates = last.gates
    .filter(gate => gate.open_ways("unknown").all(way => is_among(way, ends)) and rng.chance(0.9))
    .map(gate => if rng.chance(0.1) { written_backward(gate) } else { copy gate })
  for name in names_to_add(edit rng, gates.map(gate => copy gate.name), 6) {
    gates.push(new_gate(edit rng, name, ends))
  }

  var groups = last.groups.filter(_ => rng.chance(0.9))
  groups.append(names_to_add(edit rng, groups, 2))

  rng.shuffle(edit places)
  rng.shuffle(edit gates)
  rng.shuffle(edit groups)
  gaps = List.filled_by(Size(rng.below(2)), _ => two_of(edit rng, ends))
  may_mix = List.filled_by(Size(rng.below(3) / 2), _ => two_of(edit rng, groups))

  // These take no random numbers, since the places have just been shuffled.
  holding = places.filter(place => place.kind == "paddock").map(place => copy place.name).reversed()
  Drawing { places, gates, gaps, groups, may_mix, holding: holding.first_items(2) }
}

// Enough unused names to make `wanted` in all, or one more.
fn names_to_add(edit rng: Rng, used: [Text], wanted: Int) -> List<Text> {
  count = Size(max(wanted + rng.below(2) - used.size, 0))
  rng.sample(names.filter(name => not used.has(name)), count)
}

fn two_of(edit rng: Rng, items: [Text]) -> Way {
  chosen = rng.sample(items, 2)
  (chosen[0], chosen[1])
}

fn is_among(way: Way, places: [Text]) -> Bool { places.has(way.0) and places.has(way.1) }

fn written_backward(gate: Gate) -> Gate {
  Gate {
    ..gate,
    between: gate.between.map(way => (copy way.1, copy way.0)),
    left: gate.right,
    right: gate.left,
  }
}

fn new_gate(edit rng: Rng, name: Str, places: [Text]) -> Gate {
  (way, other) = (two_of(edit rng, places), two_of(edit rng, places))
  if rng.chance(0.6) or is_among(other, [way.0, way.1]) {
    Gate { name, kind: "plain", between: way }
  } else {
    Gate { name, kind: "swing", left: way, right: other }
  }
}

// A full report that leaves no group in danger, if one turns up in a few tries.
pub fn safe_full_report(edit rng: Rng, farm: Model) -> Report {
  for _ in 0..20 {
    report = full_report(edit rng, farm.map)
    var after = copy farm
    after.take_report(report, by: "anybody")
    if after.endangered().is_empty() { return report }
  }

  full_report(edit rng, farm.map)
}

// Somebody has shut most of the gates, and found each group in a place of its own.
fn full_report(edit rng: Rng, map: Drawing) -> Report {
  gates = map.gates.map(gate => GateReport {
    gate: gate.name,
    position: if gate.kind == "plain" and rng.chance(0.7) {
      "closed"
    } else {
      any_position(edit rng, gate)
    },
  })

  var places = copy map.places
  rng.shuffle(edit places)
  places.sort_by(place => place.kind == "road")
  groups = List.filled_by(map.groups.size, at => GroupReport {
    group: map.groups[at],
    place: places[at].name,
  })

  Report { gates, groups }
}

fn any_position(edit rng: Rng, gate: Gate) -> Text {
  if rng.chance(0.2) { "unknown" } else { one_of(edit rng, gate.positions()) }
}

// A few gates and groups, which may be repeated. Now and then a name or a position is wrong.
pub fn small_report(edit rng: Rng, map: Drawing) -> Report {
  gates = List.filled_by(Size(rng.below(4)), _ => {
    gate = one_of(edit rng, map.gates)
    GateReport { gate: mostly(edit rng, [gate.name]), position: any_position(edit rng, gate) }
  })

  places = map.place_names()
  groups = List.filled_by(Size(rng.below(5) / 2), _ => GroupReport {
    group: mostly(edit rng, map.groups),
    place: mostly(edit rng, places),
    strays: List.filled_by(Size(rng.below(5) / 2), _ => mostly(edit rng, places)),
  })

  Report { gates, groups }
}

fn mostly(edit rng: Rng, right: [Text]) -> Text {
  if rng.chance(0.1) { one_of(edit rng, names) } else { one_of(edit rng, right) }
}
