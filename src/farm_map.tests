const small: Str = `
  {"places": [{"name": "Top", "kind": "paddock"}, {"name": "Lane", "kind": "lane"},
              {"name": "Shed", "kind": "shed"}, {"name": "Road", "kind": "road"}],
   "gates": [{"kind": "plain", "name": "Top gate", "between": ["Top", "Lane"]},
             {"kind": "swing", "name": "Fork", "left": ["Shed", "Lane"], "right": ["Lane", "Road"]}],
   "gaps": [["Top", "Shed"]],
   "groups": ["cows", "calves", "bull"],
   "may_mix": [["calves", "cows"]]}
  `

test "a map becomes a numbered farm" {
  expect Chart(json.decode<FarmMap>(small)).farm == Farm {
    is_road: [false, false, false, true],
    openings: [
      Opening { a: 0, b: 1, barrier: :plain(0) },
      Opening { a: 1, b: 2, barrier: :left(1) },
      Opening { a: 1, b: 3, barrier: :right(1) },
      Opening { a: 0, b: 2, barrier: :gap },
    ],
    may_mix: [(0, 1)],
  }
}

// The field that's refused, once part of the small map has been replaced.
fn refused_field(part: Str, replacement: Str) -> Text? {
  map = json.decode<FarmMap>(small.replace(part, replacement))
  _ = Chart(map) catch e { return error.field_of(e) }
  none
}

expect refused_field(`"name": "Shed"`, `"name": "Top"`) == "places[2]"
expect refused_field("Fork", "Top gate") == "gates[1]"
expect refused_field("bull", "cows") == "groups[2]"
expect refused_field(`["Top", "Lane"]`, `["Top", "lane"]`) == "gates[0].between[1]"
expect refused_field(`["Top", "Lane"]`, `["Top", "Top"]`) == "gates[0].between"
expect refused_field(`["Lane", "Road"]`, `["Lane", "Shed"]`) == "gates[1]"
expect refused_field(`["Top", "Shed"]`, `["Pond", "Shed"]`) == "gaps[0][0]"
expect refused_field(`["calves", "cows"]`, `["calves", "goats"]`) == "may_mix[0][1]"
