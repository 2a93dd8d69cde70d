// The map as a parent writes it, with names, and how it becomes the numbered farm that the rules
// use.
import error
import json { Json }
import ./farm { Barrier, Farm, Opening, Position }
import ./names { Name }
import ./roaming { is_in }
import ./safety { are_kept_apart }

pub const max_places = 300
pub const max_gates = 500
pub const max_gaps = 500
pub const max_groups = 64

pub type PlaceKind = paddock | lane | shed | road
pub data Place { name: Name, kind: PlaceKind }

// Two places, or two groups, in either order.
pub type Pair = (Name, Name)

pub data PlainGate { name: Name, between: Pair }

// It closes one of these ways by opening the other.
pub data SwingGate { name: Name, left: Pair, right: Pair }

pub type Gate = plain(PlainGate) | swing(SwingGate)
pub Gate is Json { tag = :member("kind") }

type Places = List<Place> where it.size <= max_places, "can have at most 300 places"
type Gates = List<Gate> where it.size <= max_gates, "can have at most 500 gates"
type Gaps = List<Pair> where it.size <= max_gaps, "can have at most 500 gaps"
type Groups = List<Name> where it.size <= max_groups, "can have at most 64 groups"

pub data FarmMap {
  places: Places,
  gates: Gates,
  gaps: Gaps = [],  // places that meet with no gate between them
  groups: Groups,
  may_mix: List<Pair> = [],  // Any two groups that aren't listed here are kept apart.
  holding: List<Name> = [],  // the paddocks where a group may be put for a while, best first
}

pub FarmMap is Json { is_saved = true }

pub fn Gate.name(self) -> Str {
  match self {
    :plain(gate) => gate.name
    :swing(gate) => gate.name
  }
}

pub fn Gate.can_be(self, position: Position) -> Bool {
  match position {
    :open | :closed => self is :plain(_)
    :left_open | :right_open => self is :swing(_)
    :unknown => true
  }
}

// ## What a map says
// These definitions are for the claims, and share no code with the functions that they judge.

pub spec fn is_pair(pair: Pair, a: Str, b: Str) -> Bool {
  (pair.0 == a and pair.1 == b) or (pair.0 == b and pair.1 == a)
}

// Whether the map has a way between the places of these names, with this barrier across it.
pub spec fn has_way(map: FarmMap, barrier: Barrier, a: Str, b: Str) -> Bool {
  match barrier {
    :gap => any gap in map.gaps { is_pair(gap, a, b) }
    :plain(at) => map.gates.get(at) is some(:plain(gate)) and is_pair(gate.between, a, b)
    :left(at) => map.gates.get(at) is some(:swing(gate)) and is_pair(gate.left, a, b)
    :right(at) => map.gates.get(at) is some(:swing(gate)) and is_pair(gate.right, a, b)
  }
}

spec fn is_on_map(map: FarmMap, opening: Opening) -> Bool {
  opening.a < map.places.size
    and opening.b < map.places.size
    and has_way(map, opening.barrier, map.places[opening.a].name, map.places[opening.b].name)
}

spec fn has_gate(openings: [Opening], at: Int, gate: Gate) -> Bool {
  match gate {
    :plain(_) => any opening in openings { opening.barrier is :plain(number) and number == at }
    :swing(_) => (any opening in openings { opening.barrier is :left(number) and number == at })
      and any opening in openings { opening.barrier is :right(number) and number == at }
  }
}

spec fn has_gap(map: FarmMap, openings: [Opening], gap: Pair) -> Bool {
  any opening in openings {
    opening.barrier is :gap
      and opening.a < map.places.size
      and opening.b < map.places.size
      and is_pair(gap, map.places[opening.a].name, map.places[opening.b].name)
  }
}

spec fn are_paddocks_named(numbers: [Size], names: [Name], map: FarmMap) -> Bool {
  numbers.size == names.size and every at, number in numbers {
    map.places.get(number) is some(place) and place.name == names[at] and place.kind == :paddock
  }
}

// ## Numbering it

// A map that makes sense. Each place, gate and group is numbered by its position in the map's list.
pub type Chart {
  pub readonly map: FarmMap,
  pub readonly farm: Farm,
  pub readonly places: Numbers,
  pub readonly gates: Numbers,
  pub readonly groups: Numbers,
  pub readonly holding: List<Size>,
}
  claim @places.names == @map.places.map(place => copy place.name)
  claim @gates.names == @map.gates.map(gate => copy gate.name())
  claim @groups.names == @map.groups
  claim @farm.is_road == @map.places.map(place => place.kind == :road)

  // The farm has every way that the map has, and no other.
  claim every at, gate in @map.gates { has_gate(@farm.openings, at, gate) }
  claim every gap in @map.gaps { has_gap(@map, @farm.openings, gap) }
  claim every opening in @farm.openings { is_on_map(@map, opening) }

  claim are_paddocks_named(@holding, @map.holding, @map)

  // Two groups are kept apart unless the map says that they may mix.
  claim every a, first in @map.groups {
    every b, second in @map.groups {
      are_kept_apart(@farm, a, b)
        == (a != b and not any pair in @map.may_mix { is_pair(pair, first, second) })
    }
  }

// Fails with a 400 that names the field, if the map makes no sense.
pub fn Chart.new(take map: FarmMap) -> Chart {
  claim if succeeds { result.map == map }

  places = numbered("places", map.places.map(place => copy place.name))
  gates = numbered("gates", map.gates.map(gate => copy gate.name()))
  groups = numbered("groups", map.groups.map(group => copy group))

  var openings = List<Opening>()
  for at, gate in map.gates {
    match gate {
      :plain(plain) =>
        openings.push(opening(places, "gates[{at}].between", plain.between, :plain(at)))
      :swing(swing) => {
        left = opening(places, "gates[{at}].left", swing.left, :left(at))
        right = opening(places, "gates[{at}].right", swing.right, :right(at))
        if (left.a, left.b) == (right.a, right.b) {
          fail invalid("gates[{at}]", "A swing gate needs two different ways.")
        }

        openings.extend([left, right])
      }
    }
  }

  for at, gap in map.gaps { openings.push(opening(places, "gaps[{at}]", gap, :gap)) }

  may_mix = mixing_pairs(groups, map.may_mix)
  is_road = map.places.map(place => place.kind == :road)
  holding = holding_paddocks(map, places)
  Chart { map, farm: Farm { is_road, openings, may_mix }, places, gates, groups, holding }
}

fn holding_paddocks(map: FarmMap, places: Numbers) -> List<Size> {
  proved require places.names == map.places.map(place => copy place.name)

  claim if succeeds { are_paddocks_named(result, map.holding, map) }

  var paddocks = List<Size>()
  for at, name in map.holding {
    field = "holding[{at}]"
    place = places.of_field(field, name)
    if map.places[place].kind != :paddock { fail invalid(field, "That place isn't a paddock.") }
    if paddocks.has(place) { fail invalid(field, "That paddock is listed twice.") }
    paddocks.push(place)
  }

  paddocks
}

// It lists each pair once.
fn mixing_pairs(groups: Numbers, pairs: [Pair]) -> List<(Size, Size)> {
  claim if succeeds {
    every (a, b) in result {
      a < b < groups.names.size
        and any pair in pairs { is_pair(pair, groups.names[a], groups.names[b]) }
    }
  }

  claim if succeeds {
    every pair in pairs {
      any (a, b) in result {
        a < b < groups.names.size and is_pair(pair, groups.names[a], groups.names[b])
      }
    }
  }

  var may_mix = Set<(Size, Size)>()
  for at, pair in pairs { may_mix.add(groups.pair("may_mix[{at}]", pair)) }
  may_mix.keys()
}

pub fn Chart.place_name(self, place: Size) -> Text { @map.places[place].name }

// Whether the place of this name is in the range.
pub spec fn Chart.has_place(self, range: [Bool], name: Str) -> Bool {
  any at, place in @map.places { is_in(range, at) and place.name == name }
}

// The names of the places that are flagged in a range.
pub fn Chart.places_in(self, range: [Bool]) -> List<Text> {
  claim every name: Text { result.has(name) == @has_place(range, name) }

  var names = List<Text>()
  for place, is_here in range {
    if is_here { names.push(@place_name(place)) }
  }

  names
}

fn opening(places: Numbers, field: Str, way: Pair, barrier: Barrier) -> Opening {
  (a, b) = places.pair(field, way)
  Opening { a, b, barrier }
}

// Each name's number is its position in `names`, so no two are the same.
pub type Numbers { pub readonly names: List<Text>, by_name: Map<Text, Size> }
  claim every at, name in @names { @by_name.get(name) is some(number) and number == at }
  claim every name, at in @by_name { at < @names.size and @names[at] == name }

fn numbered(field: Str, take names: List<Text>) -> Numbers {
  claim if succeeds { result.names == names }

  var by_name = Map<Text, Size>()
  for at, name in names {
    if by_name.has(name) { fail invalid("{field}[{at}]", "That name is used twice.") }
    by_name[name] = at
  }

  Numbers { names, by_name }
}

pub spec fn Numbers.has(self, name: Str) -> Bool {
  any known in @names { known == name }
}

pub fn Numbers.get(self, name: Str) -> Size? {
  claim if result is some(at) { at < @names.size and @names[at] == name }
  claim every at in 0..@names.size {
    if @names[at] == name { result is some(number) and number == at }
  }

  @by_name.get(name)
}

// The number for a name that came in this field of a request.
pub fn Numbers.of_field(self, field: Str, name: Str) -> Size {
  claim succeeds == @has(name)
  claim if succeeds { result < @names.size and @names[result] == name }

  @get(name) else fail invalid(field, "That name isn't on the map.")
}

// The lower number comes first.
fn Numbers.pair(self, field: Str, pair: Pair) -> (Size, Size) {
  claim if succeeds {
    result.0 < result.1 < @names.size and is_pair(pair, @names[result.0], @names[result.1])
  }

  (first, second) = (@of_field("{field}[0]", pair.0), @of_field("{field}[1]", pair.1))
  if first == second { fail invalid(field, "The two names have to differ.") }
  (min(first, second), max(first, second))
}

pub fn invalid(field: Str, take reason: error.Sentence) -> error.Error {
  error.with_field(error.bad_request(reason), field)
}
