// The map as a parent writes it, with names, and how it becomes the numbered farm that the rules
// use.
import error
import json { Json }
import ./farm { Barrier, Farm, Opening }
import ./names { Name }

pub const max_places = 300
pub const max_gates = 500
pub const max_gaps = 500
pub const max_groups = 64

pub type PlaceKind = paddock | lane | shed | road
pub data Place { name: Name, kind: PlaceKind }

// Two places, or two groups, in either order.
pub type Pair = (Name, Name)

pub data PlainGate { name: Name, between: Pair }

// It closes one of these ways by opening the other.
pub data SwingGate { name: Name, left: Pair, right: Pair }

pub type Gate = plain(PlainGate) | swing(SwingGate)
pub Gate is Json { tag = :member("kind") }

type Places = List<Place> where it.size <= max_places, "can have at most 300 places"
type Gates = List<Gate> where it.size <= max_gates, "can have at most 500 gates"
type Gaps = List<Pair> where it.size <= max_gaps, "can have at most 500 gaps"
type Groups = List<Name> where it.size <= max_groups, "can have at most 64 groups"

pub data FarmMap {
  places: Places,
  gates: Gates,
  gaps: Gaps = [],  // places that meet with no gate between them
  groups: Groups,
  may_mix: List<Pair> = [],  // Any two groups that aren't listed here are kept apart.
}

pub FarmMap is Json { is_saved = true }

pub fn Gate.name(self) -> Str {
  match self {
    :plain(gate) => gate.name
    :swing(gate) => gate.name
  }
}

// A map that makes sense. Each place, gate and group is numbered by its position in the map's list.
pub type Chart {
  pub readonly map: FarmMap,
  pub readonly farm: Farm,
  pub readonly places: Numbers,
  pub readonly gates: Numbers,
  pub readonly groups: Numbers,
}

// Fails with a 400 that names the field, if the map makes no sense.
pub fn Chart.new(take map: FarmMap) -> Chart {
  places = numbered("places", map.places.map(place => copy place.name))
  gates = numbered("gates", map.gates.map(gate => copy gate.name()))
  groups = numbered("groups", map.groups.map(group => copy group))

  var openings = List<Opening>()
  for at, gate in map.gates {
    match gate {
      :plain(plain) =>
        openings.push(opening(places, "gates[{at}].between", plain.between, :plain(at)))
      :swing(swing) => {
        left = opening(places, "gates[{at}].left", swing.left, :left(at))
        right = opening(places, "gates[{at}].right", swing.right, :right(at))
        if (left.a, left.b) == (right.a, right.b) {
          fail invalid("gates[{at}]", "A swing gate needs two different ways.")
        }

        openings.extend([left, right])
      }
    }
  }

  for at, gap in map.gaps { openings.push(opening(places, "gaps[{at}]", gap, :gap)) }

  var may_mix = Set<(Size, Size)>()
  for at, pair in map.may_mix { may_mix.add(groups.pair("may_mix[{at}]", pair)) }

  is_road = map.places.map(place => place.kind == :road)
  Chart { map, farm: Farm { is_road, openings, may_mix: may_mix.keys() }, places, gates, groups }
}

pub fn Chart.place_name(self, place: Size) -> Text { @map.places[place].name }

// The names of the places that are flagged in a range.
pub fn Chart.places_in(self, range: [Bool]) -> List<Text> {
  var names = List<Text>()
  for place, is_in in range {
    if is_in { names.push(@place_name(place)) }
  }

  names
}

fn opening(places: Numbers, field: Str, way: Pair, barrier: Barrier) -> Opening {
  (a, b) = places.pair(field, way)
  Opening { a, b, barrier }
}

pub type Numbers { by_name: Map<Text, Size> }

fn numbered(field: Str, names: [Text]) -> Numbers {
  var by_name = Map<Text, Size>()
  for at, name in names {
    if by_name.has(name) { fail invalid("{field}[{at}]", "That name is used twice.") }
    by_name[name] = at
  }

  Numbers { by_name }
}

pub fn Numbers.get(self, name: Str) -> Size? { @by_name.get(name) }

// The number for a name that came in this field of a request.
pub fn Numbers.of_field(self, field: Str, name: Str) -> Size {
  @get(name) else fail invalid(field, "That name isn't on the map.")
}

// The lower number comes first.
fn Numbers.pair(self, field: Str, pair: Pair) -> (Size, Size) {
  (first, second) = (@of_field("{field}[0]", pair.0), @of_field("{field}[1]", pair.1))
  if first == second { fail invalid(field, "The two names have to differ.") }
  (min(first, second), max(first, second))
}

pub fn invalid(field: Str, take reason: error.Sentence) -> error.Error {
  error.with_field(error.bad_request(reason), field)
}
