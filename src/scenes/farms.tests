// The farms that scenes run on. Each is drawn in words, which give both its map and a report of how
// everything on it stands.
import /src/model { Drawing, Gate, GateReport, GroupReport, Place, Report }

// Spaces divide the items of each field, so an underscore stands for a space in a name.
// - A place is a name, which may have a kind, as in "Upper:lane". Otherwise it's as `kind_of` says.
// - A way is a gap such as "Lane-Road", a plain gate such as "top:Top-Lane:closed", or a swing gate
//   such as "pen:Pen-Lane/Pen-Orchard:left_open".
// - A group is such as "cows:Top", and a pair that may mix is such as "cows-calves".
pub data Farm { places: Text, ways: Text, groups: Text, may_mix: Text = "", holding: Text = "" }

//   Top --top gate-- Lane --fork (left)--- Race --gap-- Shed
//                     |  \--fork (right)-- Bull lane --bull gate-- Bull pen
//        Road --road gate--+--heifer gate-- Flat
pub const home_farm = Farm {
  places: "Top Flat Bull_pen Lane Bull_lane:lane Race Shed Road",
  ways: """
    top_gate:Top-Lane:closed heifer_gate:Flat-Lane:closed bull_gate:Bull_pen-Bull_lane:closed
    road_gate:Lane-Road:closed fork:Lane-Race/Lane-Bull_lane:right_open Race-Shed
    """,
  groups: "cows:Top heifers:Flat bull:Bull_pen",
}

//   Top, Far, Pen -- Upper --lane-- Lower --yard-- Yard --gap-- Shed
//                        Mid, Spare --/              \--road-- Road
pub const two_lane_farm = Farm {
  places: "Top Mid Spare Far Pen Upper:lane Lower:lane Yard Shed Road",
  ways: """
    top:Top-Upper:closed far:Far-Upper:closed pen:Pen-Upper:closed lane:Upper-Lower:closed
    mid:Mid-Lower:closed spare:Spare-Lower:closed yard:Lower-Yard:closed road:Yard-Road:closed
    Yard-Shed
    """,
  groups: "cows:Top heifers:Mid bull:Pen",
  holding: "Spare Far",
}

// On that farm, this is the cows' leg when nobody is in their way, as `legs_in` writes it.
pub const cows_to_shed: Text = "cows | yard:open lane:open top:open | Top Upper Lower Yard Shed | yard:closed | Yard Shed | Top Upper Lower"

// The groups of both farms, by their numbers.
pub const cows = 0
pub const heifers = 1
pub const bull = 2

// The two gates that many small farms begin with.
pub const down_the_lane: Text = "top:Top-Lane:closed yard:Lane-Shed:closed"

// A word for each number from 1 up to `last`.
pub fn numbered(last: Size, word: fn(Int) -> Text) -> Text {
  List.filled_by(last, at => word(at + 1)).join(" ")
}

// ## Changing one

// The new way is listed first.
pub fn Farm.with_way(self, way: Str) -> Farm { Farm { ..self, ways: "{way} {@ways}" } }

// `named` is a gate's name or a gap. The new way takes its place in the list.
pub fn Farm.with_way_for(self, named: Str, way: Str) -> Farm {
  var ways = @ways.words().map(word => copy word)
  ways[ways.find_where(word => word.cut(':').0 == named) else panic("no such way")] = way
  Farm { ..self, ways: ways.join(" ") }
}

pub fn Farm.without_way(self, named: Str) -> Farm { @with_way_for(named, "") }

// It has its places, its ways and its groups each in the opposite order.
pub fn Farm.reversed(self) -> Farm {
  Farm { ..self, places: backward(@places), ways: backward(@ways), groups: backward(@groups) }
}

fn backward(items: Str) -> Text { items.words().map(word => copy word).reversed().join(" ") }

// ## Reading one

pub fn Farm.drawing(self) -> Drawing {
  Drawing {
    places: @places.words().map(word => place_of(word)),
    gates: @gates().map(((gate, _)) => copy gate),
    gaps: @ways.words().filter(way => not way.has(':')).map(gap => halves(gap, '-')),
    groups: @groups.words().map(word => halves(word, ':').0),
    may_mix: @may_mix.words().map(pair => halves(pair, '-')),
    holding: @holding.words().map(word => spaced(word)),
  }
}

// It has every gate and every group.
pub fn Farm.report(self) -> Report {
  Report {
    gates: @gates().map(((gate, position)) => GateReport { gate: gate.name, position }),
    groups: @groups.words().map(word => {
      (group, place) = halves(word, ':')
      GroupReport { group, place }
    }),
  }
}

// Each has its position.
fn Farm.gates(self) -> List<(Gate, Text)> {
  @ways.words().filter(way => way.has(':')).map(way => {
    [word, ends, position] = way.split(':').list() else panic("a gate has three parts")
    (name, (left, right)) = (spaced(word), ends.cut('/'))
    gate = if right is some(other) {
      Gate { name, kind: "swing", left: halves(left, '-'), right: halves(other, '-') }
    } else {
      Gate { name, kind: "plain", between: halves(left, '-') }
    }

    (gate, copy position)
  })
}

fn place_of(word: Str) -> Place {
  (name, kind) = word.cut(':')
  Place { name: spaced(name), kind: if kind is some(given) { copy given } else { kind_of(name) } }
}

fn kind_of(place: Str) -> Text {
  if place is "Shed" | "Road" { return place.lower_ascii() }
  if place.starts_with("Lane") or place is "Race" | "Yard" { "lane" } else { "paddock" }
}

fn halves(word: Str, mark: u8) -> (Text, Text) {
  [first, second] = word.split(mark).list() else panic("it has two halves")
  (spaced(first), spaced(second))
}

fn spaced(word: Str) -> Text { word.replace("_", " ") }
