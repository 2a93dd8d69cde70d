// Lets a test draw a small farm in a line. Each place is a letter, and R is the road.
import random
import ./farm { Farm, Opening, Position, Step }
import ./plan { Errand }
import ./roaming

const letters: Str = "ABCDEFGHIJKLMNOPQRS"

pub fn place(letter: u8) -> Size { letters.bytes.find(letter) else panic("no such place") }

pub fn places(word: Str) -> List<Size> { word.bytes.map(letter => place(letter)) }

pub fn range_of(farm: Farm, positions: [Position], seen_in: [Size]) -> List<Bool> {
  var range = List.filled_by(farm.is_road.size, at => seen_in.has(at))
  roaming.spread(farm, positions, edit range)
  range
}

// In `ways`, "AB" is a gap, "AB:open" a plain gate, and "AB/AC:left_open" a swing gate. Gates are
// numbered in order. `groups` has a letter for where each was seen. The first is to go to S.
pub fn sketch(ways: Str, groups: Str, may_mix: [(Size, Size)] = []) -> Errand {
  var openings = List<Opening>(), positions = List<Position>()
  for way in ways.words() {
    (ends, position) = way.cut(':')
    gate = positions.size
    if position is some(name) {
      positions.push(Position.from_name(name) else panic("no such position"))
    }

    match places(ends.replace("/", "")) {
      [a, b] =>
        openings.push(Opening { a, b, barrier: if position is none { :gap } else { :plain(gate) } })
      [a, b, c, d] => {
        openings.push(Opening { a, b, barrier: :left(gate) })
        openings.push(Opening { a: c, b: d, barrier: :right(gate) })
      }
      else => panic("a way has two ends")
    }
  }

  farm = Farm { is_road: letters.bytes.map(letter => letter == 'R'), openings, may_mix }
  ranges = places(groups).map(seen_in => range_of(farm, positions, [seen_in]))
  Errand { farm, positions, ranges, group: 0, from: place(groups[0]), to: place('S') }
}

// Puts a shut gate on each of these ways, so "AB BC" becomes "AB:closed BC:closed".
pub fn all_closed(ways: Str) -> Text { ways.words().map(way => "{way}:closed").join(" ") }

// Reads steps such as "1:closed 0:open".
pub fn steps(text: Str) -> List<Step> {
  text.words().map(word => {
    (gate, position) = word.cut(':')
    Step {
      gate: Size(gate.to_int() else panic("no such gate")),
      position: Position.from_name(position else "") else panic("no such position"),
    }
  })
}

// A farm of up to eight places and three groups, with this many gates, of which about half swing.
// Other groups are often in the way, and some farms are unsafe from the start.
pub fn random_sketch(seed: Int, gate_count: Size) -> Errand {
  var rng = random.new(seed), ways = ""
  for _ in 0..gate_count {
    (way, other) = (random_way(edit rng), random_way(edit rng))
    ways.add(match rng.below(12) {
      0..=3 => "{way}:closed "
      4 => "{way}:open "
      5 => "{way}:unknown "
      6..=8 => "{way}/{other}:left_open "
      9..=10 => "{way}/{other}:right_open "
      else => "{way}/{other}:unknown "
    })
  }

  if rng.below(3) == 0 { ways.add(random_way(edit rng)) }
  groups = ["A", "AB", "ABC"][rng.below(3)]
  pairs: List<(Size, Size)> = [(0, 1), (0, 2), (1, 2)]
  sketch(ways, groups, pairs.filter(pair => pair.1 < groups.size and rng.below(3) == 0))
}

fn random_way(edit rng: random.Rng) -> Text {
  var ends = copy "ABCDEFRS".bytes
  rng.shuffle(edit ends)
  ends[..2].utf8_lossy()
}
