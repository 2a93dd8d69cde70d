// Draws farms that are laid out as a working dairy is, and are too large for a slow model.
import random { Rng }
import ./drawn { one_of }
import ./farm { Barrier, Farm, Opening, Position }
import ./legs { Job }
import ./plan { Errand }
import ./safety
import ./search
import ./sketch { range_of }
import ./roaming

const road = 0
const shed = 1
const first_lane = 2

type Way = (Size, Size)

// A branching lane leads from the shed, with three paddocks on each of its sections. Group 0 is the
// cows, who may mix with some of the others.
pub fn random_dairy(seed: Int, section_count: Size) -> Errand {
  var rng = random.new(seed)
  place_count = first_lane + 4 * section_count
  paddocks = List.filled_by(3 * section_count, at => Size(first_lane + section_count + at))

  // Calves run with the cows, and one group is often waiting in the yard.
  var seen_in = rng.sample(paddocks, Size(rng.between(3, 8)))
  if rng.chance(0.5) { seen_in[1] = seen_in[0] }
  if rng.chance(0.5) { seen_in[2] = one_of<Size>(edit rng, [shed, first_lane]) }
  may_mix = List
    .filled_by(seen_in.size - 1, at => (Size(0), Size(at + 1)))
    .filter(pair => pair.1 == 1 or rng.chance(0.6))

  (openings, positions) = hang_gates(edit rng, ways_between(edit rng, paddocks), seen_in)
  farm = Farm { is_road: List.filled_by(place_count, at => at == road), openings, may_mix }
  ranges = seen_in.map(place => range_of(farm, positions, [place]))
  Errand { farm, positions, ranges, group: 0, from: seen_in[0], to: shed }
}

// The same dairy on a bad morning, with more groups and up to four holding paddocks. Some groups
// are standing in a lane or a holding paddock, and some may have got out.
pub fn random_morning(seed: Int, section_count: Size, group_count: Size) -> Job {
  var errand = random_dairy(seed, section_count), rng = random.new(seed + 1)
  lanes = List.filled_by(section_count, at => Size(first_lane + at))
  paddocks = List.filled_by(3 * section_count, at => Size(first_lane + section_count + at))
  holding = rng.sample(paddocks, Size(min(rng.between(1, 6), 4)))

  var seen_in: List<Size> =
    errand.ranges.map(range => range.find(true) else panic("it's somewhere"))
  seen_in[0] = errand.from
  for _ in 0..50 {
    if seen_in.size >= group_count { break }
    place = one_of(edit rng, match rng.below(4) {
      0 => holding
      1 => paddocks
      else => lanes
    })

    errand.ranges.push(range_of(errand.farm, errand.positions, [place]))
    if is_safe(errand) { seen_in.push(place) } else { _ = errand.ranges.pop() }
  }

  Job { errand: with_leaks(edit rng, errand, seen_in), seen_in, holding }
}

// A gate beside some of the groups is unknown, where that puts nobody in danger.
fn with_leaks(edit rng: Rng, take errand: Errand, seen_in: [Size]) -> Errand {
  for place in seen_in {
    exit = errand.farm.openings.first_where(way => way.a == place or way.b == place) else continue
    gate = exit.barrier.gate() else continue
    var leaky = copy errand
    leaky.positions[gate] = :unknown
    for edit range in leaky.ranges { roaming.spread(leaky.farm, leaky.positions, edit range) }
    if rng.chance(0.4) and is_safe(leaky) { errand = leaky }
  }

  errand
}

// A dairy with only plain gates and eight groups, most of them on the cows' way. Any number of its
// paddocks are for holding, in any order.
pub fn crowded_morning(seed: Int, section_count: Size) -> Job {
  var rng = random.new(seed), openings = List<Opening>()
  paddocks = List.filled_by(3 * section_count, at => Size(first_lane + section_count + at))
  for gate, (a, b) in ways_between(edit rng, paddocks) {
    openings.push(Opening { a, b, barrier: :plain(gate) })
  }

  var may_mix = List<(Size, Size)>()
  mixing = one_of<F64>(edit rng, [0.0, 0.1, 0.4])
  for group in 1..8 {
    if rng.chance(mixing) { may_mix.push((0, group)) }
    if group > 1 and rng.chance(mixing / 3) { may_mix.push((group - 1, group)) }
  }

  is_road = List.filled_by(first_lane + 4 * section_count, at => at == road)
  (farm, from) = (Farm { is_road, openings, may_mix }, one_of(edit rng, paddocks))
  positions = openings.map(_ => Position.closed)
  var errand = Errand { farm, positions, ranges: [], group: 0, from, to: shed }
  on_the_way = search.cheapest_route(errand, search.openings_into(farm, is_road))?.places
    else panic("the lane leads to the shed")

  var seen_in: List<Size> = [from]
  while seen_in.size < 8 {
    place = one_of(edit rng, if rng.chance(0.8) { on_the_way } else { paddocks })
    may_join = List.filled_by(
      seen_in.size,
      other => seen_in[other] != place or may_mix.has((other, seen_in.size)),
    )
    if not may_join.has(false) { seen_in.push(place) }
  }

  errand.ranges = seen_in.map(place => range_of(farm, positions, [place]))
  holding = rng.sample(
    paddocks,
    Size(if rng.chance(0.5) { paddocks.size } else { rng.between(1, paddocks.size) }),
  )
  Job { errand: with_leaks(edit rng, errand, seen_in), seen_in, holding }
}

// One race of lanes, in which each paddock's gate swings across the race, and neighbors on each
// side have a gate between them. The cows and the bull are anywhere, and there's one holding
// paddock.
pub fn random_race(seed: Int, paddock_count: Size) -> Job {
  var rng = random.new(seed), gates = List<(List<Way>, Position)>()
  first_paddock = first_lane + paddock_count + 1
  gates.push(([(first_lane, shed)], :closed))
  odd_share = one_of<F64>(edit rng, [0.0, 0.0, 0.05, 0.3])
  for at in 0..paddock_count {
    (lane, paddock) = (Size(first_lane + at), Size(first_paddock + at))
    position: Position = if rng.chance(odd_share) {
      one_of<Position>(edit rng, [:left_open, :unknown])
    } else {
      :right_open
    }

    gates.push(([(lane, lane + 1), (lane, paddock)], position))
    if at + 2 < paddock_count { gates.push(([(paddock, paddock + 2)], :closed)) }
  }

  if rng.chance(0.5) { rng.shuffle(edit gates) }
  var openings = List<Opening>()
  for gate, (ways, _) in gates {
    barriers: List<Barrier> = if ways.size == 1 {
      [:plain(gate)]
    } else {
      [:left(gate), :right(gate)]
    }

    for side, (a, b) in ways { openings.push(Opening { a, b, barrier: barriers[side] }) }
  }

  place_count = first_paddock + paddock_count
  farm = Farm { is_road: List.filled_by(place_count, at => at == road), openings, may_mix: [] }
  positions = gates.map(gate => gate.1)
  seen_in: List<Size> = [
    Size(
      rng.between(if rng.chance(0.5) { place_count - 2 } else { first_paddock }, place_count - 1)
    ),
    Size(rng.between(first_lane, if rng.chance(0.5) { first_lane + 3 } else { place_count - 1 })),
  ]
  ranges = seen_in.map(place => range_of(farm, positions, [place]))
  errand = Errand { farm, positions, ranges, group: 0, from: seen_in[0], to: shed }
  Job { errand, seen_in, holding: [Size(rng.between(first_paddock, place_count - 1))] }
}

fn is_safe(errand: Errand) -> Bool {
  not List
    .filled_by(errand.ranges.size, group => Size(group))
    .any(group => safety.is_in_danger(errand.farm, errand.ranges, group))
}

fn ways_between(edit rng: Rng, paddocks: [Size]) -> List<Way> {
  var ways: List<Way> = [(first_lane, road)]
  for lane in first_lane..paddocks[0] {
    ways.push((Size(lane), Size(rng.between(max(lane - 3, shed), lane - 1))))
  }

  for at, paddock in paddocks {
    ways.push((paddock, Size(first_lane + at / 3)))
    if at > 0 and rng.chance(0.5) { ways.push((paddock, paddocks[at - 1])) }
    if at > 2 and rng.chance(0.2) { ways.push((paddock, paddocks[at - 3])) }
    if rng.chance(0.1) { ways.push((paddock, road)) }
  }

  ways
}

// About a fifth of the gates swing between two ways that meet. A gate is seldom open or unknown,
// and never where it would let a group straight out.
fn hang_gates(
  edit rng: Rng,
  take ways: List<Way>,
  seen_in: [Size],
) -> (List<Opening>, List<Position>) {
  var openings = List<Opening>(), positions = List<Position>()
  rng.shuffle(edit ways)
  while ways.pop() is some((a, b)) {
    gate = positions.size
    is_quiet = not seen_in.has(a) and not seen_in.has(b)
    neighbor = ways.find_where(way => way.0 == b or way.1 == b)
    if is_quiet and b != road and rng.chance(0.25) and neighbor is some(at) {
      (c, d) = ways.remove(at)
      openings.push(Opening { a, b, barrier: :left(gate) })
      openings.push(Opening { a: c, b: d, barrier: :right(gate) })
      positions.push(one_of<Position>(edit rng, [:left_open, :right_open, :unknown]))
    } else {
      openings.push(Opening { a, b, barrier: :plain(gate) })
      positions.push(
        if is_quiet and rng.chance(0.1) {
          one_of<Position>(edit rng, [:open, :unknown])
        } else {
          :closed
        }
      )
    }
  }

  (openings, positions)
}
