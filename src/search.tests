import random
import ./farm { Position }
import ./sketch { place, places, random_sketch, sketch }

fn plan_for(errand: Errand) -> Plan? {
  var budget = Budget.for_plan()
  find_plan(errand, edit budget)
}

fn route(ways: Str, groups: Str, may_mix: [(Size, Size)] = []) -> List<Size>? {
  plan_for(sketch(ways, groups, may_mix))?.route
}

expect route("AL:closed LS:closed", "A") == places("ALS")
expect route("AL:closed", "A") is none
expect route("AL:closed", "S") == places("S")

test "the route has the fewest gates to open" {
  expect route("AL:closed LS:closed AM:closed MN:open NO OS:open", "A") == places("AMNOS")
}

test "the route goes around the road and other groups, but not those that it may mix with" {
  ways = "AR:closed RS:closed AB:closed BS:closed AL:closed LM:closed MS:closed"
  expect route(ways, "AB") == places("ALMS")
  expect route(ways, "AB", [(0, 1)]) == places("ABS")
}

test "the route doesn't join two groups that only the cows may mix with" {
  ways = "AB:closed BC:closed CS:closed BL:closed LM:closed MS:closed"
  expect route(ways, "ABC", [(0, 1), (0, 2)]) == places("ABLMS")
}

test "the route doesn't use both sides of a swing gate" {
  expect route("AL/LS:left_open", "A") is none
  expect route("AL/LS:left_open LM:closed MS:closed", "A") == places("ALMS")
}

// ## A slow model
// It tries every order of every step, and calls none of the program's code.

data World { positions: List<Position>, ranges: List<List<Bool>> }

// Whether the opening is known to be open, or else just might be.
fn is_open(opening: Opening, positions: [Position], for_sure: Bool) -> Bool {
  (gate, when) = match opening.barrier {
    :gap => return true
    :plain(gate) => (gate, Position.open)
    :left(gate) => (gate, Position.left_open)
    :right(gate) => (gate, Position.right_open)
  }

  positions[gate] == when or (positions[gate] == :unknown and not for_sure)
}

fn wander(farm: Farm, positions: [Position], take range: List<Bool>, for_sure: Bool) -> List<Bool> {
  for _ in farm.openings {
    for opening in farm.openings {
      if is_open(opening, positions, for_sure) and (range[opening.a] or range[opening.b]) {
        range[opening.a] = true
        range[opening.b] = true
      }
    }
  }

  range
}

fn is_harmless(farm: Farm, ranges: [List<Bool>]) -> Bool {
  for place, is_road in farm.is_road {
    for a in 0..ranges.size {
      if not ranges[a][place] { continue }
      if is_road { return false }
      for b in a + 1..ranges.size {
        if ranges[b][place] and not farm.may_mix.has((a, b)) { return false }
      }
    }
  }

  true
}

fn is_harmless_with(farm: Farm, take world: World, latecomers: [Latecomer]) -> Bool {
  for late in latecomers {
    turns_up = List.filled_by(farm.is_road.size, place => place == late.place)
    world.ranges[late.group] = wander(farm, world.positions, turns_up, false)
  }

  is_harmless(farm, world.ranges)
}

fn has_plan(errand: Errand, latecomers: [Latecomer] = []) -> Bool {
  farm = errand.farm
  var pending = List<World>(), seen = Set<World>()
  var first = World { positions: errand.positions, ranges: errand.ranges }
  for late in latecomers {
    first.ranges[late.group] = List.filled(farm.is_road.size, false)
  }

  pending.push(first)
  while pending.pop() is some(world) {
    if seen.has(world) or not is_harmless(farm, world.ranges) { continue }
    seen.add(world)

    from = List.filled_by(farm.is_road.size, place => place == errand.from)
    if wander(farm, world.positions, from, true)[errand.to]
        and is_harmless_with(farm, world, latecomers) {
      return true
    }

    for opening in farm.openings {
      (gate, choices) = match opening.barrier {
        :plain(gate) => (gate, [Position.open, Position.closed])
        :left(gate) => (gate, [Position.left_open, Position.right_open])
        :right(_) | :gap => continue
      }

      for position in choices {
        var positions = copy world.positions
        positions[gate] = position
        ranges = world.ranges.map(range => wander(farm, positions, range, false))
        pending.push(World { positions, ranges })
      }
    }
  }

  false
}

test "a sound plan is found exactly when the slow model has one" {
  set_time_limit(5m)
  var plan_count = 0
  for seed in 0..30_000 {
    errand = random_sketch(seed, 3 + seed % 5)
    found = plan_for(errand)
    expect (seed, found is not none) == (seed, has_plan(errand))
    if found is some(plan) {
      expect plan.is_sound(errand)
      plan_count += 1
    }
  }

  expect 5_000 < plan_count < 25_000
}

test "with latecomers too, a plan is found exactly when the slow model has one" {
  set_time_limit(5m)
  var plan_count = 0
  for seed in 0..20_000 {
    var errand = random_sketch(seed, 3 + seed % 5), rng = random.new(seed + 1)
    var latecomers = List<Latecomer>()
    for group, edit range in errand.ranges {
      if rng.chance(0.4) { continue }
      late = Latecomer { group, place: place("ABCDEFS"[rng.below(7)]) }
      range = List.filled_by(range.size, at => at == late.place)
      if group == errand.group { errand.from = late.place }
      latecomers.push(late)
    }

    var budget = Budget.for_plan()
    is_found = find_plan(errand, edit budget, latecomers) is not none
    expect (seed, is_found) == (seed, has_plan(errand, latecomers))
    if is_found { plan_count += 1 }
  }

  expect 4_000 < plan_count < 16_000
}
