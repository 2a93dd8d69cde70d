import random
import ./advice { advise }
import ./dairy { crowded_morning, random_morning }
import ./sketch { places, random_sketch, sketch }
import ./stages { Stages }

fn legs_for(job: Job) -> List<Leg>? {
  var budget = Budget.for_morning(job.errand)
  clearing.with_least_leeway(job, edit budget, find_legs)
}

// Each earlier leg, as the letter where its group was seen and the one where it's put.
fn earlier(ways: Str, groups: Str, holding: Str, may_mix: [(Size, Size)] = []) -> Text? {
  errand = sketch(ways.words().map(way => "{way}:closed").join(" "), groups, may_mix)
  legs = try legs_for(Job { errand, seen_in: places(groups), holding: places(holding) })
  legs[..legs.size - 1]
    .map(leg => "{Char(groups[leg.group])}{Char(u8(Int('A') + leg.to))}")
    .join(" ")
}

const row: Str = "AB BC CD DL LS"

test "each leg takes the first paddock that it can get to" {
  expect earlier("{row} LH LI LJ LK", "ABCD", "EKHIJ") == "DK CH BI"
}

test "a leg passes over a paddock on the herd's way, or one that leads to those that others need" {
  expect earlier("{row} LH HI IJ JK", "ABCD", "BCHIJK") == "DJ CI BH"
}

test "there are no legs if there's a paddock too few" {
  expect earlier("{row} LH HI", "ABCD", "BCDHI") is none
}

test "the herd takes the way that has the fewest groups to move" {
  expect earlier("AB BC CS AD DE EF FS CH CI CJ FK", "ABCE", "HIJK") == "EK"
}

test "a group that stays is shut in after a leg that lets it out" {
  expect earlier("AL LM MS AH LI", "ALM", "HI", [(0, 1)]) == "LH AA MI"
}

fn needs_clearing(job: Job) -> Bool {
  advise(job.errand) is :move_first(found) and found.walk_to() is none
}

// How many groups leave their places, and how many legs there are.
fn size_of(job: Job, legs: [Leg]) -> (Int, Int) {
  (legs[..legs.size - 1].count(leg => not job.stays(leg.move())), legs.size)
}

// clearing.tests compares that search with a slow model.
test "on small farms, as few groups move as when every choice of paddocks is compared" {
  set_time_limit(5m)
  var found_count = 0, none_count = 0
  for seed in 0..40_000 {
    var rng = random.new(seed + 1)
    errand = random_sketch(seed, 5 + seed % 8)
    var job = Job {
      seen_in: places("ABC"[..errand.ranges.size]),
      errand,
      holding: rng.sample(places("ABCDEFS"), Size(rng.between(1, 4))),
    }

    if seed % 100 == 0 { job = random_morning(seed, 3 + seed % 3, 5) }
    if seed % 100 == 1 {
      job = crowded_morning(seed, 3)
      job.holding.truncate(3)
    }

    if not needs_clearing(job) { continue }
    var budget = Budget.for_morning(job.errand)
    best = clearing.find_legs(job, edit budget).map(legs => size_of(job, legs))
    expect (seed, legs_for(job).map(legs => size_of(job, legs))) == (seed, best)
    if best is none { none_count += 1 } else { found_count += 1 }
  }

  expect found_count > 500 and none_count > 300
}

fn can_be_made(job: Job, moves: [Move]) -> Bool {
  var stages = Stages {}, stage = Stage.first(job), budget = Budget {}
  for move in moves {
    stage = (stages.after(job, stage, move, edit budget) else return false).1
  }

  true
}

test "on a crowded dairy it doesn't give up, and no leg is needless or could have a better place" {
  set_time_limit(5m)
  var counts = [0; 10]
  for seed in 0..500 {
    job = crowded_morning(seed, 3 + seed % 38)
    if not needs_clearing(job) { continue }
    legs = legs_for(job) else continue
    counts[legs.size] += 1

    moves = legs.map(leg => leg.move())
    expect job.allows(legs) and can_be_made(job, moves)
    for at, move in moves[..moves.size - 1] {
      expect (seed, can_be_made(job, moves[..at] + moves[at + 1..])) == (seed, false)
      for to in [job.seen_in[move.group]] + job.holding {
        if to == move.to { break }
        better = moves[..at] + [Move { ..move, to }] + moves[at + 1..]
        expect (seed, can_be_made(job, better)) == (seed, false)
      }
    }
  }

  expect counts[5..].sum() > 50
}
