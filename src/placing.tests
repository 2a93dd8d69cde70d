import ./dairy { crowded_morning, random_morning }
import ./jobs { earlier, legs_for, needs_clearing, random_small_job }
import ./sketch { all_closed }
import ./stages { Stages }

const row: Str = "AB BC CD DL LS"

test "each leg takes the first paddock that it can get to" {
  ways = all_closed("{row} LH LI LJ LK")
  expect earlier(ways, "ABCD", "EKHIJ", by: :placing_alone) == "DK CH BI"
}

test "a leg passes over a paddock on the herd's way, or one that leads to those that others need" {
  ways = all_closed("{row} LH HI IJ JK")
  expect earlier(ways, "ABCD", "BCHIJK", by: :placing_alone) == "DJ CI BH"
}

test "there are no legs if there's a paddock too few" {
  ways = all_closed("{row} LH HI")
  expect earlier(ways, "ABCD", "BCDHI", by: :placing_alone) is none
}

test "the herd takes the way that has the fewest groups to move" {
  ways = all_closed("AB BC CS AD DE EF FS CH CI CJ FK")
  expect earlier(ways, "ABCE", "HIJK", by: :placing_alone) == "EK"
}

test "a group that stays is shut in after a leg that lets it out" {
  ways = all_closed("AL LM MS AH LI")
  expect earlier(ways, "ALM", "HI", [(0, 1)], by: :placing_alone) == "LH AA MI"
}

// How many groups leave their places, and how many legs there are.
fn size_of(job: Job, legs: [Leg]) -> (Int, Int) {
  (legs[..legs.size - 1].count(leg => not job.stays(leg.move())), legs.size)
}

// clearing.tests compares that search with a slow model.
test "on small farms, as few groups move as when every choice of paddocks is compared" {
  set_time_limit(5m)
  var found_count = 0, none_count = 0
  for seed in 0..40_000 {
    var job = random_small_job(seed)
    if seed % 100 == 0 { job = random_morning(seed, 3 + seed % 3, 5) }
    if seed % 100 == 1 {
      job = crowded_morning(seed, 3)
      job.holding.truncate(3)
    }

    if not needs_clearing(job) { continue }
    best = legs_for(job).map(legs => size_of(job, legs))
    placed = legs_for(job, by: :placing_alone).map(legs => size_of(job, legs))
    expect (seed, placed) == (seed, best)
    if best is none { none_count += 1 } else { found_count += 1 }
  }

  expect found_count > 500 and none_count > 300
}

fn can_be_made(job: Job, moves: [Move]) -> Bool {
  var stages = Stages {}, stage = Stage.first(job), budget = Budget.for_plan()
  for move in moves {
    stage = (stages.after(job, stage, move, edit budget) else return false).1
  }

  true
}

test "on a crowded dairy it doesn't give up, and no leg is needless or could have a better place" {
  set_time_limit(5m)
  var counts = [0; 10]
  for seed in 0..500 {
    job = crowded_morning(seed, 3 + seed % 38)
    if not needs_clearing(job) { continue }
    legs = legs_for(job, by: :placing_alone) else continue
    counts[legs.size] += 1

    moves = legs.map(leg => leg.move())
    expect job.allows(legs) and can_be_made(job, moves)
    for at, move in moves[..moves.size - 1] {
      expect (seed, can_be_made(job, moves[..at] + moves[at + 1..])) == (seed, false)
      for to in [job.seen_in[move.group]] + job.holding {
        if to == move.to { break }
        better = moves[..at] + [Move { ..move, to }] + moves[at + 1..]
        expect (seed, can_be_made(job, better)) == (seed, false)
      }
    }
  }

  expect counts[5..].sum() > 50
}
