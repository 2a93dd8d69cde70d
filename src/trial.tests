import ./roaming
import ./safety
import ./sketch { random_sketch, sketch, steps }

test "a trial agrees with the proved rules" {
  moves = steps("0:open 1:left_open 2:closed 3:right_open 1:open 0:right_open 2:left_open 3:open")
  var safe_count = 0
  for seed in 0..3_000 {
    errand = random_sketch(seed, 4)
    possible =
      moves.filter(step => errand.farm.openings.any(opening => opening.barrier.can_take(step)))
    ranges = errand.ranges.map(
      range => roaming.range_after(errand.farm, errand.positions, range, possible)
    )
    is_safe = List
      .filled_by(ranges.size, group => safety.is_in_danger(errand.farm, ranges, group))
      .all(is_in_danger => not is_in_danger)

    ground = Ground(errand)
    trial = ground.start()?.after(ground, possible)
    expect (trial is not none) == is_safe
    groups_at = trial?.groups_at else continue
    safe_count += 1
    for group, range in ranges {
      expect groups_at.map(groups => (groups & bit(group)) != 0) == range
    }
  }

  expect 500 < safe_count < 2_500
}

test "a wall holds animals back on both sides of a swing gate" {
  ground = Ground(sketch("AL:closed LR/LR:unknown", "A"))
  is_walled = each(false, true)
  var trial = ground.start() else panic("it starts safe")
  expect trial.take_step(ground, [false, is_walled], steps("0:open")[0]) == is_walled
}

test "a way can't use both sides of a swing gate" {
  ground = Ground(sketch("AL/LS:left_open", "A"))
  var trial = ground.start() else panic("it starts safe")
  expect not trial.drive_through(ground, [false], ground.errand.farm.openings)
}
