import ./farm { Farm }
import ./plan { Errand, are_sound }
import ./search
import ./sketch { random_sketch, range_of, sketch, steps }
import ./tidy

// The steps that open the way to S, and those that then shut the group in.
fn leg_for(errand: Errand) -> (List<Step>, List<Step>)? {
  var budget = Budget.for_plan()
  plan = tidy.without_needless_steps(errand, try search.find_plan(errand, edit budget))
  ground = Ground(errand)
  arrived = try (try ground.start()).after(ground, plan.steps)
  (plan.steps, shut_behind(ground, arrived, edit budget))
}

fn shuts(ways: Str, groups: Str) -> List<Step>? { leg_for(sketch(ways, groups))?.1 }

test "every plain gate that leads out of the pen is shut, and no other" {
  expect shuts("AL:closed LS:closed SB:unknown SC:closed", "A") == some(steps("1:closed 2:closed"))
  expect shuts("AL:closed LS LS:open", "A") == some(steps("0:closed"))
  expect shuts("AS", "A") == some([])
}

test "a swing gate is turned behind the group, in place of a gate beyond it" {
  expect shuts("AL:closed LS/LB:right_open", "A") == some(steps("1:right_open"))
}

test "a swing gate isn't turned if a straggler could then get to the road or the bull" {
  expect shuts("AL:closed LS/L{each("R", "B")}:left_open", "AB") == some(steps("0:closed"))
  expect shuts("AL:closed LS/BR:left_open", "AB") == some(steps("0:closed"))
}

test "a swing gate isn't turned if the pen would be as large" {
  expect shuts("SA/SB:left_open", "A") == some([])
}

test "an unknown swing gate is turned to the side that leaves less room" {
  expect shuts("SA/SB:unknown AC", "S") == some(steps("0:right_open"))
}

test "the gates beyond a swing gate's new side are shut before it's turned" {
  expect shuts("SA/SB:left_open AC BR:open", "S") == some(steps("1:closed 0:right_open"))
}

test "a gate that doesn't lead out of the pen isn't shut just to make a turn safe" {
  expect shuts("LS/LB:left_open BR:open", "S") == some([])
}

fn positions_once(errand: Errand, done: [Step]) -> List<Position> {
  var positions = copy errand.positions
  for step in done { positions[step.gate] = step.position }
  positions
}

fn pen_size(errand: Errand, farm: Farm, done: [Step]) -> Int {
  range_of(farm, positions_once(errand, done), [errand.to]).count(is_here => is_here)
}

test "on drawn farms the steps are safe, leave no way to a smaller pen, and are all needed" {
  set_time_limit(5m)
  var turned_count = 0
  for seed in 0..30_000 {
    errand = random_sketch(seed, 3 + seed % 8)
    (opens, behind) = leg_for(errand) else continue
    done = opens + behind
    expect are_sound(errand, done)
    expect behind.map(step => step.position != :closed).is_sorted()
    if behind.any(step => step.position != :closed) { turned_count += 1 }

    farm = errand.farm
    size = pen_size(errand, farm, done)
    no_plain = Farm { ..farm, openings: farm.openings.filter(way => way.barrier is not :plain(_)) }
    expect size == pen_size(errand, no_plain, done)

    for opening in no_plain.openings {
      turned = done + [opening.barrier.opened_by() else continue]
      expect pen_size(errand, no_plain, turned) >= size or not are_sound(errand, turned)
    }

    for at in 0..behind.size {
      fewer = opens + behind[..at] + behind[at + 1..]
      fewer_size = pen_size(errand, farm, fewer)
      expect fewer_size > size
        or fewer_size > pen_size(errand, no_plain, fewer)
        or not are_sound(errand, fewer)
    }
  }

  expect turned_count > 1_000
}
