import ./budget { Budget }
import ./search
import ./sketch { random_sketch, sketch, steps }

fn tidy_plan(errand: Errand) -> Plan? {
  var budget = Budget.for_plan()
  without_needless_steps(errand, try search.find_plan(errand, edit budget))
}

fn tidy_steps(ways: Str, groups: Str) -> List<Step>? { tidy_plan(sketch(ways, groups))?.steps }

test "gates that are right already, or that don't matter, are left alone" {
  expect tidy_steps("AL:open LS:open CR:open LD:unknown", "A") == some([])
}

test "an unknown gate on the route is opened, and the cows' own gate is last" {
  expect tidy_steps("AL:closed LS:unknown", "A") == some(steps("1:open 0:open"))
}

test "one gate beside the route is shut, and not several beyond it" {
  expect tidy_steps("AL:closed LS LC:open CR:open CR:unknown", "A")
    == some(steps("1:closed 0:open"))
}

test "a tidied plan is sound, and isn't once any step is left out" {
  for seed in 0..5_000 {
    errand = random_sketch(seed, 3 + seed % 8)
    plan = tidy_plan(errand) else continue
    expect plan.is_sound(errand)
    for at in 0..plan.steps.size {
      expect not Plan {
        steps: plan.steps[..at] + plan.steps[at + 1..],
        route: plan.route,
      }.is_sound(errand)
    }
  }
}

test "a plan shuts gates, then swings gates, and then opens gates from the far end back" {
  var two_opened_count = 0
  for seed in 0..10_000 {
    errand = random_sketch(seed, 3 + seed % 8)
    plan = tidy_plan(errand) else continue
    expect plan.steps
      .map(step => match step.position {
        :closed => 0
        :left_open | :right_open => 1
        :open | :unknown => 2
      })
      .is_sorted()

    // How far along the route each gate is.
    distances = plan.steps.filter(step => step.position == :open).map(step => {
      gate = errand.farm.openings.first_where(opening => opening.barrier == :plain(step.gate))
        else panic("it's a plain gate")
      plan.route.find_where(place => place == gate.a or place == gate.b)
        else panic("it's on the route")
    })

    expect distances.reversed().is_sorted()
    if distances.size > 1 { two_opened_count += 1 }
  }

  expect two_opened_count > 100
}
