// The search shuts every gate on the farm. This leaves out the steps that nobody needs to walk to.
import ./farm { Opening, Step }
import ./plan { Errand, Plan }
import ./trial { Ground, Trial }

// No one step of the result can be left out, or a group would be in danger or the route shut.
pub fn without_needless_steps(errand: Errand, plan: Plan) -> Plan {
  ground = Ground(errand)
  start = ground.start() else panic("a plan can't begin in danger")

  // Steps are dropped from the front. So if there's a choice of gates to shut, those beside the
  // route are kept, and the group has the least room to wander. The order of shutting doesn't
  // matter.
  steps =
    plan.steps.sorted_by(step => step.position != :closed or is_beside(ground, plan.route, step))
  Plan {
    steps: fewest(steps, shorter => opens_route_safely(ground, start, shorter, plan.route)),
    route: plan.route,
  }
}

// Drops steps one at a time, from the front, for as long as the rest will do.
pub fn fewest<E>(take steps: List<Step>, will_do: fn([Step]) -> Bool fails E) -> List<Step> {
  loop {
    count_before = steps.size
    var at = 0
    while at < steps.size {
      shorter = steps[..at] + steps[at + 1..]
      if will_do(shorter) { steps = shorter } else { at += 1 }
    }

    if steps.size == count_before { return steps }
  }
}

fn is_beside(ground: Ground, route: [Size], step: Step) -> Bool {
  ground.gate_openings[step.gate].any(opening => route.has(opening.a) or route.has(opening.b))
}

fn opens_route_safely(ground: Ground, start: Trial, steps: [Step], route: [Size]) -> Bool {
  end = start.after(ground, steps) else return false
  for i in 1..route.size {
    is_open = ground.exits[route[i]].any(
      exit => exit.joins(route[i - 1], route[i]) and exit.barrier.is_known_open(end.positions)
    )
    if not is_open { return false }
  }

  true
}
