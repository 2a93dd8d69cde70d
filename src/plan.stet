// What a plan is, and the check that decides whether one may be given to anybody. The search that
// proposes plans isn't trusted.
import ./farm { Barrier, Farm, Position, Step }
import ./roaming { could_reach, is_in, positions_after }
import ./safety { are_kept_apart }

// Bringing one group from where it was seen to another place.
pub data Errand {
  farm: Farm,
  positions: List<Position>,
  ranges: List<List<Bool>>,
  group: Size,
  from: Size,
  to: Size,
}

pub fn Errand.all_groups(self) -> List<Size> { List.filled_by(@ranges.size, group => Size(group)) }

pub fn Errand.other_groups(self) -> List<Size> { @all_groups().filter(group => group != @group) }

// `route` lists the places that the group walks through, once the steps are done.
pub data Plan { steps: List<Step>, route: List<Size> }

// ## What a plan promises

// Whether one of the group's animals could be in this place once these steps are done.
pub spec fn could_be(errand: Errand, group: Int, steps: [Step], place: Int) -> Bool {
  0 <= group < errand.ranges.size
    and could_reach(errand.farm, errand.positions, errand.ranges[group], steps, place)
}

pub spec fn keeps_all_off_the_road(errand: Errand, steps: [Step]) -> Bool {
  every done in 0..=steps.size, group: Int, place: Int {
    not (could_be(errand, group, steps[..done], place) and is_in(errand.farm.is_road, place))
  }
}

pub spec fn keeps_groups_apart(errand: Errand, steps: [Step]) -> Bool {
  every done in 0..=steps.size, group: Int, other: Int, place: Int {
    if are_kept_apart(errand.farm, group, other) {
      not (could_be(errand, group, steps[..done], place)
        and could_be(errand, other, steps[..done], place))
    }
  }
}

// Each step puts a real gate in one of its two positions.
pub spec fn can_be_done(farm: Farm, steps: [Step]) -> Bool {
  every step in steps {
    any opening in farm.openings {
      match opening.barrier {
        :gap => false
        :plain(gate) => gate == step.gate and step.position is :open | :closed
        :left(gate) | :right(gate) =>
          gate == step.gate and step.position is :left_open | :right_open
      }
    }
  }
}

spec fn is_seen_open(barrier: Barrier, positions: [Position]) -> Bool {
  match barrier {
    :gap => true
    :plain(gate) => positions.get(gate) == some(:open)
    :left(gate) => positions.get(gate) == some(:left_open)
    :right(gate) => positions.get(gate) == some(:right_open)
  }
}

spec fn are_joined(farm: Farm, positions: [Position], a: Int, b: Int) -> Bool {
  any opening in farm.openings {
    ((opening.a == a and opening.b == b) or (opening.a == b and opening.b == a))
      and is_seen_open(opening.barrier, positions)
  }
}

// The route leads where it should, and no gate on it is left shut or unknown.
pub spec fn opens_the_way(errand: Errand, plan: Plan) -> Bool {
  plan.route.first() == some(errand.from)
    and plan.route.last() == some(errand.to)
    and every i in 1..plan.route.size {
      are_joined(
        errand.farm,
        positions_after(errand.positions, plan.steps),
        plan.route[i - 1],
        plan.route[i],
      )
    }
}

pub spec fn can_be_done_safely(errand: Errand, steps: [Step]) -> Bool {
  keeps_all_off_the_road(errand, steps)
    and keeps_groups_apart(errand, steps)
    and can_be_done(errand.farm, steps)
}

pub spec fn keeps_promises(errand: Errand, plan: Plan) -> Bool {
  can_be_done_safely(errand, plan.steps) and opens_the_way(errand, plan)
}

// ## The check

pub fn Plan.is_sound(self, errand: Errand) -> Bool {
  claim if result { keeps_promises(errand, self) }

  are_sound(errand, @steps) and leaves_route_open(errand, self)
}

pub fn are_sound(errand: Errand, steps: [Step]) -> Bool {
  claim if result { can_be_done_safely(errand, steps) }

  steps.all(step => errand.farm.openings.any(opening => opening.barrier.can_take(step)))
    and is_safe(errand, steps)
}

// Ranges only grow, so a danger after any step is still there after the last.
fn is_safe(errand: Errand, steps: [Step]) -> Bool {
  claim if result {
    keeps_all_off_the_road(errand, steps) and keeps_groups_apart(errand, steps)
  }

  ranges =
    errand.ranges.map(range => roaming.range_after(errand.farm, errand.positions, range, steps))
  for group in 0..ranges.size {
    if safety.is_in_danger(errand.farm, ranges, group) { return false }
  }

  true
}

pub fn leaves_route_open(errand: Errand, plan: Plan) -> Bool {
  claim result == opens_the_way(errand, plan)

  var positions = copy errand.positions
  for at, step in plan.steps {
    invariant positions == positions_after(errand.positions, plan.steps[..at])

    positions[step.gate] = step.position
  }

  if plan.route.first() != some(errand.from) or plan.route.last() != some(errand.to) {
    return false
  }

  for i in 1..plan.route.size {
    (a, b) = (plan.route[i - 1], plan.route[i])
    if not errand.farm.openings.any(
      opening => opening.joins(a, b) and opening.barrier.is_known_open(positions)
    ) {
      return false
    }
  }

  true
}
