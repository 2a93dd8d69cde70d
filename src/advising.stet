// Finds what to tell somebody who wants to bring a group somewhere: a plan, or why there isn't one.
// The searches aren't trusted, so whatever they propose is checked.
import ./advice { Advice, would_leave_a_plan }
import ./budget { Budget, TooTangled }
import ./obstacles { find_obstacles }
import ./plan { Errand, are_sound, can_be_done_safely, keeps_promises }
import ./safety { is_clear }
import ./search
import ./tidy
import ./walking

pub fn advise(errand: Errand, allowed: Budget = Budget.for_plan()) -> Advice {
  claim if result is :go(plan) { keeps_promises(errand, plan) }
  claim if result is :move_first(obstacles) { would_leave_a_plan(errand, obstacles) }
  claim if result is :shut_first(shut_off) { can_be_done_safely(errand, shut_off.steps) }

  // A danger is always the answer if there is one, and exactly the groups that are in it are named.
  claim (result is :in_danger(_))
    == any group in 0..errand.ranges.size { not is_clear(errand.farm, errand.ranges, group) }
  claim if result is :in_danger(groups) {
    every group: Size {
      groups.has(group)
        == (group < errand.ranges.size and not is_clear(errand.farm, errand.ranges, group))
    }
  }

  endangered =
    errand.all_groups().filter(group => safety.is_in_danger(errand.farm, errand.ranges, group))
  if not endangered.is_empty() { return :in_danger(endangered) }

  var budget = allowed
  advice = propose(errand, edit budget) catch TooTangled(_) { return :too_tangled }
  is_sound = match advice {
    :go(plan) => plan.is_sound(errand)
    :move_first(found) => found.are_enough(errand)
    :shut_first(shut_off) => are_sound(errand, shut_off.steps)
    :in_danger(_) => false
    :no_way | :too_tangled => true
  }

  if not is_sound { panic("the search gave unsound advice") }
  advice
}

// No group is in danger yet.
fn propose(errand: Errand, edit budget: Budget) -> Advice {
  if search.find_plan(errand, edit budget) is some(plan) {
    return :go(tidy.without_needless_steps(errand, plan))
  }

  if find_obstacles(errand, none, edit budget) is some(found) { return :move_first(found) }

  // The gates alone won't do it even on an empty farm, as when the way crosses the road or needs
  // both sides of one swing gate.
  walking.best_walk(errand, edit budget)
}
