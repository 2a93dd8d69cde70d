// What to tell somebody who wants to bring a group somewhere: a plan, or why there isn't one.
import ./budget { Budget, TooTangled }
import ./plan {
  Errand, Plan, can_be_done, keeps_all_off_the_road, keeps_groups_apart, opens_the_way,
}
import ./roaming
import ./safety
import ./search
import ./tidy

// There's a plan along `route` once all of `groups` are out of the way, and none of them can stay.
// If `walk_to` is set, the errand's own group also has to be taken that far by hand.
pub data Obstacles { groups: List<Size>, walk_to: Size?, route: List<Size> }

pub type Advice =
  | go(Plan)
  | in_danger(List<Size>)  // These groups are, before any gate has moved.
  | move_first(Obstacles)
  | no_way
  | too_tangled

pub fn advise(errand: Errand, allowed: Budget = Budget {}) -> Advice {
  claim if result is :go(plan) {
    keeps_all_off_the_road(errand, plan.steps)
      and keeps_groups_apart(errand, plan.steps)
      and can_be_done(errand.farm, plan.steps)
      and opens_the_way(errand, plan)
  }

  var budget = allowed
  advice = propose(errand, edit budget) catch TooTangled(_) { return :too_tangled }
  if advice is :go(plan) and not plan.is_sound(errand) { panic("the search made an unsound plan") }
  advice
}

fn propose(errand: Errand, edit budget: Budget) -> Advice {
  endangered =
    all_groups(errand).filter(group => safety.is_in_danger(errand.farm, errand.ranges, group))
  if not endangered.is_empty() { return :in_danger(endangered) }

  if search.find_plan(errand, edit budget) is some(plan) {
    return :go(tidy.without_needless_steps(errand, plan))
  }

  if obstacles(errand, edit budget) is some(found) { return :move_first(found) }

  // The gates alone won't do it even on an empty farm, as when the way crosses the road or needs
  // both sides of one swing gate. So look for the first place along it from which they would.
  way = way_by_hand(errand) else return :no_way
  for place in way.places {
    if obstacles(gathered_in(copy errand, place), edit budget) is some(found) {
      return :move_first(Obstacles { ..found, walk_to: place })
    }
  }

  :no_way
}

// It takes to the road only if there's no other way.
fn way_by_hand(errand: Errand) -> search.Route? {
  var onto_road = Set<Size>()
  for at, opening in errand.farm.openings {
    if errand.farm.is_road[opening.a] or errand.farm.is_road[opening.b] { onto_road.add(at) }
  }

  search.cheapest_route(errand, onto_road) else search.cheapest_route(errand, Set())
}

fn all_groups(errand: Errand) -> List<Size> {
  List.filled_by(errand.ranges.size, group => Size(group))
}

// Takes every other group off the farm, and then puts back each one that leaves a plan. Returns
// none if there's no plan even with them all gone.
fn obstacles(errand: Errand, edit budget: Budget) -> Obstacles? {
  others = all_groups(errand).filter(group => group != errand.group)
  var groups = copy others
  var route = (try search.find_plan(without(errand, groups), edit budget)).route
  for other in others {
    fewer = groups.filter(group => group != other)
    plan = search.find_plan(without(copy errand, fewer), edit budget) else continue
    groups = fewer
    route = plan.route
  }

  Obstacles { groups, walk_to: none, route }
}

fn without(take errand: Errand, groups: [Size]) -> Errand {
  for group in groups {
    errand.ranges[group] = List.filled(errand.farm.is_road.size, false)
  }

  errand
}

fn gathered_in(take errand: Errand, place: Size) -> Errand {
  var range = List.filled_by(errand.farm.is_road.size, at => at == place)
  roaming.spread(errand.farm, errand.positions, edit range)
  errand.ranges[errand.group] = range
  errand.from = place
  errand
}
