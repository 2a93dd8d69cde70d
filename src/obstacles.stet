// Finds which groups have to be moved before there's a plan, or before the herd can be walked.
import ./advice { Obstacles, gathered_in, without }
import ./budget { Budget }
import ./plan { Errand }
import ./safety
import ./search

// Takes every other group off the farm, and then puts back each one that leaves a plan. Returns
// none if there's no plan even with them all gone.
pub fn find_obstacles(errand: Errand, walk_to: Size?, edit budget: Budget) -> Obstacles? {
  others = errand.other_groups()
  var found = try plan_without(errand, others, walk_to, edit budget)
  for other in others {
    fewer = found.groups.filter(group => group != other)
    found = plan_without(errand, fewer, walk_to, edit budget) else continue
  }

  found
}

// The obstacles, if moving just these groups leaves a plan, with the herd walked to any `walk_to`.
pub fn plan_without(
  errand: Errand,
  groups: [Size],
  walk_to: Size?,
  edit budget: Budget,
) -> Obstacles? {
  rest = without(copy errand, groups)
  place = walk_to
    else return Obstacles { groups, walk: [], plan: try search.find_plan(rest, edit budget) }

  plan = try search.find_plan(gathered_in(copy rest, place), edit budget)
  Obstacles { groups, walk: try way_by_hand(Errand { ..rest, to: place }), plan }
}

// It keeps clear of the groups that the herd is kept from, and takes to the road only if the map
// has no other way.
pub fn way_by_hand(errand: Errand) -> List<Size>? {
  var avoided = search.openings_into(errand.farm, errand.farm.is_road)
  if search.cheapest_route(errand, avoided) is none { avoided = Set() }
  for group, range in errand.ranges {
    if safety.must_be_apart(errand.farm, errand.group, group) {
      avoided.add_all(search.openings_into(errand.farm, range))
    }
  }

  search.cheapest_route(errand, avoided)?.places
}
