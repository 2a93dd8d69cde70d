// Chooses the advice for a herd that has to be taken at least part of the way by hand. It's the
// first of these that there is:
// 1. The shortest way, if no group has to be moved for it.
// 2. A walk along the shortest way that keeps clear of the other groups.
// 3. A walk to the nearest place that isn't on that way.
// 4. Steps that shut the destination off from the road, with nobody moved.
// 5. The shortest way after all, naming the groups to move.
// If the search gives up during 2 to 4, walking the whole of the clear way stands in for those.
import ./advice { Advice, ShutOff, without }
import ./budget { Budget, TooTangled }
import ./farm { Opening, Step }
import ./obstacles { find_obstacles, plan_without, way_by_hand }
import ./plan { Errand }
import ./roaming
import ./tidy

pub fn best_walk(errand: Errand, edit budget: Budget) -> Advice {
  shortest = by_the_shortest_way(errand, edit budget)
  if not shortest.names_a_group() { return shortest }

  sparing = with_nobody_moved(errand, edit budget) catch TooTangled(_) { the_whole_way(errand) }
  sparing else shortest
}

// Walks the herd to the first place along the way from which the gates would do the rest, whoever
// has to be moved for that.
fn by_the_shortest_way(errand: Errand, edit budget: Budget) -> Advice {
  way = way_by_hand(without(copy errand, errand.other_groups())) else return :no_way
  for place in way {
    if find_obstacles(errand, place, edit budget) is some(found) { return :move_first(found) }
  }

  :shut_first(shutting_off(errand, edit budget) else return :no_way)
}

// The clear way ends at the destination. So if no place on it will do, that's open to the road.
fn with_nobody_moved(errand: Errand, edit budget: Budget) -> Advice? {
  clear_way = try way_by_hand(errand)
  walk_to_first(errand, clear_way, edit budget)
    else walk_to_first(errand, places_off(clear_way, errand), edit budget)
    else shut_off_with_nobody_moved(errand, edit budget)
}

// The request's budget has run out. This takes next to no search, so it can have one of its own.
fn the_whole_way(errand: Errand) -> Advice? {
  var budget = Budget.for_plan()
  walk_to_first(errand, [errand.to], edit budget)
}

// A walk to the first of these places that leaves a plan with nobody moved.
fn walk_to_first(errand: Errand, places: [Size], edit budget: Budget) -> Advice? {
  for place in places {
    if plan_without(errand, [], place, edit budget) is some(found) { return :move_first(found) }
  }

  none
}

// The other places that the herd can be walked to, nearest first.
fn places_off(way: [Size], take errand: Errand) -> List<Size> {
  var found = List<(Size, Size)>()
  for place in 0..errand.farm.is_road.size {
    if way.has(place) { continue }
    errand.to = place
    if way_by_hand(errand) is some(walk) { found.push((walk.size, place)) }
  }

  found.sorted().map(((_, place)) => place)
}

// ## Shutting the destination off from the road

fn shut_off_with_nobody_moved(errand: Errand, edit budget: Budget) -> Advice? {
  shut_off = try shutting_off(errand, edit budget)
  if not shut_off.groups.is_empty() or not can_walk_after(errand, shut_off.steps) { return none }
  :shut_first(shut_off)
}

// A swing gate that shuts the destination off may let another group onto the way there.
fn can_walk_after(errand: Errand, steps: [Step]) -> Bool {
  ranges =
    errand.ranges.map(range => roaming.range_after(errand.farm, errand.positions, range, steps))
  way_by_hand(Errand { ..errand, ranges }) is not none
}

// The destination is safe for the herd if they could be let into it from a pen that leads nowhere
// else. So this adds such a pen, and looks for a plan from there.
fn shutting_off(errand: Errand, edit budget: Budget) -> ShutOff? {
  pen = errand.farm.is_road.size
  pen_gate = errand.positions.size
  var penned = Errand { ..errand, from: pen }
  penned.farm.is_road.push(false)
  penned.farm.openings.push(Opening { a: errand.to, b: pen, barrier: :plain(pen_gate) })
  penned.positions.push(:closed)
  for group, edit range in penned.ranges { range.push(group == errand.group) }

  found = try find_obstacles(penned, none, edit budget)
  if not found.groups.is_empty() { return ShutOff { groups: found.groups, steps: [] } }

  steps = tidy.without_needless_steps(penned, found.plan).steps
  ShutOff { groups: [], steps: steps.filter(step => step.gate != pen_gate) }
}
