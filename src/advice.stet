// What to tell somebody who wants to bring a group somewhere: a plan, or why there isn't one.
import ./budget { Budget, TooTangled }
import ./farm { Opening, Step }
import ./plan { Errand, Plan, are_sound, can_be_done_safely, keeps_promises }
import ./roaming { is_in }
import ./safety { are_kept_apart, is_clear }
import ./search
import ./tidy

// `plan` works once all of `groups` are out of the way, and none of them can stay. Unless `walk` is
// empty, the errand's own group first has to be taken through those places by hand.
pub data Obstacles { groups: List<Size>, walk: List<Size>, plan: Plan }

pub fn Obstacles.walk_to(self) -> Size? { @walk.last() }

// The herd has to be taken by hand, but animals could get from its destination to the road. The
// `steps` put a stop to that. If `groups` have to be moved before that's safe, there are no steps
// yet.
pub data ShutOff { groups: List<Size>, steps: List<Step> }

pub type Advice =
  | go(Plan)
  | in_danger(List<Size>)  // These groups are, before any gate has moved.
  | move_first(Obstacles)
  | shut_first(ShutOff)
  | no_way
  | too_tangled

// `after` is the errand once the obstacles have been dealt with. No gate has moved, and nor has any
// group that wasn't named.
pub spec fn is_after_moving(after: Errand, errand: Errand, obstacles: Obstacles) -> Bool {
  (after.farm, after.positions, after.to) == (errand.farm, errand.positions, errand.to)
    and after.from == (obstacles.walk.last() else errand.from)
    and after.ranges.size == errand.ranges.size
    and every group, range in errand.ranges {
      if group == errand.group and obstacles.walk.last() is some(place) {
        is_in(after.ranges[group], place)
      } else {
        after.ranges[group] == range
          or (group != errand.group and any named in obstacles.groups { named == group })
      }
    }
}

// The walk follows the map from where the herd was seen, and never comes to a place where a group
// that it's kept from could be, apart from those that are to be moved.
spec fn is_clear_walk(errand: Errand, moved: [Size], walk: [Size]) -> Bool {
  walk.first() == some(errand.from)
    and (every i in 1..walk.size {
      any opening in errand.farm.openings {
        (opening.a == walk[i - 1] and opening.b == walk[i])
          or (opening.b == walk[i - 1] and opening.a == walk[i])
      }
    })
    and every group, range in errand.ranges {
      if are_kept_apart(errand.farm, errand.group, group)
          and not any named in moved { named == group } {
        every place in walk { not is_in(range, place) }
      }
    }
}

pub spec fn would_leave_a_plan(errand: Errand, obstacles: Obstacles) -> Bool {
  (obstacles.walk.size == 0 or is_clear_walk(errand, obstacles.groups, obstacles.walk))
    and any after: Errand {
      is_after_moving(after, errand, obstacles) and keeps_promises(after, obstacles.plan)
    }
}

pub fn advise(errand: Errand, allowed: Budget = Budget.for_plan()) -> Advice {
  claim if result is :go(plan) { keeps_promises(errand, plan) }
  claim if result is :move_first(obstacles) { would_leave_a_plan(errand, obstacles) }
  claim if result is :shut_first(shut_off) { can_be_done_safely(errand, shut_off.steps) }

  // A danger is always the answer if there is one, and exactly the groups that are in it are named.
  claim (result is :in_danger(_))
    == any group in 0..errand.ranges.size { not is_clear(errand.farm, errand.ranges, group) }
  claim if result is :in_danger(groups) {
    every group: Size {
      groups.has(group)
        == (group < errand.ranges.size and not is_clear(errand.farm, errand.ranges, group))
    }
  }

  endangered =
    all_groups(errand).filter(group => safety.is_in_danger(errand.farm, errand.ranges, group))
  if not endangered.is_empty() { return :in_danger(endangered) }

  var budget = allowed
  advice = propose(errand, edit budget) catch TooTangled(_) { return :too_tangled }
  is_sound = match advice {
    :go(plan) => plan.is_sound(errand)
    :move_first(obstacles) => obstacles.are_enough(errand)
    :shut_first(shut_off) => are_sound(errand, shut_off.steps)
    :in_danger(_) => false
    :no_way | :too_tangled => true
  }

  if not is_sound { panic("the search gave unsound advice") }
  advice
}

fn Obstacles.are_enough(self, errand: Errand) -> Bool {
  claim if result { would_leave_a_plan(errand, self) }

  if @groups.has(errand.group) { return false }
  if not @walk.is_empty() and not @leave_walk_clear(errand) { return false }

  var after = without(copy errand, @groups)
  if @walk_to() is some(place) { after = gathered_in(after, place) }
  @plan.is_sound(after)
}

fn Obstacles.leave_walk_clear(self, errand: Errand) -> Bool {
  claim if result { is_clear_walk(errand, @groups, @walk) }

  if @walk.first() != some(errand.from) { return false }
  for i in 1..@walk.size {
    if not errand.farm.openings.any(opening => opening.joins(@walk[i - 1], @walk[i])) {
      return false
    }
  }

  for group, range in errand.ranges {
    stays_apart = safety.must_be_apart(errand.farm, errand.group, group) and not @groups.has(group)
    if stays_apart and @walk.any(place => range[place]) { return false }
  }

  true
}

// No group is in danger yet.
fn propose(errand: Errand, edit budget: Budget) -> Advice {
  if search.find_plan(errand, edit budget) is some(plan) {
    return :go(tidy.without_needless_steps(errand, plan))
  }

  if obstacles(errand, none, edit budget) is some(found) { return :move_first(found) }

  // The gates alone won't do it even on an empty farm, as when the way crosses the road or needs
  // both sides of one swing gate.
  advice = by_the_shortest_way(errand, edit budget)
  if not advice.names_a_group() { return advice }

  sparing = with_nobody_moved(errand, edit budget) catch TooTangled(_) {
    // Walking the whole way takes next to no search.
    var afresh = Budget.for_plan()
    first_walk(errand, [errand.to], edit afresh).map(found => Advice.move_first(found))
  }

  sparing else advice
}

fn Advice.names_a_group(self) -> Bool {
  match self {
    :move_first(obstacles) => not obstacles.groups.is_empty()
    :shut_first(shut_off) => not shut_off.groups.is_empty()
    :in_danger(_) => true
    :go(_) | :no_way | :too_tangled => false
  }
}

// Walks the herd to the first place along the way from which the gates would do the rest.
fn by_the_shortest_way(errand: Errand, edit budget: Budget) -> Advice {
  way = way_by_hand(without(copy errand, other_groups(errand))) else return :no_way
  for place in way {
    if obstacles(errand, place, edit budget) is some(found) { return :move_first(found) }
  }

  :shut_first(shutting_off(errand, edit budget) else return :no_way)
}

// The same by any way that keeps clear of the other groups, however long.
fn with_nobody_moved(errand: Errand, edit budget: Budget) -> Advice? {
  way = try way_by_hand(errand)
  if first_walk(errand, way, edit budget) is some(found) { return :move_first(found) }

  // Walking the whole way would have done, so the destination must be open to the road.
  beside = walkable_places(copy errand).filter(place => not way.has(place))
  if first_walk(errand, beside, edit budget) is some(found) { return :move_first(found) }

  shut_off = try shutting_off(errand, edit budget)
  if not shut_off.groups.is_empty() or not can_walk_after(errand, shut_off.steps) { return none }
  :shut_first(shut_off)
}

// A walk to the first of these places that leaves a plan with nobody moved.
fn first_walk(errand: Errand, places: [Size], edit budget: Budget) -> Obstacles? {
  for place in places {
    if plan_without(errand, [], place, edit budget) is some(found) { return found }
  }

  none
}

// They're in order of distance.
fn walkable_places(take errand: Errand) -> List<Size> {
  var found = List<(Size, Size)>()
  for place in 0..errand.farm.is_road.size {
    errand.to = place
    if way_by_hand(errand) is some(walk) { found.push((walk.size, place)) }
  }

  found.sorted().map(((_, place)) => place)
}

// A swing gate that shuts the destination off may let another group onto the way there.
fn can_walk_after(errand: Errand, steps: [Step]) -> Bool {
  ranges =
    errand.ranges.map(range => roaming.range_after(errand.farm, errand.positions, range, steps))
  way_by_hand(Errand { ..errand, ranges }) is not none
}

// The destination is safe for the herd if they could be let into it from a pen that leads nowhere
// else. So this adds such a pen, and looks for a plan from there.
fn shutting_off(errand: Errand, edit budget: Budget) -> ShutOff? {
  pen = errand.farm.is_road.size
  pen_gate = errand.positions.size
  var penned = Errand { ..errand, from: pen }
  penned.farm.is_road.push(false)
  penned.farm.openings.push(Opening { a: errand.to, b: pen, barrier: :plain(pen_gate) })
  penned.positions.push(:closed)
  for group, edit range in penned.ranges { range.push(group == errand.group) }

  found = try obstacles(penned, none, edit budget)
  if not found.groups.is_empty() { return ShutOff { groups: found.groups, steps: [] } }

  steps = tidy.without_needless_steps(penned, found.plan).steps
  ShutOff { groups: [], steps: steps.filter(step => step.gate != pen_gate) }
}

// It keeps clear of the groups that the herd is kept from, and takes to the road only if the map
// has no other way.
fn way_by_hand(errand: Errand) -> List<Size>? {
  var avoided = search.openings_into(errand.farm, errand.farm.is_road)
  if search.cheapest_route(errand, avoided) is none { avoided = Set() }
  for group, range in errand.ranges {
    if safety.must_be_apart(errand.farm, errand.group, group) {
      avoided.add_all(search.openings_into(errand.farm, range))
    }
  }

  search.cheapest_route(errand, avoided)?.places
}

fn all_groups(errand: Errand) -> List<Size> {
  List.filled_by(errand.ranges.size, group => Size(group))
}

fn other_groups(errand: Errand) -> List<Size> {
  all_groups(errand).filter(group => group != errand.group)
}

// Takes every other group off the farm, and then puts back each one that leaves a plan. Returns
// none if there's no plan even with them all gone.
fn obstacles(errand: Errand, walk_to: Size?, edit budget: Budget) -> Obstacles? {
  others = other_groups(errand)
  var found = try plan_without(errand, others, walk_to, edit budget)
  for other in others {
    fewer = found.groups.filter(group => group != other)
    found = plan_without(errand, fewer, walk_to, edit budget) else continue
  }

  found
}

fn plan_without(errand: Errand, groups: [Size], walk_to: Size?, edit budget: Budget) -> Obstacles? {
  rest = without(copy errand, groups)
  place = walk_to
    else return Obstacles { groups, walk: [], plan: try search.find_plan(rest, edit budget) }

  plan = try search.find_plan(gathered_in(copy rest, place), edit budget)
  Obstacles { groups, walk: try way_by_hand(Errand { ..rest, to: place }), plan }
}

fn without(take errand: Errand, groups: [Size]) -> Errand {
  claim result == Errand { ..old errand, ranges: result.ranges }
  claim result.ranges.size == (old errand).ranges.size
  claim every group, range in (old errand).ranges {
    result.ranges[group] == range or any named in groups { named == group }
  }

  for group in groups {
    errand.ranges[group] = List.filled(errand.farm.is_road.size, false)
  }

  errand
}

fn gathered_in(take errand: Errand, place: Size) -> Errand {
  var range = List.filled(errand.farm.is_road.size, false)
  range[place] = true
  roaming.spread(errand.farm, errand.positions, edit range)
  errand.ranges[errand.group] = range
  errand.from = place
  errand
}
