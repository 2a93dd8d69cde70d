// What advice is, and the check that decides whether it may be given to anybody. advising.stet
// finds it.
import ./farm { Step }
import ./plan { Errand, Plan, keeps_promises }
import ./roaming { is_in }
import ./safety { are_kept_apart }

// `plan` works once all of `groups` are out of the way, and none of them can stay. Unless `walk` is
// empty, the errand's own group first has to be taken through those places by hand.
pub data Obstacles { groups: List<Size>, walk: List<Size>, plan: Plan }

pub fn Obstacles.walk_to(self) -> Size? { @walk.last() }

// The herd has to be taken by hand, but animals could get from its destination to the road. The
// `steps` put a stop to that. If `groups` have to be moved before that's safe, there are no steps
// yet.
pub data ShutOff { groups: List<Size>, steps: List<Step> }

pub type Advice =
  | go(Plan)
  | in_danger(List<Size>)  // These groups are, before any gate has moved.
  | move_first(Obstacles)
  | shut_first(ShutOff)
  | no_way
  | too_tangled

pub fn Advice.names_a_group(self) -> Bool {
  match self {
    :move_first(obstacles) => not obstacles.groups.is_empty()
    :shut_first(shut_off) => not shut_off.groups.is_empty()
    :in_danger(_) => true
    :go(_) | :no_way | :too_tangled => false
  }
}

// ## What advice promises

// `after` is the errand once the obstacles have been dealt with. No gate has moved, and nor has any
// group that wasn't named.
pub spec fn is_after_moving(after: Errand, errand: Errand, obstacles: Obstacles) -> Bool {
  (after.farm, after.positions, after.to) == (errand.farm, errand.positions, errand.to)
    and after.from == (obstacles.walk.last() else errand.from)
    and after.ranges.size == errand.ranges.size
    and every group, range in errand.ranges {
      if group == errand.group and obstacles.walk.last() is some(place) {
        is_in(after.ranges[group], place)
      } else {
        after.ranges[group] == range
          or (group != errand.group and any named in obstacles.groups { named == group })
      }
    }
}

// The walk follows the map from where the herd was seen, and never comes to a place where a group
// that it's kept from could be, apart from those that are to be moved.
spec fn is_clear_walk(errand: Errand, moved: [Size], walk: [Size]) -> Bool {
  walk.first() == some(errand.from)
    and (every i in 1..walk.size {
      any opening in errand.farm.openings {
        (opening.a == walk[i - 1] and opening.b == walk[i])
          or (opening.b == walk[i - 1] and opening.a == walk[i])
      }
    })
    and every group, range in errand.ranges {
      if are_kept_apart(errand.farm, errand.group, group)
          and not any named in moved { named == group } {
        every place in walk { not is_in(range, place) }
      }
    }
}

pub spec fn would_leave_a_plan(errand: Errand, obstacles: Obstacles) -> Bool {
  (obstacles.walk.size == 0 or is_clear_walk(errand, obstacles.groups, obstacles.walk))
    and any after: Errand {
      is_after_moving(after, errand, obstacles) and keeps_promises(after, obstacles.plan)
    }
}

// ## The check

pub fn Obstacles.are_enough(self, errand: Errand) -> Bool {
  claim if result { would_leave_a_plan(errand, self) }

  if @groups.has(errand.group) { return false }
  if not @walk.is_empty() and not @leave_walk_clear(errand) { return false }

  var after = without(copy errand, @groups)
  if @walk_to() is some(place) { after = gathered_in(after, place) }
  @plan.is_sound(after)
}

fn Obstacles.leave_walk_clear(self, errand: Errand) -> Bool {
  claim if result { is_clear_walk(errand, @groups, @walk) }

  if @walk.first() != some(errand.from) { return false }
  for i in 1..@walk.size {
    if not errand.farm.openings.any(opening => opening.joins(@walk[i - 1], @walk[i])) {
      return false
    }
  }

  for group, range in errand.ranges {
    stays_apart = safety.must_be_apart(errand.farm, errand.group, group) and not @groups.has(group)
    if stays_apart and @walk.any(place => range[place]) { return false }
  }

  true
}

// ## The errand once obstacles have been dealt with

pub fn without(take errand: Errand, groups: [Size]) -> Errand {
  claim result == Errand { ..old errand, ranges: result.ranges }
  claim result.ranges.size == (old errand).ranges.size
  claim every group, range in (old errand).ranges {
    result.ranges[group] == range or any named in groups { named == group }
  }

  for group in groups {
    errand.ranges[group] = List.filled(errand.farm.is_road.size, false)
  }

  errand
}

pub fn gathered_in(take errand: Errand, place: Size) -> Errand {
  var range = List.filled(errand.farm.is_road.size, false)
  range[place] = true
  roaming.spread(errand.farm, errand.positions, edit range)
  errand.ranges[errand.group] = range
  errand.from = place
  errand
}
