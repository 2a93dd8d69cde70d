// What an answer to `GET /plan` is, and what it promises. `GET /moves` may give one too.
import json { Json }
import ./advice { Obstacles, would_leave_a_plan }
import ./asking { is_errand_of }
import ./farm { Step }
import ./farm_map { Chart }
import ./plan { Errand, Plan, can_be_done_safely, could_be, keeps_promises }
import ./roaming { is_in, is_spread_of, is_walk }
import ./safety { is_clear }
import ./state { State }
import ./views { GroupView, StepView, are_names_of, are_views_of, shows_steps }

// `could_stray_to` has the places off the route where the group's animals might end up.
pub data Go { say: Text, steps: List<StepView>, route: List<Text>, could_stray_to: List<Text> }
pub data Trouble { say: Text, groups: List<GroupView> }

// `walk_route` is the way to take the herd to `walk_to` by hand, and is empty if there's no need.
// If there's a walk, `open_to_road` has its places from which an animal could get to the road.
pub data MoveFirst {
  say: Text,
  groups: List<GroupView>,
  walk_to: Text?,
  walk_route: List<Text>,
  open_to_road: List<Text>?,
  route: List<Text>,
}

pub data ShutFirst { say: Text, groups: List<GroupView>, steps: List<StepView> }
pub data NoPlan { say: Text }

pub type Answer =
  | go(Go)
  | find_first(Trouble)
  | in_danger(Trouble)
  | move_first(MoveFirst)
  | shut_first(ShutFirst)
  | no_way(NoPlan)
  | too_tangled(NoPlan)

pub Answer is Json { tag = :member("outcome") }

// ## What an answer promises

pub spec fn shows_plan(shown: Go, chart: Chart, plan: Plan) -> Bool {
  are_names_of(shown.route, plan.route, chart.places.names)
    and shows_steps(shown.steps, chart, plan.steps)
}

pub spec fn shows_all_strays(shown: Go, chart: Chart, errand: Errand, plan: Plan) -> Bool {
  every place, name in chart.places.names {
    if could_be(errand, errand.group, plan.steps, place) {
      shown.route.has(name) or shown.could_stray_to.has(name)
    }
  }
}

pub spec fn shows_obstacles(shown: MoveFirst, chart: Chart, obstacles: Obstacles) -> Bool {
  are_views_of(shown.groups, obstacles.groups, chart)
    and are_names_of(shown.route, obstacles.plan.route, chart.places.names)
    and are_names_of(shown.walk_route, obstacles.walk, chart.places.names)
    and shown.walk_to == shown.walk_route.last()
}

// `straying` takes an animal from this place, which isn't a road, to one that is.
pub spec fn strays_to_road(errand: Errand, straying: [Int], place: Int) -> Bool {
  is_walk(errand.farm, errand.positions, straying)
    and straying[0] == place
    and not is_in(errand.farm.is_road, place)
    and is_in(errand.farm.is_road, straying[straying.size - 1])
}

// If an animal could stray from a place on the walk to the road, we're told of that place.
pub spec fn hides_no_way_to_road(shown: MoveFirst, chart: Chart, errand: Errand) -> Bool {
  every straying: [Int], place: Size {
    if chart.places.names.get(place) is some(name)
        and shown.walk_route.has(name)
        and strays_to_road(errand, straying, place) {
      shown.open_to_road is some(warned) and warned.has(name)
    }
  }
}

// A walk's warning has just its places that are joined to a road, in order and apart from roads.
pub spec fn warns_exactly(shown: MoveFirst, chart: Chart, errand: Errand, walk: [Size]) -> Bool {
  warned = shown.open_to_road else return walk.size == 0
  any joined: [Bool] {
    is_spread_of(joined, errand.farm, errand.positions, errand.farm.is_road)
      and are_names_of(
        warned,
        walk.filter(place => is_in(joined, place) and not is_in(errand.farm.is_road, place)),
        chart.places.names,
      )
  }
}

spec fn is_named(trouble: Trouble, name: Str) -> Bool {
  any view in trouble.groups { view.name == name }
}

spec fn is_endangered(state: State, group: Int) -> Bool {
  not is_clear(state.chart.farm, state.groups.map(known => known.range), group)
}

pub spec fn is_right(answer: Answer, state: State, group: Size, to: Size) -> Bool {
  chart = state.chart
  if any known in state.groups { known.seen is none } {
    return answer is :find_first(trouble) and every at, known in state.groups {
      is_named(trouble, chart.groups.names[at]) == (known.seen is none)
    }
  }

  if any at in 0..state.groups.size { is_endangered(state, at) } {
    return answer is :in_danger(trouble) and every at, name in chart.groups.names {
      is_named(trouble, name) == is_endangered(state, at)
    }
  }

  match answer {
    :go(shown) => any errand: Errand, plan: Plan {
      is_errand_of(errand, state, group, to)
        and keeps_promises(errand, plan)
        and shows_plan(shown, chart, plan)
        and shows_all_strays(shown, chart, errand, plan)
    }
    :move_first(shown) => any errand: Errand, obstacles: Obstacles {
      is_errand_of(errand, state, group, to)
        and would_leave_a_plan(errand, obstacles)
        and shows_obstacles(shown, chart, obstacles)
        and warns_exactly(shown, chart, errand, obstacles.walk)
        and hides_no_way_to_road(shown, chart, errand)
    }
    :shut_first(shown) => any errand: Errand, steps: [Step] {
      is_errand_of(errand, state, group, to)
        and can_be_done_safely(errand, steps)
        and shows_steps(shown.steps, chart, steps)
    }
    :find_first(_) | :in_danger(_) => false
    :no_way(_) | :too_tangled(_) => true  // These rest on the search, which is only tested.
  }
}
