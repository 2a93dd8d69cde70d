// Gets advice for an errand, and turns it into an answer in the map's names.
import ./advice { Advice, Obstacles, ShutOff }
import ./advising
import ./answers {
  Answer, Go, MoveFirst, NoPlan, ShutFirst, Trouble, hides_no_way_to_road, is_right,
  shows_all_strays, shows_obstacles, shows_plan, strays_to_road, warns_exactly,
}
import ./asking { errand_for }
import ./farm_map { Chart }
import ./plan { Errand, Plan, could_be }
import ./roaming { covers, is_in }
import ./state { State }
import ./views { are_views_of, shows_steps, step_view, views_of }
import ./wording

pub fn answer(state: State, group: Size, to: Size) -> Answer {
  claim is_right(result, state, group, to)

  unseen =
    List.filled_by(state.groups.size, at => Size(at)).filter(at => state.groups[at].seen is none)
  if not unseen.is_empty() {
    say = wording.find_first(state.chart, unseen)
    return :find_first(Trouble { say, groups: views_of(state, unseen) })
  }

  errand = errand_for(state, group, to)
  explained(state, errand, advising.advise(errand))
}

pub fn explained(state: State, errand: Errand, advised: Advice) -> Answer {
  match advised {
    :go(plan) => :go(go(state.chart, errand, plan))
    :in_danger(groups) => :in_danger(in_danger(state, groups))
    :move_first(obstacles) => :move_first(move_first(state, errand, obstacles))
    :shut_first(shut_off) => :shut_first(shut_first(state, errand, shut_off))
    :no_way => :no_way(NoPlan { say: wording.no_way(state.chart, errand) })
    :too_tangled => :too_tangled(NoPlan { say: wording.too_tangled })
  }
}

fn go(chart: Chart, errand: Errand, plan: Plan) -> Go {
  claim shows_plan(result, chart, plan) and shows_all_strays(result, chart, errand, plan)

  range =
    roaming.range_after(errand.farm, errand.positions, errand.ranges[errand.group], plan.steps)
  prove covers(
    range,
    errand.farm,
    errand.positions,
    errand.ranges[errand.group],
    plan.steps[..plan.steps.size],
  )
  prove every place, name in chart.places.names {
    if could_be(errand, errand.group, plan.steps, place) {
      is_in(range, place) and chart.has_place(range, name)
    }
  }

  route = plan.route.map(place => chart.place_name(place))
  Go {
    say: wording.go(chart, errand, plan),
    steps: plan.steps.map(step => step_view(chart, step)),
    could_stray_to: chart.places_in(range).filter(name => not route.has(name)),
    route,
  }
}

fn in_danger(state: State, groups: [Size]) -> Trouble {
  claim are_views_of(result.groups, groups, state.chart)

  shown = views_of(state, groups)
  dangers = shown.map(group => wording.danger(group.name, group.could_reach_road, group.could_meet))
  Trouble { say: wording.in_danger(state.chart, groups, dangers), groups: shown }
}

fn move_first(state: State, errand: Errand, obstacles: Obstacles) -> MoveFirst {
  claim shows_obstacles(result, state.chart, obstacles)
  claim warns_exactly(result, state.chart, errand, obstacles.walk)
  claim hides_no_way_to_road(result, state.chart, errand)

  chart = state.chart
  route = obstacles.plan.route.map(place => chart.place_name(place))
  walk_route = obstacles.walk.map(place => chart.place_name(place))
  exposed = open_to_road(errand, obstacles.walk).map(place => chart.place_name(place))
  MoveFirst {
    say: wording.move_first(chart, errand, obstacles.groups, route, walk_route, exposed),
    groups: views_of(state, obstacles.groups),
    walk_to: copy walk_route.last(),
    open_to_road: if walk_route.is_empty() { none } else { exposed },
    walk_route,
    route,
  }
}

// Animals take every way in both directions, so they can get to the road from wherever they could
// get to from it.
fn open_to_road(errand: Errand, walk: [Size]) -> List<Size> {
  claim every straying: [Int], place: Size {
    if walk.has(place) and strays_to_road(errand, straying, place) { result.has(place) }
  }

  var joined = copy errand.farm.is_road
  roaming.spread(errand.farm, errand.positions, edit joined)
  prove every straying: [Int], place: Size {
    if strays_to_road(errand, straying, place) { is_in(joined, place) }
  } by {
    roaming.no_walk_enters(errand.farm, errand.positions, joined, straying)
  }

  walk.filter(place => joined[place] and not errand.farm.is_road[place])
}

fn shut_first(state: State, errand: Errand, shut_off: ShutOff) -> ShutFirst {
  claim shows_steps(result.steps, state.chart, shut_off.steps)

  chart = state.chart
  ShutFirst {
    say: wording.shut_first(chart, errand, shut_off.groups),
    groups: views_of(state, shut_off.groups),
    steps: shut_off.steps.map(step => step_view(chart, step)),
  }
}
