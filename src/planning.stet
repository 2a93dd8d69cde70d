// Answers a request for a plan, in the map's names and in words that suit somebody in a dark lane.
// Nothing is saved, since a gate has only moved once somebody reports it.
import json { Json }
import server/db
import server/http
import server/verbs { Verbs }
import ./access { Hand }
import ./advice { Advice, Obstacles, ShutOff, would_leave_a_plan }
import ./advising
import ./farm { Position, Step }
import ./farm_map { Chart, invalid }
import ./names { Name }
import ./plan { Errand, Plan, can_be_done_safely, could_be, keeps_promises }
import ./records
import ./roaming { covers, is_in, is_spread_of, is_walk }
import ./safety { is_clear }
import ./state { State, positions_of }
import ./views { GroupView }
import ./wording

pub fn add_routes(edit router: http.Router<Text>) { router.read("GET /plan", show_plan) }

// `to` can be left out if the map has just one shed.
pub data Wanted is http.Query { group: Name, to: Name? = none }

pub data StepView { gate: Text, position: Position, say: Text }

// `could_stray_to` has the places off the route where the group's animals might end up.
pub data Go { say: Text, steps: List<StepView>, route: List<Text>, could_stray_to: List<Text> }
pub data Trouble { say: Text, groups: List<GroupView> }

// `walk_route` is the way to take the herd to `walk_to` by hand, and is empty if there's no need.
// If there's a walk, `open_to_road` has its places from which an animal could get to the road.
pub data MoveFirst {
  say: Text,
  groups: List<GroupView>,
  walk_to: Text?,
  walk_route: List<Text>,
  open_to_road: List<Text>?,
  route: List<Text>,
}

pub data ShutFirst { say: Text, groups: List<GroupView>, steps: List<StepView> }
pub data NoPlan { say: Text }

pub type Answer =
  | go(Go)
  | find_first(Trouble)
  | in_danger(Trouble)
  | move_first(MoveFirst)
  | shut_first(ShutFirst)
  | no_way(NoPlan)
  | too_tangled(NoPlan)

pub Answer is Json { tag = :member("outcome") }

// ## What an answer promises

// The errand has the whole of the saved state, and begins where the group was seen.
pub spec fn is_errand_of(errand: Errand, state: State, group: Size, to: Size) -> Bool {
  errand.farm == state.chart.farm
    and errand.positions == positions_of(state.gates)
    and errand.ranges == state.groups.map(known => known.range)
    and (errand.group, errand.to) == (group, to)
    and group < state.groups.size
    and state.groups[group].seen is some(seen)
    and errand.from == seen.place
}

// `shown` has the name of each of these things, in order.
pub spec fn are_names_of(shown: [Text], numbers: [Size], names: [Text]) -> Bool {
  shown.size == numbers.size
    and every at, number in numbers { names.get(number) == some(shown[at]) }
}

spec fn are_views_of(shown: [GroupView], groups: [Size], chart: Chart) -> Bool {
  shown.size == groups.size and every at, group in groups {
    group < chart.groups.names.size and shown[at].name == chart.groups.names[group]
  }
}

pub spec fn shows_steps(shown: [StepView], chart: Chart, steps: [Step]) -> Bool {
  shown.size == steps.size and every at, step in steps {
    chart.gates.names.get(step.gate) == some(shown[at].gate) and shown[at].position == step.position
  }
}

spec fn shows_plan(shown: Go, chart: Chart, plan: Plan) -> Bool {
  are_names_of(shown.route, plan.route, chart.places.names)
    and shows_steps(shown.steps, chart, plan.steps)
}

spec fn shows_all_strays(shown: Go, chart: Chart, errand: Errand, plan: Plan) -> Bool {
  every place, name in chart.places.names {
    if could_be(errand, errand.group, plan.steps, place) {
      shown.route.has(name) or shown.could_stray_to.has(name)
    }
  }
}

spec fn shows_obstacles(shown: MoveFirst, chart: Chart, obstacles: Obstacles) -> Bool {
  are_views_of(shown.groups, obstacles.groups, chart)
    and are_names_of(shown.route, obstacles.plan.route, chart.places.names)
    and are_names_of(shown.walk_route, obstacles.walk, chart.places.names)
    and shown.walk_to == shown.walk_route.last()
}

// `straying` takes an animal from this place, which isn't a road, to one that is.
spec fn strays_to_road(errand: Errand, straying: [Int], place: Int) -> Bool {
  is_walk(errand.farm, errand.positions, straying)
    and straying[0] == place
    and not is_in(errand.farm.is_road, place)
    and is_in(errand.farm.is_road, straying[straying.size - 1])
}

// If an animal could stray from a place on the walk to the road, we're told of that place.
spec fn hides_no_way_to_road(shown: MoveFirst, chart: Chart, errand: Errand) -> Bool {
  every straying: [Int], place: Size {
    if chart.places.names.get(place) is some(name)
        and shown.walk_route.has(name)
        and strays_to_road(errand, straying, place) {
      shown.open_to_road is some(warned) and warned.has(name)
    }
  }
}

// A walk's warning has just its places that are joined to a road, in order and apart from roads.
spec fn warns_exactly(shown: MoveFirst, chart: Chart, errand: Errand, walk: [Size]) -> Bool {
  warned = shown.open_to_road else return walk.size == 0
  any joined: [Bool] {
    is_spread_of(joined, errand.farm, errand.positions, errand.farm.is_road)
      and are_names_of(
        warned,
        walk.filter(place => is_in(joined, place) and not is_in(errand.farm.is_road, place)),
        chart.places.names,
      )
  }
}

spec fn is_named(trouble: Trouble, name: Str) -> Bool {
  any view in trouble.groups { view.name == name }
}

spec fn is_endangered(state: State, group: Int) -> Bool {
  not is_clear(state.chart.farm, state.groups.map(known => known.range), group)
}

pub spec fn is_right(answer: Answer, state: State, group: Size, to: Size) -> Bool {
  chart = state.chart
  if any known in state.groups { known.seen is none } {
    return answer is :find_first(trouble) and every at, known in state.groups {
      is_named(trouble, chart.groups.names[at]) == (known.seen is none)
    }
  }

  if any at in 0..state.groups.size { is_endangered(state, at) } {
    return answer is :in_danger(trouble) and every at, name in chart.groups.names {
      is_named(trouble, name) == is_endangered(state, at)
    }
  }

  match answer {
    :go(shown) => any errand: Errand, plan: Plan {
      is_errand_of(errand, state, group, to)
        and keeps_promises(errand, plan)
        and shows_plan(shown, chart, plan)
        and shows_all_strays(shown, chart, errand, plan)
    }
    :move_first(shown) => any errand: Errand, obstacles: Obstacles {
      is_errand_of(errand, state, group, to)
        and would_leave_a_plan(errand, obstacles)
        and shows_obstacles(shown, chart, obstacles)
        and warns_exactly(shown, chart, errand, obstacles.walk)
        and hides_no_way_to_road(shown, chart, errand)
    }
    :shut_first(shown) => any errand: Errand, steps: [Step] {
      is_errand_of(errand, state, group, to)
        and can_be_done_safely(errand, steps)
        and shows_steps(shown.steps, chart, steps)
    }
    :find_first(_) | :in_danger(_) => false
    :no_way(_) | :too_tangled(_) => true  // These rest on the search, which is only tested.
  }
}

pub spec fn is_wanted(wanted: Wanted, chart: Chart, group: Size, to: Size) -> Bool {
  group < chart.map.groups.size
    and chart.map.groups[group] == wanted.group
    and to < chart.map.places.size
    and if wanted.to is some(name) {
      chart.map.places[to].name == name
    } else {
      chart.map.places[to].kind == :shed
    }
}

// ## Answering

fn show_plan(hand: Hand, request: http.Request, wanted: Wanted) -> Answer {
  claim before answer(state, _, _) {
    any records.load(_, _) returned loaded { identical(state, loaded) }
  }

  claim before answer(state, group, to) { is_wanted(wanted, state.chart, group, to) }
  claim if succeeds {
    any answer(_, _, _) returned made { identical(made, result) }
  }

  state = db.snapshot(tx => records.load(edit tx, hand))
  group = state.chart.groups.of_field("group", wanted.group)
  to = destination(state.chart, wanted.to)
  request.compute(() => answer(state, group, to))
}

pub fn destination(chart: Chart, name: Name?) -> Size {
  if name is some(given) {
    place = chart.places.of_field("to", given)
    if chart.farm.is_road[place] { fail invalid("to", "No plan leads to the road.") }
    return place
  }

  [shed] = chart.map.places.filter(place => place.kind == :shed)
    else fail invalid("to", "It's needed unless the map has just one shed.")
  chart.places.of_field("to", shed.name)
}

pub fn answer(state: State, group: Size, to: Size) -> Answer {
  claim is_right(result, state, group, to)

  unseen =
    List.filled_by(state.groups.size, at => Size(at)).filter(at => state.groups[at].seen is none)
  if not unseen.is_empty() {
    say = wording.find_first(state.chart, unseen)
    return :find_first(Trouble { say, groups: views_of(state, unseen) })
  }

  errand = errand_for(state, group, to)
  explained(state, errand, advising.advise(errand))
}

pub fn errand_for(state: State, group: Size, to: Size) -> Errand {
  claim is_errand_of(result, state, group, to)

  seen = state.groups[group].seen else panic("every group has been seen")
  Errand {
    farm: state.chart.farm,
    positions: state.positions(),
    ranges: state.ranges(),
    group,
    from: seen.place,
    to,
  }
}

pub fn explained(state: State, errand: Errand, advised: Advice) -> Answer {
  match advised {
    :go(plan) => :go(go(state.chart, errand, plan))
    :in_danger(groups) => :in_danger(in_danger(state, groups))
    :move_first(obstacles) => :move_first(move_first(state, errand, obstacles))
    :shut_first(shut_off) => :shut_first(shut_first(state, errand, shut_off))
    :no_way => :no_way(NoPlan { say: wording.no_way(state.chart, errand) })
    :too_tangled => :too_tangled(NoPlan { say: wording.too_tangled })
  }
}

fn go(chart: Chart, errand: Errand, plan: Plan) -> Go {
  claim shows_plan(result, chart, plan) and shows_all_strays(result, chart, errand, plan)

  range =
    roaming.range_after(errand.farm, errand.positions, errand.ranges[errand.group], plan.steps)
  prove covers(
    range,
    errand.farm,
    errand.positions,
    errand.ranges[errand.group],
    plan.steps[..plan.steps.size],
  )
  prove every place, name in chart.places.names {
    if could_be(errand, errand.group, plan.steps, place) {
      is_in(range, place) and chart.has_place(range, name)
    }
  }

  route = plan.route.map(place => chart.place_name(place))
  Go {
    say: wording.go(chart, errand, plan),
    steps: plan.steps.map(step => step_view(chart, step)),
    could_stray_to: chart.places_in(range).filter(name => not route.has(name)),
    route,
  }
}

pub fn step_view(chart: Chart, step: Step) -> StepView {
  gate = chart.map.gates[step.gate]
  StepView { gate: gate.name(), position: step.position, say: wording.for_step(chart, step) }
}

fn in_danger(state: State, groups: [Size]) -> Trouble {
  claim are_views_of(result.groups, groups, state.chart)

  shown = views_of(state, groups)
  dangers = shown.map(group => wording.danger(group.name, group.could_reach_road, group.could_meet))
  Trouble { say: wording.in_danger(state.chart, groups, dangers), groups: shown }
}

fn move_first(state: State, errand: Errand, obstacles: Obstacles) -> MoveFirst {
  claim shows_obstacles(result, state.chart, obstacles)
  claim warns_exactly(result, state.chart, errand, obstacles.walk)
  claim hides_no_way_to_road(result, state.chart, errand)

  chart = state.chart
  route = obstacles.plan.route.map(place => chart.place_name(place))
  walk_route = obstacles.walk.map(place => chart.place_name(place))
  exposed = open_to_road(errand, obstacles.walk).map(place => chart.place_name(place))
  MoveFirst {
    say: wording.move_first(chart, errand, obstacles.groups, route, walk_route, exposed),
    groups: views_of(state, obstacles.groups),
    walk_to: copy walk_route.last(),
    open_to_road: if walk_route.is_empty() { none } else { exposed },
    walk_route,
    route,
  }
}

// Animals take every way in both directions, so they can get to the road from wherever they could
// get to from it.
fn open_to_road(errand: Errand, walk: [Size]) -> List<Size> {
  claim every straying: [Int], place: Size {
    if walk.has(place) and strays_to_road(errand, straying, place) { result.has(place) }
  }

  var joined = copy errand.farm.is_road
  roaming.spread(errand.farm, errand.positions, edit joined)
  prove every straying: [Int], place: Size {
    if strays_to_road(errand, straying, place) { is_in(joined, place) }
  } by {
    roaming.no_walk_enters(errand.farm, errand.positions, joined, straying)
  }

  walk.filter(place => joined[place] and not errand.farm.is_road[place])
}

fn shut_first(state: State, errand: Errand, shut_off: ShutOff) -> ShutFirst {
  claim shows_steps(result.steps, state.chart, shut_off.steps)

  chart = state.chart
  ShutFirst {
    say: wording.shut_first(chart, errand, shut_off.groups),
    groups: views_of(state, shut_off.groups),
    steps: shut_off.steps.map(step => step_view(chart, step)),
  }
}

pub fn views_of(state: State, groups: [Size]) -> List<GroupView> {
  claim are_views_of(result, groups, state.chart)

  groups.map(group => views.group_view(state, group))
}
