// Looks for a plan. It tries the route with the fewest gates to open, and if that can't be made
// safe, finds which of its openings are to blame and tries the routes that avoid them.
import graph
import ./budget { Budget }
import ./farm { Farm, Opening, Step }
import ./plan { Errand, Plan }
import ./swings
import ./trial { Ground, Latecomer, Trial }

// Returns none only if there's no plan, in any order of any steps.
pub fn find_plan(errand: Errand, edit budget: Budget, latecomers: [Latecomer] = []) -> Plan? {
  budget.spend(route_work)
  ground = Ground(errand, latecomers)
  start = try ground.start()
  closes = closing_steps(errand)
  all_shut = start.after(ground, closes) else panic("shutting a gate let an animal through")
  if not latecomers.is_empty() and not can_open(ground, all_shut, [], edit budget) { return none }

  var to_try: List<Set<Size>> = [Set()]  // Each item is the openings that a route has to avoid.
  var cleared = Set<Size>()              // openings that can be made safe, taken alone
  var unsafe = Set<Size>()               // and those that can't
  while to_try.pop() is some(avoided) {
    budget.spend(route_work)
    route = cheapest_route(errand, avoided) else continue

    // Each gate that's needed both ways doubles the routes to try, so see first if any could do.
    if uses_a_gate_twice(errand.farm, route)
        and not might_get_through(errand, avoided.union(unsafe)) {
      continue
    }

    // Most routes that fail have an opening that's unsafe by itself, and that's quickest to find.
    hopeless = route.openings.filter(
      at => not cleared.has(at) and not can_open(ground, all_shut, [at], edit budget)
    )
    cleared.extend(route.openings.filter(at => not hopeless.has(at)))
    unsafe.extend(hopeless)
    if not hopeless.is_empty() {
      to_try.push(avoided.union(Set.of(hopeless)))
      continue
    }

    // An open route lets all the groups along it meet. If two of them mustn't, it has to avoid one.
    if ground.clash(all_shut, route.places) is some((group, other)) {
      for shunned in [group, other] {
        to_try.push(avoided.union(openings_into(errand.farm, errand.ranges[shunned])))
      }

      continue
    }

    way = openings_at(errand.farm, route.openings)
    if swings.find(ground, all_shut, way, edit budget) is some(swings_needed) {
      return Plan { steps: closes + swings_needed + opening_steps(way), route: route.places }
    }

    for at in conflict(ground, all_shut, route.openings, edit budget) {
      to_try.push(avoided.union(Set.of([at])))
    }
  }

  none
}

fn uses_a_gate_twice(farm: Farm, route: Route) -> Bool {
  gates = route.openings.filter_map(at => farm.openings[at].barrier.gate())
  Set.of(gates).size < gates.size
}

// Whether there's a way that never turns straight back, or leaves a place by the gate that it came
// in by. Every route that can be opened is such a way. A swing gate's two sides usually meet in one
// place, so this rules out most of the routes that need both.
fn might_get_through(errand: Errand, avoided: Set<Size>) -> Bool {
  var untried = List.filled(errand.farm.is_road.size, List<Opening>())
  for at, opening in errand.farm.openings {
    if avoided.has(at) { continue }
    untried[opening.a].push(opening)
    untried[opening.b].push(opening)
  }

  var pending: List<(Size, Opening?)> = [(errand.from, none)]
  while pending.pop() is some((place, way_in)) {
    if place == errand.to { return true }
    for exit in replace(edit untried[place], []) {
      if way_in is some(last) and doubles_back(last, exit) {
        untried[place].push(exit)
      } else {
        pending.push((exit.other_end(place), exit))
      }
    }
  }

  false
}

fn doubles_back(last: Opening, next: Opening) -> Bool {
  next.joins(last.a, last.b)
    or (next.barrier != :gap and next.barrier.gate() == last.barrier.gate())
}

fn closing_steps(errand: Errand) -> List<Step> {
  errand.farm.openings.filter_map(opening => {
    :plain(gate) = opening.barrier else return none
    if errand.positions[gate] == :closed { none } else { Step { gate, position: :closed } }
  })
}

// These go from the far end back, so the group stays put until the rest of its way is ready.
fn opening_steps(way: [Opening]) -> List<Step> {
  way.reversed()
    .filter(opening => opening.barrier is :plain(_))
    .filter_map(opening => opening.barrier.opened_by())
}

fn openings_at(farm: Farm, numbers: [Size]) -> List<Opening> {
  numbers.map(at => farm.openings[at])
}

// The numbers of the openings that have an end in the range.
pub fn openings_into(farm: Farm, range: [Bool]) -> Set<Size> {
  var numbers = Set<Size>()
  for at, opening in farm.openings {
    if range[opening.a] or range[opening.b] { numbers.add(at) }
  }

  numbers
}

fn can_open(ground: Ground, all_shut: Trial, numbers: [Size], edit budget: Budget) -> Bool {
  swings.find(ground, all_shut, openings_at(ground.errand.farm, numbers), edit budget) is not none
}

// Given openings that can't all be opened safely, drops every one that isn't part of the reason.
// Few are, so it begins with long runs of them.
fn conflict(ground: Ground, all_shut: Trial, numbers: [Size], edit budget: Budget) -> List<Size> {
  var kept = copy numbers, run = numbers.size
  while run > 1 {
    run = run.ceil_div(2)
    var at = 0
    while at < kept.size {
      others = kept[..at] + kept[min(at + run, kept.size)..]
      if can_open(ground, all_shut, others, edit budget) { at += run } else { kept = others }
    }
  }

  kept
}

pub data Route { places: List<Size>, openings: List<Size> }

const route_work = 50

// The route that has the fewest gates to open, and then the fewest places. It ignores all dangers.
pub fn cheapest_route(errand: Errand, avoided: Set<Size>) -> Route? {
  farm = errand.farm
  numbers: List<Size> =
    List.filled_by(farm.openings.size, at => Size(at)).filter(at => not avoided.has(at))
  usable = openings_at(farm, numbers)
  network = graph.Network.undirected(
    farm.is_road.size,
    usable.map(opening => (Int(opening.a), Int(opening.b))),
  ) else panic("an opening leads off the map")

  gate_cost = u32(farm.is_road.size)
  costs = usable.map(opening => if opening.barrier.is_known_open(errand.positions) {
    1
  } else {
    1 + gate_cost
  })

  path = try network.shortest_path(errand.from, errand.to, costs)
  Route {
    places: path.nodes.map(place => Size(place)),
    openings: path.edges.map(edge => numbers[edge]),
  }
}
