// Turns what a request for a plan or for legs asks for into an errand.
import server/http
import ./farm_map { Chart, invalid }
import ./names { Name }
import ./plan { Errand }
import ./state { State, positions_of }

// `to` can be left out if the map has just one shed.
pub data Wanted is http.Query { group: Name, to: Name? = none }

pub spec fn is_wanted(wanted: Wanted, chart: Chart, group: Size, to: Size) -> Bool {
  group < chart.map.groups.size
    and chart.map.groups[group] == wanted.group
    and to < chart.map.places.size
    and if wanted.to is some(name) {
      chart.map.places[to].name == name
    } else {
      chart.map.places[to].kind == :shed
    }
}

pub fn destination(chart: Chart, name: Name?) -> Size {
  if name is some(given) {
    place = chart.places.of_field("to", given)
    if chart.farm.is_road[place] { fail invalid("to", "No plan leads to the road.") }
    return place
  }

  [shed] = chart.map.places.filter(place => place.kind == :shed)
    else fail invalid("to", "It's needed unless the map has just one shed.")
  chart.places.of_field("to", shed.name)
}

// The errand has the whole of the saved state, and begins where the group was seen.
pub spec fn is_errand_of(errand: Errand, state: State, group: Size, to: Size) -> Bool {
  errand.farm == state.chart.farm
    and errand.positions == positions_of(state.gates)
    and errand.ranges == state.groups.map(known => known.range)
    and (errand.group, errand.to) == (group, to)
    and group < state.groups.size
    and state.groups[group].seen is some(seen)
    and errand.from == seen.place
}

pub fn errand_for(state: State, group: Size, to: Size) -> Errand {
  claim is_errand_of(result, state, group, to)

  seen = state.groups[group].seen else panic("every group has been seen")
  Errand {
    farm: state.chart.farm,
    positions: state.positions(),
    ranges: state.ranges(),
    group,
    from: seen.place,
    to,
  }
}
