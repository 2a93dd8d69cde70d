// Answers a request for a whole morning, in legs. Nothing is saved.
import json { Json }
import server/db
import server/http
import server/verbs { Verbs }
import ./access { Hand }
import ./advice { Advice }
import ./budget { Budget, TooTangled }
import ./chores { GateReport, GroupReport, Report }
import ./clearing
import ./farm_map { Chart }
import ./legs { Job, Leg }
import ./plan { Errand }
import ./planning {
  StepView, Trouble, Wanted, errand_for, listed, names_of, step_view, trip, views_of,
}
import ./records
import ./roaming
import ./state { Stamp, State }

pub fn add_routes(edit router: http.Router<Text>) { router.read("GET /moves", show_moves) }

data LegView {
  group: Text,
  say: Text,
  steps: List<StepView>,
  route: List<Text>,
  shut_behind: List<StepView>,
  pen: List<Text>,    // everywhere that the group can then get to from its destination
  sweep: List<Text>,  // everywhere else that a straggler could be
  report: Report,
}

data Go { say: Text, legs: List<LegView> }

type Morning = go(Go) | no_room(Trouble)
Morning is Json { tag = :member("outcome") }

type Answer = own(Morning) | as_plan(planning.Answer)

fn show_moves(hand: Hand, request: http.Request, wanted: Wanted) -> http.Response {
  state = db.snapshot(tx => records.load(edit tx, hand))
  group = state.chart.groups.of_field("group", wanted.group)
  to = planning.destination(state.chart, wanted.to)
  http.json(200, request.compute(() => answer(state, group, to).encoded()))
}

fn Answer.encoded(self) -> Text {
  match self {
    :own(morning) => json.encode(morning)
    :as_plan(planned) => json.encode(planned)
  }
}

fn answer(state: State, group: Size, to: Size) -> Answer {
  if state.groups.any(known => known.seen is none) {
    return :as_plan(planning.answer(state, group, to))
  }

  errand = errand_for(state, group, to)
  advised = advice.advise(errand)
  morning = morning_for(state, errand, advised) catch TooTangled(_) {
    return :as_plan(planning.explained(state, errand, :too_tangled))
  }

  :own(morning else return :as_plan(planning.explained(state, errand, advised)))
}

// Returns none if the advice isn't something that legs can help with.
fn morning_for(state: State, errand: Errand, advised: Advice) -> Morning? {
  seen_in = state.groups.map(known => (known.seen else panic("every group has been seen")).place)
  job = Job { errand, seen_in, holding: state.chart.holding }
  var budget = Budget.for_morning(errand)
  legs: List<Leg> = match advised {
    :go(plan) => [Leg.along(errand, plan, edit budget)]
    :move_first(obstacles) if obstacles.walk_to() is none => clearing.find_legs(job, edit budget)
      else return :no_room(no_room(state, errand, obstacles.groups))
    else => return none
  }

  if not job.allows(legs) { panic("the search sent a group where it may not go") }

  // Only a puzzle made of swing gates could take more steps than a report holds.
  if legs.any(leg => leg.all_steps().size > chores.max_moves) { fail TooTangled {} }
  :go(go(state, errand, legs))
}

fn no_room(state: State, errand: Errand, groups: [Size]) -> Trouble {
  Trouble {
    say: "There's nowhere to shut {names_of(state, groups)} in that clears the way for {trip(state.chart, errand)}. List another holding paddock on the map, or move them by hand and report where they are. Then ask again.",
    groups: views_of(state, groups),
  }
}

fn go(state: State, errand: Errand, legs: [Leg]) -> Go {
  var now = copy state, shown = List<LegView>()
  for leg in legs { shown.push(rehearse(edit now, leg)) }

  doing = if legs.size == 1 {
    "Do this leg and send its report"
  } else {
    "Do these {legs.size} legs in order, and send each one's report before the next"
  }

  Go { say: "{doing}. That brings {trip(state.chart, errand)}.", legs: shown }
}

// Checks the leg, and takes its report just as `POST /reports` would. So the pen that's shown is
// the one that would be saved, and the next leg is checked against the farm that it will really
// meet.
fn rehearse(edit state: State, leg: Leg) -> LegView {
  errand = errand_for(state, leg.group, leg.to)
  if not leg.is_sound(errand) { panic("the search gave an unsound leg") }

  report = report_of(state.chart, leg)
  chores.take_report(edit state, report, Stamp { at: Moment.epoch(), by: "nobody" }) catch _ {
    panic("a leg's report was refused")
  }

  chart = state.chart
  reached =
    roaming.range_after(errand.farm, errand.positions, errand.ranges[leg.group], leg.all_steps())
  pen = chart.places_in(state.groups[leg.group].range)
  sweep = chart.places_in(reached).filter(name => not pen.has(name))
  LegView {
    group: chart.map.groups[leg.group],
    say: leg_words(chart, errand, leg, pen, sweep),
    steps: leg.plan.steps.map(step => step_view(chart, step)),
    route: leg.plan.route.map(place => chart.place_name(place)),
    shut_behind: leg.shut_behind.map(step => step_view(chart, step)),
    pen,
    sweep,
    report,
  }
}

fn report_of(chart: Chart, leg: Leg) -> Report {
  Report {
    gates: leg.all_steps()
      .map(step => GateReport { gate: chart.map.gates[step.gate].name(), position: step.position }),
    groups: [GroupReport { group: chart.map.groups[leg.group], place: chart.place_name(leg.to) }],
  }
}

fn leg_words(chart: Chart, errand: Errand, leg: Leg, pen: [Text], sweep: [Text]) -> Text {
  going = if errand.from == leg.to {
    "Leave {chart.map.groups[leg.group]} in {chart.place_name(leg.to)}."
  } else {
    "Take {trip(chart, errand)}."
  }

  shutting = if leg.shut_behind.is_empty() {
    "There's no gate to shut behind them, and they have just {listed(pen)}."
  } else {
    "Shut them in, so that they have just {listed(pen)}."
  }

  looking = if sweep.is_empty() {
    "There's nowhere else to look for stragglers."
  } else {
    "Then look for stragglers in {listed(sweep)}, and put any with the rest."
  }

  "{going} {shutting} {looking}"
}
