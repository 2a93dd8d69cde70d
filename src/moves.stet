// Answers a request for a whole morning, in legs. Nothing is saved.
import json { Json }
import server/db
import server/http
import server/verbs { Verbs }
import ./access { Hand }
import ./advice { Advice }
import ./advising
import ./answering
import ./answers { Trouble }
import ./asking { Wanted, destination, errand_for, is_errand_of, is_wanted }
import ./budget { Budget, TooTangled }
import ./chores { GateReport, GroupReport, Report, are_steps_of, has_moves, has_sightings }
import ./clearing
import ./farm_map { Chart }
import ./legs { Job, Leg, are_allowed, is_safe_leg }
import ./plan { Errand, could_be }
import ./records
import ./roaming { covers, is_in }
import ./state { Stamp, State }
import ./views { StepView, are_names_of, shows_steps, step_view, views_of }
import ./wording

pub fn add_routes(edit router: http.Router<Text>) { router.read("GET /moves", show_moves) }

data LegView {
  group: Text,
  say: Text,
  steps: List<StepView>,
  route: List<Text>,
  shut_behind: List<StepView>,
  pen: List<Text>,    // everywhere that the group can then get to from its destination
  sweep: List<Text>,  // everywhere else that a straggler could be
  report: Report,
}

data Go { say: Text, legs: List<LegView> }

type Morning = go(Go) | no_room(Trouble)
Morning is Json { tag = :member("outcome") }

type Answer = own(Morning) | as_plan(answers.Answer)

// A report's stamp has no bearing on where any group could be.
const rehearsal = Stamp { at: Moment.epoch(), by: "nobody" }

// ## What an answer promises

spec fn shows_leg(shown: LegView, chart: Chart, leg: Leg) -> Bool {
  chart.groups.names.get(leg.group) == some(shown.group)
    and shows_steps(shown.steps, chart, leg.plan.steps)
    and are_names_of(shown.route, leg.plan.route, chart.places.names)
    and shows_steps(shown.shut_behind, chart, leg.shut_behind)
}

spec fn is_report_of(report: Report, chart: Chart, leg: Leg) -> Bool {
  report.all_shut is none
    and are_steps_of(leg.plan.steps + leg.shut_behind, report.gates, chart)
    and report.groups.size == 1
    and chart.groups.names.get(leg.group) == some(report.groups[0].group)
    and chart.places.names.get(leg.to) == some(report.groups[0].place)
    and report.groups[0].strays.size == 0
}

// The report takes the farm from `before` to `after`, in which the group has exactly its pen.
spec fn leads_to(shown: LegView, before: State, after: State, group: Size) -> Bool {
  identical(after.chart, before.chart)
    and has_moves(after, before, shown.report)
    and has_sightings(after, shown.report.groups, rehearsal)
    and group < after.groups.size
    and every name: Text {
      shown.pen.has(name) == after.chart.has_place(after.groups[group].range, name)
    }
}

spec fn loses_no_animal(shown: LegView, chart: Chart, errand: Errand, leg: Leg) -> Bool {
  every place, name in chart.places.names {
    if could_be(errand, leg.group, leg.plan.steps + leg.shut_behind, place) {
      shown.pen.has(name) or shown.sweep.has(name)
    }
  }
}

spec fn is_right_leg(shown: LegView, leg: Leg, before: State, after: State) -> Bool {
  shows_leg(shown, before.chart, leg)
    and is_report_of(shown.report, before.chart, leg)
    and leads_to(shown, before, after, leg.group)
    and any errand: Errand {
      is_errand_of(errand, before, leg.group, leg.to)
        and is_safe_leg(errand, leg)
        and loses_no_animal(shown, before.chart, errand, leg)
    }
}

// Each leg is right for the farm as the reports of those before it leave it.
spec fn are_right_legs(shown: [LegView], legs: [Leg], first: State, last: State) -> Bool {
  if shown.size != legs.size { return false }
  if legs.size == 0 { return identical(last, first) }

  at = legs.size - 1
  any before: State {
    are_right_legs(shown[..at], legs[..at], first, before)
      and is_right_leg(shown[at], legs[at], before, last)
  }
}

spec fn is_job_of(job: Job, state: State, group: Size, to: Size) -> Bool {
  is_errand_of(job.errand, state, group, to)
    and job.holding == state.chart.holding
    and job.seen_in.size == state.groups.size
    and every at, known in state.groups {
      known.seen is some(seen) and seen.place == job.seen_in[at]
    }
}

spec fn is_right_morning(shown: Go, state: State, group: Size, to: Size) -> Bool {
  any job: Job, legs: [Leg], last: State {
    is_job_of(job, state, group, to)
      and are_allowed(job, legs)
      and are_right_legs(shown.legs, legs, state, last)
  }
}

// ## Answering

fn show_moves(hand: Hand, request: http.Request, wanted: Wanted) -> http.Response {
  claim before answer(state, _, _) {
    any records.load(_, _) returned loaded { identical(state, loaded) }
  }

  claim before answer(state, group, to) { is_wanted(wanted, state.chart, group, to) }
  claim before Answer.encoded(sent) {
    any answer(_, _, _) returned made { identical(made, sent) }
  }

  state = db.snapshot(tx => records.load(edit tx, hand))
  group = state.chart.groups.of_field("group", wanted.group)
  to = destination(state.chart, wanted.to)
  http.json(200, request.compute(() => answer(state, group, to).encoded()))
}

fn Answer.encoded(self) -> Text {
  match self {
    :own(morning) => json.encode(morning)
    :as_plan(planned) => json.encode(planned)
  }
}

fn answer(state: State, group: Size, to: Size) -> Answer {
  claim if result is :own(:go(shown)) { is_right_morning(shown, state, group, to) }
  claim if result is :as_plan(planned) { answers.is_right(planned, state, group, to) }

  if state.groups.any(known => known.seen is none) {
    return :as_plan(answering.answer(state, group, to))
  }

  errand = errand_for(state, group, to)
  advised = advising.advise(errand)
  morning = morning_for(state, errand, advised) catch TooTangled(_) {
    return :as_plan(answering.explained(state, errand, :too_tangled))
  }

  :own(morning else return :as_plan(answering.explained(state, errand, advised)))
}

// Returns none if the advice isn't something that legs can help with.
fn morning_for(state: State, errand: Errand, advised: Advice) -> Morning? {
  proved require is_errand_of(errand, state, errand.group, errand.to)

  claim if succeeds and result is some(:go(shown)) {
    is_right_morning(shown, state, errand.group, errand.to)
  }

  seen_in = state.groups.map(known => (known.seen else panic("every group has been seen")).place)
  job = Job { errand, seen_in, holding: state.chart.holding }
  var budget = Budget.for_morning(errand)
  legs: List<Leg> = match advised {
    :go(plan) => [Leg.along(errand, plan, edit budget)]
    :move_first(obstacles) if obstacles.walk_to() is none => clearing.find_legs(job, edit budget)
      else return :no_room(no_room(state, errand, obstacles.groups))
    else => return none
  }

  if not job.allows(legs) { panic("the search sent a group where it may not go") }

  // Only a puzzle made of swing gates could take more steps than a report holds.
  if legs.any(leg => leg.all_steps().size > chores.max_moves) { fail TooTangled {} }
  :go(go(state, errand, legs))
}

fn no_room(state: State, errand: Errand, groups: [Size]) -> Trouble {
  Trouble { say: wording.no_room(state.chart, errand, groups), groups: views_of(state, groups) }
}

fn go(state: State, errand: Errand, legs: [Leg]) -> Go {
  claim any last: State { are_right_legs(result.legs, legs, state, last) }

  var now = copy state, shown = List<LegView>()
  for at, leg in legs {
    invariant are_right_legs(shown, legs[..at], state, now)

    shown.push(rehearse(edit now, leg))
  }

  Go { say: wording.morning(state.chart, errand, legs.size), legs: shown }
}

// Checks the leg, and takes its report just as `POST /reports` would. So the pen that's shown is
// the one that would be saved, and the next leg is checked against the farm that it will really
// meet.
fn rehearse(edit state: State, leg: Leg) -> LegView {
  claim is_right_leg(result, leg, old state, state)

  errand = errand_for(state, leg.group, leg.to)
  if not leg.is_sound(errand) { panic("the search gave an unsound leg") }

  report = report_of(state.chart, leg)
  chores.take_report(edit state, report, rehearsal) catch _ { panic("a leg's report was refused") }

  chart = state.chart
  pen = chart.places_in(state.groups[leg.group].range)
  sweep = reach_of(chart, errand, leg).filter(name => not pen.has(name))
  LegView {
    group: chart.map.groups[leg.group],
    say: wording.for_leg(chart, errand, leg, pen, sweep),
    steps: leg.plan.steps.map(step => step_view(chart, step)),
    route: leg.plan.route.map(place => chart.place_name(place)),
    shut_behind: leg.shut_behind.map(step => step_view(chart, step)),
    pen,
    sweep,
    report,
  }
}

fn reach_of(chart: Chart, errand: Errand, leg: Leg) -> List<Text> {
  claim every place, name in chart.places.names {
    if could_be(errand, leg.group, leg.plan.steps + leg.shut_behind, place) { result.has(name) }
  }

  (steps, start) = (leg.all_steps(), errand.ranges[leg.group])
  range = roaming.range_after(errand.farm, errand.positions, start, steps)
  prove covers(range, errand.farm, errand.positions, start, steps[..steps.size])

  chart.places_in(range)
}

fn report_of(chart: Chart, leg: Leg) -> Report {
  claim is_report_of(result, chart, leg)

  Report {
    gates: leg.all_steps()
      .map(step => GateReport { gate: chart.map.gates[step.gate].name(), position: step.position }),
    groups: [GroupReport { group: chart.map.groups[leg.group], place: chart.place_name(leg.to) }],
  }
}
