// Every `say`, in the map's names and in words that suit somebody in a dark lane.
import ./farm { Step }
import ./farm_map { Chart, Pair }
import ./legs { Leg }
import ./plan { Errand, Plan }

// ## Plans

pub fn go(chart: Chart, errand: Errand, plan: Plan) -> Text {
  if plan.steps.is_empty() {
    "The way is open for {trip(chart, errand)}."
  } else {
    "Do these in order, and the way is open for {trip(chart, errand)}."
  }
}

pub fn for_step(chart: Chart, step: Step) -> Text {
  gate = chart.map.gates[step.gate]
  match (gate, step.position) {
    (:plain(_), :open) => "Open {gate.name()}."
    (:plain(_), :closed) => "Shut {gate.name()}."
    (:swing(swing), :left_open) => swing_words(swing.name, swing.left, swing.right)
    (:swing(swing), :right_open) => swing_words(swing.name, swing.right, swing.left)
    else => panic("a checked plan has a step that can't be done")
  }
}

fn swing_words(gate: Str, opens: Pair, shuts: Pair) -> Text {
  "Swing {gate} so that {opens.0} opens to {opens.1}, and {shuts.0} is shut off from {shuts.1}."
}

// ## Why there's no plan

pub fn find_first(chart: Chart, groups: [Size]) -> Text {
  "Find {names_of(chart, groups)} first, and report where."
}

pub fn danger(group: Str, could_reach_road: Bool, could_meet: [Text]) -> Text {
  threats = if could_reach_road { ["the road"] + could_meet } else { copy could_meet }
  "As things stand, {group} could get to {listed(threats)}."
}

// `dangers` has a sentence for each of the groups.
pub fn in_danger(chart: Chart, groups: [Size], dangers: [Text]) -> Text {
  "{dangers.join(" ")} Shut {names_of(chart, groups)} in first, then report the gates and where the animals are."
}

// `exposed` has the places on the walk that could be open to the road.
pub fn move_first(
  chart: Chart,
  errand: Errand,
  groups: [Size],
  route: [Text],
  walk: [Text],
  exposed: [Text],
) -> Text {
  var say = ""
  if not groups.is_empty() {
    whole_way = if walk.is_empty() { copy route } else { walk + route[1..] }
    say.add(
      "Move {names_of(chart, groups)} first. Otherwise the way through {listed(whole_way)} can't be opened without letting them reach the road or a group that they must be kept from. "
    )
  }

  if not exposed.is_empty() {
    them = if exposed.size == 1 { "it" } else { "them" }
    say.add(
      "{listed(exposed)} could be open to the road, so shut {them} off or post somebody there before you start. "
    )
  }

  if walk.last() is some(place) {
    via = if walk.size > 2 { " through {listed(walk[1..walk.size - 1])}" } else { "" }
    say.add(
      "Take {chart.map.groups[errand.group]} to {place} by hand{via}, since no setting of the gates is safe for the whole way. "
    )
  }

  say + "Then report where the animals are, and ask again."
}

pub fn shut_first(chart: Chart, errand: Errand, groups: [Size]) -> Text {
  trouble = "The gates alone can't take {trip(chart, errand)}, and animals that were walked there could get to the road."
  remedy = if groups.is_empty() {
    "Do these in order, report the gates"
  } else {
    "Move {names_of(chart, groups)} first, so that it can be shut off. Then report where the animals are"
  }

  "{trouble} {remedy}, and ask again."
}

pub fn no_way(chart: Chart, errand: Errand) -> Text {
  "The map has no safe way for {trip(chart, errand)}, even if every other group is moved."
}

pub const too_tangled: Text =
  "There are too many routes and settings of the gates to try them all. Ask for a nearer place."

// ## Legs

pub fn morning(chart: Chart, errand: Errand, leg_count: Size) -> Text {
  doing = if leg_count == 1 {
    "Do this leg and send its report"
  } else {
    "Do these {leg_count} legs in order, and send each one's report before the next"
  }

  "{doing}. That brings {trip(chart, errand)}."
}

pub fn for_leg(chart: Chart, errand: Errand, leg: Leg, pen: [Text], sweep: [Text]) -> Text {
  going = if errand.from == leg.to {
    "Leave {chart.map.groups[leg.group]} in {chart.place_name(leg.to)}."
  } else {
    "Take {trip(chart, errand)}."
  }

  shutting = if leg.shut_behind.is_empty() {
    "There's no gate to shut behind them, and they have just {listed(pen)}."
  } else {
    "Shut them in, so that they have just {listed(pen)}."
  }

  looking = if sweep.is_empty() {
    "There's nowhere else to look for stragglers."
  } else {
    "Then look for stragglers in {listed(sweep)}, and put any with the rest."
  }

  "{going} {shutting} {looking}"
}

pub fn no_room(chart: Chart, errand: Errand, groups: [Size]) -> Text {
  "There's nowhere to shut {names_of(chart, groups)} in that clears the way for {trip(chart, errand)}. List another holding paddock on the map, or move them by hand and report where they are. Then ask again."
}

// ## Phrases

fn trip(chart: Chart, errand: Errand) -> Text {
  "{chart.map.groups[errand.group]} from {chart.place_name(errand.from)} to {chart.place_name(errand.to)}"
}

fn names_of(chart: Chart, groups: [Size]) -> Text {
  listed(groups.map(group => copy chart.map.groups[group]))
}

fn listed(names: [Text]) -> Text {
  if names.size <= 1 { return names.join("") }
  "{names[..names.size - 1].join(", ")} and {names[names.size - 1]}"
}

expect listed(["a"]) == "a" and listed(["a", "b", "c"]) == "a, b and c"
