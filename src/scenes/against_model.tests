// Compares the running service with the plain model, over drawn maps, reports, plans and legs.
import json
import keys { KeyChecks }
import random { Rng }
import server/scenarios { TestClient, kill, start }
import /src/drawn
import /src/model { Model }
import ./replies { ShownLeg, ShownPlan, ShownStep }
import ./service { add_person, admin, put_map, test_keys, with_server }

with scenarios, Keys, KeyChecks = test_keys()

// ## Changes

// Makes one drawn change, in both the service and the model.
fn change_both(edit rng: Rng, edit expected: Model, hands: [TestClient]) {
  choice = if expected.map.places.is_empty() { 0 } else { rng.below(20) }
  match choice {
    0..=3 => {
      map = drawn.next_map(edit rng, expected.map)
      version = admin().get("/map").int_at("version")
      expect put_map(admin(), json.encode(map), version).int_at("version") == version + 1
      expected = expected.redrawn(map)
    }
    4..=10 => report_to_both(drawn.safe_full_report(edit rng, expected), edit expected, hands[0])
    11..=18 => report_to_both(drawn.small_report(edit rng, expected.map), edit expected, hands[1])
    else => {
      kill()
      start([])
    }
  }
}

fn report_to_both(report: model.Report, edit expected: Model, hand: TestClient) {
  is_valid = expected.accepts(report)
  expect hand.post("/reports", json.encode(report)).status() == if is_valid { 204 } else { 400 }
  if is_valid { expected.take_report(report, by: hand.name) }
}

fn expect_same_farm(client: TestClient, expected: Model) {
  expect json.decode<model.Drawing>(client.get("/map").json_at("map")) == expected.map
  expect json.decode<List<model.KnownGate>>(client.get("/gates").json_at("gates")) == expected.gates
  expect json.decode<List<model.ShownGroup>>(client.get("/groups").json_at("groups"))
    == expected.shown_groups()
}

// ## Plans

// Asks for a plan and judges the answer by the model. Returns the outcome.
fn expect_right_answer(client: TestClient, expected: Model, group: Str, to: Str) -> Text {
  reply = client.get("/plan?{query_for(group, to)}")
  if expected.map.places.has(model.Place { name: to, kind: "road" }) {
    expect reply.status() == 400
    return "refused"
  }

  answer = json.decode<ShownPlan>(reply.body)
  if not expected.unseen().is_empty() {
    expect answer == ShownPlan { outcome: "find_first", groups: expected.unseen() }
  } else if not expected.endangered().is_empty() {
    expect answer == ShownPlan { outcome: "in_danger", groups: expected.endangered() }
  } else if expected.has_plan(group, to) {
    expect_safe_plan(answer, expected, group, to)
  } else if answer.outcome == "no_way" {
    expect expected.is_hopeless(group, to)
  } else if answer.outcome == "shut_first" {
    expect_right_shutting(answer, expected, group, to)
  } else {
    expect_right_obstacles(answer, expected, group, to)
  }

  if not answer.groups.is_empty()
      and (answer.walk_to is not none or answer.outcome == "shut_first") {
    expect not expected.has_walk_with_nobody_moved(group, to)
  }

  exposed = answer.walk_route.filter(place => expected.is_open_to_road(place))
  expect answer.open_to_road == answer.walk_to.map(_ => copy exposed)
  (warning, rest) = reply.text_at("say").cut_text(" could be open to the road, so shut ")
  expect (rest is none) == exposed.is_empty() and exposed.all(place => warning.contains(place))
  if not exposed.is_empty() { return "open_to_road" }

  if answer.walk_to is none { answer.outcome } else { "walk_to" }
}

// Does what each step's words say, and looks for a danger after each.
fn follow(steps: [ShownStep], edit farm: Model) {
  for step in steps {
    expect farm.obeying(step.say) == model.GateReport { gate: step.gate, position: step.position }
    farm.move_gate(step.gate, step.position)
    expect farm.endangered() == []
  }
}

fn expect_right_shutting(answer: ShownPlan, take farm: Model, group: Str, to: Str) {
  alone = farm.without(farm.map.groups.filter(other => other != group))
  expect not alone.has_plan(group, to) and not alone.would_be_safe_in(group, to)

  named = answer.groups.map(shown => copy shown.name)
  expect not named.has(group) and farm.without(named).can_be_made_safe(group, to)
  for stays in named {
    expect not farm.without(named.filter(other => other != stays)).can_be_made_safe(group, to)
  }

  follow(answer.steps, edit farm)
  expect farm.would_be_safe_in(group, to) == named.is_empty()
}

fn expect_safe_plan(plan: ShownPlan, take farm: Model, group: Str, to: Str) {
  expect plan.outcome == "go"
  follow(plan.steps, edit farm)
  expect plan.route.first() == farm.seen_in(group) and plan.route.last() == to
  expect farm.is_open_route(plan.route)
  expect plan.could_stray_to == farm.group(group).could_be_in.filter(at => not plan.route.has(at))
}

fn expect_right_obstacles(answer: ShownPlan, farm: Model, group: Str, to: Str) {
  expect answer.outcome == "move_first"
  named = answer.groups.map(shown => copy shown.name)
  expect answer.groups == farm.shown_groups().filter(shown => named.has(shown.name))
  expect not named.has(group)

  // The herd is walked by hand only if moving every other group wouldn't do.
  others = farm.map.groups.filter(other => other != group)
  expect (answer.walk_to is none) == farm.without(others).has_plan(group, to)

  ready = if answer.walk_to is some(place) { farm.after_walking(group, place) } else { copy farm }
  expect answer.route.first() == ready.seen_in(group) and answer.route.last() == to
  expect ready.without(named).has_plan(group, to)
  for stays in named {
    rest = named.filter(other => other != stays)
    blocks_walk = answer.walk_to is some(place) and not farm.without(rest).can_walk(group, place)
    expect blocks_walk or not ready.without(rest).has_plan(group, to)
  }

  walk = answer.walk_route
  expect walk.last() == answer.walk_to
  if answer.walk_to is some(place) {
    ways = farm.without(named).ways_by_hand(group, place)
    expect walk[0] == farm.seen_in(group)
    for at in 1..walk.size {
      expect ways.has((walk[at - 1], walk[at])) or ways.has((walk[at], walk[at - 1]))
    }
  }
}

// Returns how often each outcome came up.
fn compare_with_model(seed: Int, change_count: Size) -> Map<Text, Int> {
  var outcomes = Map<Text, Int>()
  with_server(() => {
    hands = [add_person("Ann"), add_person("Bo")]
    var rng = random.new(seed), expected = Model {}
    for _ in 0..change_count {
      change_both(edit rng, edit expected, hands)
      group = drawn.one_of(edit rng, expected.map.groups)

      // While a group is in danger, the answer is much the same wherever the herd is to go.
      destination_count = if expected.endangered().is_empty() { 8 } else { 1 }
      for to in rng.sample(expected.map.place_names(), destination_count) {
        outcomes.increment(expect_right_answer(hands[0], expected, group, to))
      }

      // This comes last, so that it also shows that asking for a plan changed nothing.
      expect_same_farm(hands[0], expected)
    }
  })

  outcomes
}

test "the service agrees with a plain model over drawn maps, reports and plans" (seed: Int) {
  set_time_limit(5m)
  _ = compare_with_model(seed, 12)
}

test "the service agrees with the model through a long season, which has every outcome" {
  set_time_limit(5m)
  outcomes = compare_with_model(1, 300)
  for outcome in [
    "go", "move_first", "walk_to", "open_to_road", "shut_first", "in_danger", "find_first",
    "no_way", "refused",
  ] {
    expect (outcomes.get(outcome) else 0) >= 10
  }
}

test "the service agrees with the model when rounds come between other changes" (seed: Int) {
  set_time_limit(5m)
  with_server(() => {
    hands = [add_person("Ann"), add_person("Bo"), add_person("Cy")]
    var rng = random.new(seed), expected = Model {}
    for _ in 0..12 {
      change_both(edit rng, edit expected, hands)
      rest = drawn.small_report(edit rng, expected.map)
      report_to_both(model.Report { ..rest, all_shut: rng.chance(0.75) }, edit expected, hands[2])
      expect_same_farm(hands[0], expected)
    }
  })
}

fn query_for(group: Str, to: Str) -> Text {
  "group={group.percent_encode()}&to={to.percent_encode()}"
}

// ## Legs

// Asks for legs, and does them in both the service and the model. Returns what kind of answer it
// was.
fn expect_right_morning(hand: TestClient, edit farm: Model, group: Str, to: Str) -> Text {
  (reply, plan) =
    (hand.get("/moves?{query_for(group, to)}"), hand.get("/plan?{query_for(group, to)}"))
  expect_same_farm(hand, farm)
  planned = json.try_decode<ShownPlan>(plan.body) else ShownPlan { outcome: "refused" }
  if planned.outcome is not "go" | "move_first" or planned.walk_to is not none {
    expect reply.status() == plan.status() and reply.body == plan.body
    return "unchanged"
  }

  if reply.text_at("outcome") == "no_room" {
    expect planned.outcome == "move_first" and reply.json_at("groups") == plan.json_at("groups")
    return "no_room"
  }

  legs = json.decode<List<ShownLeg>>(reply.json_at("legs"))
  (earlier, last) = (legs[..legs.size - 1], legs[legs.size - 1])
  expect earlier.is_empty() == (planned.outcome == "go")
  expect last.group == group and last.route.last() == to
  for leg in earlier {
    place = leg.route[leg.route.size - 1]
    expect place == farm.seen_in(leg.group) or farm.map.holding.has(place)
    expect earlier.count(other => other.group == leg.group) == 1
  }

  for leg in legs { do_leg(leg, hand, edit farm) }
  if earlier.is_empty() { "one leg" } else { "more legs" }
}

fn do_leg(leg: ShownLeg, hand: TestClient, edit farm: Model) {
  to = leg.route[leg.route.size - 1]
  plan = json.decode<ShownPlan>(hand.get("/plan?{query_for(leg.group, to)}").body)
  expect plan.outcome == "go" and plan.steps == leg.steps and plan.route == leg.route

  var walked = copy farm
  follow(leg.steps + leg.shut_behind, edit walked)
  expect leg.sweep == walked.group(leg.group).could_be_in.filter(place => not leg.pen.has(place))
  expect leg.report == model.Report {
    gates: (leg.steps + leg.shut_behind).map(step => model.GateReport {
      gate: step.gate,
      position: step.position,
    }),
    groups: [model.GroupReport { group: leg.group, place: to }],
  }

  expect hand.post("/reports", json.encode(leg.report)).status() == 204
  farm.take_report(leg.report, by: hand.name)
  expect_same_farm(hand, farm)
  shown =
    farm.shown_groups().first_where(shown => shown.name == leg.group) else panic("no such group")
  expect shown.could_be_in == leg.pen

  // Shutting every plain gate on the farm wouldn't make the pen any smaller.
  for gate in farm.map.gates.filter(gate => gate.kind == "plain") {
    walked.move_gate(gate.name, "closed")
  }

  expect walked.after_walking(leg.group, to).group(leg.group).could_be_in == leg.pen
}

test "mornings in legs agree with the model, and with the plans that are given along the way" {
  set_time_limit(5m)
  var outcomes = Map<Text, Int>()
  with_server(() => {
    hands = [add_person("Ann"), add_person("Bo")]
    var rng = random.new(2), expected = Model {}
    for _ in 0..300 {
      change_both(edit rng, edit expected, hands)
      for _ in 0..if expected.endangered().is_empty() { 4 } else { 1 } {
        group = drawn.one_of(edit rng, expected.map.groups)
        to = drawn.one_of(edit rng, expected.map.place_names())
        outcomes.increment(expect_right_morning(hands[0], edit expected, group, to))
      }
    }
  })

  for outcome in ["one leg", "more legs", "no_room", "unchanged"] {
    expect (outcomes.get(outcome) else 0) >= 10
  }
}
