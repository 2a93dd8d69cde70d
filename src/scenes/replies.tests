// Reads the service's replies, by types that share nothing with the program's.
import json { Json }
import server/scenarios { Reply, TestClient }
import /src/model

pub fn texts(reply: Reply, path: Str) -> List<Text> { json.decode<List<Text>>(reply.json_at(path)) }

pub fn positions(client: TestClient) -> Text {
  reply = client.get("/gates")
  List.filled_by(reply.int_at("gates.size"), at => reply.text_at("gates.{at}.position")).join(" ")
}

pub fn could_be_in(client: TestClient, group: Int) -> List<Text> {
  texts(client.get("/groups"), "groups.{group}.could_be_in")
}

// ## Plans

pub data ShownStep { gate: Text, position: Text, say: Text }

pub data ShownPlan is Json {
  outcome: Text,
  steps: List<ShownStep> = [],
  route: List<Text> = [],
  could_stray_to: List<Text> = [],
  groups: List<model.ShownGroup> = [],
  walk_to: Text? = none,
  walk_route: List<Text> = [],
  open_to_road: List<Text>? = none,
}

pub fn step_words(plan: Reply) -> List<Text> {
  List.filled_by(plan.int_at("steps.size"), at => plan.text_at("steps.{at}.say"))
}

pub fn groups_named(answer: Reply) -> List<Text> {
  List.filled_by(answer.int_at("groups.size"), at => answer.text_at("groups.{at}.name"))
}

// ## Legs

pub data ShownLeg is Json {
  group: Text,
  say: Text,
  steps: List<ShownStep>,
  route: List<Text>,
  shut_behind: List<ShownStep>,
  pen: List<Text>,
  sweep: List<Text>,
  report: model.Report,
}

// Each leg's group, steps, route, steps behind, pen and sweep.
pub fn legs_in(reply: Reply) -> List<Text> {
  expect reply.text_at("outcome") == "go"
  json.decode<List<ShownLeg>>(reply.json_at("legs")).map(leg => {
    (route, pen, sweep) = (leg.route.join(" "), leg.pen.join(" "), leg.sweep.join(" "))
    "{leg.group} | {in_brief(leg.steps)} | {route} | {in_brief(leg.shut_behind)} | {pen} | {sweep}"
  })
}

fn in_brief(steps: [ShownStep]) -> Text {
  steps.map(step => "{step.gate}:{step.position}").join(" ")
}

// Each leg's group, and where it goes.
pub fn destinations(reply: Reply) -> List<Text> {
  expect reply.text_at("outcome") == "go"
  json.decode<List<ShownLeg>>(reply.json_at("legs"))
    .map(leg => "{leg.group}:{leg.route[leg.route.size - 1]}")
}
