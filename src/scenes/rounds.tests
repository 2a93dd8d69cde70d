// Going round and shutting everything, which a report says by `all_shut`.
import json
import keys { KeyChecks }
import tasks
import server/scenarios { TestClient, anonymous, kill, move_clock, start }
import /src/model
import ./farms { Farm, bull, cows, cows_to_shed, heifers, home_farm, numbered, two_lane_farm }
import ./replies { could_be_in, legs_in, positions, step_words }
import ./service {
  add_person, admin, draw, on_farm, on_new_map, report_gate, test_keys, with_server,
}

with scenarios, Keys, KeyChecks = test_keys()

const all_shut: Str = `{"all_shut": true}`

// The different things that `GET /gates` says in this field of its gates.
fn of_every_gate(client: TestClient, field: Str) -> List<Text> {
  reply = client.get("/gates")
  Set.of(List.filled_by(reply.int_at("gates.size"), at => reply.text_at("gates.{at}.{field}")))
    .keys()
}

fn open_gates(client: TestClient) -> List<Text> {
  gates = json.decode<List<model.KnownGate>>(client.get("/gates").json_at("gates"))
  expect gates.all(gate => gate.position is "open" | "closed")
  gates.filter(gate => gate.position == "open").map(gate => copy gate.name)
}

test "one report shuts every gate on a new map, and finds the groups" {
  on_new_map(two_lane_farm, ann => {
    body = `
      {"all_shut": true,
       "groups": [{"group": "cows", "place": "Top"}, {"group": "heifers", "place": "Mid"},
                  {"group": "bull", "place": "Pen"}]}
      `
    expect ann.post("/reports", body).status() == 204
    expect positions(ann) == "closed closed closed closed closed closed closed closed"
    expect of_every_gate(ann, "reported.by") == ["Ann"]
    expect of_every_gate(ann, "reported.at") == [ann.get("/groups").text_at("groups.0.seen.at")]
    expect could_be_in(ann, cows) == ["Top"] and could_be_in(ann, heifers) == ["Mid"]
    expect could_be_in(ann, bull) == ["Pen"]
    expect step_words(ann.get("/plan?group=cows")) == ["Open yard.", "Open lane.", "Open top."]
  })
}

test "a round after a leg leaves the next leg fewer places to sweep" {
  on_farm(two_lane_farm, ann => {
    morning = ann.get("/moves?group=cows")
    expect legs_in(morning) == [cows_to_shed]
    expect ann.post("/reports", morning.json_at("legs.0.report")).status() == 204
    expect open_gates(ann) == ["top", "lane"]

    expect ann.post("/reports", all_shut).status() == 204
    expect open_gates(ann) == [] and could_be_in(ann, cows) == ["Yard", "Shed"]
    expect legs_in(ann.get("/moves?group=cows&to=Far")) == [
      "cows | far:open lane:open yard:open | Shed Yard Lower Upper Far | far:closed | Far | Upper Lower Yard Shed",
    ]
  })
}

test "the round comes before the report's gates, wherever it's written" {
  on_farm(two_lane_farm, ann => {
    _ = report_gate(ann, "lane", "open")
    body = each(
      `{"all_shut": true, "gates": [{"gate": "top", "position": "open"}]}`,
      `{"gates": [{"gate": "top", "position": "open"}], "all_shut": true}`,
    )
    expect ann.post("/reports", body).status() == 204
    expect open_gates(ann) == ["top"] and could_be_in(ann, cows) == ["Top", "Upper"]
  })
}

test "a report's groups are seen after its round and its gates" {
  on_farm(two_lane_farm, ann => {
    _ = report_gate(ann, "top", "open")
    body = `
      {"all_shut": true, "gates": [{"gate": "far", "position": "open"}],
       "groups": [{"group": "cows", "place": "Top"}]}
      `
    expect ann.post("/reports", body).status() == 204
    expect open_gates(ann) == ["far"] and could_be_in(ann, cows) == ["Top"]
  })
}

test "a round doesn't bring back an animal that may have got out" {
  on_farm(two_lane_farm, ann => {
    _ = report_gate(ann, "pen", each("open", "unknown"))
    expect ann.post("/reports", all_shut).status() == 204
    expect open_gates(ann) == [] and could_be_in(ann, bull) == ["Pen", "Upper"]
  })
}

test "there's no round if any of the report is refused, or if all_shut is false" {
  on_farm(two_lane_farm, ann => {
    _ = report_gate(ann, "lane", "open")
    (gates, groups, bo) = (ann.get("/gates"), ann.get("/groups"), add_person("Bo"))
    move_clock(1h)
    for (body, field) in [
      (`{"all_shut": true, "gates": [{"gate": "nowhere", "position": "open"}]}`, "gates[0].gate"),
      (
        `{"all_shut": true, "gates": [{"gate": "top", "position": "left_open"}]}`,
        "gates[0].position",
      ),
      (`{"all_shut": true, "groups": [{"group": "cows", "place": "Moon"}]}`, "groups[0].place"),
      (`{"all_shut": "yes"}`, "all_shut"),
      (`{"all_shut": "true"}`, "all_shut"),
      (`{"all_shut": 1}`, "all_shut"),
      (`{"all_shut": null}`, "all_shut"),
    ] {
      reply = bo.post("/reports", body)
      expect reply.status() == 400 and reply.text_at("field") == field
      expect ann.get("/gates").body == gates.body
    }

    expect anonymous().post("/reports", all_shut).status() == 401
    expect ann.get("/gates").body == gates.body
    for body in [`{"all_shut": false}`, `{}`] {
      expect bo.post("/reports", body).status() == 204
      expect ann.get("/gates").body == gates.body and ann.get("/groups").body == groups.body
    }
  })
}

fn with_new_gate() -> Farm { two_lane_farm.with_way("cut:Far-Spare:unknown") }

test "a round signs each gate that was shut already, and no gate that's drawn later" {
  on_farm(two_lane_farm, ann => {
    move_clock(24h)
    expect add_person("Bo").post("/reports", all_shut).status() == 204
    expect of_every_gate(ann, "reported.by") == ["Bo"]
    expect of_every_gate(ann, "reported.at").map(at => at.starts_with("2027-03-02")) == [true]

    expect draw(admin(), with_new_gate(), 1).status() == 200
    expect positions(ann) == "unknown closed closed closed closed closed closed closed closed"
  })
}

test "a round leaves a swing gate just as it was, even if it has never been reported" {
  on_new_map(home_farm, ann => {
    position = each("left_open", "right_open", "unknown", "")
    if position != "" { expect report_gate(ann, "fork", position).status() == 204 }
    fork = ann.get("/gates").json_at("gates.4")
    move_clock(1h)
    expect add_person("Bo").post("/reports", all_shut).status() == 204
    expect positions(ann).starts_with("closed closed closed closed ")
    expect ann.get("/gates").json_at("gates.4") == fork
  })
}

test "a round doesn't count toward a report's 500 gates, or its 1,500 moves" {
  with_server(() => {
    ways = numbered(500, i => "{i - 1}:Top-Mid:unknown")
    expect draw(admin(), Farm { places: "Top Mid", ways, groups: "" }).status() == 200

    for (count, status, open_count) in [(500, 204, 500), (1_500, 204, 500), (1_501, 400, 0)] {
      gates = List.filled_by(Size(count), at => model.GateReport {
        gate: "{at % 500}",
        position: ["open", "closed"][at / 500 % 2],
      })

      body = json.encode(model.Report { all_shut: true, gates })
      expect admin().post("/reports", body).status() == status
      expect open_gates(admin()).size == open_count
      expect admin().post("/reports", all_shut).status() == 204 and open_gates(admin()) == []
    }
  })
}

test "a round that races with a report and a new map comes wholly before or after each" {
  set_time_limit(5m)
  on_farm(two_lane_farm, ann => {
    bo = add_person("Bo")
    opening =
      `{"gates": [{"gate": "top", "position": "open"}, {"gate": "lane", "position": "open"}]}`
    statuses = simulate(only: [], () => tasks.map_index(3, i => match i {
      0 => bo.post("/reports", all_shut).status()
      1 => draw(admin(), with_new_gate(), 1).status()
      else => ann.post("/reports", opening).status()
    }))

    expect statuses == [204, 200, 204]
    gates = json.decode<List<model.KnownGate>>(ann.get("/gates").json_at("gates"))
      .map(gate => "{gate.position} by {gate.reported?.by else "nobody"}")
    expect gates[0] is "closed by Bo" | "unknown by nobody"
    expect gates[1] is "closed by Bo" | "open by Ann" and gates[4] == gates[1]
    expect [2, 3, 5, 6, 7, 8].all(at => gates[at] == "closed by Bo")
    expect could_be_in(ann, cows) == ["Top", "Upper", "Lower"]
  })
}

test "whatever fails, a round is saved with the rest of its report or not at all" {
  set_time_limit(5m)
  on_farm(two_lane_farm, ann => {
    _ = report_gate(ann, "top", "open")
    body = `
      {"all_shut": true, "gates": [{"gate": "far", "position": "open"}],
       "groups": [{"group": "cows", "place": "Top"}]}
      `
    reply = simulate(() => ann.post("/reports", body))
    kill()
    start([])
    if open_gates(ann) == ["far"] {
      expect could_be_in(ann, cows) == ["Top"]
    } else {
      expect reply.end is not :status(204)
      expect open_gates(ann) == ["top"] and could_be_in(ann, cows) == ["Top", "Upper"]
    }
  })
}
