// Reporting gates and groups, and what the service then knows.
import error
import json
import keys { KeyChecks }
import tasks
import server/db
import server/scenarios { anonymous, kill, move_clock, start }
import server/test_db
import /src/model
import ./farms { Farm, bull, cows, heifers, home_farm }
import ./replies { could_be_in, positions, step_words, texts }
import ./service {
  add_person, admin, draw, on_farm, on_new_map, report_gate, report_group, test_keys,
}

with scenarios, Keys, KeyChecks = test_keys()

// ## Gates

test "a gate is unknown until it's reported, and the report outlasts a restart" {
  on_new_map(home_farm, ann => {
    expect positions(ann) == "unknown unknown unknown unknown unknown"
    expect report_gate(anonymous(), "fork", "left_open").status() == 401
    expect report_gate(ann, "fork", "left_open").status() == 204
    kill()
    start([])
    expect positions(ann) == "unknown unknown unknown unknown left_open"
    expect ann.get("/gates").text_at("gates.4.reported.by") == "Ann"
  })
}

test "a report shows when it was made, and is believed however old it is" {
  on_farm(home_farm, ann => {
    move_clock(400 * 24h)
    _ = report_gate(ann, "top gate", "closed")
    gates = ann.get("/gates")
    expect gates.text_at("gates.0.reported.at").starts_with("2028-04-04T09:00")
    expect gates.text_at("gates.1.reported.at").starts_with("2027-03-01T09:00")
    expect ann.get("/groups").text_at("groups.0.seen.at").starts_with("2027-03-01T09:00")
    expect step_words(ann.get("/plan?group=cows")).size == 2
  })
}

test "a report that has an impossible position or an unmapped gate is refused whole" {
  on_new_map(home_farm, ann => {
    for (gate, position) in [("fork", "closed"), ("fork", "open"), ("top gate", "left_open")] {
      expect report_gate(ann, gate, position).text_at("field") == "gates[0].position"
    }

    body =
      `{"gates": [{"gate": "top gate", "position": "open"}, {"gate": "x", "position": "open"}]}`
    expect ann.post("/reports", body).text_at("field") == "gates[1].gate"
    expect positions(ann) == "unknown unknown unknown unknown unknown"
  })
}

test "a report has at most 500 gates, but may move them again, up to 1,500 moves in all" {
  on_new_map(home_farm, ann => {
    for (count, cycle, status) in [(500, 1, 204), (501, 1, 400), (1_500, 2, 204), (1_501, 2, 400)] {
      gates = List.filled_by(Size(count), at => model.GateReport {
        gate: "top gate",
        position: ["closed", "open"][at % cycle],
      })

      expect ann.post("/reports", json.encode(model.Report { gates })).status() == status
    }
  })
}

test "the database refuses a swing gate that's shut both ways" {
  on_new_map(home_farm, _ => {
    with db.Pool = db.new_pool(), db.Db = test_db.of_scene() {
      expect db.execute(
        "update gate set position = 'closed' where name = 'fork'"
      ) fails error.Error { cause: :constraint("position_suits_gate"), .. }
    }
  })
}

test "the database refuses a group that can't be where it was seen" {
  on_farm(home_farm, _ => {
    with db.Pool = db.new_pool(), db.Db = test_db.of_scene() {
      expect db.execute(
        "update animal_group set seen_in = 'Lane' where name = 'bull'"
      ) fails error.Error { cause: :constraint("could_be_where_seen"), .. }
    }
  })
}

// ## Where the groups could be

test "a group that hasn't been seen could be anywhere" {
  on_new_map(home_farm, ann => {
    expect could_be_in(ann, bull).size == 8
    expect anonymous().get("/groups").status() == 401
  })
}

test "a group could be wherever it's been able to walk, until it's seen again" {
  on_farm(home_farm, ann => {
    expect could_be_in(ann, bull) == ["Bull pen"]
    _ = report_gate(ann, "bull gate", "unknown")
    expect could_be_in(ann, bull) == ["Bull pen", "Lane", "Bull lane"]
    _ = report_gate(ann, "bull gate", "closed")
    _ = report_gate(ann, "fork", "left_open")
    expect could_be_in(ann, bull) == ["Bull pen", "Lane", "Bull lane", "Race", "Shed"]
    _ = report_group(ann, "bull", "Bull pen")
    expect could_be_in(ann, bull) == ["Bull pen"] and could_be_in(ann, cows) == ["Top"]
  })
}

test "each group is shown with the dangers that it's in, and the gates to blame" {
  on_farm(home_farm, ann => {
    for gate in ["bull gate", "heifer gate"] { _ = report_gate(ann, gate, "open") }
    reply = ann.get("/groups")
    expect texts(reply, "groups.{bull}.could_meet") == ["heifers"]
    expect texts(reply, "groups.{bull}.could_pass") == ["heifer gate", "bull gate", "fork"]
    expect texts(reply, "groups.{cows}.could_meet") == []
    expect reply.json_at("groups.{bull}.could_reach_road") == "false"

    _ = report_gate(ann, "road gate", "unknown")
    expect ann.get("/groups").json_at("groups.{bull}.could_reach_road") == "true"

    friendly = Farm { ..home_farm, may_mix: "bull-heifers" }
    expect draw(admin(), friendly, 1).status() == 200
    expect texts(ann.get("/groups"), "groups.{bull}.could_meet") == []
  })
}

test "strays count, and a group can't be reported twice at once" {
  on_farm(home_farm, ann => {
    _ = ann.post(
      "/reports",
      `{"groups": [{"group": "heifers", "place": "Flat", "strays": ["Race"]}]}`,
    )
    expect could_be_in(ann, heifers) == ["Flat", "Race", "Shed"]

    twice = `{"groups": [{"group": "bull", "place": "Top"}, {"group": "bull", "place": "Lane"}]}`
    expect ann.post("/reports", twice).text_at("field") == "groups[1].group"
    expect report_group(ann, "bull", "Moon").text_at("field") == "groups[0].place"
    expect could_be_in(ann, bull) == ["Bull pen"]
  })
}

// ## Races and faults

test "no report is lost when several arrive at once" {
  on_farm(home_farm, ann => {
    hands = [copy ann, add_person("Bo"), add_person("Cy")]
    gates = ["bull gate", "road gate", "heifer gate"]
    expect tasks.map_index(3, i => report_gate(hands[i], gates[i], "open").status())
      == [204, 204, 204]
    expect positions(ann) == "closed open open open right_open"
    expect could_be_in(ann, bull) == ["Flat", "Bull pen", "Lane", "Bull lane", "Road"]
  })
}

test "no report is lost to a new map that arrives at the same time, in any order" {
  set_time_limit(5m)
  on_farm(home_farm, ann => {
    bo = add_person("Bo")
    statuses = simulate(only: [], () => tasks.map_index(3, i => match i {
      0 => report_gate(ann, "bull gate", "open").status()
      1 => draw(admin(), home_farm.reversed(), 1).status()
      else => report_gate(bo, "road gate", "open").status()
    }))

    expect statuses == [204, 200, 204]
    expect positions(ann) == "right_open open open closed closed"
    expect texts(ann.get("/groups"), "groups.0.could_be_in")
      == ["Road", "Bull lane", "Lane", "Bull pen"]
  })
}

test "a report that's sent again after a lost reply doesn't undo a later one" {
  on_farm(home_farm, ann => {
    retrying = ann.with_header("idempotency-key", "k")
    _ = simulate(only: [:lost_reply], () => report_gate(retrying, "top gate", "closed"))
    expect report_gate(retrying, "top gate", "closed").status() == 204
    _ = report_gate(ann, "top gate", "open")
    expect report_gate(retrying, "top gate", "closed").status() == 204
    expect positions(ann) == "open closed closed closed right_open"
  })
}

test "whatever fails, a gate isn't saved as open without the animals that it lets out" {
  set_time_limit(5m)
  on_farm(home_farm, ann => {
    reply = simulate(() => report_gate(ann, "bull gate", "open"))
    kill()
    start([])
    is_saved = positions(ann) == "closed closed open closed right_open"
    expect is_saved or reply.end is not :status(204)
    expect could_be_in(ann, bull).size == if is_saved { 3 } else { 1 }
  })
}
