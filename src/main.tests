// These tests run the real server beside an empty database, on a simulated network and clock.
import codec
import error
import json
import keys { KeyChecks }
import sim
import tasks
import server/access_test { Customer }
import server/db
import server/scenarios { Reply, TestClient, anonymous, kill, move_clock, start }
import server/test_db
import server/two_worlds
import ./model
import ./scenes/farms {
  Farm, bull, cows, cows_to_shed, heifers, home_farm, numbered, two_lane_farm,
}
import ./scenes/replies {
  ShownPlan, could_be_in, destinations, legs_in, positions, step_words, texts,
}
import ./scenes/service {
  add_person, admin, admin_token, draw, on_farm, on_new_map, put_map, report_all, report_gate,
  report_group, revoked_during, test_keys, with_server, with_token,
}

with scenarios, Keys, KeyChecks = test_keys()

// ## People

test "only a parent adds people" {
  with_server(() => {
    body = `{"name":"Cy","role":"helper"}`
    expect anonymous().post("/people", body).status() == 401
    expect add_person("Ann").post("/people", body).status() == 403
    expect add_person("Mum", :parent).post("/people", body).status() == 201
  })
}

test "a parent can revoke any token but the admin's" {
  with_server(() => {
    (mum, ann) = (add_person("Mum", :parent), add_person("Ann"))
    expect mum.get("/people").text_at("items.1.name") == "Mum"
    expect ann.get("/people").status() == 403 and ann.delete("/people/2/token").status() == 403
    expect mum.delete("/people/1/token").status() == 409
    expect mum.delete("/people/9/token").status() == 404
    expect admin().delete("/people/2/token").status() == 204
    expect mum.get("/people").status() == 401
  })
}

test "a parent whose access has ended can't finish adding another parent" {
  with_server(() => {
    reply = revoked_during(leaver => leaver.post("/people", `{"name":"Back","role":"parent"}`))
    expect reply.status() == 401 and not admin().get("/people").contains("Back")
  })
}

test "when two parents end each other's access at once, one of them keeps it" {
  set_time_limit(5m)
  with_server(() => {
    parents = [add_person("Mum", :parent), add_person("Dad", :parent)]
    statuses = simulate(
      only: [],
      () => tasks.map_index(2, i => parents[i].delete("/people/{3 - i}/token").status()),
    )
    expect statuses.sorted() == [204, 401]
    expect parents.map(parent => parent.get("/map").status()).sorted() == [200, 401]
  })
}

test "a token is shown once, and isn't in the database or in a repeated reply" {
  with_server(() => {
    retrying = admin().with_header("idempotency-key", "k")
    body = `{"name":"Ann","role":"helper"}`
    token = retrying.post("/people", body).text_at("token")
    expect with_token("Ann", token).get("/map").status() == 200

    again = retrying.post("/people", body)
    expect again.status() == 409 and not again.contains(token)
    expect admin().get("/people").json_at("items.1") == `{"id":2,"name":"Ann","role":"helper"}`

    // Postgres writes bytes in hex.
    rows =
      test_db.rows("select person::text from person union all select k::text from acted_once k")
    saved = rows.map(row => copy row[0] else "").join(" ")
    for secret in [token, admin_token] {
      expect not saved.contains(secret) and not saved.contains(codec.hex(secret))
    }
  })
}

test "no refusal about a person has a token or its hash in it" {
  with_server(() => {
    (mum, ann) = (add_person("Mum", :parent), add_person("Ann"))
    hashes = test_db.rows("select encode(token_hash, 'hex') from person where id > 1")
      .map(row => copy row[0] else panic("each has a token"))
    for refusal in [
      mum.delete("/people/1/token"),
      mum.delete("/people/9/token"),
      mum.post("/people", `{"name":"","role":"helper"}`),
      ann.delete("/people/2/token"),
      ann.get("/people"),
      with_token("thief", hashes[0]).get("/map"),
    ] {
      expect 400 <= refusal.status() < 500
      expect not refusal.contains(admin_token) and not hashes.any(hash => refusal.contains(hash))
    }
  })
}

test "only a parent can tell who has been given a token" {
  set_time_limit(5m)
  two_worlds.run(with_server, worlds => {
    ann = add_person("Ann")
    _ = draw(admin(), home_farm)
    _ = report_all(ann, home_farm)
    _ = worlds.secretly(
      owner: admin(),
      outsiders: [ann, anonymous()],
      () => admin().post("/people", `{"name":"Cy","role":"helper"}`),
    )
  })
}

// ## The map

test "only a parent draws the map, and everyone who's signed in can read it" {
  with_server(() => {
    ann = add_person("Ann")
    expect ann.get("/map").int_at("map.places.size") == 0
    expect draw(ann, home_farm).status() == 403
    expect draw(admin(), home_farm).int_at("version") == 1
    expect ann.get("/map").text_at("map.gates.4.right.1") == "Bull lane"
    expect anonymous().get("/map").status() == 401

    // What's read can be sent back.
    expect admin().put("/map", ann.get("/map").body).int_at("version") == 2
  })
}

test "a map that makes no sense is refused, and the reply says where" {
  with_server(() => {
    reply = draw(admin(), home_farm.with_way_for("Race-Shed", "Race-Barn"))
    expect reply.status() == 400 and reply.text_at("field") == "gaps[0][1]"
    expect admin().get("/map").int_at("version") == 0
  })
}

test "when two parents redraw the same map at once, one is told" {
  with_server(() => {
    parents = [admin(), add_person("Mum", :parent)]
    expect tasks.map_index(2, i => draw(parents[i], home_farm).status()).sorted() == [200, 409]
  })
}

// ## Reports

test "a gate is unknown until it's reported, and the report outlasts a restart" {
  on_new_map(home_farm, ann => {
    expect positions(ann) == "unknown unknown unknown unknown unknown"
    expect report_gate(anonymous(), "fork", "left_open").status() == 401
    expect report_gate(ann, "fork", "left_open").status() == 204
    kill()
    start([])
    expect positions(ann) == "unknown unknown unknown unknown left_open"
    expect ann.get("/gates").text_at("gates.4.reported.by") == "Ann"
  })
}

test "a report shows when it was made, and is believed however old it is" {
  on_farm(home_farm, ann => {
    move_clock(400 * 24h)
    _ = report_gate(ann, "top gate", "closed")
    gates = ann.get("/gates")
    expect gates.text_at("gates.0.reported.at").starts_with("2028-04-04T09:00")
    expect gates.text_at("gates.1.reported.at").starts_with("2027-03-01T09:00")
    expect ann.get("/groups").text_at("groups.0.seen.at").starts_with("2027-03-01T09:00")
    expect step_words(ann.get("/plan?group=cows")).size == 2
  })
}

test "a report that has an impossible position or an unmapped gate is refused whole" {
  on_new_map(home_farm, ann => {
    for (gate, position) in [("fork", "closed"), ("fork", "open"), ("top gate", "left_open")] {
      expect report_gate(ann, gate, position).text_at("field") == "gates[0].position"
    }

    body =
      `{"gates": [{"gate": "top gate", "position": "open"}, {"gate": "x", "position": "open"}]}`
    expect ann.post("/reports", body).text_at("field") == "gates[1].gate"
    expect positions(ann) == "unknown unknown unknown unknown unknown"
  })
}

test "a report has at most 500 gates, but may move them again, up to 1,500 moves in all" {
  on_new_map(home_farm, ann => {
    for (count, cycle, status) in [(500, 1, 204), (501, 1, 400), (1_500, 2, 204), (1_501, 2, 400)] {
      gates = List.filled_by(Size(count), at => model.GateReport {
        gate: "top gate",
        position: ["closed", "open"][at % cycle],
      })

      expect ann.post("/reports", json.encode(model.Report { gates })).status() == status
    }
  })
}

test "the database refuses a swing gate that's shut both ways" {
  on_new_map(home_farm, _ => {
    with db.Pool = db.new_pool(), db.Db = test_db.of_scene() {
      expect db.execute(
        "update gate set position = 'closed' where name = 'fork'"
      ) fails error.Error { cause: :constraint("position_suits_gate"), .. }
    }
  })
}

test "the database refuses a group that can't be where it was seen" {
  on_farm(home_farm, _ => {
    with db.Pool = db.new_pool(), db.Db = test_db.of_scene() {
      expect db.execute(
        "update animal_group set seen_in = 'Lane' where name = 'bull'"
      ) fails error.Error { cause: :constraint("could_be_where_seen"), .. }
    }
  })
}

test "a new map keeps the position of each gate that's just as it was" {
  on_new_map(home_farm, ann => {
    for gate in ["top gate", "heifer gate", "bull gate"] { _ = report_gate(ann, gate, "closed") }
    rehung = home_farm
      .with_way_for("top_gate", "top_gate:Top-Race:closed")
      .with_way_for("bull_gate", "new_gate:Bull_pen-Bull_lane:closed")
    expect draw(admin(), rehung, 1).status() == 200
    expect positions(ann) == "unknown closed unknown unknown unknown"
    expect report_gate(ann, "bull gate", "open").status() == 400
  })
}

// ## Where the groups could be

test "a group that hasn't been seen could be anywhere" {
  on_new_map(home_farm, ann => {
    expect could_be_in(ann, bull).size == 8
    expect anonymous().get("/groups").status() == 401
  })
}

test "a group could be wherever it's been able to walk, until it's seen again" {
  on_farm(home_farm, ann => {
    expect could_be_in(ann, bull) == ["Bull pen"]
    _ = report_gate(ann, "bull gate", "unknown")
    expect could_be_in(ann, bull) == ["Bull pen", "Lane", "Bull lane"]
    _ = report_gate(ann, "bull gate", "closed")
    _ = report_gate(ann, "fork", "left_open")
    expect could_be_in(ann, bull) == ["Bull pen", "Lane", "Bull lane", "Race", "Shed"]
    _ = report_group(ann, "bull", "Bull pen")
    expect could_be_in(ann, bull) == ["Bull pen"] and could_be_in(ann, cows) == ["Top"]
  })
}

test "each group is shown with the dangers that it's in, and the gates to blame" {
  on_farm(home_farm, ann => {
    for gate in ["bull gate", "heifer gate"] { _ = report_gate(ann, gate, "open") }
    reply = ann.get("/groups")
    expect texts(reply, "groups.{bull}.could_meet") == ["heifers"]
    expect texts(reply, "groups.{bull}.could_pass") == ["heifer gate", "bull gate", "fork"]
    expect texts(reply, "groups.{cows}.could_meet") == []
    expect reply.json_at("groups.{bull}.could_reach_road") == "false"

    _ = report_gate(ann, "road gate", "unknown")
    expect ann.get("/groups").json_at("groups.{bull}.could_reach_road") == "true"

    friendly = Farm { ..home_farm, may_mix: "bull-heifers" }
    expect draw(admin(), friendly, 1).status() == 200
    expect texts(ann.get("/groups"), "groups.{bull}.could_meet") == []
  })
}

test "strays count, and a group can't be reported twice at once" {
  on_farm(home_farm, ann => {
    _ = ann.post(
      "/reports",
      `{"groups": [{"group": "heifers", "place": "Flat", "strays": ["Race"]}]}`,
    )
    expect could_be_in(ann, heifers) == ["Flat", "Race", "Shed"]

    twice = `{"groups": [{"group": "bull", "place": "Top"}, {"group": "bull", "place": "Lane"}]}`
    expect ann.post("/reports", twice).text_at("field") == "groups[1].group"
    expect report_group(ann, "bull", "Moon").text_at("field") == "groups[0].place"
    expect could_be_in(ann, bull) == ["Bull pen"]
  })
}

test "on a new map, a group roams through new gates, and is lost if its place has gone" {
  on_farm(home_farm, ann => {
    renamed = Farm { ..home_farm, places: "Top Flats Bull_pen Lane Bull_lane:lane Race Shed Road" }
      .with_way_for("top_gate", "new_gate:Top-Lane:closed")
      .with_way_for("heifer_gate", "heifer_gate:Flats-Lane:closed")
    expect draw(admin(), renamed, 1).status() == 200
    expect could_be_in(ann, cows) == ["Top", "Flats", "Lane", "Bull lane"]
    expect could_be_in(ann, heifers).size == 8 and could_be_in(ann, bull) == ["Bull pen"]
  })
}

test "on a reordered map, all that's known stays with its name" {
  on_farm(home_farm, ann => {
    for position in ["open", "closed"] { _ = report_gate(ann, "bull gate", position) }
    _ = report_gate(add_person("Bo"), "road gate", "closed")
    (old_gates, old_groups) = (ann.get("/gates"), ann.get("/groups"))

    expect draw(admin(), home_farm.reversed(), 1).status() == 200
    (gates, groups) = (ann.get("/gates"), ann.get("/groups"))
    for at in 0..5 {
      expect gates.json_at("gates.{at}") == old_gates.json_at("gates.{4 - at}")
    }

    for at in 0..3 {
      (now, before) = ("groups.{at}", "groups.{2 - at}")
      for field in ["name", "seen_in", "seen"] {
        expect groups.json_at("{now}.{field}") == old_groups.json_at("{before}.{field}")
      }

      expect texts(groups, "{now}.could_be_in")
        == texts(old_groups, "{before}.could_be_in").reversed()
    }

    expect texts(groups, "groups.0.could_be_in") == ["Bull lane", "Lane", "Bull pen"]
    expect ann.get("/plan?group=cows").text_at("say").starts_with("Move bull first.")
  })
}

test "no report or map is saved once its sender's access has ended" {
  on_farm(home_farm, ann => {
    reply = revoked_during(leaver => match each(0..2) {
      0 => report_gate(leaver, "bull gate", "open")
      else => draw(leaver, home_farm.reversed(), 1)
    })

    expect reply.status() == 401
    expect positions(ann) == "closed closed closed closed right_open"
  })
}

test "no report is lost when several arrive at once" {
  on_farm(home_farm, ann => {
    hands = [copy ann, add_person("Bo"), add_person("Cy")]
    gates = ["bull gate", "road gate", "heifer gate"]
    expect tasks.map_index(3, i => report_gate(hands[i], gates[i], "open").status())
      == [204, 204, 204]
    expect positions(ann) == "closed open open open right_open"
    expect could_be_in(ann, bull) == ["Flat", "Bull pen", "Lane", "Bull lane", "Road"]
  })
}

test "no report is lost to a new map that arrives at the same time, in any order" {
  set_time_limit(5m)
  on_farm(home_farm, ann => {
    bo = add_person("Bo")
    statuses = simulate(only: [], () => tasks.map_index(3, i => match i {
      0 => report_gate(ann, "bull gate", "open").status()
      1 => draw(admin(), home_farm.reversed(), 1).status()
      else => report_gate(bo, "road gate", "open").status()
    }))

    expect statuses == [204, 200, 204]
    expect positions(ann) == "right_open open open closed closed"
    expect texts(ann.get("/groups"), "groups.0.could_be_in")
      == ["Road", "Bull lane", "Lane", "Bull pen"]
  })
}

test "a report that's sent again after a lost reply doesn't undo a later one" {
  on_farm(home_farm, ann => {
    retrying = ann.with_header("idempotency-key", "k")
    _ = simulate(only: [:lost_reply], () => report_gate(retrying, "top gate", "closed"))
    expect report_gate(retrying, "top gate", "closed").status() == 204
    _ = report_gate(ann, "top gate", "open")
    expect report_gate(retrying, "top gate", "closed").status() == 204
    expect positions(ann) == "open closed closed closed right_open"
  })
}

test "whatever fails, a gate isn't saved as open without the animals that it lets out" {
  set_time_limit(5m)
  on_farm(home_farm, ann => {
    reply = simulate(() => report_gate(ann, "bull gate", "open"))
    kill()
    start([])
    is_saved = positions(ann) == "closed closed open closed right_open"
    expect is_saved or reply.end is not :status(204)
    expect could_be_in(ann, bull).size == if is_saved { 3 } else { 1 }
  })
}

// ## Plans

test "following the morning's plan keeps every group safe, and opens the way to the shed" {
  on_farm(home_farm, ann => {
    _ = report_gate(ann, "road gate", "unknown")
    plan = ann.get("/plan?group=cows")
    expect plan.text_at("outcome") == "go"
    expect step_words(plan) == [
      "Shut road gate.",
      "Swing fork so that Lane opens to Race, and Lane is shut off from Bull lane.",
      "Open top gate.",
    ]
    expect texts(plan, "route") == ["Top", "Lane", "Race", "Shed"]
    expect texts(plan, "could_stray_to") == []

    for at in 0..3 {
      _ = report_gate(ann, plan.text_at("steps.{at}.gate"), plan.text_at("steps.{at}.position"))
      groups = ann.get("/groups")
      for group in [cows, heifers, bull] {
        expect groups.json_at("groups.{group}.could_reach_road") == "false"
        expect texts(groups, "groups.{group}.could_meet") == []
      }

      expect step_words(ann.get("/plan?group=cows")) == step_words(plan)[at + 1..]
    }

    expect could_be_in(ann, cows) == ["Top", "Lane", "Race", "Shed"]
  })
}

test "there's no plan from rows that leave out a place that the bull can reach" {
  on_farm(home_farm, ann => {
    with db.Pool = db.new_pool(), db.Db = test_db.of_scene() {
      _ = db.execute("update gate set position = 'open' where name = 'bull gate'")
    }

    sim.allow_panics(1)
    expect ann.get("/plan?group=cows").status() == 500
  })
}

test "a swing to the right names the right way as the one that opens" {
  on_farm(home_farm, ann => {
    _ = report_gate(ann, "fork", "left_open")
    plan = ann.get("/plan?group=heifers&to=Bull%20lane")
    expect plan.text_at("say")
      == "Do these in order, and the way is open for heifers from Flat to Bull lane."
    expect plan.text_at("steps.0.position") == "right_open"
    expect step_words(plan) == [
      "Swing fork so that Lane opens to Bull lane, and Lane is shut off from Race.",
      "Open heifer gate.",
    ]
    expect ann.get("/plan?group=cows&to=Top").text_at("say")
      == "The way is open for cows from Top to Top."
  })
}

test "when there's no plan, the words say who has to do what" {
  on_farm(home_farm, ann => {
    _ = report_group(ann, "heifers", "Race")
    expect ann.get("/plan?group=bull").text_at("say")
      == "Move heifers first. Otherwise the way through Bull pen, Bull lane, Lane, Race and Shed "
        + "can't be opened without letting them reach the road or a group that they must be kept "
        + "from. Take bull to Lane by hand through Bull lane, since no setting of the gates is "
        + "safe for the whole way. "
        + "Then report where the animals are, and ask again."

    _ = report_group(ann, "bull", "Shed")
    expect ann.get("/plan?group=cows").text_at("say")
      == "As things stand, heifers could get to bull. As things stand, bull could get to heifers. "
        + "Shut heifers and bull in first, then report the gates and where the animals are."
  })
}

test "a plan says where stragglers could be left" {
  on_farm(home_farm, ann => {
    _ = report_gate(ann, "top gate", "open")
    expect texts(ann.get("/plan?group=cows"), "could_stray_to") == ["Bull lane"]
  })
}

test "the bull has to be moved first if he could be in the lane, even once his gate is shut" {
  on_farm(home_farm, ann => {
    for position in ["open", "closed"] { _ = report_gate(ann, "bull gate", position) }
    blocked = ann.get("/plan?group=cows")
    expect blocked.text_at("outcome") == "move_first" and blocked.int_at("groups.size") == 1
    expect blocked.text_at("say").starts_with("Move bull first.")
    expect texts(blocked, "groups.0.could_be_in") == ["Bull pen", "Lane", "Bull lane"]

    _ = report_group(ann, "bull", "Bull pen")
    expect ann.get("/plan?group=cows").text_at("outcome") == "go"
  })
}

test "there's no plan while a group is lost or in danger" {
  on_new_map(home_farm, ann => {
    _ = report_group(ann, "cows", "Top")
    expect ann.get("/plan?group=cows").text_at("say")
      == "Find heifers and bull first, and report where."

    _ = report_all(ann, home_farm)
    for gate in ["bull gate", "road gate"] { _ = report_gate(ann, gate, "unknown") }
    answer = ann.get("/plan?group=cows")
    expect answer.text_at("outcome") == "in_danger" and answer.int_at("groups.size") == 1
    expect answer.text_at("say").starts_with("As things stand, bull could get to the road.")
  })
}

test "a plan can take any group to any place but the road" {
  on_farm(home_farm, ann => {
    expect step_words(ann.get("/plan?group=bull&to=Bull%20lane")) == ["Open bull gate."]
    expect ann.get("/plan?group=bull").text_at("walk_to") == "Lane"
    expect ann.get("/plan?group=cows&to={each("Road", "Moon")}").text_at("field") == "to"
    expect ann.get("/plan?group=goats").text_at("field") == "group"
    expect anonymous().get("/plan?group=cows").status() == 401
  })
}

test "a map needs one shed for it to go unnamed, and a way to get there" {
  on_farm(home_farm, ann => {
    two_sheds = "Top Flat Bull_pen Lane Bull_lane:lane Race Shed Road:shed"
    _ = draw(admin(), Farm { ..home_farm, places: two_sheds }.without_way("Race-Shed"), 1)
    expect ann.get("/plan?group=cows").text_at("field") == "to"
    answer = ann.get("/plan?group=cows&to=Shed")
    expect answer.text_at("outcome") == "no_way"
    expect answer.text_at("say")
      == "The map has no safe way for cows from Top to Shed, even if every other group is moved."
  })
}

test "if the cows have to cross the road to a shed that may be open to it, the gate is named" {
  on_farm(home_farm, ann => {
    over_the_road = home_farm.without_way("Race-Shed").with_way("yard_gate:Shed-Road:unknown")
    expect draw(admin(), over_the_road, 1).status() == 200
    answer = ann.get("/plan?group=cows")
    expect step_words(answer) == ["Shut yard gate."]
    expect answer.text_at("say")
      == "The gates alone can't take cows from Top to Shed, and animals that were walked there "
        + "could get to the road. Do these in order, report the gates, and ask again."

    _ = report_gate(ann, "yard gate", "closed")
    expect texts(ann.get("/plan?group=cows"), "walk_route") == ["Top", "Lane", "Road", "Shed"]
  })
}

test "if shutting the shed off from the road would let the bull onto it, he's named" {
  on_farm(home_farm, ann => {
    swing = "yard_gate:Shed-Road/Bull_pen-Road:unknown"
    expect draw(admin(), home_farm.without_way("Race-Shed").with_way(swing), 1).status() == 200
    _ = report_gate(ann, "yard gate", "left_open")
    _ = report_group(ann, "bull", "Bull pen")
    answer = ann.get("/plan?group=cows")
    expect step_words(answer) == [] and answer.text_at("groups.0.name") == "bull"
    expect answer.text_at("say").ends_with(
      "Move bull first, so that it can be shut off. Then report where the animals are, and ask again."
    )
  })
}

// ## A morning in legs

test "a holding paddock has to be a paddock on the map, and be listed once" {
  on_farm(two_lane_farm, ann => {
    before = ann.get("/map")
    expect texts(before, "map.holding") == ["Spare", "Far"]
    for second in ["Upper", "Shed", "Road", "Nowhere", "Spare"] {
      reply = draw(admin(), Farm { ..two_lane_farm, holding: "Spare {second}" }, 1)
      expect reply.status() == 400 and reply.text_at("field") == "holding[1]"
      expect ann.get("/map").body == before.body
    }
  })
}

test "changing the holding paddocks loses no position or sighting" {
  on_farm(two_lane_farm, ann => {
    (gates, groups) = (ann.get("/gates"), ann.get("/groups"))
    changed = Farm { ..two_lane_farm, holding: each("", "Mid Spare") }
    expect draw(admin(), changed, 1).status() == 200
    expect ann.get("/gates").body == gates.body and ann.get("/groups").body == groups.body
  })
}

test "a map has no holding paddocks if it leaves them out, or was saved before there were any" {
  with_server(() => {
    map = `
      {"places": [{"name": "Top", "kind": "paddock"}, {"name": "Shed", "kind": "shed"}],
       "gates": [{"kind": "plain", "name": "top", "between": ["Top", "Shed"]}],
       "groups": ["cows"]}
      `
    expect put_map(admin(), map, 0).status() == 200
    ann = add_person("Ann")
    expect report_group(ann, "cows", "Top").status() == 204
    expect texts(ann.get("/map"), "map.holding") == []
    with db.Pool = db.new_pool(), db.Db = test_db.of_scene() {
      _ = db.execute("update farm set map = map - 'holding'")
    }

    expect texts(ann.get("/map"), "map.holding") == []
    expect ann.get("/plan?group=cows").text_at("outcome") == "go"
  })
}

test "if the way is clear there's one leg, and its report leaves the group in just its pen" {
  on_farm(two_lane_farm, ann => {
    morning = ann.get("/moves?group=cows")
    expect legs_in(morning) == [cows_to_shed]
    expect morning.text_at("say")
      == "Do this leg and send its report. That brings cows from Top to Shed."
    expect morning.text_at("legs.0.say")
      == "Take cows from Top to Shed. Shut them in, so that they have just Yard and Shed. "
        + "Then look for stragglers in Top, Upper and Lower, and put any with the rest."
    expect morning.json_at("legs.0.report.groups") == `[{"group":"cows","place":"Shed"}]`
    expect could_be_in(ann, cows) == ["Top"]

    expect ann.post("/reports", morning.json_at("legs.0.report")).status() == 204
    expect could_be_in(ann, cows) == ["Yard", "Shed"]
    expect legs_in(ann.get("/moves?group=cows&to=Far")) == [
      "cows | far:open yard:open | Shed Yard Lower Upper Far | far:closed | Far | Top Upper Lower Yard Shed",
    ]
  })
}

test "a leg's words don't send anybody to shut a gate or to look around when there's no need" {
  on_farm(two_lane_farm, ann => {
    expect ann.get("/moves?group=cows&to=Top").text_at("legs.0.say")
      == "Leave cows in Top. There's no gate to shut behind them, and they have just Top. "
        + "There's nowhere else to look for stragglers."
  })
}

test "a group that may have got into the lane is shut in where it was seen" {
  on_farm(two_lane_farm, ann => {
    _ = report_gate(ann, "mid", "unknown")
    morning = ann.get("/moves?group=cows")
    expect legs_in(morning) == ["heifers |  | Mid | mid:closed | Mid | Lower", cows_to_shed]
    expect morning.text_at("say")
      == "Do these 2 legs in order, and send each one's report before the next. "
        + "That brings cows from Top to Shed."
    expect morning.text_at("legs.0.say")
      == "Leave heifers in Mid. Shut them in, so that they have just Mid. "
        + "Then look for stragglers in Lower, and put any with the rest."
  })
}

test "a group in the lane goes to the first holding paddock, and without one there's no room" {
  on_farm(two_lane_farm, ann => {
    _ = report_group(ann, "heifers", "Lower")
    expect legs_in(ann.get("/moves?group=cows"))
      == ["heifers | spare:open | Lower Spare | spare:closed | Spare | Lower", cows_to_shed]

    expect draw(admin(), Farm { ..two_lane_farm, holding: "" }, 1).status() == 200
    answer = ann.get("/moves?group=cows")
    expect answer.text_at("outcome") == "no_room" and answer.text_at("groups.0.name") == "heifers"
    expect answer.json_at("groups") == ann.get("/plan?group=cows").json_at("groups")
    expect answer.text_at("say")
      == "There's nowhere to shut heifers in that clears the way for cows from Top to Shed. "
        + "List another holding paddock on the map, or move them by hand and report where they are. "
        + "Then ask again."
  })
}

test "if the first holding paddock is taken the next is used, and the cows may be shut in first" {
  on_farm(two_lane_farm, ann => {
    _ = report_group(ann, "heifers", "Lower")
    _ = report_group(ann, "bull", "Spare")
    two_legs: List<Text> = [
      "heifers | far:open lane:open | Lower Upper Far | far:closed | Far | Upper Lower",
      cows_to_shed.replace(" lane:open", ""),
    ]
    expect legs_in(ann.get("/moves?group=cows")) == two_legs

    _ = report_gate(ann, "top", "open")
    expect legs_in(ann.get("/moves?group=cows"))
      == ["cows |  | Top | top:closed | Top | Upper"] + two_legs
  })
}

test "a swing gate is turned behind the heifers, but not if a cow could then get in with them" {
  fork = "fork:Lower-Spare/Lower-Yard:right_open"
  on_farm(two_lane_farm.with_way_for("spare", fork).without_way("yard"), ann => {
    _ = report_group(ann, "heifers", "Lower")
    expect legs_in(ann.get("/moves?group=cows")) == [
      "heifers | fork:left_open | Lower Spare | fork:right_open | Spare | Lower Yard Shed",
      "cows | lane:open top:open | Top Upper Lower Yard Shed | lane:closed | Lower Yard Shed | Top Upper",
    ]
  })
}

test "a request for legs is refused as one for a plan is, and gets the same warning" {
  on_farm(two_lane_farm, ann => {
    _ = report_gate(ann, "road", "unknown")
    _ = report_group(ann, "heifers", "Yard")
    expect ann.get("/moves?group=cows").text_at("outcome") == "in_danger"
    expect anonymous().get("/moves?group=cows").status() == 401
    expect ann.get("/moves?group=cows&to=Road").status() == 400
    for query in ["group=cows", "group=cows&to=Road", "group=cows&to=Moon", "group=goats", ""] {
      (legs, plan) = (ann.get("/moves?{query}"), ann.get("/plan?{query}"))
      expect legs.status() == plan.status() and legs.body == plan.body
    }
  })
}

// ## Going round and shutting everything

const all_shut: Str = `{"all_shut": true}`

// The different things that `GET /gates` says in this field of its gates.
fn of_every_gate(client: TestClient, field: Str) -> List<Text> {
  reply = client.get("/gates")
  Set.of(List.filled_by(reply.int_at("gates.size"), at => reply.text_at("gates.{at}.{field}")))
    .keys()
}

fn open_gates(client: TestClient) -> List<Text> {
  gates = json.decode<List<model.KnownGate>>(client.get("/gates").json_at("gates"))
  expect gates.all(gate => gate.position is "open" | "closed")
  gates.filter(gate => gate.position == "open").map(gate => copy gate.name)
}

test "one report shuts every gate on a new map, and finds the groups" {
  on_new_map(two_lane_farm, ann => {
    body = `
      {"all_shut": true,
       "groups": [{"group": "cows", "place": "Top"}, {"group": "heifers", "place": "Mid"},
                  {"group": "bull", "place": "Pen"}]}
      `
    expect ann.post("/reports", body).status() == 204
    expect positions(ann) == "closed closed closed closed closed closed closed closed"
    expect of_every_gate(ann, "reported.by") == ["Ann"]
    expect of_every_gate(ann, "reported.at") == [ann.get("/groups").text_at("groups.0.seen.at")]
    expect could_be_in(ann, cows) == ["Top"] and could_be_in(ann, heifers) == ["Mid"]
    expect could_be_in(ann, bull) == ["Pen"]
    expect step_words(ann.get("/plan?group=cows")) == ["Open yard.", "Open lane.", "Open top."]
  })
}

test "a round after a leg leaves the next leg fewer places to sweep" {
  on_farm(two_lane_farm, ann => {
    morning = ann.get("/moves?group=cows")
    expect legs_in(morning) == [cows_to_shed]
    expect ann.post("/reports", morning.json_at("legs.0.report")).status() == 204
    expect open_gates(ann) == ["top", "lane"]

    expect ann.post("/reports", all_shut).status() == 204
    expect open_gates(ann) == [] and could_be_in(ann, cows) == ["Yard", "Shed"]
    expect legs_in(ann.get("/moves?group=cows&to=Far")) == [
      "cows | far:open lane:open yard:open | Shed Yard Lower Upper Far | far:closed | Far | Upper Lower Yard Shed",
    ]
  })
}

test "a leg's report has just its gates and its group, even if it moves no gate" {
  on_farm(two_lane_farm, ann => {
    expect ann.get("/moves?group=cows").json_at("legs.0.report")
      == `{"gates":[{"gate":"yard","position":"open"},{"gate":"lane","position":"open"},`
        + `{"gate":"top","position":"open"},{"gate":"yard","position":"closed"}],`
        + `"groups":[{"group":"cows","place":"Shed"}]}`
    expect ann.get("/moves?group=cows&to=Top").json_at("legs.0.report")
      == `{"gates":[],"groups":[{"group":"cows","place":"Top"}]}`
  })
}

test "the round comes before the report's gates, wherever it's written" {
  on_farm(two_lane_farm, ann => {
    _ = report_gate(ann, "lane", "open")
    body = each(
      `{"all_shut": true, "gates": [{"gate": "top", "position": "open"}]}`,
      `{"gates": [{"gate": "top", "position": "open"}], "all_shut": true}`,
    )
    expect ann.post("/reports", body).status() == 204
    expect open_gates(ann) == ["top"] and could_be_in(ann, cows) == ["Top", "Upper"]
  })
}

test "a report's groups are seen after its round and its gates" {
  on_farm(two_lane_farm, ann => {
    _ = report_gate(ann, "top", "open")
    body = `
      {"all_shut": true, "gates": [{"gate": "far", "position": "open"}],
       "groups": [{"group": "cows", "place": "Top"}]}
      `
    expect ann.post("/reports", body).status() == 204
    expect open_gates(ann) == ["far"] and could_be_in(ann, cows) == ["Top"]
  })
}

test "a round doesn't bring back an animal that may have got out" {
  on_farm(two_lane_farm, ann => {
    _ = report_gate(ann, "pen", each("open", "unknown"))
    expect ann.post("/reports", all_shut).status() == 204
    expect open_gates(ann) == [] and could_be_in(ann, bull) == ["Pen", "Upper"]
  })
}

test "there's no round if any of the report is refused, or if all_shut is false" {
  on_farm(two_lane_farm, ann => {
    _ = report_gate(ann, "lane", "open")
    (gates, groups, bo) = (ann.get("/gates"), ann.get("/groups"), add_person("Bo"))
    move_clock(1h)
    for (body, field) in [
      (`{"all_shut": true, "gates": [{"gate": "nowhere", "position": "open"}]}`, "gates[0].gate"),
      (
        `{"all_shut": true, "gates": [{"gate": "top", "position": "left_open"}]}`,
        "gates[0].position",
      ),
      (`{"all_shut": true, "groups": [{"group": "cows", "place": "Moon"}]}`, "groups[0].place"),
      (`{"all_shut": "yes"}`, "all_shut"),
      (`{"all_shut": "true"}`, "all_shut"),
      (`{"all_shut": 1}`, "all_shut"),
      (`{"all_shut": null}`, "all_shut"),
    ] {
      reply = bo.post("/reports", body)
      expect reply.status() == 400 and reply.text_at("field") == field
      expect ann.get("/gates").body == gates.body
    }

    expect anonymous().post("/reports", all_shut).status() == 401
    expect ann.get("/gates").body == gates.body
    for body in [`{"all_shut": false}`, `{}`] {
      expect bo.post("/reports", body).status() == 204
      expect ann.get("/gates").body == gates.body and ann.get("/groups").body == groups.body
    }
  })
}

fn with_new_gate() -> Farm { two_lane_farm.with_way("cut:Far-Spare:unknown") }

test "a round signs each gate that was shut already, and no gate that's drawn later" {
  on_farm(two_lane_farm, ann => {
    move_clock(24h)
    expect add_person("Bo").post("/reports", all_shut).status() == 204
    expect of_every_gate(ann, "reported.by") == ["Bo"]
    expect of_every_gate(ann, "reported.at").map(at => at.starts_with("2027-03-02")) == [true]

    expect draw(admin(), with_new_gate(), 1).status() == 200
    expect positions(ann) == "unknown closed closed closed closed closed closed closed closed"
  })
}

test "a round leaves a swing gate just as it was, even if it has never been reported" {
  on_new_map(home_farm, ann => {
    position = each("left_open", "right_open", "unknown", "")
    if position != "" { expect report_gate(ann, "fork", position).status() == 204 }
    fork = ann.get("/gates").json_at("gates.4")
    move_clock(1h)
    expect add_person("Bo").post("/reports", all_shut).status() == 204
    expect positions(ann).starts_with("closed closed closed closed ")
    expect ann.get("/gates").json_at("gates.4") == fork
  })
}

test "a round doesn't count toward a report's 500 gates, or its 1,500 moves" {
  with_server(() => {
    ways = numbered(500, i => "{i - 1}:Top-Mid:unknown")
    expect draw(admin(), Farm { places: "Top Mid", ways, groups: "" }).status() == 200

    for (count, status, open_count) in [(500, 204, 500), (1_500, 204, 500), (1_501, 400, 0)] {
      gates = List.filled_by(Size(count), at => model.GateReport {
        gate: "{at % 500}",
        position: ["open", "closed"][at / 500 % 2],
      })

      body = json.encode(model.Report { all_shut: true, gates })
      expect admin().post("/reports", body).status() == status
      expect open_gates(admin()).size == open_count
      expect admin().post("/reports", all_shut).status() == 204 and open_gates(admin()) == []
    }
  })
}

test "a round that races with a report and a new map comes wholly before or after each" {
  set_time_limit(5m)
  on_farm(two_lane_farm, ann => {
    bo = add_person("Bo")
    opening =
      `{"gates": [{"gate": "top", "position": "open"}, {"gate": "lane", "position": "open"}]}`
    statuses = simulate(only: [], () => tasks.map_index(3, i => match i {
      0 => bo.post("/reports", all_shut).status()
      1 => draw(admin(), with_new_gate(), 1).status()
      else => ann.post("/reports", opening).status()
    }))

    expect statuses == [204, 200, 204]
    gates = json.decode<List<model.KnownGate>>(ann.get("/gates").json_at("gates"))
      .map(gate => "{gate.position} by {gate.reported?.by else "nobody"}")
    expect gates[0] is "closed by Bo" | "unknown by nobody"
    expect gates[1] is "closed by Bo" | "open by Ann" and gates[4] == gates[1]
    expect [2, 3, 5, 6, 7, 8].all(at => gates[at] == "closed by Bo")
    expect could_be_in(ann, cows) == ["Top", "Upper", "Lower"]
  })
}

test "whatever fails, a round is saved with the rest of its report or not at all" {
  set_time_limit(5m)
  on_farm(two_lane_farm, ann => {
    _ = report_gate(ann, "top", "open")
    body = `
      {"all_shut": true, "gates": [{"gate": "far", "position": "open"}],
       "groups": [{"group": "cows", "place": "Top"}]}
      `
    reply = simulate(() => ann.post("/reports", body))
    kill()
    start([])
    if open_gates(ann) == ["far"] {
      expect could_be_in(ann, cows) == ["Top"]
    } else {
      expect reply.end is not :status(204)
      expect open_gates(ann) == ["top"] and could_be_in(ann, cows) == ["Top", "Upper"]
    }
  })
}

// ## Advice on farms of other shapes

// The answer that `GET /plan` and `GET /moves` both give when the cows have to be taken by hand.
fn walk_for_cows(client: TestClient) -> Reply {
  answer = client.get("/plan?group=cows")
  expect answer.text_at("outcome") == "move_first"
  expect client.get("/moves?group=cows").body == answer.body
  answer
}

test "a walk by hand warns of each place on it that could be open to the road" {
  ways = "top:Top-Lane:closed road:Lane-Road:open race:Lane-Race:closed yard:Race-Yard/Yard-Shed:right_open"
  farm = Farm { places: "Top Lane Race Yard Shed Road", ways, groups: "cows:Top" }
  on_farm(farm, ann => {
    walking = "Take cows to Yard by hand through Lane and Race, since no setting of the gates is "
      + "safe for the whole way. Then report where the animals are, and ask again."
    for (road, race, exposed, warning) in [
      (
        "open",
        "closed",
        "Lane",
        "Lane could be open to the road, so shut it off or post somebody there before you start. ",
      ),
      (
        "unknown",
        "open",
        "Lane Race",
        "Lane and Race could be open to the road, so shut them off or post somebody there before you start. ",
      ),
      ("closed", "open", "", ""),
    ] {
      _ = report_gate(ann, "road", road)
      _ = report_gate(ann, "race", race)
      answer = walk_for_cows(ann)
      expect texts(answer, "walk_route") == ["Top", "Lane", "Race", "Yard"]
      expect answer.text_at("say") == warning + walking
      expect texts(answer, "open_to_road").join(" ") == exposed
    }
  })
}

test "a walk over the road warns of a gap beside it, and not of the road itself" {
  ways = "top:Top-Lane:closed shed:Road-Shed:closed Lane-Road"
  farm = Farm { places: "Top Lane Road Shed", ways, groups: "cows:Top" }
  on_farm(farm, ann => {
    answer = walk_for_cows(ann)
    expect texts(answer, "walk_route") == ["Top", "Lane", "Road", "Shed"]
    expect texts(answer, "open_to_road") == ["Lane"]
  })
}

const pen_gate: Text = "pen:Pen-Lane/Pen-Orchard:left_open"
const down_the_lane: Text = "top:Top-Lane:closed yard:Lane-Shed:closed"

test "the bull is shut in beside the lane, whichever swing gate is listed first" {
  spare_gate = "spare:Spare-Lane/Spare-Back:right_open"
  swings = each("{pen_gate} {spare_gate}", "{spare_gate} {pen_gate}")
  places = "Top Lane Shed Pen Orchard Spare Back"
  farm = Farm {
    places,
    ways: "{down_the_lane} {swings}",
    groups: "cows:Top bull:Lane",
    holding: "Spare",
  }

  on_farm(farm, ann => {
    expect legs_in(ann.get("/moves?group=cows")) == [
      "bull | spare:left_open | Lane Spare | spare:right_open | Spare Back | Lane Pen",
      "cows | yard:open top:open | Top Lane Shed | yard:closed | Shed | Top Lane Pen",
    ]

    _ = report_group(ann, "bull", "Pen")
    expect legs_in(ann.get("/moves?group=cows")).size == 2
  })
}

test "the bull's own gate is swung to shut him off from the lane, though his pen is no smaller" {
  ways = "{down_the_lane} {pen_gate}"
  farm = Farm { places: "Top Lane Shed Pen Orchard", ways, groups: "cows:Top bull:Pen" }
  on_farm(farm, ann => {
    expect legs_in(ann.get("/moves?group=cows")) == [
      "bull |  | Pen | pen:right_open | Pen Orchard | Lane",
      "cows | yard:open top:open | Top Lane Shed | yard:closed | Shed | Top Lane",
    ]
  })
}

test "there's no room if swinging the bull's gate would let him onto the road" {
  ways = "{down_the_lane} {pen_gate} Orchard-Road"
  farm = Farm { places: "Top Lane Shed Pen Orchard Road", ways, groups: "cows:Top bull:Pen" }
  on_farm(farm, ann => {
    answer = ann.get("/moves?group=cows")
    expect answer.text_at("outcome") == "no_room"
    expect answer.int_at("groups.size") == 1 and answer.text_at("groups.0.name") == "bull"
  })
}

const through_the_pen: Text = "top:Top-Road:closed pen:Road-Pen:closed back:Pen-Shed:closed"

// The groups that are named, the walk and then the route.
fn walk_in_brief(client: TestClient) -> Text {
  answer = json.decode<ShownPlan>(walk_for_cows(client).body)
  expect answer.open_to_road == some([])
  named = answer.groups.map(group => copy group.name)
  "{named.join(" ")} | {answer.walk_route.join(" ")} | {answer.route.join(" ")}"
}

test "the bull isn't named if the cows can be walked over the road to the lane beside him" {
  places = each("Top Road Pen Shed Lane", "Top Road Lane Pen Shed")
  ways = "{through_the_pen} lane:Road-Lane:closed shed:Lane-Shed:closed"
  farm = Farm { places, ways, groups: "cows:Top bull:Pen" }
  on_farm(farm, ann => { expect walk_in_brief(ann) == " | Top Road Lane | Lane Shed" })
}

test "the cows take a longer way to leave the bull alone, but he's named if there's none" {
  (lane_gate, expected) = each<(Text, Text)>(
    ("lane:Road-Lane:closed", " | Top Road Lane | Lane Yard Shed"),
    ("", "bull | Top Road Pen | Pen Shed"),
  )
  ways = "{through_the_pen} {lane_gate} yard:Lane-Yard:closed shed:Yard-Shed:closed"
  farm = Farm { places: "Top Road Pen Shed Lane Yard", ways, groups: "cows:Top bull:Pen" }
  on_farm(farm, ann => { expect walk_in_brief(ann) == expected })
}

test "on a long race where each paddock's gate swings across it, the bull is named and moved" {
  set_time_limit(5m)
  count = each<Size>(16, 30, 120)
  places = "Shed Lane0 {numbered(count, i => "Lane{i}")} {numbered(count, i => "P{i}")}"
  swings = numbered(count, i => "swing{i}:Lane{i - 1}-Lane{i}/Lane{i - 1}-P{i}:right_open")
  between = numbered(count - 2, i => "gate{i}:P{i}-P{i + 2}:closed")
  ways = "yard:Lane0-Shed:closed {swings} {between}"
  farm = Farm { places, ways, groups: "cows:P{count} bull:Lane1", holding: "P8" }
  on_farm(farm, ann => {
    plan = json.decode<ShownPlan>(ann.get("/plan?group=cows").body)
    expect plan.outcome == "move_first" and plan.walk_to is none
    expect plan.groups.map(group => copy group.name) == ["bull"]
    expect destinations(ann.get("/moves?group=cows")) == ["bull:P8", "cows:Shed"]
  })
}

test "groups in a row go to the first holding paddocks, however many are listed" {
  set_time_limit(5m)
  (count, holding_count) = each<(Size, Size)>((4, 20), (7, 100))
  (row, holding) = (numbered(count, i => "P{i}"), numbered(holding_count, i => "H{i}"))
  along = numbered(count - 1, i => "row{i}:P{i}-P{i + 1}:closed")
  beside = numbered(holding_count, i => "hold{i}:Lane-H{i}:closed")
  ways = "top:Top-P1:closed {along} lane:P{count}-Lane:closed yard:Lane-Shed:closed {beside}"
  groups = "cows:Top {numbered(count, i => "mob{i}:P{i}")}"
  farm = Farm { places: "Top {row} Lane Shed {holding}", ways, groups, holding }
  on_farm(farm, ann => {
    expect destinations(ann.get("/moves?group=cows")).join(" ")
      == "{numbered(count, i => "mob{count + 1 - i}:H{i}")} cows:Shed"
  })
}

// ## Access

fn set_up_family(name: Str) -> Customer {
  (parent, helper) = (add_person(name, :parent), add_person("{name}'s helper"))
  farm = Farm { ..home_farm, may_mix: "cows-heifers", holding: "Flat" }
  _ = draw(parent, farm, parent.get("/map").int_at("version"))
  _ = report_all(helper, home_farm)
  _ = report_gate(helper, "fork", "left_open")
  _ = helper.get("/plan?group=cows&to=Shed")
  _ = helper.get("/moves?group=cows&to=Shed")
  Customer {
    people: [copy parent, copy helper],
    never_sees: [([parent, copy helper], "select encode(token_hash, 'hex') from person")],
    never_changes: [
      ([copy helper], "select * from farm"),
      ([helper], "select id, name, role, token_hash::text from person"),
    ],
  }
}

// This finds each route by itself, including any that are added later. Everyone shares the one
// farm.
test "no route lets a helper change the map or the people" {
  set_time_limit(5m)
  access_test.run(with_server, set_up_family, [:shared("/*")], read_rows: test_db.rows)
}
