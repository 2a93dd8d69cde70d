// Drawing the map, and drawing it again.
import keys { KeyChecks }
import tasks
import server/db
import server/scenarios { anonymous }
import server/test_db
import ./farms { Farm, bull, cows, down_the_lane, heifers, home_farm, two_lane_farm }
import ./replies { could_be_in, groups_named, positions, texts }
import ./service {
  add_person, admin, draw, on_farm, on_new_map, put_map, report_gate, report_group, test_keys,
  with_server,
}

with scenarios, Keys, KeyChecks = test_keys()

test "only a parent draws the map, and everyone who's signed in can read it" {
  with_server(() => {
    ann = add_person("Ann")
    expect ann.get("/map").int_at("map.places.size") == 0
    expect draw(ann, home_farm).status() == 403
    expect draw(admin(), home_farm).int_at("version") == 1
    expect ann.get("/map").text_at("map.gates.4.right.1") == "Bull lane"
    expect anonymous().get("/map").status() == 401

    // What's read can be sent back.
    expect admin().put("/map", ann.get("/map").body).int_at("version") == 2
  })
}

test "a map that makes no sense is refused, and the reply says where" {
  with_server(() => {
    reply = draw(admin(), home_farm.with_way_for("Race-Shed", "Race-Barn"))
    expect reply.status() == 400 and reply.text_at("field") == "gaps[0][1]"
    expect admin().get("/map").int_at("version") == 0
  })
}

test "when two parents redraw the same map at once, one is told" {
  with_server(() => {
    parents = [admin(), add_person("Mum", :parent)]
    expect tasks.map_index(2, i => draw(parents[i], home_farm).status()).sorted() == [200, 409]
  })
}

// ## What a new map keeps

test "a new map keeps the position of each gate that's just as it was" {
  on_new_map(home_farm, ann => {
    for gate in ["top gate", "heifer gate", "bull gate"] { _ = report_gate(ann, gate, "closed") }
    rehung = home_farm
      .with_way_for("top_gate", "top_gate:Top-Race:closed")
      .with_way_for("bull_gate", "new_gate:Bull_pen-Bull_lane:closed")
    expect draw(admin(), rehung, 1).status() == 200
    expect positions(ann) == "unknown closed unknown unknown unknown"
    expect report_gate(ann, "bull gate", "open").status() == 400
  })
}

test "on a new map, a group roams through new gates, and is lost if its place has gone" {
  on_farm(home_farm, ann => {
    renamed = Farm { ..home_farm, places: "Top Flats Bull_pen Lane Bull_lane:lane Race Shed Road" }
      .with_way_for("top_gate", "new_gate:Top-Lane:closed")
      .with_way_for("heifer_gate", "heifer_gate:Flats-Lane:closed")
    expect draw(admin(), renamed, 1).status() == 200
    expect could_be_in(ann, cows) == ["Top", "Flats", "Lane", "Bull lane"]
    expect could_be_in(ann, heifers).size == 8 and could_be_in(ann, bull) == ["Bull pen"]
  })
}

test "on a reordered map, all that's known stays with its name" {
  on_farm(home_farm, ann => {
    for position in ["open", "closed"] { _ = report_gate(ann, "bull gate", position) }
    _ = report_gate(add_person("Bo"), "road gate", "closed")
    (old_gates, old_groups) = (ann.get("/gates"), ann.get("/groups"))

    expect draw(admin(), home_farm.reversed(), 1).status() == 200
    (gates, groups) = (ann.get("/gates"), ann.get("/groups"))
    for at in 0..5 {
      expect gates.json_at("gates.{at}") == old_gates.json_at("gates.{4 - at}")
    }

    for at in 0..3 {
      (now, before) = ("groups.{at}", "groups.{2 - at}")
      for field in ["name", "seen_in", "seen"] {
        expect groups.json_at("{now}.{field}") == old_groups.json_at("{before}.{field}")
      }

      expect texts(groups, "{now}.could_be_in")
        == texts(old_groups, "{before}.could_be_in").reversed()
    }

    expect texts(groups, "groups.0.could_be_in") == ["Bull lane", "Lane", "Bull pen"]
    expect ann.get("/plan?group=cows").text_at("say").starts_with("Move bull first.")
  })
}

test "a place that's redrawn as a road counts as one at once, and no gate is changed" {
  farm = Farm { places: "Top Lane Shed", ways: down_the_lane, groups: "cows:Top" }
  on_farm(farm, ann => {
    (mum, gates) = (add_person("Mum", :parent), ann.get("/gates"))
    expect draw(mum, Farm { ..farm, places: "Top Lane:road Shed" }, 1).status() == 200
    expect ann.get("/gates").body == gates.body
    walk = mum.get("/plan?group=cows")
    expect walk.text_at("outcome") == "move_first" and groups_named(walk) == []
    expect texts(walk, "walk_route") == ["Top", "Lane", "Shed"]
    expect texts(walk, "open_to_road") == []
    expect admin().get("/moves?group=cows").body == walk.body

    expect draw(mum, Farm { ..farm, places: "Top:road Lane:road Shed" }, 2).status() == 200
    danger = mum.get("/plan?group=cows")
    expect danger.text_at("outcome") == "in_danger" and groups_named(danger) == ["cows"]
  })
}

// ## Holding paddocks

test "a holding paddock has to be a paddock on the map, and be listed once" {
  on_farm(two_lane_farm, ann => {
    before = ann.get("/map")
    expect texts(before, "map.holding") == ["Spare", "Far"]
    for second in ["Upper", "Shed", "Road", "Nowhere", "Spare"] {
      reply = draw(admin(), Farm { ..two_lane_farm, holding: "Spare {second}" }, 1)
      expect reply.status() == 400 and reply.text_at("field") == "holding[1]"
      expect ann.get("/map").body == before.body
    }
  })
}

test "changing the holding paddocks loses no position or sighting" {
  on_farm(two_lane_farm, ann => {
    (gates, groups) = (ann.get("/gates"), ann.get("/groups"))
    changed = Farm { ..two_lane_farm, holding: each("", "Mid Spare") }
    expect draw(admin(), changed, 1).status() == 200
    expect ann.get("/gates").body == gates.body and ann.get("/groups").body == groups.body
  })
}

test "a map has no holding paddocks if it leaves them out, or was saved before there were any" {
  with_server(() => {
    map = `
      {"places": [{"name": "Top", "kind": "paddock"}, {"name": "Shed", "kind": "shed"}],
       "gates": [{"kind": "plain", "name": "top", "between": ["Top", "Shed"]}],
       "groups": ["cows"]}
      `
    expect put_map(admin(), map, 0).status() == 200
    ann = add_person("Ann")
    expect report_group(ann, "cows", "Top").status() == 204
    expect texts(ann.get("/map"), "map.holding") == []
    with db.Pool = db.new_pool(), db.Db = test_db.of_scene() {
      _ = db.execute("update farm set map = map - 'holding'")
    }

    expect texts(ann.get("/map"), "map.holding") == []
    expect ann.get("/plan?group=cows").text_at("outcome") == "go"
  })
}
