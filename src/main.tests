// These tests run the real server beside an empty database, on a simulated network and clock.
import json
import keys { KeyChecks }
import sim
import server/access_test { Customer }
import server/db
import server/scenarios { Reply, TestClient, anonymous }
import server/test_db
import ./scenes/farms {
  Farm, bull, cows, cows_to_shed, heifers, home_farm, numbered, two_lane_farm,
}
import ./scenes/replies { ShownPlan, could_be_in, destinations, legs_in, step_words, texts }
import ./scenes/service {
  add_person, admin, draw, on_farm, on_new_map, report_all, report_gate, report_group, test_keys,
  with_server,
}

with scenarios, Keys, KeyChecks = test_keys()

// ## Plans

test "following the morning's plan keeps every group safe, and opens the way to the shed" {
  on_farm(home_farm, ann => {
    _ = report_gate(ann, "road gate", "unknown")
    plan = ann.get("/plan?group=cows")
    expect plan.text_at("outcome") == "go"
    expect step_words(plan) == [
      "Shut road gate.",
      "Swing fork so that Lane opens to Race, and Lane is shut off from Bull lane.",
      "Open top gate.",
    ]
    expect texts(plan, "route") == ["Top", "Lane", "Race", "Shed"]
    expect texts(plan, "could_stray_to") == []

    for at in 0..3 {
      _ = report_gate(ann, plan.text_at("steps.{at}.gate"), plan.text_at("steps.{at}.position"))
      groups = ann.get("/groups")
      for group in [cows, heifers, bull] {
        expect groups.json_at("groups.{group}.could_reach_road") == "false"
        expect texts(groups, "groups.{group}.could_meet") == []
      }

      expect step_words(ann.get("/plan?group=cows")) == step_words(plan)[at + 1..]
    }

    expect could_be_in(ann, cows) == ["Top", "Lane", "Race", "Shed"]
  })
}

test "there's no plan from rows that leave out a place that the bull can reach" {
  on_farm(home_farm, ann => {
    with db.Pool = db.new_pool(), db.Db = test_db.of_scene() {
      _ = db.execute("update gate set position = 'open' where name = 'bull gate'")
    }

    sim.allow_panics(1)
    expect ann.get("/plan?group=cows").status() == 500
  })
}

test "a swing to the right names the right way as the one that opens" {
  on_farm(home_farm, ann => {
    _ = report_gate(ann, "fork", "left_open")
    plan = ann.get("/plan?group=heifers&to=Bull%20lane")
    expect plan.text_at("say")
      == "Do these in order, and the way is open for heifers from Flat to Bull lane."
    expect plan.text_at("steps.0.position") == "right_open"
    expect step_words(plan) == [
      "Swing fork so that Lane opens to Bull lane, and Lane is shut off from Race.",
      "Open heifer gate.",
    ]
    expect ann.get("/plan?group=cows&to=Top").text_at("say")
      == "The way is open for cows from Top to Top."
  })
}

test "when there's no plan, the words say who has to do what" {
  on_farm(home_farm, ann => {
    _ = report_group(ann, "heifers", "Race")
    expect ann.get("/plan?group=bull").text_at("say")
      == "Move heifers first. Otherwise the way through Bull pen, Bull lane, Lane, Race and Shed "
        + "can't be opened without letting them reach the road or a group that they must be kept "
        + "from. Take bull to Lane by hand through Bull lane, since no setting of the gates is "
        + "safe for the whole way. "
        + "Then report where the animals are, and ask again."

    _ = report_group(ann, "bull", "Shed")
    expect ann.get("/plan?group=cows").text_at("say")
      == "As things stand, heifers could get to bull. As things stand, bull could get to heifers. "
        + "Shut heifers and bull in first, then report the gates and where the animals are."
  })
}

test "a plan says where stragglers could be left" {
  on_farm(home_farm, ann => {
    _ = report_gate(ann, "top gate", "open")
    expect texts(ann.get("/plan?group=cows"), "could_stray_to") == ["Bull lane"]
  })
}

test "the bull has to be moved first if he could be in the lane, even once his gate is shut" {
  on_farm(home_farm, ann => {
    for position in ["open", "closed"] { _ = report_gate(ann, "bull gate", position) }
    blocked = ann.get("/plan?group=cows")
    expect blocked.text_at("outcome") == "move_first" and blocked.int_at("groups.size") == 1
    expect blocked.text_at("say").starts_with("Move bull first.")
    expect texts(blocked, "groups.0.could_be_in") == ["Bull pen", "Lane", "Bull lane"]

    _ = report_group(ann, "bull", "Bull pen")
    expect ann.get("/plan?group=cows").text_at("outcome") == "go"
  })
}

test "there's no plan while a group is lost or in danger" {
  on_new_map(home_farm, ann => {
    _ = report_group(ann, "cows", "Top")
    expect ann.get("/plan?group=cows").text_at("say")
      == "Find heifers and bull first, and report where."

    _ = report_all(ann, home_farm)
    for gate in ["bull gate", "road gate"] { _ = report_gate(ann, gate, "unknown") }
    answer = ann.get("/plan?group=cows")
    expect answer.text_at("outcome") == "in_danger" and answer.int_at("groups.size") == 1
    expect answer.text_at("say").starts_with("As things stand, bull could get to the road.")
  })
}

test "a plan can take any group to any place but the road" {
  on_farm(home_farm, ann => {
    expect step_words(ann.get("/plan?group=bull&to=Bull%20lane")) == ["Open bull gate."]
    expect ann.get("/plan?group=bull").text_at("walk_to") == "Lane"
    expect ann.get("/plan?group=cows&to={each("Road", "Moon")}").text_at("field") == "to"
    expect ann.get("/plan?group=goats").text_at("field") == "group"
    expect anonymous().get("/plan?group=cows").status() == 401
  })
}

test "a map needs one shed for it to go unnamed, and a way to get there" {
  on_farm(home_farm, ann => {
    two_sheds = "Top Flat Bull_pen Lane Bull_lane:lane Race Shed Road:shed"
    _ = draw(admin(), Farm { ..home_farm, places: two_sheds }.without_way("Race-Shed"), 1)
    expect ann.get("/plan?group=cows").text_at("field") == "to"
    answer = ann.get("/plan?group=cows&to=Shed")
    expect answer.text_at("outcome") == "no_way"
    expect answer.text_at("say")
      == "The map has no safe way for cows from Top to Shed, even if every other group is moved."
  })
}

test "if the cows have to cross the road to a shed that may be open to it, the gate is named" {
  on_farm(home_farm, ann => {
    over_the_road = home_farm.without_way("Race-Shed").with_way("yard_gate:Shed-Road:unknown")
    expect draw(admin(), over_the_road, 1).status() == 200
    answer = ann.get("/plan?group=cows")
    expect step_words(answer) == ["Shut yard gate."]
    expect answer.text_at("say")
      == "The gates alone can't take cows from Top to Shed, and animals that were walked there "
        + "could get to the road. Do these in order, report the gates, and ask again."

    _ = report_gate(ann, "yard gate", "closed")
    expect texts(ann.get("/plan?group=cows"), "walk_route") == ["Top", "Lane", "Road", "Shed"]
  })
}

test "if shutting the shed off from the road would let the bull onto it, he's named" {
  on_farm(home_farm, ann => {
    swing = "yard_gate:Shed-Road/Bull_pen-Road:unknown"
    expect draw(admin(), home_farm.without_way("Race-Shed").with_way(swing), 1).status() == 200
    _ = report_gate(ann, "yard gate", "left_open")
    _ = report_group(ann, "bull", "Bull pen")
    answer = ann.get("/plan?group=cows")
    expect step_words(answer) == [] and answer.text_at("groups.0.name") == "bull"
    expect answer.text_at("say").ends_with(
      "Move bull first, so that it can be shut off. Then report where the animals are, and ask again."
    )
  })
}

// ## A morning in legs

test "if the way is clear there's one leg, and its report leaves the group in just its pen" {
  on_farm(two_lane_farm, ann => {
    morning = ann.get("/moves?group=cows")
    expect legs_in(morning) == [cows_to_shed]
    expect morning.text_at("say")
      == "Do this leg and send its report. That brings cows from Top to Shed."
    expect morning.text_at("legs.0.say")
      == "Take cows from Top to Shed. Shut them in, so that they have just Yard and Shed. "
        + "Then look for stragglers in Top, Upper and Lower, and put any with the rest."
    expect morning.json_at("legs.0.report.groups") == `[{"group":"cows","place":"Shed"}]`
    expect could_be_in(ann, cows) == ["Top"]

    expect ann.post("/reports", morning.json_at("legs.0.report")).status() == 204
    expect could_be_in(ann, cows) == ["Yard", "Shed"]
    expect legs_in(ann.get("/moves?group=cows&to=Far")) == [
      "cows | far:open yard:open | Shed Yard Lower Upper Far | far:closed | Far | Top Upper Lower Yard Shed",
    ]
  })
}

test "a leg's report has just its gates and its group, even if it moves no gate" {
  on_farm(two_lane_farm, ann => {
    expect ann.get("/moves?group=cows").json_at("legs.0.report")
      == `{"gates":[{"gate":"yard","position":"open"},{"gate":"lane","position":"open"},`
        + `{"gate":"top","position":"open"},{"gate":"yard","position":"closed"}],`
        + `"groups":[{"group":"cows","place":"Shed"}]}`
    expect ann.get("/moves?group=cows&to=Top").json_at("legs.0.report")
      == `{"gates":[],"groups":[{"group":"cows","place":"Top"}]}`
  })
}

test "a leg's words don't send anybody to shut a gate or to look around when there's no need" {
  on_farm(two_lane_farm, ann => {
    expect ann.get("/moves?group=cows&to=Top").text_at("legs.0.say")
      == "Leave cows in Top. There's no gate to shut behind them, and they have just Top. "
        + "There's nowhere else to look for stragglers."
  })
}

test "a group that may have got into the lane is shut in where it was seen" {
  on_farm(two_lane_farm, ann => {
    _ = report_gate(ann, "mid", "unknown")
    morning = ann.get("/moves?group=cows")
    expect legs_in(morning) == ["heifers |  | Mid | mid:closed | Mid | Lower", cows_to_shed]
    expect morning.text_at("say")
      == "Do these 2 legs in order, and send each one's report before the next. "
        + "That brings cows from Top to Shed."
    expect morning.text_at("legs.0.say")
      == "Leave heifers in Mid. Shut them in, so that they have just Mid. "
        + "Then look for stragglers in Lower, and put any with the rest."
  })
}

test "a group in the lane goes to the first holding paddock, and without one there's no room" {
  on_farm(two_lane_farm, ann => {
    _ = report_group(ann, "heifers", "Lower")
    expect legs_in(ann.get("/moves?group=cows"))
      == ["heifers | spare:open | Lower Spare | spare:closed | Spare | Lower", cows_to_shed]

    expect draw(admin(), Farm { ..two_lane_farm, holding: "" }, 1).status() == 200
    answer = ann.get("/moves?group=cows")
    expect answer.text_at("outcome") == "no_room" and answer.text_at("groups.0.name") == "heifers"
    expect answer.json_at("groups") == ann.get("/plan?group=cows").json_at("groups")
    expect answer.text_at("say")
      == "There's nowhere to shut heifers in that clears the way for cows from Top to Shed. "
        + "List another holding paddock on the map, or move them by hand and report where they are. "
        + "Then ask again."
  })
}

test "if the first holding paddock is taken the next is used, and the cows may be shut in first" {
  on_farm(two_lane_farm, ann => {
    _ = report_group(ann, "heifers", "Lower")
    _ = report_group(ann, "bull", "Spare")
    two_legs: List<Text> = [
      "heifers | far:open lane:open | Lower Upper Far | far:closed | Far | Upper Lower",
      cows_to_shed.replace(" lane:open", ""),
    ]
    expect legs_in(ann.get("/moves?group=cows")) == two_legs

    _ = report_gate(ann, "top", "open")
    expect legs_in(ann.get("/moves?group=cows"))
      == ["cows |  | Top | top:closed | Top | Upper"] + two_legs
  })
}

test "a swing gate is turned behind the heifers, but not if a cow could then get in with them" {
  fork = "fork:Lower-Spare/Lower-Yard:right_open"
  on_farm(two_lane_farm.with_way_for("spare", fork).without_way("yard"), ann => {
    _ = report_group(ann, "heifers", "Lower")
    expect legs_in(ann.get("/moves?group=cows")) == [
      "heifers | fork:left_open | Lower Spare | fork:right_open | Spare | Lower Yard Shed",
      "cows | lane:open top:open | Top Upper Lower Yard Shed | lane:closed | Lower Yard Shed | Top Upper",
    ]
  })
}

test "a request for legs is refused as one for a plan is, and gets the same warning" {
  on_farm(two_lane_farm, ann => {
    _ = report_gate(ann, "road", "unknown")
    _ = report_group(ann, "heifers", "Yard")
    expect ann.get("/moves?group=cows").text_at("outcome") == "in_danger"
    expect anonymous().get("/moves?group=cows").status() == 401
    expect ann.get("/moves?group=cows&to=Road").status() == 400
    for query in ["group=cows", "group=cows&to=Road", "group=cows&to=Moon", "group=goats", ""] {
      (legs, plan) = (ann.get("/moves?{query}"), ann.get("/plan?{query}"))
      expect legs.status() == plan.status() and legs.body == plan.body
    }
  })
}

// ## Advice on farms of other shapes

// The answer that `GET /plan` and `GET /moves` both give when the cows have to be taken by hand.
fn walk_for_cows(client: TestClient) -> Reply {
  answer = client.get("/plan?group=cows")
  expect answer.text_at("outcome") == "move_first"
  expect client.get("/moves?group=cows").body == answer.body
  answer
}

test "a walk by hand warns of each place on it that could be open to the road" {
  ways = "top:Top-Lane:closed road:Lane-Road:open race:Lane-Race:closed yard:Race-Yard/Yard-Shed:right_open"
  farm = Farm { places: "Top Lane Race Yard Shed Road", ways, groups: "cows:Top" }
  on_farm(farm, ann => {
    walking = "Take cows to Yard by hand through Lane and Race, since no setting of the gates is "
      + "safe for the whole way. Then report where the animals are, and ask again."
    for (road, race, exposed, warning) in [
      (
        "open",
        "closed",
        "Lane",
        "Lane could be open to the road, so shut it off or post somebody there before you start. ",
      ),
      (
        "unknown",
        "open",
        "Lane Race",
        "Lane and Race could be open to the road, so shut them off or post somebody there before you start. ",
      ),
      ("closed", "open", "", ""),
    ] {
      _ = report_gate(ann, "road", road)
      _ = report_gate(ann, "race", race)
      answer = walk_for_cows(ann)
      expect texts(answer, "walk_route") == ["Top", "Lane", "Race", "Yard"]
      expect answer.text_at("say") == warning + walking
      expect texts(answer, "open_to_road").join(" ") == exposed
    }
  })
}

test "a walk over the road warns of a gap beside it, and not of the road itself" {
  ways = "top:Top-Lane:closed shed:Road-Shed:closed Lane-Road"
  farm = Farm { places: "Top Lane Road Shed", ways, groups: "cows:Top" }
  on_farm(farm, ann => {
    answer = walk_for_cows(ann)
    expect texts(answer, "walk_route") == ["Top", "Lane", "Road", "Shed"]
    expect texts(answer, "open_to_road") == ["Lane"]
  })
}

const pen_gate: Text = "pen:Pen-Lane/Pen-Orchard:left_open"
const down_the_lane: Text = "top:Top-Lane:closed yard:Lane-Shed:closed"

test "the bull is shut in beside the lane, whichever swing gate is listed first" {
  spare_gate = "spare:Spare-Lane/Spare-Back:right_open"
  swings = each("{pen_gate} {spare_gate}", "{spare_gate} {pen_gate}")
  places = "Top Lane Shed Pen Orchard Spare Back"
  farm = Farm {
    places,
    ways: "{down_the_lane} {swings}",
    groups: "cows:Top bull:Lane",
    holding: "Spare",
  }

  on_farm(farm, ann => {
    expect legs_in(ann.get("/moves?group=cows")) == [
      "bull | spare:left_open | Lane Spare | spare:right_open | Spare Back | Lane Pen",
      "cows | yard:open top:open | Top Lane Shed | yard:closed | Shed | Top Lane Pen",
    ]

    _ = report_group(ann, "bull", "Pen")
    expect legs_in(ann.get("/moves?group=cows")).size == 2
  })
}

test "the bull's own gate is swung to shut him off from the lane, though his pen is no smaller" {
  ways = "{down_the_lane} {pen_gate}"
  farm = Farm { places: "Top Lane Shed Pen Orchard", ways, groups: "cows:Top bull:Pen" }
  on_farm(farm, ann => {
    expect legs_in(ann.get("/moves?group=cows")) == [
      "bull |  | Pen | pen:right_open | Pen Orchard | Lane",
      "cows | yard:open top:open | Top Lane Shed | yard:closed | Shed | Top Lane",
    ]
  })
}

test "there's no room if swinging the bull's gate would let him onto the road" {
  ways = "{down_the_lane} {pen_gate} Orchard-Road"
  farm = Farm { places: "Top Lane Shed Pen Orchard Road", ways, groups: "cows:Top bull:Pen" }
  on_farm(farm, ann => {
    answer = ann.get("/moves?group=cows")
    expect answer.text_at("outcome") == "no_room"
    expect answer.int_at("groups.size") == 1 and answer.text_at("groups.0.name") == "bull"
  })
}

const through_the_pen: Text = "top:Top-Road:closed pen:Road-Pen:closed back:Pen-Shed:closed"

// The groups that are named, the walk and then the route.
fn walk_in_brief(client: TestClient) -> Text {
  answer = json.decode<ShownPlan>(walk_for_cows(client).body)
  expect answer.open_to_road == some([])
  named = answer.groups.map(group => copy group.name)
  "{named.join(" ")} | {answer.walk_route.join(" ")} | {answer.route.join(" ")}"
}

test "the bull isn't named if the cows can be walked over the road to the lane beside him" {
  places = each("Top Road Pen Shed Lane", "Top Road Lane Pen Shed")
  ways = "{through_the_pen} lane:Road-Lane:closed shed:Lane-Shed:closed"
  farm = Farm { places, ways, groups: "cows:Top bull:Pen" }
  on_farm(farm, ann => { expect walk_in_brief(ann) == " | Top Road Lane | Lane Shed" })
}

test "the cows take a longer way to leave the bull alone, but he's named if there's none" {
  (lane_gate, expected) = each<(Text, Text)>(
    ("lane:Road-Lane:closed", " | Top Road Lane | Lane Yard Shed"),
    ("", "bull | Top Road Pen | Pen Shed"),
  )
  ways = "{through_the_pen} {lane_gate} yard:Lane-Yard:closed shed:Yard-Shed:closed"
  farm = Farm { places: "Top Road Pen Shed Lane Yard", ways, groups: "cows:Top bull:Pen" }
  on_farm(farm, ann => { expect walk_in_brief(ann) == expected })
}

test "on a long race where each paddock's gate swings across it, the bull is named and moved" {
  set_time_limit(5m)
  count = each<Size>(16, 30, 120)
  places = "Shed Lane0 {numbered(count, i => "Lane{i}")} {numbered(count, i => "P{i}")}"
  swings = numbered(count, i => "swing{i}:Lane{i - 1}-Lane{i}/Lane{i - 1}-P{i}:right_open")
  between = numbered(count - 2, i => "gate{i}:P{i}-P{i + 2}:closed")
  ways = "yard:Lane0-Shed:closed {swings} {between}"
  farm = Farm { places, ways, groups: "cows:P{count} bull:Lane1", holding: "P8" }
  on_farm(farm, ann => {
    plan = json.decode<ShownPlan>(ann.get("/plan?group=cows").body)
    expect plan.outcome == "move_first" and plan.walk_to is none
    expect plan.groups.map(group => copy group.name) == ["bull"]
    expect destinations(ann.get("/moves?group=cows")) == ["bull:P8", "cows:Shed"]
  })
}

test "groups in a row go to the first holding paddocks, however many are listed" {
  set_time_limit(5m)
  (count, holding_count) = each<(Size, Size)>((4, 20), (7, 100))
  (row, holding) = (numbered(count, i => "P{i}"), numbered(holding_count, i => "H{i}"))
  along = numbered(count - 1, i => "row{i}:P{i}-P{i + 1}:closed")
  beside = numbered(holding_count, i => "hold{i}:Lane-H{i}:closed")
  ways = "top:Top-P1:closed {along} lane:P{count}-Lane:closed yard:Lane-Shed:closed {beside}"
  groups = "cows:Top {numbered(count, i => "mob{i}:P{i}")}"
  farm = Farm { places: "Top {row} Lane Shed {holding}", ways, groups, holding }
  on_farm(farm, ann => {
    expect destinations(ann.get("/moves?group=cows")).join(" ")
      == "{numbered(count, i => "mob{count + 1 - i}:H{i}")} cows:Shed"
  })
}

// ## Access

fn set_up_family(name: Str) -> Customer {
  (parent, helper) = (add_person(name, :parent), add_person("{name}'s helper"))
  farm = Farm { ..home_farm, may_mix: "cows-heifers", holding: "Flat" }
  _ = draw(parent, farm, parent.get("/map").int_at("version"))
  _ = report_all(helper, home_farm)
  _ = report_gate(helper, "fork", "left_open")
  _ = helper.get("/plan?group=cows&to=Shed")
  _ = helper.get("/moves?group=cows&to=Shed")
  Customer {
    people: [copy parent, copy helper],
    never_sees: [([parent, copy helper], "select encode(token_hash, 'hex') from person")],
    never_changes: [
      ([copy helper], "select * from farm"),
      ([helper], "select id, name, role, token_hash::text from person"),
    ],
  }
}

// This finds each route by itself, including any that are added later. Everyone shares the one
// farm.
test "no route lets a helper change the map or the people" {
  set_time_limit(5m)
  access_test.run(with_server, set_up_family, [:shared("/*")], read_rows: test_db.rows)
}
