// `GET /moves`: a morning in legs.
import json
import keys { KeyChecks }
import server/scenarios { anonymous }
import ./farms { Farm, cows, cows_to_shed, down_the_lane, numbered, two_lane_farm }
import ./replies { ShownPlan, could_be_in, destinations, groups_named, legs_in }
import ./service { admin, draw, on_farm, report_all, report_gate, report_group, test_keys }

with scenarios, Keys, KeyChecks = test_keys()

test "if the way is clear there's one leg, and its report leaves the group in just its pen" {
  on_farm(two_lane_farm, ann => {
    morning = ann.get("/moves?group=cows")
    expect legs_in(morning) == [cows_to_shed]
    expect morning.text_at("say")
      == "Do this leg and send its report. That brings cows from Top to Shed."
    expect morning.text_at("legs.0.say")
      == "Take cows from Top to Shed. Shut them in, so that they have just Yard and Shed. "
        + "Then look for stragglers in Top, Upper and Lower, and put any with the rest."
    expect morning.json_at("legs.0.report.groups") == `[{"group":"cows","place":"Shed"}]`
    expect could_be_in(ann, cows) == ["Top"]

    expect ann.post("/reports", morning.json_at("legs.0.report")).status() == 204
    expect could_be_in(ann, cows) == ["Yard", "Shed"]
    expect legs_in(ann.get("/moves?group=cows&to=Far")) == [
      "cows | far:open yard:open | Shed Yard Lower Upper Far | far:closed | Far | Top Upper Lower Yard Shed",
    ]
  })
}

test "a leg's report has just its gates and its group, even if it moves no gate" {
  on_farm(two_lane_farm, ann => {
    expect ann.get("/moves?group=cows").json_at("legs.0.report")
      == `{"gates":[{"gate":"yard","position":"open"},{"gate":"lane","position":"open"},`
        + `{"gate":"top","position":"open"},{"gate":"yard","position":"closed"}],`
        + `"groups":[{"group":"cows","place":"Shed"}]}`
    expect ann.get("/moves?group=cows&to=Top").json_at("legs.0.report")
      == `{"gates":[],"groups":[{"group":"cows","place":"Top"}]}`
  })
}

test "a leg's words don't send anybody to shut a gate or to look around when there's no need" {
  on_farm(two_lane_farm, ann => {
    expect ann.get("/moves?group=cows&to=Top").text_at("legs.0.say")
      == "Leave cows in Top. There's no gate to shut behind them, and they have just Top. "
        + "There's nowhere else to look for stragglers."
  })
}

test "a group that may have got into the lane is shut in where it was seen" {
  on_farm(two_lane_farm, ann => {
    _ = report_gate(ann, "mid", "unknown")
    morning = ann.get("/moves?group=cows")
    expect legs_in(morning) == ["heifers |  | Mid | mid:closed | Mid | Lower", cows_to_shed]
    expect morning.text_at("say")
      == "Do these 2 legs in order, and send each one's report before the next. "
        + "That brings cows from Top to Shed."
    expect morning.text_at("legs.0.say")
      == "Leave heifers in Mid. Shut them in, so that they have just Mid. "
        + "Then look for stragglers in Lower, and put any with the rest."
  })
}

test "a group in the lane goes to the first holding paddock, and without one there's no room" {
  on_farm(two_lane_farm, ann => {
    _ = report_group(ann, "heifers", "Lower")
    expect legs_in(ann.get("/moves?group=cows"))
      == ["heifers | spare:open | Lower Spare | spare:closed | Spare | Lower", cows_to_shed]

    expect draw(admin(), Farm { ..two_lane_farm, holding: "" }, 1).status() == 200
    answer = ann.get("/moves?group=cows")
    expect answer.text_at("outcome") == "no_room" and answer.text_at("groups.0.name") == "heifers"
    expect answer.json_at("groups") == ann.get("/plan?group=cows").json_at("groups")
    expect answer.text_at("say")
      == "There's nowhere to shut heifers in that clears the way for cows from Top to Shed. "
        + "List another holding paddock on the map, or move them by hand and report where they are. "
        + "Then ask again."
  })
}

test "if the first holding paddock is taken the next is used, and the cows may be shut in first" {
  on_farm(two_lane_farm, ann => {
    _ = report_group(ann, "heifers", "Lower")
    _ = report_group(ann, "bull", "Spare")
    two_legs: List<Text> = [
      "heifers | far:open lane:open | Lower Upper Far | far:closed | Far | Upper Lower",
      cows_to_shed.replace(" lane:open", ""),
    ]
    expect legs_in(ann.get("/moves?group=cows")) == two_legs

    _ = report_gate(ann, "top", "open")
    expect legs_in(ann.get("/moves?group=cows"))
      == ["cows |  | Top | top:closed | Top | Upper"] + two_legs
  })
}

test "a swing gate is turned behind the heifers, but not if a cow could then get in with them" {
  fork = "fork:Lower-Spare/Lower-Yard:right_open"
  on_farm(two_lane_farm.with_way_for("spare", fork).without_way("yard"), ann => {
    _ = report_group(ann, "heifers", "Lower")
    expect legs_in(ann.get("/moves?group=cows")) == [
      "heifers | fork:left_open | Lower Spare | fork:right_open | Spare | Lower Yard Shed",
      "cows | lane:open top:open | Top Upper Lower Yard Shed | lane:closed | Lower Yard Shed | Top Upper",
    ]
  })
}

test "a request for legs is refused as one for a plan is, and gets the same warning" {
  on_farm(two_lane_farm, ann => {
    _ = report_gate(ann, "road", "unknown")
    _ = report_group(ann, "heifers", "Yard")
    expect ann.get("/moves?group=cows").text_at("outcome") == "in_danger"
    expect anonymous().get("/moves?group=cows").status() == 401
    expect ann.get("/moves?group=cows&to=Road").status() == 400
    for query in ["group=cows", "group=cows&to=Road", "group=cows&to=Moon", "group=goats", ""] {
      (legs, plan) = (ann.get("/moves?{query}"), ann.get("/plan?{query}"))
      expect legs.status() == plan.status() and legs.body == plan.body
    }
  })
}

test "two groups that may mix each need a holding paddock of their own" {
  farm = Farm {
    places: "Top Lane Shed Far Spare",
    ways: "{down_the_lane} far:Lane-Far:closed spare:Lane-Spare:closed",
    groups: "cows:Top heifers:Lane calves:Lane",
    may_mix: "heifers-calves",
    holding: "Far",
  }

  on_farm(farm, ann => {
    answer = ann.get("/moves?group=cows")
    expect answer.text_at("outcome") == "no_room" and groups_named(answer) == ["heifers", "calves"]

    expect draw(admin(), Farm { ..farm, holding: "Far Spare" }, 1).status() == 200
    expect destinations(ann.get("/moves?group=cows"))
      == ["heifers:Far", "calves:Spare", "cows:Shed"]
  })
}

test "a leg's report that's sent late replaces a newer sighting" {
  on_farm(Farm { places: "Top Lane Shed Road", ways: down_the_lane, groups: "cows:Top" }, ann => {
    morning = ann.get("/moves?group=cows")
    stray = `{"groups": [{"group": "cows", "place": "Top", "strays": ["Road"]}]}`
    expect ann.post("/reports", stray).status() == 204
    expect ann.get("/plan?group=cows").text_at("outcome") == "in_danger"

    expect ann.post("/reports", morning.json_at("legs.0.report")).status() == 204
    expect could_be_in(ann, cows) == ["Shed"]
    expect ann.get("/plan?group=cows").text_at("outcome") == "go"
  })
}

// ## Turning a gate to clear the way

const pen_gate: Text = "pen:Pen-Lane/Pen-Orchard:left_open"

test "the bull is shut in beside the lane, whichever swing gate is listed first" {
  spare_gate = "spare:Spare-Lane/Spare-Back:right_open"
  swings = each("{pen_gate} {spare_gate}", "{spare_gate} {pen_gate}")
  places = "Top Lane Shed Pen Orchard Spare Back"
  farm = Farm {
    places,
    ways: "{down_the_lane} {swings}",
    groups: "cows:Top bull:Lane",
    holding: "Spare",
  }

  on_farm(farm, ann => {
    expect legs_in(ann.get("/moves?group=cows")) == [
      "bull | spare:left_open | Lane Spare | spare:right_open | Spare Back | Lane Pen",
      "cows | yard:open top:open | Top Lane Shed | yard:closed | Shed | Top Lane Pen",
    ]

    _ = report_group(ann, "bull", "Pen")
    expect legs_in(ann.get("/moves?group=cows")).size == 2
  })
}

test "the bull's own gate is swung to shut him off from the lane, though his pen is no smaller" {
  ways = "{down_the_lane} {pen_gate}"
  farm = Farm { places: "Top Lane Shed Pen Orchard", ways, groups: "cows:Top bull:Pen" }
  on_farm(farm, ann => {
    expect legs_in(ann.get("/moves?group=cows")) == [
      "bull |  | Pen | pen:right_open | Pen Orchard | Lane",
      "cows | yard:open top:open | Top Lane Shed | yard:closed | Shed | Top Lane",
    ]
  })
}

test "there's no room if swinging the bull's gate would let him onto the road" {
  ways = "{down_the_lane} {pen_gate} Orchard-Road"
  farm = Farm { places: "Top Lane Shed Pen Orchard Road", ways, groups: "cows:Top bull:Pen" }
  on_farm(farm, ann => {
    answer = ann.get("/moves?group=cows")
    expect answer.text_at("outcome") == "no_room"
    expect answer.int_at("groups.size") == 1 and answer.text_at("groups.0.name") == "bull"
  })
}

test "the cows' first leg turns one of the bull's two gates, but there's no room if he has three" {
  two_gates = Farm {
    places: "Top Lane Shed Pen Orchard Back",
    ways: "{down_the_lane} orchard:Pen-Lane/Pen-Orchard:left_open back:Pen-Lane/Pen-Back:left_open",
    groups: "cows:Top bull:Pen",
  }

  three_gates = Farm {
    ..two_gates,
    places: "{two_gates.places} Far",
    ways: "{two_gates.ways} far:Pen-Lane/Pen-Far:left_open",
  }

  on_farm(two_gates, ann => {
    expect legs_in(ann.get("/moves?group=cows")) == [
      "cows |  | Top | orchard:right_open | Top | ",
      "bull |  | Pen | back:right_open | Pen Orchard Back | Lane",
      "cows | yard:open top:open | Top Lane Shed | yard:closed | Shed | Top Lane",
    ]

    expect draw(admin(), three_gates, 1).status() == 200
    expect report_all(ann, three_gates).status() == 204
    answer = ann.get("/moves?group=cows")
    expect answer.text_at("outcome") == "no_room" and groups_named(answer) == ["bull"]
  })
}

// ## Large farms

test "a lane with 13 swing gates and too few paddocks gets no_room, and not too_tangled" {
  set_time_limit(5m)
  swings = numbered(12, i => "swing{14 - i}:Lane-A{14 - i}/Lane-B{14 - i}:left_open")
  farm = Farm {
    places: "Lane Shed {numbered(13, i => "A{14 - i} B{14 - i}")} Z0 Z1 Z2",
    ways: "yard:Lane-Shed:closed {swings} swing1:Lane-A1/Lane-B1:right_open",
    groups: "cows:A1 bull:B3 heifers:Shed calves:B2 steers:Lane ewes:Z0 rams:Z1 lambs:Z2",
    holding: "A4 B1 A2 A3",
  }

  on_farm(farm, ann => {
    answer = ann.get("/moves?group=cows")
    expect answer.text_at("outcome") == "no_room" and groups_named(answer) == ["heifers", "steers"]
  })
}

test "on a long race where each paddock's gate swings across it, the bull is named and moved" {
  set_time_limit(5m)
  count = each<Size>(16, 30, 120)
  places = "Shed Lane0 {numbered(count, i => "Lane{i}")} {numbered(count, i => "P{i}")}"
  swings = numbered(count, i => "swing{i}:Lane{i - 1}-Lane{i}/Lane{i - 1}-P{i}:right_open")
  between = numbered(count - 2, i => "gate{i}:P{i}-P{i + 2}:closed")
  ways = "yard:Lane0-Shed:closed {swings} {between}"
  farm = Farm { places, ways, groups: "cows:P{count} bull:Lane1", holding: "P8" }
  on_farm(farm, ann => {
    plan = json.decode<ShownPlan>(ann.get("/plan?group=cows").body)
    expect plan.outcome == "move_first" and plan.walk_to is none
    expect plan.groups.map(group => copy group.name) == ["bull"]
    expect destinations(ann.get("/moves?group=cows")) == ["bull:P8", "cows:Shed"]
  })
}

test "groups in a row go to the first holding paddocks, however many are listed" {
  set_time_limit(5m)
  (count, holding_count) = each<(Size, Size)>((4, 20), (7, 100))
  (row, holding) = (numbered(count, i => "P{i}"), numbered(holding_count, i => "H{i}"))
  along = numbered(count - 1, i => "row{i}:P{i}-P{i + 1}:closed")
  beside = numbered(holding_count, i => "hold{i}:Lane-H{i}:closed")
  ways = "top:Top-P1:closed {along} lane:P{count}-Lane:closed yard:Lane-Shed:closed {beside}"
  groups = "cows:Top {numbered(count, i => "mob{i}:P{i}")}"
  farm = Farm { places: "Top {row} Lane Shed {holding}", ways, groups, holding }
  on_farm(farm, ann => {
    expect destinations(ann.get("/moves?group=cows")).join(" ")
      == "{numbered(count, i => "mob{count + 1 - i}:H{i}")} cows:Shed"
  })
}
