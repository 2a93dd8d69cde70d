// The answers for a herd that has to be taken by hand.
import json
import keys { KeyChecks }
import server/scenarios { Reply, TestClient }
import ./farms { Farm, home_farm }
import ./replies { ShownPlan, groups_named, step_words, texts }
import ./service { admin, draw, on_farm, report_gate, report_group, test_keys }

with scenarios, Keys, KeyChecks = test_keys()

// The answer that `GET /plan` and `GET /moves` both give when the cows have to be taken by hand.
fn walk_for_cows(client: TestClient) -> Reply {
  answer = client.get("/plan?group=cows")
  expect answer.text_at("outcome") == "move_first"
  expect client.get("/moves?group=cows").body == answer.body
  answer
}

// ## Places that are open to the road

test "a walk by hand warns of each place on it that could be open to the road" {
  ways = "top:Top-Lane:closed road:Lane-Road:open race:Lane-Race:closed yard:Race-Yard/Yard-Shed:right_open"
  farm = Farm { places: "Top Lane Race Yard Shed Road", ways, groups: "cows:Top" }
  on_farm(farm, ann => {
    walking = "Take cows to Yard by hand through Lane and Race, since no setting of the gates is "
      + "safe for the whole way. Then report where the animals are, and ask again."
    for (road, race, exposed, warning) in [
      (
        "open",
        "closed",
        "Lane",
        "Lane could be open to the road, so shut it off or post somebody there before you start. ",
      ),
      (
        "unknown",
        "open",
        "Lane Race",
        "Lane and Race could be open to the road, so shut them off or post somebody there before you start. ",
      ),
      ("closed", "open", "", ""),
    ] {
      _ = report_gate(ann, "road", road)
      _ = report_gate(ann, "race", race)
      answer = walk_for_cows(ann)
      expect texts(answer, "walk_route") == ["Top", "Lane", "Race", "Yard"]
      expect answer.text_at("say") == warning + walking
      expect texts(answer, "open_to_road").join(" ") == exposed
    }
  })
}

test "a walk over the road warns of a gap beside it, and not of the road itself" {
  ways = "top:Top-Lane:closed shed:Road-Shed:closed Lane-Road"
  farm = Farm { places: "Top Lane Road Shed", ways, groups: "cows:Top" }
  on_farm(farm, ann => {
    answer = walk_for_cows(ann)
    expect texts(answer, "walk_route") == ["Top", "Lane", "Road", "Shed"]
    expect texts(answer, "open_to_road") == ["Lane"]
  })
}

test "the words name the group to move, then warn of the road, and then give the walk" {
  ways = "top:Top-Pen:closed pen:Pen-Lane:closed shed:Road-Shed:closed Lane-Road"
  on_farm(Farm { places: "Top Pen Lane Road Shed", ways, groups: "cows:Top bull:Pen" }, ann => {
    answer = walk_for_cows(ann)
    expect groups_named(answer) == ["bull"]
    expect texts(answer, "walk_route") == ["Top", "Pen", "Lane", "Road", "Shed"]
    expect texts(answer, "open_to_road") == ["Lane"]
    expect answer.text_at("say")
      == "Move bull first. Otherwise the way through Top, Pen, Lane, Road and Shed can't be opened "
        + "without letting them reach the road or a group that they must be kept from. "
        + "Lane could be open to the road, so shut it off or post somebody there before you start. "
        + "Take cows to Shed by hand through Pen, Lane and Road, since no setting of the gates is "
        + "safe for the whole way. Then report where the animals are, and ask again."
  })
}

test "a walk warns of a swing gate to the road, unless it's known to lie the other way" {
  position = each<Text>("unknown", "left_open", "right_open")
  ways = "top:Top-Lane:closed fork:Lane-Road/Lane-Back:{position} shed:Road-Shed:closed"
  on_farm(Farm { places: "Top Lane Road Shed Back", ways, groups: "cows:Top" }, ann => {
    answer = walk_for_cows(ann)
    expect texts(answer, "walk_route") == ["Top", "Lane", "Road", "Shed"]
    expect texts(answer, "open_to_road").join(" ")
      == if position == "right_open" { "" } else { "Lane" }
  })
}

test "if the cows have to cross the road to a shed that may be open to it, the gate is named" {
  on_farm(home_farm, ann => {
    over_the_road = home_farm.without_way("Race-Shed").with_way("yard_gate:Shed-Road:unknown")
    expect draw(admin(), over_the_road, 1).status() == 200
    answer = ann.get("/plan?group=cows")
    expect step_words(answer) == ["Shut yard gate."]
    expect answer.text_at("say")
      == "The gates alone can't take cows from Top to Shed, and animals that were walked there "
        + "could get to the road. Do these in order, report the gates, and ask again."

    _ = report_gate(ann, "yard gate", "closed")
    expect texts(ann.get("/plan?group=cows"), "walk_route") == ["Top", "Lane", "Road", "Shed"]
  })
}

test "if shutting the shed off from the road would let the bull onto it, he's named" {
  on_farm(home_farm, ann => {
    swing = "yard_gate:Shed-Road/Bull_pen-Road:unknown"
    expect draw(admin(), home_farm.without_way("Race-Shed").with_way(swing), 1).status() == 200
    _ = report_gate(ann, "yard gate", "left_open")
    _ = report_group(ann, "bull", "Bull pen")
    answer = ann.get("/plan?group=cows")
    expect step_words(answer) == [] and answer.text_at("groups.0.name") == "bull"
    expect answer.text_at("say").ends_with(
      "Move bull first, so that it can be shut off. Then report where the animals are, and ask again."
    )
  })
}

// ## Whether a group has to move

const through_the_pen: Text = "top:Top-Road:closed pen:Road-Pen:closed back:Pen-Shed:closed"

// The groups that are named, the walk and then the route.
fn walk_in_brief(client: TestClient) -> Text {
  answer = json.decode<ShownPlan>(walk_for_cows(client).body)
  expect answer.open_to_road == some([])
  named = answer.groups.map(group => copy group.name)
  "{named.join(" ")} | {answer.walk_route.join(" ")} | {answer.route.join(" ")}"
}

test "the bull isn't named if the cows can be walked over the road to the lane beside him" {
  places = each("Top Road Pen Shed Lane", "Top Road Lane Pen Shed")
  ways = "{through_the_pen} lane:Road-Lane:closed shed:Lane-Shed:closed"
  farm = Farm { places, ways, groups: "cows:Top bull:Pen" }
  on_farm(farm, ann => { expect walk_in_brief(ann) == " | Top Road Lane | Lane Shed" })
}

test "the cows take a longer way to leave the bull alone, but he's named if there's none" {
  (lane_gate, expected) = each<(Text, Text)>(
    ("lane:Road-Lane:closed", " | Top Road Lane | Lane Yard Shed"),
    ("", "bull | Top Road Pen | Pen Shed"),
  )
  ways = "{through_the_pen} {lane_gate} yard:Lane-Yard:closed shed:Yard-Shed:closed"
  farm = Farm { places: "Top Road Pen Shed Lane Yard", ways, groups: "cows:Top bull:Pen" }
  on_farm(farm, ann => { expect walk_in_brief(ann) == expected })
}
