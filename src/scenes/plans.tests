// `GET /plan`: its steps, and what it says when there are none to give.
import keys { KeyChecks }
import sim
import server/db
import server/scenarios { anonymous }
import server/test_db
import ./farms { Farm, bull, cows, heifers, home_farm }
import ./replies { could_be_in, step_words, texts }
import ./service {
  admin, draw, on_farm, on_new_map, report_all, report_gate, report_group, test_keys,
}

with scenarios, Keys, KeyChecks = test_keys()

test "following the morning's plan keeps every group safe, and opens the way to the shed" {
  on_farm(home_farm, ann => {
    _ = report_gate(ann, "road gate", "unknown")
    plan = ann.get("/plan?group=cows")
    expect plan.text_at("outcome") == "go"
    expect step_words(plan) == [
      "Shut road gate.",
      "Swing fork so that Lane opens to Race, and Lane is shut off from Bull lane.",
      "Open top gate.",
    ]
    expect texts(plan, "route") == ["Top", "Lane", "Race", "Shed"]
    expect texts(plan, "could_stray_to") == []

    for at in 0..3 {
      _ = report_gate(ann, plan.text_at("steps.{at}.gate"), plan.text_at("steps.{at}.position"))
      groups = ann.get("/groups")
      for group in [cows, heifers, bull] {
        expect groups.json_at("groups.{group}.could_reach_road") == "false"
        expect texts(groups, "groups.{group}.could_meet") == []
      }

      expect step_words(ann.get("/plan?group=cows")) == step_words(plan)[at + 1..]
    }

    expect could_be_in(ann, cows) == ["Top", "Lane", "Race", "Shed"]
  })
}

test "there's no plan from rows that leave out a place that the bull can reach" {
  on_farm(home_farm, ann => {
    with db.Pool = db.new_pool(), db.Db = test_db.of_scene() {
      _ = db.execute("update gate set position = 'open' where name = 'bull gate'")
    }

    sim.allow_panics(1)
    expect ann.get("/plan?group=cows").status() == 500
  })
}

test "a swing to the right names the right way as the one that opens" {
  on_farm(home_farm, ann => {
    _ = report_gate(ann, "fork", "left_open")
    plan = ann.get("/plan?group=heifers&to=Bull%20lane")
    expect plan.text_at("say")
      == "Do these in order, and the way is open for heifers from Flat to Bull lane."
    expect plan.text_at("steps.0.position") == "right_open"
    expect step_words(plan) == [
      "Swing fork so that Lane opens to Bull lane, and Lane is shut off from Race.",
      "Open heifer gate.",
    ]
    expect ann.get("/plan?group=cows&to=Top").text_at("say")
      == "The way is open for cows from Top to Top."
  })
}

test "when there's no plan, the words say who has to do what" {
  on_farm(home_farm, ann => {
    _ = report_group(ann, "heifers", "Race")
    expect ann.get("/plan?group=bull").text_at("say")
      == "Move heifers first. Otherwise the way through Bull pen, Bull lane, Lane, Race and Shed "
        + "can't be opened without letting them reach the road or a group that they must be kept "
        + "from. Take bull to Lane by hand through Bull lane, since no setting of the gates is "
        + "safe for the whole way. "
        + "Then report where the animals are, and ask again."

    _ = report_group(ann, "bull", "Shed")
    expect ann.get("/plan?group=cows").text_at("say")
      == "As things stand, heifers could get to bull. As things stand, bull could get to heifers. "
        + "Shut heifers and bull in first, then report the gates and where the animals are."
  })
}

test "a plan says where stragglers could be left" {
  on_farm(home_farm, ann => {
    _ = report_gate(ann, "top gate", "open")
    expect texts(ann.get("/plan?group=cows"), "could_stray_to") == ["Bull lane"]
  })
}

test "the bull has to be moved first if he could be in the lane, even once his gate is shut" {
  on_farm(home_farm, ann => {
    for position in ["open", "closed"] { _ = report_gate(ann, "bull gate", position) }
    blocked = ann.get("/plan?group=cows")
    expect blocked.text_at("outcome") == "move_first" and blocked.int_at("groups.size") == 1
    expect blocked.text_at("say").starts_with("Move bull first.")
    expect texts(blocked, "groups.0.could_be_in") == ["Bull pen", "Lane", "Bull lane"]

    _ = report_group(ann, "bull", "Bull pen")
    expect ann.get("/plan?group=cows").text_at("outcome") == "go"
  })
}

test "there's no plan while a group is lost or in danger" {
  on_new_map(home_farm, ann => {
    _ = report_group(ann, "cows", "Top")
    expect ann.get("/plan?group=cows").text_at("say")
      == "Find heifers and bull first, and report where."

    _ = report_all(ann, home_farm)
    for gate in ["bull gate", "road gate"] { _ = report_gate(ann, gate, "unknown") }
    answer = ann.get("/plan?group=cows")
    expect answer.text_at("outcome") == "in_danger" and answer.int_at("groups.size") == 1
    expect answer.text_at("say").starts_with("As things stand, bull could get to the road.")
  })
}

test "a plan can take any group to any place but the road" {
  on_farm(home_farm, ann => {
    expect step_words(ann.get("/plan?group=bull&to=Bull%20lane")) == ["Open bull gate."]
    expect ann.get("/plan?group=bull").text_at("walk_to") == "Lane"
    expect ann.get("/plan?group=cows&to={each("Road", "Moon")}").text_at("field") == "to"
    expect ann.get("/plan?group=goats").text_at("field") == "group"
    expect anonymous().get("/plan?group=cows").status() == 401
  })
}

test "a map needs one shed for it to go unnamed, and a way to get there" {
  on_farm(home_farm, ann => {
    two_sheds = "Top Flat Bull_pen Lane Bull_lane:lane Race Shed Road:shed"
    _ = draw(admin(), Farm { ..home_farm, places: two_sheds }.without_way("Race-Shed"), 1)
    expect ann.get("/plan?group=cows").text_at("field") == "to"
    answer = ann.get("/plan?group=cows&to=Shed")
    expect answer.text_at("outcome") == "no_way"
    expect answer.text_at("say")
      == "The map has no safe way for cows from Top to Shed, even if every other group is moved."
  })
}
