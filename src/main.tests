// Tries every route as every kind of caller. The tests of what each route does are in scenes/.
import keys { KeyChecks }
import server/access_test { Customer }
import server/scenarios
import server/test_db
import ./scenes/farms { Farm, home_farm }
import ./scenes/service { add_person, draw, report_all, report_gate, test_keys, with_server }

with scenarios, Keys, KeyChecks = test_keys()

fn set_up_family(name: Str) -> Customer {
  (parent, helper) = (add_person(name, :parent), add_person("{name}'s helper"))
  farm = Farm { ..home_farm, may_mix: "cows-heifers", holding: "Flat" }
  _ = draw(parent, farm, parent.get("/map").int_at("version"))
  _ = report_all(helper, home_farm)
  _ = report_gate(helper, "fork", "left_open")
  _ = helper.get("/plan?group=cows&to=Shed")
  _ = helper.get("/moves?group=cows&to=Shed")
  Customer {
    people: [copy parent, copy helper],
    never_sees: [([parent, copy helper], "select encode(token_hash, 'hex') from person")],
    never_changes: [
      ([copy helper], "select * from farm"),
      ([helper], "select id, name, role, token_hash::text from person"),
    ],
  }
}

// This finds each route by itself, including any that are added later. Everyone shares the one
// farm.
test "no route lets a helper change the map or the people" {
  set_time_limit(5m)
  access_test.run(with_server, set_up_family, [:shared("/*")], read_rows: test_db.rows)
}
