// Runs the real server for a scene, beside an empty database and on a simulated network and clock,
// and sends it the requests that many scenes need.
import json
import keys { FakeKeys }
import tasks
import server/db { Schema }
import server/scenarios { Reply, TestClient, as_user, wait }
import server/test_db
import /src/access { Role }
import /src/database
import /src/main
import ./farms { Farm }

pub const admin_token: Str = "the admin's token for tests"

// The test database accepts any client, so its password is empty.
pub fn test_keys() -> FakeKeys {
  FakeKeys.with_keys([("DATABASE_URL", "".bytes), ("ADMIN_TOKEN", admin_token.bytes)])
}

pub fn with_server(scene: fn()) { test_db.run(main.main, database.Migrations.steps, scene) }

// Runs a scene as Ann, who is a helper. The farm has been drawn, but nothing has been reported.
pub fn on_new_map(farm: Farm, scene: fn(TestClient)) {
  with_server(() => {
    expect draw(admin(), farm).status() == 200
    scene(add_person("Ann"))
  })
}

// The same, once Ann has reported every gate and group.
pub fn on_farm(farm: Farm, scene: fn(TestClient)) {
  on_new_map(farm, ann => {
    expect report_all(ann, farm).status() == 204
    scene(ann)
  })
}

// ## People

pub fn with_token(name: Str, token: Str) -> TestClient {
  as_user(name).with_header("authorization", "Bearer {token}")
}

pub fn admin() -> TestClient { with_token("admin", admin_token) }

pub fn add_person(name: Str, role: Role = :helper) -> TestClient {
  body = json.object().put("name", name).put("role", role).finish()
  with_token(name, admin().post("/people", body).text_at("token"))
}

// Ends a new parent's access while their request is still arriving, and returns its reply.
pub fn revoked_during(request: fn(TestClient) -> Reply) -> Reply {
  added = admin().post("/people", `{"name":"Ex","role":"parent"}`)
  leaver = with_token("Ex", added.text_at("token")).with_slow_body(2s)
  tasks.map_index(2, i => {
    if i == 0 { return request(leaver) }
    wait(1s)
    revocation = admin().delete("/people/{added.int_at("id")}/token")
    expect revocation.status() == 204
    revocation
  })[0]
}

// ## Maps and reports

pub fn draw(client: TestClient, farm: Farm, version: Int = 0) -> Reply {
  put_map(client, json.encode(farm.drawing()), version)
}

pub fn put_map(client: TestClient, map: Str, version: Int) -> Reply {
  client.put("/map", "\{\"version\": {version}, \"map\": {map}}")
}

pub fn report_all(client: TestClient, farm: Farm) -> Reply {
  client.post("/reports", json.encode(farm.report()))
}

pub fn report_gate(client: TestClient, gate: Str, position: Str) -> Reply {
  client.post("/reports", "\{\"gates\": [\{\"gate\": \"{gate}\", \"position\": \"{position}\"}]}")
}

pub fn report_group(client: TestClient, group: Str, place: Str) -> Reply {
  client.post("/reports", "\{\"groups\": [\{\"group\": \"{group}\", \"place\": \"{place}\"}]}")
}
