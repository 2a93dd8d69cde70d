// These tests run the real server beside an empty database, on a simulated network and clock.
import json
import keys { FakeKeys }
import server/db { Schema }
import server/scenarios { TestClient, anonymous, as_user }
import server/test_db

with scenarios

const admin_token: Str = "the admin's token for tests"

// The test database accepts any client, so its password is empty.
with Keys, KeyChecks =
  FakeKeys.with_keys([("DATABASE_URL", "".bytes), ("ADMIN_TOKEN", admin_token.bytes)])

fn with_server(scene: fn()) { test_db.run(main, database.Migrations.steps, scene) }

fn with_token(name: Str, token: Str) -> TestClient {
  as_user(name).with_header("authorization", "Bearer {token}")
}

fn admin() -> TestClient { with_token("admin", admin_token) }

fn add_person(name: Str, role: Role = :helper) -> TestClient {
  body = json.object().put("name", name).put("role", role).finish()
  with_token(name, admin().post("/people", body).text_at("token"))
}

// ## People

test "only a parent adds people" {
  with_server(() => {
    body = `{"name":"Cy","role":"helper"}`
    expect anonymous().post("/people", body).status() == 401
    expect add_person("Ann").post("/people", body).status() == 403
    expect add_person("Mum", :parent).post("/people", body).status() == 201
  })
}

test "a parent can revoke any token but the admin's" {
  with_server(() => {
    (mum, ann) = (add_person("Mum", :parent), add_person("Ann"))
    expect mum.get("/people").text_at("items.1.name") == "Mum"
    expect ann.get("/people").status() == 403 and ann.delete("/people/2/token").status() == 403
    expect mum.delete("/people/1/token").status() == 409
    expect mum.delete("/people/9/token").status() == 404
    expect admin().delete("/people/2/token").status() == 204
    expect mum.get("/people").status() == 401
  })
}
