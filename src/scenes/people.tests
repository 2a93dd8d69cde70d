// Adding people, their tokens, and ending their access.
import codec
import keys { KeyChecks }
import tasks
import server/scenarios { anonymous }
import server/test_db
import server/two_worlds
import ./farms { home_farm }
import ./replies { positions }
import ./service {
  add_person, admin, admin_token, draw, on_farm, report_all, report_gate, revoked_during, test_keys,
  with_server, with_token,
}

with scenarios, Keys, KeyChecks = test_keys()

test "only a parent adds people" {
  with_server(() => {
    body = `{"name":"Cy","role":"helper"}`
    expect anonymous().post("/people", body).status() == 401
    expect add_person("Ann").post("/people", body).status() == 403
    expect add_person("Mum", :parent).post("/people", body).status() == 201
  })
}

test "a parent can revoke any token but the admin's" {
  with_server(() => {
    (mum, ann) = (add_person("Mum", :parent), add_person("Ann"))
    expect mum.get("/people").text_at("items.1.name") == "Mum"
    expect ann.get("/people").status() == 403 and ann.delete("/people/2/token").status() == 403
    expect mum.delete("/people/1/token").status() == 409
    expect mum.delete("/people/9/token").status() == 404
    expect admin().delete("/people/2/token").status() == 204
    expect mum.get("/people").status() == 401
  })
}

test "a parent whose access has ended is still listed, and their helper's token still works" {
  with_server(() => {
    mum = add_person("Mum", :parent)
    ann = with_token("Ann", mum.post("/people", `{"name":"Ann","role":"helper"}`).text_at("token"))
    expect admin().delete("/people/2/token").status() == 204
    expect mum.get("/map").status() == 401 and ann.get("/map").status() == 200
    expect admin().get("/people").json_at("items.1") == `{"id":2,"name":"Mum","role":"parent"}`
  })
}

test "a parent whose access has ended can't finish adding another parent" {
  with_server(() => {
    reply = revoked_during(leaver => leaver.post("/people", `{"name":"Back","role":"parent"}`))
    expect reply.status() == 401 and not admin().get("/people").contains("Back")
  })
}

test "when two parents end each other's access at once, one of them keeps it" {
  set_time_limit(5m)
  with_server(() => {
    parents = [add_person("Mum", :parent), add_person("Dad", :parent)]
    statuses = simulate(
      only: [],
      () => tasks.map_index(2, i => parents[i].delete("/people/{3 - i}/token").status()),
    )
    expect statuses.sorted() == [204, 401]
    expect parents.map(parent => parent.get("/map").status()).sorted() == [200, 401]
  })
}

test "a token is shown once, and isn't in the database or in a repeated reply" {
  with_server(() => {
    retrying = admin().with_header("idempotency-key", "k")
    body = `{"name":"Ann","role":"helper"}`
    token = retrying.post("/people", body).text_at("token")
    expect with_token("Ann", token).get("/map").status() == 200

    again = retrying.post("/people", body)
    expect again.status() == 409 and not again.contains(token)
    expect admin().get("/people").json_at("items.1") == `{"id":2,"name":"Ann","role":"helper"}`

    // Postgres writes bytes in hex.
    rows =
      test_db.rows("select person::text from person union all select k::text from acted_once k")
    saved = rows.map(row => copy row[0] else "").join(" ")
    for secret in [token, admin_token] {
      expect not saved.contains(secret) and not saved.contains(codec.hex(secret))
    }
  })
}

test "no refusal about a person has a token or its hash in it" {
  with_server(() => {
    (mum, ann) = (add_person("Mum", :parent), add_person("Ann"))
    hashes = test_db.rows("select encode(token_hash, 'hex') from person where id > 1")
      .map(row => copy row[0] else panic("each has a token"))
    for refusal in [
      mum.delete("/people/1/token"),
      mum.delete("/people/9/token"),
      mum.post("/people", `{"name":"","role":"helper"}`),
      ann.delete("/people/2/token"),
      ann.get("/people"),
      with_token("thief", hashes[0]).get("/map"),
    ] {
      expect 400 <= refusal.status() < 500
      expect not refusal.contains(admin_token) and not hashes.any(hash => refusal.contains(hash))
    }
  })
}

test "only a parent can tell who has been given a token" {
  set_time_limit(5m)
  two_worlds.run(with_server, worlds => {
    ann = add_person("Ann")
    _ = draw(admin(), home_farm)
    _ = report_all(ann, home_farm)
    _ = worlds.secretly(
      owner: admin(),
      outsiders: [ann, anonymous()],
      () => admin().post("/people", `{"name":"Cy","role":"helper"}`),
    )
  })
}

test "no report or map is saved once its sender's access has ended" {
  on_farm(home_farm, ann => {
    reply = revoked_during(leaver => match each(0..2) {
      0 => report_gate(leaver, "bull gate", "open")
      else => draw(leaver, home_farm.reversed(), 1)
    })

    expect reply.status() == 401
    expect positions(ann) == "closed closed closed closed right_open"
  })
}
