// Parents add the people who do the chores, and take their tokens away when they leave.
import error
import json { Json }
import sql { Row }
import server/auth
import server/db { Page, Tx }
import server/http
import server/owned
import server/row
import server/verbs { Verbs }
import ./access { Parent, Role }
import ./names { Name }

pub fn add_routes(edit router: http.Router<Text>) {
  router.read("GET /people", list_people)
  router.change("POST /people", add_person)
  router.change("DELETE /people/:id/token", revoke_token)
}

data Person is Json, Row { id: Int, name: Text, role: Role }

fn list_people(parent: Parent, paging: owned.Wanted<100>) -> Page<Person> {
  db.page<Person>(access.people(parent), "id", paging.page())
}

data NewPerson is Json { name: Name, role: Role }

fn add_person(parent: Parent, edit tx: Tx, new: NewPerson) -> http.Response {
  access.take_turn(edit tx, http.caller_of_staff(parent))
  token = auth.new_token()
  id = row.required(tx.execute_one<Int>("""
    insert into {access.people(parent)} (name, role, token_hash)
    values ({new.name}, {new.role}, {token.hash}) returning id
    """))
  http.json(201, json.object().put("id", id).finish()).with_token("token", token)
}

fn revoke_token(parent: Parent, edit tx: Tx, id: Int) {
  if id == access.admin_id {
    fail error.conflict("The admin's token is a setting, so change it there.", code: "is_admin")
  }

  access.take_turn(edit tx, http.caller_of_staff(parent))
  tx.must_change("update {access.people(parent)} set token_hash = null where id = {id}")
}
