// Parents add the people who do the chores.
import json { Json }
import server/auth
import server/db { Tx }
import server/http
import server/row
import server/verbs { Verbs }
import ./access { Parent, Role }
import ./names { Name }

pub fn add_routes(edit router: http.Router<Text>) { router.change("POST /people", add_person) }

data NewPerson is Json { name: Name, role: Role }

fn add_person(parent: Parent, edit tx: Tx, new: NewPerson) -> http.Response {
  token = auth.new_token()
  id = row.required(tx.execute_one<Int>("""
    insert into {access.people(parent)} (name, role, token_hash)
    values ({new.name}, {new.role}, {token.hash}) returning id
    """))
  http.json(201, json.object().put("id", id).finish()).with_token("token", token)
}
