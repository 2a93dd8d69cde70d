// Who is calling, and which rows they may reach. A statement takes each table from one of these
// functions, so a handler can't forget who may use it.

import error
import json { Json }
import keys
import sql { Row }
import server/auth
import server/db
import server/http { SignedIn, Staff }
import server/row
import server/tables

// In order of rank, since the library knows a role by its number.
pub type Role = helper | parent
pub Role is Json
pub Role is Row

pub type Parent = Staff<Text>

// Anyone who does the chores, which includes the parents.
pub type Hand = SignedIn<Text>

// The first migration adds this person, who is a parent.
pub const admin_id = 1

data TokenOwner is Row { id: Int, role: Role }

// The admin's token is a setting. Every other is stored, as its hash.
pub fn sign_in(request: http.SignInRequest, admin_token: keys.Key) -> auth.SignIn<Text> {
  proof = auth.verify_key("ADMIN_TOKEN", request.bearer(), admin_token) catch e {
    return auth.key_unavailable(e)
  }

  if proof is not none {
    return auth.by_proof_lookup(proof, _ => :found("{admin_id}", Int(Role.parent)))
  }

  auth.by_hash(request.bearer(), hash => {
    owner = People.whole().find_by_token<TokenOwner>("token_hash", hash) else return :unknown
    :found("{owner.id}", Int(owner.role))
  })
}

pub type People {}
People is tables.Shared { name = "person" }

pub fn people(_: Parent) -> sql.Writable<People, sql.Everyone> { People.rows() }

pub fn name_of(edit tx: db.Tx, hand: Hand) -> Text {
  row.required(tx.one<Text>("select name from {People.rows()} where id::text = {hand.id}"))
}

// Fails if the caller's token has been ended since `sign_in` looked it up.
pub fn confirm_access(edit tx: db.Tx, hand: Hand) {
  _ = tx.one<Int>("""
    select id from {People.rows()}
    where id::text = {hand.id} and (token_hash is not null or id = {admin_id})
    """)
    else fail error.new(401, code: "token_ended")
}

// Its one row has the map.
pub type Farms {}
Farms is tables.Shared { name = "farm" }

pub fn farm(_: Hand) -> sql.Rows<Farms> { Farms.rows().read_only() }

pub fn farm_to_redraw(_: Parent) -> sql.Writable<Farms, sql.Everyone> { Farms.rows() }

// Every change does this before it reads anything, so that changes take turns.
pub fn take_turn(edit tx: db.Tx, hand: Hand) {
  lock_farm(edit tx)
  confirm_access(edit tx, hand)
}

pub fn lock_farm(edit tx: db.Tx) { _ = tx.one<Int>("select id from {Farms.rows()} for update") }

pub type Gates {}
Gates is tables.Shared { name = "gate" }

pub fn gates(_: Hand) -> sql.Writable<Gates, sql.Everyone> { Gates.rows() }

pub type Groups {}
Groups is tables.Shared { name = "animal_group" }

pub fn groups(_: Hand) -> sql.Writable<Groups, sql.Everyone> { Groups.rows() }
