// The tables.
import server/db
import server/idempotency_sql

pub type Migrations {}

// At startup the server runs any of these that it hasn't run before. To change a table, add a step
// at the end, and never edit one that has run.
pub Migrations is db.Schema {
  steps = [
    db.app_id("5900006c44aa3902"),
    idempotency_sql.create_table,
    db.step(
      "create_person",
      """
        create table person (
          id bigserial primary key,
          name text not null,
          role text not null check (role in ('helper', 'parent')),
          token_hash bytea unique);
        insert into person (name, role) values ('admin', 'parent')
        """,
    ),
    db.step(
      "create_farm",
      """
        create table farm (
          id bigint primary key check (id = 1),
          version bigint not null,
          map jsonb not null);
        insert into farm values (1, 0, '\{"places": [], "gates": [], "groups": []}')
        """,
    ),
    db.step(
      "create_gate",
      """
        create table gate (
          name text primary key,
          is_swing boolean not null,
          position text not null,
          reported_at timestamptz,
          reported_by text,
          constraint position_suits_gate check (
            position = 'unknown'
            or (is_swing and position in ('left_open', 'right_open'))
            or (not is_swing and position in ('open', 'closed'))))
        """,
    ),
    db.step(
      "create_animal_group",
      """
        create table animal_group (
          name text primary key,
          seen_in text,
          seen_at timestamptz,
          seen_by text,
          could_be_in text[] not null,
          constraint could_be_where_seen check (seen_in is null or seen_in = any(could_be_in)))
        """,
    ),
  ]
}
