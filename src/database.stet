// The tables. `stet test` checks every statement in the program against them.
import server/db
import server/db_rules
import server/idempotency_sql

pub type Migrations {}

// At startup the server runs any of these that it hasn't run before. To change a table, add a step
// at the end, and never edit one that has run. For a rule that spans rows, such as a total, add a
// step from server/db_rules (`stet doc SQL-RULES.checked`).
pub Migrations is db.Schema {
  steps = [
    // Another app has another id, so neither starts on the other's database. Only change it if you
    // copy this project to begin a new app.
    db.app_id("9c1f765a180fbec7"),
    idempotency_sql.create_table,
    db.step(
      "create_account",
      """
        create table account (
          id bigserial primary key,
          name text not null,
          role text not null,
          token_hash bytea unique);
        insert into account (name, role) values ('admin', 'integration_lead')
        """,
    ),
    db.step(
      "create_board",
      """
        create table board (
          id bigserial primary key,
          name text not null unique,
          subsystem text not null)
        """,
    ),
    db.step(
      "create_revision",
      """
        create table revision (
          id bigserial primary key,
          board_id bigint not null references board on delete cascade,
          label text not null,
          unique (board_id, label),
          unique (board_id, id));

        -- A board can only have one of its own revisions installed.
        alter table board
          add column installed_revision_id bigint,
          add foreign key (id, installed_revision_id) references revision (board_id, id);

        create table connector (
          id bigserial primary key,
          revision_id bigint not null references revision on delete cascade,
          name text not null,
          part text not null,
          unique (revision_id, name));

        create table pin (
          id bigserial primary key,
          connector_id bigint not null references connector on delete cascade,
          number text not null,
          signal text not null,
          direction text not null
            check (direction in ('input', 'output', 'bidirectional', 'passive')),
          volts numeric,
          unique (connector_id, number))
        """,
    ),
    db_rules.on_update("revision_is_final", "revision", "false"),
    db_rules.on_update("connector_is_final", "connector", "false"),
    db_rules.on_update("pin_is_final", "pin", "false"),
    db.step(
      "create_wire",
      """
        create table cable (id bigserial primary key, name text not null unique);

        create table wire (
          id bigserial primary key,
          cable_id bigint not null references cable,
          a_pin_id bigint not null unique references pin,
          b_pin_id bigint not null unique references pin,
          check (a_pin_id <> b_pin_id));
        create index wire_by_cable on wire (cable_id, id)
        """,
    ),
  ]
}
