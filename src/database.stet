// The tables. `stet test` checks every statement in the program against them.
import server/db
import server/db_rules
import server/idempotency_sql

pub type Migrations {}

// At startup the server runs any of these that it hasn't run before. To change a table, add a step
// at the end, and never edit one that has run. For a rule that spans rows, such as a total, add a
// step from server/db_rules (`stet doc SQL-RULES.checked`).
pub Migrations is db.Schema {
  steps = [
    // Another app has another id, so neither starts on the other's database. Only change it if you
    // copy this project to begin a new app.
    db.app_id("9c1f765a180fbec7"),
    idempotency_sql.create_table,
    db.step(
      "create_account",
      """
        create table account (
          id bigserial primary key,
          name text not null,
          role text not null,
          token_hash bytea unique);
        insert into account (name, role) values ('admin', 'integration_lead')
        """,
    ),
    db.step(
      "create_board",
      """
        create table board (
          id bigserial primary key,
          name text not null unique,
          subsystem text not null)
        """,
    ),
    db.step(
      "create_revision",
      """
        create table revision (
          id bigserial primary key,
          board_id bigint not null references board on delete cascade,
          label text not null,
          unique (board_id, label),
          unique (board_id, id));

        -- A board can only have one of its own revisions installed.
        alter table board
          add column installed_revision_id bigint,
          add foreign key (id, installed_revision_id) references revision (board_id, id);

        create table connector (
          id bigserial primary key,
          revision_id bigint not null references revision on delete cascade,
          name text not null,
          part text not null,
          unique (revision_id, name));

        create table pin (
          id bigserial primary key,
          connector_id bigint not null references connector on delete cascade,
          number text not null,
          signal text not null,
          direction text not null
            check (direction in ('input', 'output', 'bidirectional', 'passive')),
          volts numeric,
          unique (connector_id, number))
        """,
    ),
    db_rules.on_update("revision_is_final", "revision", "false"),
    db_rules.on_update("connector_is_final", "connector", "false"),
    db_rules.on_update("pin_is_final", "pin", "false"),
    db.step(
      "create_wire",
      """
        create table cable (id bigserial primary key, name text not null unique);

        create table wire (
          id bigserial primary key,
          cable_id bigint not null references cable,
          a_pin_id bigint not null unique references pin,
          b_pin_id bigint not null unique references pin,
          check (a_pin_id <> b_pin_id));
        create index wire_by_cable on wire (cable_id, id)
        """,
    ),
    db.step("index_installed_revision", "create index on board (installed_revision_id)"),

    // The unique keys above cover two ends of the same side, and this covers an a and a b.
    db_rules.always(
      "pin_holds_one_wire",
      "wire",
      "not exists (select 1 from wire other where other.b_pin_id = wire.a_pin_id)",
    ),
    db_rules.always(
      "end_a_is_installed",
      "wire",
      """
        exists (
          select 1 from pin
          join connector on connector.id = pin.connector_id
          join board on board.installed_revision_id = connector.revision_id
          where pin.id = wire.a_pin_id)
        """,
    ),
    db_rules.always(
      "end_b_is_installed",
      "wire",
      """
        exists (
          select 1 from pin
          join connector on connector.id = pin.connector_id
          join board on board.installed_revision_id = connector.revision_id
          where pin.id = wire.b_pin_id)
        """,
    ),

    // An undeclared voltage is null, so it's never different from another.
    db_rules.always(
      "wire_is_safe",
      "wire",
      """
        not exists (
          select 1 from pin a, pin b
          where a.id = wire.a_pin_id and b.id = wire.b_pin_id
            and (a.volts <> b.volts or (a.direction = 'output' and b.direction = 'output')))
        """,
    ),
    db.step(
      "create_swap",
      """
        create table swap (
          id bigserial primary key,
          board_id bigint not null references board,
          from_revision_id bigint not null references revision,
          to_revision_id bigint not null references revision,
          account_id bigint not null references account,
          swapped_at timestamptz not null default now(),
          cables jsonb not null);
        create index swap_by_board on swap (board_id, id)
        """,
    ),
    db_rules.on_update("swap_is_final", "swap", "false"),
    db_rules.on_delete("swap_is_kept", "swap", "false"),

    // Any lead may write to a board, since its first revision is installed as it's recorded. After
    // that, its revision only changes as its newest swap says, so the workshop always has a list.
    db_rules.on_update(
      "revision_changes_by_swap",
      "board",
      """
        old.installed_revision_id is null
          or old.installed_revision_id = new.installed_revision_id
          or exists (
            select 1 from swap join account on account.id = swap.account_id
            where swap.id = (select max(id) from swap newest where newest.board_id = new.id)
              and swap.from_revision_id = old.installed_revision_id
              and swap.to_revision_id = new.installed_revision_id
              and account.role = 'integration_lead')
        """,
    ),

    // `wire` is the whole wire as it was, since its boards and pins may be deleted too. An older
    // build would say `keep` for its cable, so one must not start.
    db.step(
      "create_deleted_wire",
      """
        create table deleted_wire (
          id bigint primary key,
          cable_id bigint not null references cable on delete cascade,
          a_pin_id bigint not null,
          b_pin_id bigint not null,
          a_board_id bigint not null,
          b_board_id bigint not null,
          wire jsonb not null);
        create index deleted_wire_by_cable on deleted_wire (cable_id, a_pin_id, b_pin_id);
        create index deleted_wire_by_a_board on deleted_wire (a_board_id);
        create index deleted_wire_by_b_board on deleted_wire (b_board_id)
        """,
    ).block_rollback(),

    // The first account signs in by ADMIN_TOKEN alone.
    db.step(
      "admin_has_no_stored_token",
      """
        update account set token_hash = null where id = 1;
        alter table account
          add constraint admin_has_no_stored_token check (id <> 1 or token_hash is null)
        """,
    ),

    // A pin's voltage and direction may be corrected, as long as `wire_is_safe` still holds. Each
    // step commits by itself, so the new rule is in place before the old one goes.
    db_rules.on_update(
      "pin_is_only_corrected",
      "pin",
      """
        new.id = old.id and new.connector_id = old.connector_id
          and new.number = old.number and new.signal = old.signal
        """,
    ),
    db_rules.drop("pin_is_final"),

    // A wire is new until a list has told the workshop to put it in. An older build would say
    // `keep` for its cable, and couldn't read that list, so one must not start.
    db.step("add_wire_is_new", "alter table wire add column is_new boolean not null default false")
      .block_rollback(),
    db.step(
      "add_deleted_wire_is_new",
      """
        alter table deleted_wire add column is_new boolean not null default false;
        create index deleted_wire_by_a_pin on deleted_wire (a_pin_id);
        create index deleted_wire_by_b_pin on deleted_wire (b_pin_id)
        """,
    ),

    // Whether any swap's list has the cable. The lists are too large to search for each wire.
    db.step(
      "add_cable_is_listed",
      """
        alter table cable add column is_listed boolean not null default false;
        update cable set is_listed = true
        where id in (select jsonb_path_query(cables, 'strict $[*].cable_id')::bigint from swap)
        """,
    ),
  ]
}
