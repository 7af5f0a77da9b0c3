// The tables, and the rules that the database keeps whichever program writes to it.
import server/db
import server/idempotency_sql

pub type Migrations {}

// At startup the server runs any of these that it hasn't run before. To change a table, add a step
// at the end, and never edit one that has run.
pub Migrations is db.Schema {
  steps = [
    // Another app has another id, so neither starts on the other's database.
    db.app_id("dffc1386d25fbe29"),
    idempotency_sql.create_table,
    db.step(
      "create_account",
      """
        create table account (
          id bigserial primary key,
          name text not null,
          role text not null check (role in ('operator', 'toolroom', 'supervisor', 'admin')),
          token_hash bytea unique,
          constraint admin_token_is_a_setting check (role <> 'admin' or token_hash is null));
        insert into account (name, role) values ('admin', 'admin')
        """,
    ),
    db.step(
      "create_press",
      """
        create table press (id bigserial primary key, name text not null);
        create unique index press_name_taken on press (lower(name))
        """,
    ),
    db.step(
      "create_mold",
      """
        create table mold (
          id bigserial primary key,
          name text not null,
          cavities bigint not null check (cavities > 0),
          shot_limit bigint not null check (shot_limit > 0),
          tracked_from timestamptz not null,
          last_change_at timestamptz not null,
          opening_lifetime_shots bigint not null,
          opening_shots_since_maintenance bigint not null,
          check (opening_shots_since_maintenance between 0 and opening_lifetime_shots));
        create unique index mold_name_taken on mold (lower(name))
        """,
    ),
    db.step(
      "create_limit_change",
      """
        create table limit_change (
          id bigserial primary key,
          mold_id bigint not null references mold,
          previous_limit bigint not null,
          shot_limit bigint not null,
          reason text not null,
          recorded_by bigint not null references account,
          recorded_at timestamptz not null);
        create index limit_change_by_mold on limit_change (mold_id, id)
        """,
    ),
    db.step(
      "create_run",
      """
        create table run (
          id bigserial primary key,
          mold_id bigint not null references mold,
          press_id bigint not null references press,
          started_at timestamptz not null,
          shots bigint not null check (shots > 0),
          open_cavities bigint not null,
          good_parts bigint not null check (good_parts >= 0),
          scrap_parts bigint not null check (scrap_parts >= 0),
          recorded_by bigint not null references account,
          recorded_at timestamptz not null,
          constraint parts_reconcile check (good_parts + scrap_parts = shots * open_cavities));
        create index run_by_mold on run (mold_id, id);
        create index run_by_time on run (mold_id, started_at)
        """,
    ),
  ]
}
