// The tables, and the rules that the database keeps whichever program writes to it.
import server/db
import server/idempotency_sql

pub type Migrations {}

// At startup the server runs any of these that it hasn't run before. To change a table, add a step
// at the end, and never edit one that has run.
pub Migrations is db.Schema {
  steps = [
    // Another app has another id, so neither starts on the other's database.
    db.app_id("dffc1386d25fbe29"),
    idempotency_sql.create_table,
    db.step(
      "create_account",
      """
        create table account (
          id bigserial primary key,
          name text not null,
          role text not null check (role in ('operator', 'toolroom', 'supervisor', 'admin')),
          token_hash bytea unique,
          constraint admin_token_is_a_setting check (role <> 'admin' or token_hash is null));
        insert into account (name, role) values ('admin', 'admin')
        """,
    ),
    db.step(
      "create_press",
      """
        create table press (id bigserial primary key, name text not null);
        create unique index press_name_taken on press (lower(name))
        """,
    ),
  ]
}
