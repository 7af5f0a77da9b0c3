// The table `account`. Its first row is the admin.
part of database

const create_account = db.step(
  "create_account",
  """
    create table account (
      id bigserial primary key,
      name text not null,
      role text not null check (role in ('operator', 'toolroom', 'supervisor', 'admin')),
      token_hash bytea unique,
      constraint admin_token_is_a_setting check (role <> 'admin' or token_hash is null));
    insert into account (name, role) values ('admin', 'admin')
    """,
)
