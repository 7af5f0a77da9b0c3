// The column `saved_in`, which runs, maintenance and releases have. A rule sees the tables as they
// are at the commit, so this tells `parts_no_release` which rows are new. It's the id of the
// transaction that added the row, whatever the statement gave, and is null for a row from before
// the column.
part of database

const create_set_saved_in = db.step(
  "create_set_saved_in",
  """
    create function set_saved_in() returns trigger language plpgsql
    as $$ begin new.saved_in := txid_current(); return new; end $$
    """,
)

const keeps_saved_in: Literal = "new.saved_in is not distinct from old.saved_in"
