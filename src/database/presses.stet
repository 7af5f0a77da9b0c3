// The table `press`, whose names are kept apart by names.stet.
part of database

const create_press = db.step(
  "create_press",
  """
    create table press (id bigserial primary key, name text not null);
    create unique index press_name_taken on press (lower(name))
    """,
)

const refuse_taken_press_name = db.step(
  "refuse_taken_press_name",
  """
    create index press_by_name_key on press (name_key(name));
    create trigger refuse_taken_name after insert or update of name on press
    for each row execute function refuse_taken_name()
    """,
)
