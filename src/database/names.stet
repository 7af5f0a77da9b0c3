// No two molds, and no two presses, have the same `name_key`. No route checks that, so the database
// alone refuses those requests.
//
// It can't be a unique index, since a database may already hold such a pair. Nor is it a rule,
// which would have every write to any mold take turns. Here only new names do, so that each sees
// the last.
part of database

const create_refuse_taken_name = db.step(
  "create_refuse_taken_name",
  """
    create function name_key(name text) returns text language sql immutable
    as $$ select replace(replace(lower(name), 'ß', 'ss'), 'ς', 'σ') $$;

    create function refuse_taken_name() returns trigger language plpgsql
    set search_path from current as $$
    declare is_taken boolean;
    begin
      if new.name = old.name then return null; end if;
      perform pg_advisory_xact_lock(tg_relid::bigint);
      execute format(
        'select exists (select 1 from %s where name_key(name) = name_key($1) and id <> $2)',
        tg_relid::regclass) into is_taken using new.name, new.id;
      if is_taken then
        raise unique_violation using
          constraint = tg_table_name || '_name_taken', message = 'that name is taken';
      end if;
      return null;
    end $$
    """,
)
