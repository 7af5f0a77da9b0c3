// The table `mold`, and its rules. No route checks its name (names.stet) or the two rules on its
// details, so the database alone refuses those requests. A lower limit also has to leave a running
// job its shots (jobs.stet).
part of database

const create_mold = db.step(
  "create_mold",
  """
    create table mold (
      id bigserial primary key,
      name text not null,
      cavities bigint not null check (cavities > 0),
      shot_limit bigint not null check (shot_limit > 0),
      tracked_from timestamptz not null,
      last_change_at timestamptz not null,
      opening_lifetime_shots bigint not null,
      opening_shots_since_maintenance bigint not null,
      check (opening_shots_since_maintenance between 0 and opening_lifetime_shots));
    create unique index mold_name_taken on mold (lower(name))
    """,
)

const refuse_taken_mold_name = db.step(
  "refuse_taken_mold_name",
  """
    create index mold_by_name_key on mold (name_key(name));
    create trigger refuse_taken_name after insert or update of name on mold
    for each row execute function refuse_taken_name()
    """,
)

// ## Its details stay as they are while other records rest on them

const mold_in_use_keeps_its_details = db_rules.on_update(
  "mold_in_use_keeps_its_details",
  "mold",
  """
    new.cavities = old.cavities and new.tracked_from = old.tracked_from
      and new.opening_lifetime_shots = old.opening_lifetime_shots
      and new.opening_shots_since_maintenance = old.opening_shots_since_maintenance
    or not exists (select 1 from run where mold_id = new.id and voided_at is null)
      and not exists (select 1 from blockage where mold_id = new.id and voided_at is null)
      and not exists (select 1 from maintenance where mold_id = new.id and voided_at is null)
      and not exists (select 1 from shot_release where mold_id = new.id and voided_at is null)
    """,
  message: "only the name can change while the mold has records that aren't voided",
)

const mold_with_a_job_keeps_its_details = db_rules.on_update(
  "mold_with_a_job_keeps_its_details",
  "mold",
  """
    new.cavities = old.cavities and new.tracked_from = old.tracked_from
      and new.opening_lifetime_shots = old.opening_lifetime_shots
      and new.opening_shots_since_maintenance = old.opening_shots_since_maintenance
    or not exists (select 1 from job where mold_id = new.id and status = 'running')
    """,
  message: "only the name can change while the mold has records that aren't voided",
)

// ## It stays on record

// A foreign key would let a mold go if the same statement gave its id to another.
const mold_is_kept = db_rules.on_delete("mold_is_kept", "mold", "false")
const mold_keeps_its_id = db_rules.on_update("mold_keeps_its_id", "mold", "new.id = old.id")
