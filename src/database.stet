// The tables, and the rules that the database keeps whichever program writes to it.
part database/blockages
part database/jobs
part database/maintenance
part database/releases
part database/retired
part database/runs
part database/saved_in

import server/db
import server/db_rules
import server/idempotency_sql

pub type Migrations {}

// At startup the server runs any of these that it hasn't run before. To change a table, add a step
// at the end, and never edit one that has run.
pub Migrations is db.Schema {
  steps = [
    // Another app has another id, so neither starts on the other's database.
    db.app_id("dffc1386d25fbe29"),
    idempotency_sql.create_table,
    db.step(
      "create_account",
      """
        create table account (
          id bigserial primary key,
          name text not null,
          role text not null check (role in ('operator', 'toolroom', 'supervisor', 'admin')),
          token_hash bytea unique,
          constraint admin_token_is_a_setting check (role <> 'admin' or token_hash is null));
        insert into account (name, role) values ('admin', 'admin')
        """,
    ),
    db.step(
      "create_press",
      """
        create table press (id bigserial primary key, name text not null);
        create unique index press_name_taken on press (lower(name))
        """,
    ),
    db.step(
      "create_mold",
      """
        create table mold (
          id bigserial primary key,
          name text not null,
          cavities bigint not null check (cavities > 0),
          shot_limit bigint not null check (shot_limit > 0),
          tracked_from timestamptz not null,
          last_change_at timestamptz not null,
          opening_lifetime_shots bigint not null,
          opening_shots_since_maintenance bigint not null,
          check (opening_shots_since_maintenance between 0 and opening_lifetime_shots));
        create unique index mold_name_taken on mold (lower(name))
        """,
    ),
    db.step(
      "create_limit_change",
      """
        create table limit_change (
          id bigserial primary key,
          mold_id bigint not null references mold,
          previous_limit bigint not null,
          shot_limit bigint not null,
          reason text not null,
          recorded_by bigint not null references account,
          recorded_at timestamptz not null);
        create index limit_change_by_mold on limit_change (mold_id, id)
        """,
    ),
    create_run,
    create_blockage,
    new_blockage_fits_runs,
    blockage_still_fits_runs,
    create_maintenance,
    create_shot_release,
    db_rules.on_update(
      "mold_in_use_keeps_its_details",
      "mold",
      """
        new.cavities = old.cavities and new.tracked_from = old.tracked_from
          and new.opening_lifetime_shots = old.opening_lifetime_shots
          and new.opening_shots_since_maintenance = old.opening_shots_since_maintenance
        or not exists (select 1 from run where mold_id = new.id and voided_at is null)
          and not exists (select 1 from blockage where mold_id = new.id and voided_at is null)
          and not exists (select 1 from maintenance where mold_id = new.id and voided_at is null)
          and not exists (select 1 from shot_release where mold_id = new.id and voided_at is null)
        """,
      message: "only the name can change while the mold has records that aren't voided",
    ),
    run_has_its_open_cavities,
    run_is_within_limit,
    run_is_only_voided,
    run_is_kept,
    blockage_is_kept,
    maintenance_is_kept,
    shot_release_is_kept,
    db_rules.on_delete("limit_change_is_kept", "limit_change", "false"),
    blockage_is_only_ended_or_voided,
    maintenance_is_only_voided,
    shot_release_is_only_voided,
    db_rules.on_update("limit_change_is_final", "limit_change", "false"),
    run_keeps_its_origin,
    correction_voids_its_mistake,
    blockage_is_of_a_real_cavity,
    maintenance_keeps_releases_with_runs,
    new_blockage_keeps_open_cavities,
    blockage_still_keeps_open_cavities,
    drop_new_blockage_fits_runs,
    drop_blockage_still_fits_runs,
    run_is_entered_once,
    create_job,
    db_rules.on_update(
      "mold_with_a_job_keeps_its_details",
      "mold",
      """
        new.cavities = old.cavities and new.tracked_from = old.tracked_from
          and new.opening_lifetime_shots = old.opening_lifetime_shots
          and new.opening_shots_since_maintenance = old.opening_shots_since_maintenance
        or not exists (select 1 from job where mold_id = new.id and status = 'running')
        """,
      message: "only the name can change while the mold has records that aren't voided",
    ),
    running_job_keeps_its_shots,
    job_is_kept,
    job_is_only_ended,
    job_is_finished_by_its_run,
    add_job_recorded_at,
    job_keeps_its_recorded_at,
    index_job_by_time,
    create_set_saved_in,
    add_maintenance_saved_in,
    add_run_saved_in,
    add_shot_release_saved_in,
    maintenance_keeps_its_saved_in,
    run_keeps_its_saved_in,
    shot_release_keeps_its_saved_in,
    maintenance_parts_no_release,
    drop_maintenance_keeps_releases_with_runs,

    // A foreign key would let a mold go if the same statement gave its id to another.
    db_rules.on_delete("mold_is_kept", "mold", "false"),
    db_rules.on_update("mold_keeps_its_id", "mold", "new.id = old.id"),

    // No two molds, and no two presses, have the same `name_key`. That can't be a unique index,
    // since a database may already hold such a pair. Nor is it a rule, which would have every write
    // to any mold take turns. Here only new names do, so that each sees the last.
    db.step(
      "create_refuse_taken_name",
      """
        create function name_key(name text) returns text language sql immutable
        as $$ select replace(replace(lower(name), 'ß', 'ss'), 'ς', 'σ') $$;

        create function refuse_taken_name() returns trigger language plpgsql
        set search_path from current as $$
        declare is_taken boolean;
        begin
          if new.name = old.name then return null; end if;
          perform pg_advisory_xact_lock(tg_relid::bigint);
          execute format(
            'select exists (select 1 from %s where name_key(name) = name_key($1) and id <> $2)',
            tg_relid::regclass) into is_taken using new.name, new.id;
          if is_taken then
            raise unique_violation using
              constraint = tg_table_name || '_name_taken', message = 'that name is taken';
          end if;
          return null;
        end $$
        """,
    ),
    db.step(
      "refuse_taken_mold_name",
      """
        create index mold_by_name_key on mold (name_key(name));
        create trigger refuse_taken_name after insert or update of name on mold
        for each row execute function refuse_taken_name()
        """,
    ),
    db.step(
      "refuse_taken_press_name",
      """
        create index press_by_name_key on press (name_key(name));
        create trigger refuse_taken_name after insert or update of name on press
        for each row execute function refuse_taken_name()
        """,
    ),
  ]
}
