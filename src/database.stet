// The tables, and the rules that the database keeps whichever program writes to it.
part database/blockages, database/retired, database/runs, database/saved_in

import server/db
import server/db_rules
import server/idempotency_sql

// A transaction's maintenance splits a period into pieces. If one were left short of releases while
// another had some to spare, shots that were released once could be made twice. A release that only
// this transaction's runs use is still to spare, unless it's new too.
//
// A short piece is always beside one of the new rows, so most rows need only the first test. The
// second goes through the period's records in order of time, as `keeps_open_cavities` does.
const parts_no_release: Literal = """
  not exists (
    select 1 from mold, (
      select coalesce(max(done_at), '-infinity') as begins, new.done_at as ends from maintenance
      where mold_id = new.mold_id and voided_at is null and done_at < new.done_at
      union all
      select new.done_at, coalesce(min(done_at), 'infinity') from maintenance
      where mold_id = new.mold_id and voided_at is null and done_at > new.done_at) side
    where mold.id = new.mold_id
      and case when side.begins = '-infinity' then mold.opening_shots_since_maintenance else 0 end + (
        select coalesce(sum(shots), 0) from run
        where mold_id = new.mold_id and voided_at is null
          and started_at >= side.begins and started_at < side.ends
      ) > mold.shot_limit + (
        select coalesce(sum(extra_shots), 0) from shot_release
        where mold_id = new.mold_id and voided_at is null
          and applies_at >= side.begins and applies_at < side.ends))
  or (
    select not (bool_or(piece.is_short) and bool_or(piece.has_spare and not piece.is_short)) from (
      select sum(swept.shots) - mold.shot_limit > sum(swept.released) as is_short,
        sum(swept.released) > greatest(0, sum(swept.shots) - mold.shot_limit)
          or coalesce(sum(swept.released) filter (where swept.is_old), 0)
            > greatest(0, sum(swept.shots) filter (where swept.is_old) - mold.shot_limit) as has_spare
      from mold, (
        select events.shots, events.released, events.saved_in is distinct from new.saved_in as is_old,
          sum(events.splits) over (order by events.at) as piece
        from (
          select done_at as at, 1 as splits, 0 as shots, 0 as released, saved_in from maintenance
          where mold_id = new.mold_id and voided_at is null
          union all
          select started_at, 0, shots, 0, saved_in from run
          where mold_id = new.mold_id and voided_at is null
          union all
          select applies_at, 0, 0, extra_shots, saved_in from shot_release
          where mold_id = new.mold_id and voided_at is null
          union all
          select '-infinity', 0, opening_shots_since_maintenance, 0, null from mold
          where id = new.mold_id) events, (
          select coalesce(max(done_at) filter (where done_at <= new.done_at), '-infinity') as begins,
            coalesce(min(done_at) filter (where done_at > new.done_at), 'infinity') as ends
          from maintenance
          where mold_id = new.mold_id and voided_at is null and saved_in is distinct from new.saved_in
          ) period
        where events.at >= period.begins and events.at < period.ends) swept
      where mold.id = new.mold_id
      group by swept.piece, mold.shot_limit) piece)
  """

const parts_a_release: Literal = "that time is between a release and the shots that it covers; void the release, and grant it again with their time as applies_at"

// A running job's planned shots fit the mold's current period, and it started in that period.
const keeps_held_shots: Literal = """
  not exists (
    select 1 from job
    cross join lateral (
      select coalesce(max(done_at), '-infinity') as begins from maintenance
      where maintenance.mold_id = mold.id and voided_at is null) period
    where job.mold_id = mold.id and job.status = 'running'
      and (job.started_at < period.begins
        or job.planned_shots
          + case when period.begins = '-infinity' then mold.opening_shots_since_maintenance else 0 end
          + (select coalesce(sum(shots), 0) from run
            where run.mold_id = mold.id and voided_at is null and run.started_at >= period.begins)
        > mold.shot_limit + (
          select coalesce(sum(extra_shots), 0) from shot_release
          where shot_release.mold_id = mold.id and voided_at is null and applies_at >= period.begins)))
  """

pub type Migrations {}

// At startup the server runs any of these that it hasn't run before. To change a table, add a step
// at the end, and never edit one that has run.
pub Migrations is db.Schema {
  steps = [
    // Another app has another id, so neither starts on the other's database.
    db.app_id("dffc1386d25fbe29"),
    idempotency_sql.create_table,
    db.step(
      "create_account",
      """
        create table account (
          id bigserial primary key,
          name text not null,
          role text not null check (role in ('operator', 'toolroom', 'supervisor', 'admin')),
          token_hash bytea unique,
          constraint admin_token_is_a_setting check (role <> 'admin' or token_hash is null));
        insert into account (name, role) values ('admin', 'admin')
        """,
    ),
    db.step(
      "create_press",
      """
        create table press (id bigserial primary key, name text not null);
        create unique index press_name_taken on press (lower(name))
        """,
    ),
    db.step(
      "create_mold",
      """
        create table mold (
          id bigserial primary key,
          name text not null,
          cavities bigint not null check (cavities > 0),
          shot_limit bigint not null check (shot_limit > 0),
          tracked_from timestamptz not null,
          last_change_at timestamptz not null,
          opening_lifetime_shots bigint not null,
          opening_shots_since_maintenance bigint not null,
          check (opening_shots_since_maintenance between 0 and opening_lifetime_shots));
        create unique index mold_name_taken on mold (lower(name))
        """,
    ),
    db.step(
      "create_limit_change",
      """
        create table limit_change (
          id bigserial primary key,
          mold_id bigint not null references mold,
          previous_limit bigint not null,
          shot_limit bigint not null,
          reason text not null,
          recorded_by bigint not null references account,
          recorded_at timestamptz not null);
        create index limit_change_by_mold on limit_change (mold_id, id)
        """,
    ),
    create_run,
    create_blockage,
    new_blockage_fits_runs,
    blockage_still_fits_runs,
    db.step(
      "create_maintenance",
      """
        create table maintenance (
          id bigserial primary key,
          mold_id bigint not null references mold,
          work text not null,
          done_at timestamptz not null,
          recorded_by bigint not null references account,
          recorded_at timestamptz not null,
          voided_at timestamptz,
          voided_by bigint references account,
          void_reason text,
          check (num_nulls(voided_at, voided_by, void_reason) in (0, 3)));
        create index maintenance_by_mold on maintenance (mold_id, id)
        """,
    ),
    db.step(
      "create_shot_release",
      """
        create table shot_release (
          id bigserial primary key,
          mold_id bigint not null references mold,
          extra_shots bigint not null check (extra_shots > 0),
          reason text not null,
          applies_at timestamptz not null,
          recorded_by bigint not null references account,
          recorded_at timestamptz not null,
          voided_at timestamptz,
          voided_by bigint references account,
          void_reason text,
          check (num_nulls(voided_at, voided_by, void_reason) in (0, 3)));
        create index shot_release_by_mold on shot_release (mold_id, id)
        """,
    ),
    db_rules.on_update(
      "mold_in_use_keeps_its_details",
      "mold",
      """
        new.cavities = old.cavities and new.tracked_from = old.tracked_from
          and new.opening_lifetime_shots = old.opening_lifetime_shots
          and new.opening_shots_since_maintenance = old.opening_shots_since_maintenance
        or not exists (select 1 from run where mold_id = new.id and voided_at is null)
          and not exists (select 1 from blockage where mold_id = new.id and voided_at is null)
          and not exists (select 1 from maintenance where mold_id = new.id and voided_at is null)
          and not exists (select 1 from shot_release where mold_id = new.id and voided_at is null)
        """,
      message: "only the name can change while the mold has records that aren't voided",
    ),
    run_has_its_open_cavities,
    run_is_within_limit,
    run_is_only_voided,
    run_is_kept,
    blockage_is_kept,
    db_rules.on_delete("maintenance_is_kept", "maintenance", "false"),
    db_rules.on_delete("shot_release_is_kept", "shot_release", "false"),
    db_rules.on_delete("limit_change_is_kept", "limit_change", "false"),
    blockage_is_only_ended_or_voided,

    // Nothing else that's on record is rewritten either, and a voiding is final.
    db_rules.on_update(
      "maintenance_is_only_voided",
      "maintenance",
      """
        old.voided_at is null
          and (new.id, new.mold_id, new.work, new.done_at, new.recorded_by, new.recorded_at)
            = (old.id, old.mold_id, old.work, old.done_at, old.recorded_by, old.recorded_at)
        """,
    ),
    db_rules.on_update(
      "shot_release_is_only_voided",
      "shot_release",
      """
        old.voided_at is null
          and (new.id, new.mold_id, new.extra_shots, new.reason, new.applies_at)
            = (old.id, old.mold_id, old.extra_shots, old.reason, old.applies_at)
          and (new.recorded_by, new.recorded_at) = (old.recorded_by, old.recorded_at)
        """,
    ),
    db_rules.on_update("limit_change_is_final", "limit_change", "false"),
    run_keeps_its_origin,
    correction_voids_its_mistake,
    blockage_is_of_a_real_cavity,
    maintenance_keeps_releases_with_runs,
    new_blockage_keeps_open_cavities,
    blockage_still_keeps_open_cavities,
    drop_new_blockage_fits_runs,
    drop_blockage_still_fits_runs,
    run_is_entered_once,
    db.step(
      "create_job",
      """
        create table job (
          id bigserial primary key,
          mold_id bigint not null references mold,
          press_id bigint not null references press,
          planned_shots bigint not null check (planned_shots > 0),
          started_at timestamptz not null,
          started_by bigint not null references account,
          status text not null default 'running',
          ended_at timestamptz,
          ended_by bigint references account,
          run_id bigint unique references run,
          cancel_reason text,
          constraint job_fits_its_status check (case status
            when 'running' then num_nonnulls(ended_at, ended_by, run_id, cancel_reason) = 0
            when 'finished' then num_nulls(ended_at, ended_by, run_id) = 0 and cancel_reason is null
            when 'cancelled' then num_nulls(ended_at, ended_by, cancel_reason) = 0 and run_id is null
            else false end));
        create index job_by_mold on job (mold_id, id);
        create unique index one_job_on_a_mold on job (mold_id) where status = 'running';
        create unique index one_job_on_a_press on job (press_id) where status = 'running'
        """,
    ),
    db_rules.on_update(
      "mold_with_a_job_keeps_its_details",
      "mold",
      """
        new.cavities = old.cavities and new.tracked_from = old.tracked_from
          and new.opening_lifetime_shots = old.opening_lifetime_shots
          and new.opening_shots_since_maintenance = old.opening_shots_since_maintenance
        or not exists (select 1 from job where mold_id = new.id and status = 'running')
        """,
      message: "only the name can change while the mold has records that aren't voided",
    ),
    db_rules.always("running_job_keeps_its_shots", "mold", keeps_held_shots),
    db_rules.on_delete("job_is_kept", "job", "false"),
    db_rules.on_update(
      "job_is_only_ended",
      "job",
      """
        old.status = 'running'
          and (new.id, new.mold_id, new.press_id, new.planned_shots, new.started_at, new.started_by)
            = (old.id, old.mold_id, old.press_id, old.planned_shots, old.started_at, old.started_by)
        """,
    ),
    db_rules.on_update(
      "job_is_finished_by_its_run",
      "job",
      """
        new.run_id is null or exists (
          select 1 from run
          where id = new.run_id and mold_id = new.mold_id and press_id = new.press_id
            and started_at = new.started_at)
        """,
    ),

    // It's null for a job that an older build entered, which it did as the job started. Filling
    // those in would rewrite ended jobs, and miss any that it enters while it's still serving.
    db.step("add_job_recorded_at", "alter table job add column recorded_at timestamptz"),
    db_rules.on_update(
      "job_keeps_its_recorded_at",
      "job",
      "new.recorded_at is not distinct from old.recorded_at",
    ),
    db.step(
      "index_job_by_time",
      "create index concurrently if not exists job_by_time on job (mold_id, started_at)",
    ),
    create_set_saved_in,
    db.step(
      "add_maintenance_saved_in",
      """
        alter table maintenance add column saved_in bigint;
        create trigger set_saved_in before insert on maintenance for each row execute function set_saved_in()
        """,
    ),
    add_run_saved_in,
    db.step(
      "add_shot_release_saved_in",
      """
        alter table shot_release add column saved_in bigint;
        create trigger set_saved_in before insert on shot_release for each row execute function set_saved_in()
        """,
    ),
    db_rules.on_update("maintenance_keeps_its_saved_in", "maintenance", keeps_saved_in),
    run_keeps_its_saved_in,
    db_rules.on_update("shot_release_keeps_its_saved_in", "shot_release", keeps_saved_in),
    db_rules.on_insert(
      "maintenance_parts_no_release",
      "maintenance",
      parts_no_release,
      message: parts_a_release,
    ),
    drop_maintenance_keeps_releases_with_runs,

    // A foreign key would let a mold go if the same statement gave its id to another.
    db_rules.on_delete("mold_is_kept", "mold", "false"),
    db_rules.on_update("mold_keeps_its_id", "mold", "new.id = old.id"),

    // No two molds, and no two presses, have the same `name_key`. That can't be a unique index,
    // since a database may already hold such a pair. Nor is it a rule, which would have every write
    // to any mold take turns. Here only new names do, so that each sees the last.
    db.step(
      "create_refuse_taken_name",
      """
        create function name_key(name text) returns text language sql immutable
        as $$ select replace(replace(lower(name), 'ß', 'ss'), 'ς', 'σ') $$;

        create function refuse_taken_name() returns trigger language plpgsql
        set search_path from current as $$
        declare is_taken boolean;
        begin
          if new.name = old.name then return null; end if;
          perform pg_advisory_xact_lock(tg_relid::bigint);
          execute format(
            'select exists (select 1 from %s where name_key(name) = name_key($1) and id <> $2)',
            tg_relid::regclass) into is_taken using new.name, new.id;
          if is_taken then
            raise unique_violation using
              constraint = tg_table_name || '_name_taken', message = 'that name is taken';
          end if;
          return null;
        end $$
        """,
    ),
    db.step(
      "refuse_taken_mold_name",
      """
        create index mold_by_name_key on mold (name_key(name));
        create trigger refuse_taken_name after insert or update of name on mold
        for each row execute function refuse_taken_name()
        """,
    ),
    db.step(
      "refuse_taken_press_name",
      """
        create index press_by_name_key on press (name_key(name));
        create trigger refuse_taken_name after insert or update of name on press
        for each row execute function refuse_taken_name()
        """,
    ),
  ]
}
