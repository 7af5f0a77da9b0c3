// The table `job`, and its rules.
part of database

const create_job = db.step(
  "create_job",
  """
    create table job (
      id bigserial primary key,
      mold_id bigint not null references mold,
      press_id bigint not null references press,
      planned_shots bigint not null check (planned_shots > 0),
      started_at timestamptz not null,
      started_by bigint not null references account,
      status text not null default 'running',
      ended_at timestamptz,
      ended_by bigint references account,
      run_id bigint unique references run,
      cancel_reason text,
      constraint job_fits_its_status check (case status
        when 'running' then num_nonnulls(ended_at, ended_by, run_id, cancel_reason) = 0
        when 'finished' then num_nulls(ended_at, ended_by, run_id) = 0 and cancel_reason is null
        when 'cancelled' then num_nulls(ended_at, ended_by, cancel_reason) = 0 and run_id is null
        else false end));
    create index job_by_mold on job (mold_id, id);
    create unique index one_job_on_a_mold on job (mold_id) where status = 'running';
    create unique index one_job_on_a_press on job (press_id) where status = 'running'
    """,
)

// It's null for a job that an older build entered, which it did as the job started. Filling
// those in would rewrite ended jobs, and miss any that it enters while it's still serving.
const add_job_recorded_at =
  db.step("add_job_recorded_at", "alter table job add column recorded_at timestamptz")

const index_job_by_time = db.step(
  "index_job_by_time",
  "create index concurrently if not exists job_by_time on job (mold_id, started_at)",
)

// ## While it runs

// A running job's planned shots fit the mold's current period, and it started in that period.
const keeps_held_shots: Literal = """
  not exists (
    select 1 from job
    cross join lateral (
      select coalesce(max(done_at), '-infinity') as begins from maintenance
      where maintenance.mold_id = mold.id and voided_at is null) period
    where job.mold_id = mold.id and job.status = 'running'
      and (job.started_at < period.begins
        or job.planned_shots
          + case when period.begins = '-infinity' then mold.opening_shots_since_maintenance else 0 end
          + (select coalesce(sum(shots), 0) from run
            where run.mold_id = mold.id and voided_at is null and run.started_at >= period.begins)
        > mold.shot_limit + (
          select coalesce(sum(extra_shots), 0) from shot_release
          where shot_release.mold_id = mold.id and voided_at is null and applies_at >= period.begins)))
  """

// This is checked after a write to any table that it reads: a mold, a job, a run, a maintenance or
// a release.
const running_job_keeps_its_shots =
  db_rules.always("running_job_keeps_its_shots", "mold", keeps_held_shots)

// ## It ends once, and stays on record

const job_is_only_ended = db_rules.on_update(
  "job_is_only_ended",
  "job",
  """
    old.status = 'running'
      and (new.id, new.mold_id, new.press_id, new.planned_shots, new.started_at, new.started_by)
        = (old.id, old.mold_id, old.press_id, old.planned_shots, old.started_at, old.started_by)
    """,
)

const job_is_finished_by_its_run = db_rules.on_update(
  "job_is_finished_by_its_run",
  "job",
  """
    new.run_id is null or exists (
      select 1 from run
      where id = new.run_id and mold_id = new.mold_id and press_id = new.press_id
        and started_at = new.started_at)
    """,
)

const job_keeps_its_recorded_at = db_rules.on_update(
  "job_keeps_its_recorded_at",
  "job",
  "new.recorded_at is not distinct from old.recorded_at",
)

const job_is_kept = db_rules.on_delete("job_is_kept", "job", "false")
