// The table `run`, and its rules. A run also has to leave a running job its shots (jobs.stet).
part of database

const create_run = db.step(
  "create_run",
  """
    create table run (
      id bigserial primary key,
      mold_id bigint not null references mold,
      press_id bigint not null references press,
      started_at timestamptz not null,
      shots bigint not null check (shots > 0),
      open_cavities bigint not null,
      good_parts bigint not null check (good_parts >= 0),
      scrap_parts bigint not null check (scrap_parts >= 0),
      replaces_id bigint unique references run,
      recorded_by bigint not null references account,
      recorded_at timestamptz not null,
      voided_at timestamptz,
      voided_by bigint references account,
      void_reason text,
      check (num_nulls(voided_at, voided_by, void_reason) in (0, 3)),
      constraint parts_reconcile check (good_parts + scrap_parts = shots * open_cavities));
    create index run_by_mold on run (mold_id, id);
    create index run_by_time on run (mold_id, started_at)
    """,
)

const add_run_saved_in = db.step(
  "add_run_saved_in",
  """
    alter table run add column saved_in bigint;
    create trigger set_saved_in before insert on run for each row execute function set_saved_in()
    """,
)

// ## Adding one

const run_has_its_open_cavities = db_rules.on_insert(
  "run_has_its_open_cavities",
  "run",
  """
    new.open_cavities = (select cavities from mold where id = new.mold_id) - (
      select count(*) from blockage
      where mold_id = new.mold_id and voided_at is null and blocked_at <= new.started_at
        and (unblocked_at is null or unblocked_at > new.started_at))
    """,
)

// The new run's period is within the limit and its releases, or the run is a correction that adds
// no shots. This is written apart from wear.stet, so that one slip doesn't get past both.
const is_within_limit: Literal = """
  exists (
    select 1 from run mistake
    where mistake.id = new.replaces_id and mistake.mold_id = new.mold_id
      and mistake.started_at = new.started_at and mistake.voided_at is not null
      and mistake.shots >= new.shots)
  or exists (
    select 1 from mold, (
      select
        (select max(done_at) from maintenance
          where mold_id = new.mold_id and voided_at is null and done_at <= new.started_at) as begins,
        (select min(done_at) from maintenance
          where mold_id = new.mold_id and voided_at is null and done_at > new.started_at) as ends
      ) period
    where mold.id = new.mold_id
      and case when period.begins is null then mold.opening_shots_since_maintenance else 0 end + (
        select coalesce(sum(shots), 0) from run
        where mold_id = new.mold_id and voided_at is null
          and started_at >= coalesce(period.begins, '-infinity')
          and started_at < coalesce(period.ends, 'infinity')
      ) <= mold.shot_limit + (
        select coalesce(sum(extra_shots), 0) from shot_release
        where mold_id = new.mold_id and voided_at is null
          and applies_at >= coalesce(period.begins, '-infinity')
          and applies_at < coalesce(period.ends, 'infinity')))
  """

const run_is_within_limit = db_rules.on_insert("run_is_within_limit", "run", is_within_limit)

// A correction may be let off the limit because it gives back its mistake's shots. If that was
// voided earlier, other runs may have used them since.
const correction_voids_its_mistake = db_rules.on_insert(
  "correction_voids_its_mistake",
  "run",
  """
    new.replaces_id is null or exists (
      select 1 from run mistake
      where mistake.id = new.replaces_id and mistake.mold_id = new.mold_id
        and mistake.started_at = new.started_at and mistake.voided_at = new.recorded_at)
    """,
)

// This can't be a unique index, since a database may already hold a run twice. That's also why
// a correction that keeps its press is let off.
const run_is_entered_once = db_rules.on_insert(
  "run_is_entered_once",
  "run",
  """
    not exists (
      select 1 from run other
      where other.mold_id = new.mold_id and other.press_id = new.press_id
        and other.started_at = new.started_at and other.voided_at is null and other.id <> new.id)
    or exists (
      select 1 from run mistake
      where mistake.id = new.replaces_id and mistake.mold_id = new.mold_id
        and mistake.press_id = new.press_id)
    """,
)

// ## It stays on record

const run_is_only_voided = db_rules.on_update(
  "run_is_only_voided",
  "run",
  """
    old.voided_at is null
      and (new.mold_id, new.press_id, new.started_at, new.shots, new.good_parts, new.scrap_parts)
        = (old.mold_id, old.press_id, old.started_at, old.shots, old.good_parts, old.scrap_parts)
    """,
)

// These two have the columns that `run_is_only_voided` leaves out.
const run_keeps_its_origin = db_rules.on_update(
  "run_keeps_its_origin",
  "run",
  """
    (new.id, new.open_cavities, new.replaces_id, new.recorded_by, new.recorded_at)
      is not distinct from
      (old.id, old.open_cavities, old.replaces_id, old.recorded_by, old.recorded_at)
    """,
)

const run_keeps_its_saved_in = db_rules.on_update("run_keeps_its_saved_in", "run", keeps_saved_in)

const run_is_kept = db_rules.on_delete("run_is_kept", "run", "false")
