// Rules that no longer hold. Every database still runs the step that adds each, and then the one
// that drops it, so they have to stay as they are.
part of database

// `keeps_open_cavities`, in blockages.stet, has taken this one's place.
const fits_runs: Literal = """
  not exists (
    select 1 from run join mold on mold.id = run.mold_id
    where run.mold_id = new.mold_id and run.voided_at is null and run.started_at >= new.blocked_at
      and run.open_cavities <> mold.cavities - (
        select count(*) from blockage
        where blockage.mold_id = run.mold_id and blockage.voided_at is null
          and tstzrange(blockage.blocked_at, blockage.unblocked_at) @> run.started_at))
  """

const new_blockage_fits_runs =
  db_rules.on_insert("new_blockage_fits_runs", "blockage", fits_runs, message: contradicts_a_run)

const blockage_still_fits_runs =
  db_rules.on_update("blockage_still_fits_runs", "blockage", fits_runs, message: contradicts_a_run)

const drop_new_blockage_fits_runs = db_rules.drop("new_blockage_fits_runs")
const drop_blockage_still_fits_runs = db_rules.drop("blockage_still_fits_runs")

// `parts_no_release`, in maintenance.stet, has taken this one's place.
const keeps_releases_with_runs: Literal = """
  (select min(sides.to_spare) >= 0 or max(sides.to_spare) <= 0 from (
    select (
        select coalesce(sum(extra_shots), 0) from shot_release
        where mold_id = new.mold_id and voided_at is null
          and applies_at >= side.begins and applies_at < side.ends
      ) - greatest(0, (
        select coalesce(sum(shots), 0) from run
        where mold_id = new.mold_id and voided_at is null
          and started_at >= side.begins and started_at < side.ends
      ) + case when side.begins = '-infinity' then mold.opening_shots_since_maintenance else 0 end
        - mold.shot_limit) as to_spare
    from mold, (
      select coalesce(max(done_at), '-infinity') as begins, new.done_at as ends from maintenance
      where mold_id = new.mold_id and voided_at is null and id <> new.id and done_at <= new.done_at
      union all
      select new.done_at, coalesce(min(done_at), 'infinity') from maintenance
      where mold_id = new.mold_id and voided_at is null and done_at > new.done_at) side
    where mold.id = new.mold_id) sides)
  """

const maintenance_keeps_releases_with_runs = db_rules.on_insert(
  "maintenance_keeps_releases_with_runs",
  "maintenance",
  keeps_releases_with_runs,
  message: parts_a_release,
)

const drop_maintenance_keeps_releases_with_runs =
  db_rules.drop("maintenance_keeps_releases_with_runs")
