// The tables, and the rules that the database keeps whichever program writes to it. Each table has
// a file in database/, with all that holds for it today. This file has only the order of the steps.
//
// A few rules are all that refuses an honest request, which then gets 409. Those are about a
// blockage that overlaps another or contradicts a run, maintenance that parts a release from its
// shots, the details of a mold that's in use, and a name that's taken. No route should be able to
// break any other. Those are a second check on the server's own, and a request that broke one would
// get 500. Both kinds also hold for an import, or a statement that's typed by hand.
part database/accounts
part database/blockages
part database/jobs
part database/limit_changes
part database/maintenance
part database/molds
part database/names
part database/presses
part database/releases
part database/retired
part database/runs
part database/saved_in

import server/db
import server/db_rules
import server/idempotency_sql

// These four are the steps of the builds that older_databases.tests starts from.

pub const steps_that_allowed_pairs: List<db.Step> = [
  // Another app has another id, so neither starts on the other's database.
  db.app_id("dffc1386d25fbe29"),
  idempotency_sql.create_table,
  create_account,
  create_press,
  create_mold,
  create_limit_change,
  create_run,
  create_blockage,
  new_blockage_fits_runs,
  blockage_still_fits_runs,
  create_maintenance,
  create_shot_release,
  mold_in_use_keeps_its_details,
  run_has_its_open_cavities,
  run_is_within_limit,
  run_is_only_voided,
  run_is_kept,
  blockage_is_kept,
  maintenance_is_kept,
  shot_release_is_kept,
  limit_change_is_kept,
  blockage_is_only_ended_or_voided,
  maintenance_is_only_voided,
  shot_release_is_only_voided,
  limit_change_is_final,
  run_keeps_its_origin,
  correction_voids_its_mistake,
  blockage_is_of_a_real_cavity,
  maintenance_keeps_releases_with_runs,
  new_blockage_keeps_open_cavities,
  blockage_still_keeps_open_cavities,
  drop_new_blockage_fits_runs,
  drop_blockage_still_fits_runs,
]

pub const steps_before_jobs = steps_that_allowed_pairs + [run_is_entered_once]

pub const steps_before_recorded_at = steps_before_jobs + [
  create_job,
  mold_with_a_job_keeps_its_details,
  running_job_keeps_its_shots,
  job_is_kept,
  job_is_only_ended,
  job_is_finished_by_its_run,
]

pub const steps_before_saved_in =
  steps_before_recorded_at + [add_job_recorded_at, job_keeps_its_recorded_at]

pub type Migrations {}

// At startup the server runs any of these that it hasn't run before. To change a table, declare a
// step in its file, and add it at the end here. Never edit or reorder a step that has run. When
// you drop a rule, take its declaration to database/retired.stet.
pub Migrations is db.Schema {
  steps = steps_before_saved_in + [
    index_job_by_time,
    create_set_saved_in,
    add_maintenance_saved_in,
    add_run_saved_in,
    add_shot_release_saved_in,
    maintenance_keeps_its_saved_in,
    run_keeps_its_saved_in,
    shot_release_keeps_its_saved_in,
    maintenance_parts_no_release,
    drop_maintenance_keeps_releases_with_runs,
    mold_is_kept,
    mold_keeps_its_id,
    create_refuse_taken_name,
    refuse_taken_mold_name,
    refuse_taken_press_name,
  ]
}
