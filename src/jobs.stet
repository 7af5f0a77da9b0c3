// Jobs, which are runs that are under way. A running job holds its mold, its press and its planned
// shots, so that the operator has a firm answer before the press starts.
import error
import json { Json }
import sql { Row }
import server/db { Page, Tx }
import server/http { Created, SignedIn }
import server/row
import server/row_ids { Id }
import server/verbs { Verbs }
import ./access { Jobs, LockedMold, RunLogger }
import ./fields { Paging, Shots }
import ./presses
import ./rules { Shortfall }
import ./wear

pub fn add_routes(edit router: http.Router<Text>) {
  router.read("GET /jobs", list_running_jobs)
  router.read("GET /molds/:mold_id/jobs", list_jobs)
  router.change("POST /molds/:mold_id/jobs", start_job)
}

type Status = running | finished | cancelled
Status is Json
Status is Row

data Job is Row {
  id: Id<Jobs>,
  mold_id: Int,
  press_id: Int,
  planned_shots: Int,
  started_at: Moment,
  started_by: Int,
  status: Status,
  ended_at: Moment?,
  ended_by: Int?,
  run_id: Int?,
  cancel_reason: Text?,
}

Job is Json { writes_null = true }

fn list_running_jobs(_: SignedIn<Text>, paging: Paging) -> Page<Job> {
  db.page<Job>(access.running_jobs(), "started_at, id", paging.page())
}

fn list_jobs(_: SignedIn<Text>, mold_id: Int, paging: Paging) -> Page<Job> {
  access.require_mold(mold_id)
  db.page<Job>(access.job_history().where("mold_id = {mold_id}"), "id desc", paging.page())
}

data NewJob is Json { press_id: Int, planned_shots: Shots }

fn start_job(logger: RunLogger, edit tx: Tx, mold_id: Int, new: NewJob) -> Created<Job> {
  mold = access.lock_mold(edit tx, mold_id)
  if not access.lock_press(edit tx, new.press_id) { fail presses.unknown(new.press_id) }
  mold.require_no_job_at(mold.now)
  if find_on_press(edit tx, new.press_id) is some(id) {
    fail error.conflict("the press is busy with job {id}", code: "press_busy")
  }

  so_far = wear.in_period_of(edit tx, mold, mold.now)
  rules.hold(new.planned_shots, so_far) catch Shortfall(short) {
    fail error.conflict(
      "the planned shots exceed the mold's free shots by {short.shots}",
      code: "over_limit",
    )
  }

  Created(insert(edit tx, logger, mold, new))
}

// The id of the press's running job.
fn find_on_press(edit tx: Tx, press_id: Int) -> Int? {
  tx.one<Int>("select id from {access.running_jobs()} where press_id = {press_id}")
}

fn insert(edit tx: Tx, logger: RunLogger, mold: LockedMold, new: NewJob) -> Job {
  row.required(tx.execute_one<Job>("""
    insert into {logger.jobs(mold)} (mold_id, press_id, planned_shots, started_at, started_by)
    values ({mold.id}, {new.press_id}, {new.planned_shots}, {mold.now}, {logger.id})
    returning *
    """))
}
