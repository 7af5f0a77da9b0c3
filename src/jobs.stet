// Jobs, which are runs that are under way. A running job holds its mold, its press and its planned
// shots, so that the operator has a firm answer before the press starts.
import error
import json { Json }
import sql { Row }
import server/db { Db, Page, Tx }
import server/http { Created, SignedIn }
import server/row
import server/row_ids { Id }
import server/verbs { Verbs }
import ./access { JobCanceller, Jobs, LockedMold, RunLogger, RunningJob }
import ./blockages
import ./fields { Paging, Parts, Reason, Shots }
import ./maintenance
import ./presses
import ./rules { Counts, Shortfall }
import ./runs { Run }
import ./wear

pub fn add_routes(edit router: http.Router<Text>) {
  router.read("GET /jobs", list_running_jobs)
  router.read("GET /molds/:mold_id/jobs", list_jobs)
  router.change("POST /molds/:mold_id/jobs", start_job)
  router.change("POST /molds/:mold_id/jobs/:id/finish", finish_job)
  router.change("POST /molds/:mold_id/jobs/:id/cancel", cancel_job)
}

type Status = running | finished | cancelled
Status is Json
Status is Row

data Job is Row {
  id: Id<Jobs>,
  mold_id: Int,
  press_id: Int,
  planned_shots: Int,
  started_at: Moment,
  started_by: Int,
  recorded_at: Moment,
  status: Status,
  ended_at: Moment?,
  ended_by: Int?,
  run_id: Int?,
  cancel_reason: Text?,
}

Job is Json { writes_null = true }

// A job that was saved with no `recorded_at` was entered as it started.
const job_columns: Sql = """
  id, mold_id, press_id, planned_shots, started_at, started_by,
  coalesce(recorded_at, started_at) as recorded_at,
  status, ended_at, ended_by, run_id, cancel_reason
  """

fn as_shown(jobs: sql.Rows<Jobs>) -> sql.Rows<Job> { "select {job_columns} from {jobs}" }

fn list_running_jobs(_: SignedIn<Text>, paging: Paging) -> Page<Job> {
  db.page<Job>(as_shown(access.running_jobs()), "started_at, id", paging.page())
}

fn list_jobs(_: SignedIn<Text>, mold_id: Int, paging: Paging) -> Page<Job> {
  access.require_mold(mold_id)
  db.page<Job>(
    as_shown(access.job_history()).where("mold_id = {mold_id}"),
    "id desc",
    paging.page(),
  )
}

// `started_at` is for a job that's entered after its press has started.
data NewJob is Json { press_id: Int, planned_shots: Shots, started_at: Moment? = none }

fn start_job(logger: RunLogger, edit tx: Tx, mold_id: Int, new: NewJob) -> Created<Job> {
  // It's saved as it was sent, only if its mold and its press were free, and its shots fit.
  claim before insert(_, by, mold, saved) {
    by.id == logger.id
      and saved == new
      and mold.id == mold_id
      and last access.lock_mold returned mold
      and (if mold.job is some(job) { mold.now < job.started_at })
      and last find_on_press(_, new.press_id) returned none
      and last wear.in_period_of(_, mold, mold.now) returned so_far
      and so_far.shots_since_maintenance + new.planned_shots
        <= mold.shot_limit + so_far.released_shots
  }

  // It has the start that was given, which can't be a way to keep its shots out of today's count.
  claim before insert(_, _, mold, _, started_at) {
    started_at == (new.started_at else mold.now)
      and mold.tracked_from <= started_at <= mold.now
      and (new.started_at is none
        or last maintenance.was_done_after(_, mold, started_at) returned false)
  }

  // Nor is its run already on record.
  claim before insert(_, _, mold, _, started_at) {
    new.started_at is none or runs.require_not_entered(_, mold, new.press_id, started_at) returned _
  }

  // Nor has a cavity been blocked or unblocked since.
  claim before insert(_, _, mold, _, started_at) {
    last blockages.last_change(_, mold) returned found
      and (if found is some(changed_at) { changed_at <= started_at })
  }

  // Once its shots are found to fit, it's only refused if the cavities have changed since its
  // start, or it gives a start that's before the last maintenance or that a run already has.
  claim insert called
    or not (rules.hold returned _
      and (new.started_at is none
        or require_current_period returned _ and runs.require_not_entered returned _)
      and require_same_cavities returned _)

  claim before find_on_press { access.lock_press(_, new.press_id) returned true }
  claim succeeds == (insert returned _)

  mold = access.lock_mold(edit tx, mold_id)
  started_at = mold.time_of(new.started_at)
  if not access.lock_press(edit tx, new.press_id) { fail presses.unknown(new.press_id) }
  mold.require_no_job_at(mold.now)
  if find_on_press(edit tx, new.press_id) is some(id) {
    fail error.conflict("the press is busy with job {id}", code: "press_busy")
  }

  so_far = wear.in_period_of(edit tx, mold, mold.now)
  rules.hold(new.planned_shots, so_far) catch Shortfall(short) {
    fail error.conflict(
      "the planned shots exceed the mold's free shots by {short.shots}",
      code: "over_limit",
    )
  }

  // No route dates a record as late as `mold.now`, so a job that starts now is past both of these.
  // If maintenance was typed in by hand with a later time, the database refuses the job.
  if new.started_at is not none {
    require_current_period(edit tx, mold, started_at)
    runs.require_not_entered(edit tx, mold, new.press_id, started_at)  // Or it could never finish.
  }

  // This is asked of every job, since nothing else would catch a later blockage that was typed in.
  require_same_cavities(edit tx, mold, started_at)
  Created(insert(edit tx, logger, mold, new, started_at))
}

// A job's run counts in the period of its start. If that were over, the shots that the press is
// making now would never count toward the limit, so not even a supervisor may start one there.
fn require_current_period(edit tx: Tx, mold: LockedMold, started_at: Moment) {
  if maintenance.was_done_after(edit tx, mold, started_at) {
    fail error.forbidden(
      "a job can't start before the mold's last maintenance",
      code: "before_maintenance",
    )
  }
}

// A job makes one run, which is judged by the cavities that were open at its start.
fn require_same_cavities(edit tx: Tx, mold: LockedMold, started_at: Moment) {
  claim succeeds
    == (last blockages.last_change(_, mold) returned found
      and (if found is some(changed_at) { changed_at <= started_at }))

  if blockages.last_change(edit tx, mold) is some(changed_at) and changed_at > started_at {
    fail error.conflict(
      "the mold's open cavities last changed at {changed_at}; log the earlier shots as runs, and start the job from then",
      code: "cavities_changed",
    )
  }
}

// The id of the press's running job.
fn find_on_press(edit tx: Tx, press_id: Int) -> Int? {
  tx.one<Int>("select id from {access.running_jobs()} where press_id = {press_id}")
}

fn insert(
  edit tx: Tx,
  logger: RunLogger,
  mold: LockedMold,
  new: NewJob,
  started_at: Moment,
) -> Job {
  row.required(tx.execute_one<Job>("""
    insert into {logger.jobs(mold)} (
      mold_id, press_id, planned_shots, started_at, started_by, recorded_at)
    values ({mold.id}, {new.press_id}, {new.planned_shots}, {started_at}, {logger.id}, {mold.now})
    returning {job_columns}
    """))
}

// Fails unless the mold has a job with this id, and it's still running.
fn require_running(edit tx: Tx, mold: LockedMold, id: Int) -> RunningJob {
  if mold.job is some(job) and job.id == id { return job }

  _ = error.found(tx.find<Job>(as_shown(access.job_history()).where("mold_id = {mold.id}"), id))
  fail error.conflict("that job has already ended", code: "job_ended")
}

data Finish is Json { shots: Shots, good_parts: Parts, scrap_parts: Parts }

fn finish_job(logger: RunLogger, edit tx: Tx, mold_id: Int, id: Int, made: Finish) -> Created<Run> {
  // Only the running job that was named makes a run, which has the counts that were sent.
  claim before runs.log_for_job(_, by, mold, job, counts) {
    by.id == logger.id
      and mold.id == mold_id
      and mold.job == some(job)
      and job.id == id
      and counts.shots == made.shots
      and counts.good_parts == made.good_parts
      and counts.scrap_parts == made.scrap_parts
  }

  claim succeeds == (mark_finished returned _)

  mold = access.lock_mold(edit tx, mold_id)
  job = require_running(edit tx, mold, id)
  counts = Counts { shots: made.shots, good_parts: made.good_parts, scrap_parts: made.scrap_parts }
  run = runs.log_for_job(edit tx, logger, mold, job, counts)
  mark_finished(edit tx, logger, mold, job, run)
  Created(run)
}

fn mark_finished(edit tx: Tx, logger: RunLogger, mold: LockedMold, job: RunningJob, run: Run) {
  tx.must_change("""
    update {logger.jobs(mold)}
    set status = 'finished', ended_at = {mold.now}, ended_by = {logger.id}, run_id = {run.id}
    where id = {job.id}
    """)
}

data Cancel is Json { reason: Reason }

fn cancel_job(caller: JobCanceller, edit tx: Tx, mold_id: Int, id: Int, given: Cancel) -> Job {
  mold = access.lock_mold(edit tx, mold_id)
  job = require_running(edit tx, mold, id)
  row.required(tx.execute_one<Job>("""
    update {caller.job(job)}
    set status = 'cancelled', ended_at = {mold.now}, ended_by = {caller.id},
      cancel_reason = {given.reason}
    where id = {job.id} returning {job_columns}
    """))
}
