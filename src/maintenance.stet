// Maintenance. Recording it changes no count and no run: it begins a new period (wear.stet). The
// database refuses a time that would part a release from the shots that it covers.
import error
import json { Json }
import sql { Row }
import server/db { Db, Page, Tx }
import server/http { Created, SignedIn }
import server/row
import server/row_ids { Id }
import server/tables
import server/verbs { Verbs }
import ./access { Jobs, LockedMold, Maintenances, Toolroom }
import ./fields { Paging, Reason }
import ./voiding { Voiding }
import ./wear

pub fn add_routes(edit router: http.Router<Text>) {
  router.read("GET /molds/:mold_id/maintenance", list_maintenance)
  router.change("POST /molds/:mold_id/maintenance", record_maintenance)
  router.change("POST /molds/:mold_id/maintenance/:id/void", void_maintenance)
}

data Maintenance is Row {
  id: Id<Maintenances>,
  mold_id: Int,
  work: Text,
  done_at: Moment,
  recorded_by: Int,
  recorded_at: Moment,
  voided_at: Moment?,
  voided_by: Int?,
  void_reason: Text?,
}

Maintenance is Json { writes_null = true }

pub fn was_done_after(edit tx: Tx, mold: LockedMold, time: Moment) -> Bool {
  tx.one<Int>("""
    select id from {access.maintenances()} where mold_id = {mold.id} and done_at > {time} limit 1
    """)
    is not none
}

fn list_maintenance(_: SignedIn<Text>, mold_id: Int, paging: Paging) -> Page<Maintenance> {
  access.require_mold(mold_id)
  db.page<Maintenance>(
    access.maintenance_history().where("mold_id = {mold_id}"),
    "id desc",
    paging.page(),
  )
}

data NewMaintenance is Json { work: Reason, done_at: Moment? = none }

fn record_maintenance(
  toolroom: Toolroom,
  edit tx: Tx,
  mold_id: Int,
  new: NewMaintenance,
) -> Created<Maintenance> {
  // It can't erase lifetime shots, since it reaches no other table, except to take the lock and to
  // read what a job needs.
  claim never uses tables.Shared.rows except [
    access.lock_mold,
    Toolroom.maintenances,
    last_finished_before,
    wear.protect_held_shots,
  ]

  // The new period begins when the caller says, on the mold that they name.
  claim before insert(_, _, mold, _, done_at) {
    mold.id == mold_id
      and done_at == (new.done_at else mold.now)
      and mold.tracked_from <= done_at <= mold.now
  }

  claim succeeds == (insert returned _ and wear.protect_held_shots returned _)

  mold = access.lock_mold(edit tx, mold_id)
  done_at = mold.time_of(new.done_at)
  mold.require_no_job_at(done_at)
  require_no_finished_job_at(edit tx, mold, done_at)
  saved = insert(edit tx, toolroom, mold, new.work, done_at)
  wear.protect_held_shots(edit tx, mold)  // A release that the job needs may now have ended.
  Created(saved)
}

// All of a job's shots count at its start, so maintenance inside it would clear those that were
// still to be made.
fn require_no_finished_job_at(edit tx: Tx, mold: LockedMold, time: Moment) {
  if last_finished_before(edit tx, mold, time) is some(job) and time < job.ends_at {
    fail error.conflict(
      "that time is inside job {job.id}, which ran from {job.started_at} until {job.ends_at}",
      code: "during_job",
    )
  }
}

// A job that's entered late may be finished long after its press stopped. So it lasts until its
// `ended_at`, or until the mold's next job starts if that's sooner.
data Span is Row { id: Int, started_at: Moment, ends_at: Moment }

// The last counted job to start before `time`, which is the only one that can last beyond it. Jobs
// with the same start don't end each other, and this gives the longest of them.
fn last_finished_before(edit tx: Tx, mold: LockedMold, time: Moment) -> Span? {
  claim never uses Db.write

  tx.one<Span>("""
    select id, started_at, least(ended_at, (
      select started_at from {counted_jobs()} where mold_id = {mold.id} and started_at >= {time}
      order by started_at limit 1)) as ends_at
    from {counted_jobs()} where mold_id = {mold.id} and started_at < {time}
    order by started_at desc, ended_at desc limit 1
    """)
}

// The finished jobs whose run still counts, or has a correction that does. A correction can itself
// be corrected.
fn counted_jobs() -> sql.Rows<Jobs> {
  access.job_history().where("""
    status = 'finished' and exists (
      with recursive version as (
        select run.id, run.voided_at from {access.run_history()} where run.id = job.run_id
        union
        select run.id, run.voided_at from {access.run_history()}
        join version on run.replaces_id = version.id)
      select 1 from version where version.voided_at is null)
    """)
}

fn insert(
  edit tx: Tx,
  toolroom: Toolroom,
  mold: LockedMold,
  work: Reason,
  done_at: Moment,
) -> Maintenance {
  row.required(tx.execute_one<Maintenance>("""
    insert into {toolroom.maintenances(mold)} (mold_id, work, done_at, recorded_by, recorded_at)
    values ({mold.id}, {work}, {done_at}, {toolroom.id}, {mold.now})
    returning *
    """))
}

// The periods on either side become one. That may show the mold to be past its limit, and is still
// allowed, since it's the truth, unless a running job has to be cancelled first.
fn void_maintenance(
  toolroom: Toolroom,
  edit tx: Tx,
  mold_id: Int,
  id: Int,
  given: Voiding,
) -> Maintenance {
  claim never uses tables.Shared.rows except [
    access.lock_mold,
    Toolroom.maintenances,
    wear.protect_held_shots,
  ]

  mold = access.lock_mold(edit tx, mold_id)
  voided: Maintenance =
    voiding.void(edit tx, toolroom.maintenances(mold), id, mold, toolroom.id, given.reason)
  wear.protect_held_shots(edit tx, mold)
  voided
}
