// Cavities that are blocked off. A blockage covers the runs that start from `blocked_at` until just
// before `unblocked_at`. The database refuses one that would contradict a run that's been accepted.
import error
import json { Json }
import sql { Row }
import server/db { Page, Tx }
import server/http { Created, SignedIn }
import server/row
import server/row_ids { Id }
import server/verbs { Verbs }
import ./access { Blockages, LockedMold, Toolroom }
import ./fields { Cavities, CavityCount, Paging, Reason }
import ./voiding { Voiding }

pub fn add_routes(edit router: http.Router<Text>) {
  router.read("GET /molds/:mold_id/blockages", list_blockages)
  router.change("POST /molds/:mold_id/blockages", block)
  router.change("POST /molds/:mold_id/blockages/:id/unblock", unblock)
  router.change("POST /molds/:mold_id/blockages/:id/void", void_blockage)
  router.change("POST /molds/:mold_id/blockages/:id/correction", correct_blockage)
}

data Blockage is Row {
  id: Id<Blockages>,
  mold_id: Int,
  cavity: Int,
  reason: Text,
  blocked_at: Moment,
  unblocked_at: Moment?,
  unblocked_by: Int?,
  recorded_by: Int,
  recorded_at: Moment,
  voided_at: Moment?,
  voided_by: Int?,
  void_reason: Text?,
}

Blockage is Json { writes_null = true }

pub fn open_cavities(edit tx: Tx, mold: LockedMold, time: Moment) -> CavityCount {
  row.required(tx.one<CavityCount>("""
    select {mold.cavities} - count(*) from {access.blockages()}
    where mold_id = {mold.id} and tstzrange(blocked_at, unblocked_at) @> {time}::timestamptz
    """))
}

// When a cavity of the mold was last blocked or unblocked.
pub fn last_change(edit tx: Tx, mold: LockedMold) -> Moment? {
  tx.one<Moment>("""
    select coalesce(unblocked_at, blocked_at) as changed_at from {access.blockages()}
    where mold_id = {mold.id} order by changed_at desc limit 1
    """)
}

fn list_blockages(_: SignedIn<Text>, mold_id: Int, paging: Paging) -> Page<Blockage> {
  access.require_mold(mold_id)
  db.page<Blockage>(
    access.blockage_history().where("mold_id = {mold_id}"),
    "id desc",
    paging.page(),
  )
}

// Cavities are numbered from 1. One that has already been reopened has an `unblocked_at`.
data NewBlockage is Json {
  cavity: Cavities,
  reason: Reason,
  blocked_at: Moment? = none,
  unblocked_at: Moment? = none,
}

fn block(toolroom: Toolroom, edit tx: Tx, mold_id: Int, new: NewBlockage) -> Created<Blockage> {
  mold = access.lock_mold(edit tx, mold_id)
  Created(add(edit tx, toolroom, mold, new, new.unblocked_at.map(_ => toolroom.id.value)))
}

fn add(
  edit tx: Tx,
  toolroom: Toolroom,
  mold: LockedMold,
  new: NewBlockage,
  unblocked_by: Int?,
) -> Blockage {
  // No cavity is blocked or unblocked under a running job.
  claim if succeeds and mold.job is some(job) {
    (new.blocked_at else mold.now) < job.started_at
      and (if new.unblocked_at is some(end) { end < job.started_at })
  }

  if new.cavity > mold.cavities {
    fail error.new(422, "the mold's last cavity is {mold.cavities}", code: "unknown_cavity")
  }

  blocked_at = mold.time_of(new.blocked_at)
  unblocked_at = new.unblocked_at.map(time => mold.time_of(time))
  mold.require_no_job_at(blocked_at)
  if unblocked_at is some(time) {
    mold.require_no_job_at(time)
    require_order(blocked_at, time)
  }

  tx.execute_one<Blockage>("""
    insert into {toolroom.blockages(mold)} (
      mold_id, cavity, reason, blocked_at, unblocked_at, unblocked_by, recorded_by, recorded_at)
    values (
      {mold.id}, {new.cavity}, {new.reason}, {blocked_at}, {unblocked_at}, {unblocked_by},
      {toolroom.id}, {mold.now})
    on conflict do nothing returning *
    """)
    else fail error.conflict("that cavity is already blocked then", code: "already_blocked")
}

data Unblocking is Json { unblocked_at: Moment? = none }

fn unblock(toolroom: Toolroom, edit tx: Tx, mold_id: Int, id: Int, new: Unblocking) -> Blockage {
  claim if succeeds {
    last access.lock_mold returned locked
      and (if locked.job is some(job) { (new.unblocked_at else locked.now) < job.started_at })
  }

  mold = access.lock_mold(edit tx, mold_id)
  blockages = toolroom.blockages(mold)
  blockage = error.found(tx.find<Blockage>(blockages, id))
  if blockage.voided_at is not none { fail voiding.already_voided() }
  if blockage.unblocked_at is not none {
    fail error.conflict("that blockage has already ended", code: "already_unblocked")
  }

  unblocked_at = mold.time_of(new.unblocked_at)
  mold.require_no_job_at(unblocked_at)
  require_order(blockage.blocked_at, unblocked_at)
  row.required(tx.execute_one<Blockage>("""
    update {blockages} set unblocked_at = {unblocked_at}, unblocked_by = {toolroom.id}
    where id = {id} returning *
    """))
}

fn void_blockage(
  toolroom: Toolroom,
  edit tx: Tx,
  mold_id: Int,
  id: Int,
  given: Voiding,
) -> Blockage {
  mold = access.lock_mold(edit tx, mold_id)
  voiding.void(edit tx, toolroom.blockages(mold), id, mold, toolroom.id, given.reason)
}

data Correction is Json {
  cavity: Cavities,
  reason: Reason,
  blocked_at: Moment? = none,
  unblocked_at: Moment?? = none,  // A null, which is `some(none)`, says that it's still blocked.
}

// Voids a blockage and adds another in its place, which begins and ends when it did unless the
// caller says otherwise. Runs are only checked against the outcome, so the wrong cavity can be put
// right under them.
fn correct_blockage(
  toolroom: Toolroom,
  edit tx: Tx,
  mold_id: Int,
  id: Int,
  new: Correction,
) -> Created<Blockage> {
  // What the correction leaves out stays as it was.
  claim before add(_, _, mold, saved, unblocked_by) {
    last voiding.void<Blockage>(_, _, id, mold) returned mistake
      and saved.blocked_at == some(new.blocked_at else mistake.blocked_at)
      and (new.unblocked_at is not none
        or saved.unblocked_at == mistake.unblocked_at and unblocked_by == mistake.unblocked_by)
  }

  // An end that it gives is the caller's own, and a null leaves none.
  claim before add(_, _, _, saved, unblocked_by) {
    if new.unblocked_at is some(given) {
      saved.unblocked_at == given
        and unblocked_by == if given is none { none } else { some(toolroom.id.value) }
    }
  }

  claim succeeds == (add returned _)

  mold = access.lock_mold(edit tx, mold_id)
  mistake: Blockage =
    voiding.void(edit tx, toolroom.blockages(mold), id, mold, toolroom.id, new.reason)
  blocked_at = new.blocked_at else mistake.blocked_at
  (unblocked_at, unblocked_by) = match new.unblocked_at {
    none => (mistake.unblocked_at, mistake.unblocked_by)
    some(given) => (given, given.map(_ => toolroom.id.value))
  }

  corrected = NewBlockage { cavity: new.cavity, reason: new.reason, blocked_at, unblocked_at }
  Created(add(edit tx, toolroom, mold, corrected, unblocked_by))
}

fn require_order(blocked_at: Moment, unblocked_at: Moment) {
  if unblocked_at <= blocked_at {
    fail error.new(422, "a blockage has to end after it begins", code: "ends_before_start")
  }
}
