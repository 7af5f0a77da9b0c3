// Changes to a mold's shot limit. Each is kept, since raising a limit does what a release does.
import json { Json }
import sql { Row }
import server/db { Page, Tx }
import server/http { Created, SignedIn }
import server/row
import server/row_ids { Id }
import server/verbs { Verbs }
import ./access { LimitChanges, Toolroom }
import ./fields { Paging, Reason, Shots }
import ./wear

pub fn add_routes(edit router: http.Router<Text>) {
  router.read("GET /molds/:mold_id/limit-changes", list_changes)
  router.change("POST /molds/:mold_id/limit-changes", change_limit)
}

data LimitChange is Json, Row {
  id: Id<LimitChanges>,
  mold_id: Int,
  previous_limit: Int,
  shot_limit: Int,
  reason: Text,
  recorded_by: Int,
  recorded_at: Moment,
}

fn list_changes(_: SignedIn<Text>, mold_id: Int, paging: Paging) -> Page<LimitChange> {
  access.require_mold(mold_id)
  db.page<LimitChange>(
    access.limit_changes().where("mold_id = {mold_id}"),
    "id desc",
    paging.page(),
  )
}

data NewLimit is Json { shot_limit: Shots, reason: Reason }

// A limit may be lowered below the shots that the mold has made. Its next run is then refused.
// But a running job keeps its shots.
fn change_limit(
  toolroom: Toolroom,
  edit tx: Tx,
  mold_id: Int,
  new: NewLimit,
) -> Created<LimitChange> {
  mold = access.lock_mold(edit tx, mold_id)
  tx.must_change("update {toolroom.molds()} set shot_limit = {new.shot_limit} where id = {mold.id}")
  wear.protect_held_shots(edit tx, mold)
  Created(row.required(tx.execute_one<LimitChange>("""
    insert into {toolroom.limit_changes(mold)} (
      mold_id, previous_limit, shot_limit, reason, recorded_by, recorded_at)
    values ({mold.id}, {mold.shot_limit}, {new.shot_limit}, {new.reason}, {toolroom.id}, {mold.now})
    returning *
    """)))
}
