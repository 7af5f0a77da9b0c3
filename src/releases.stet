// Releases, which allow a mold extra shots past its limit. Those in one period add up, and they all
// end with it, at the next maintenance.
import json { Json }
import sql { Row }
import server/db { Page, Tx }
import server/http { Created, SignedIn }
import server/row
import server/row_ids { Id }
import server/verbs { Verbs }
import ./access { Releases, Toolroom }
import ./fields { Paging, Reason, Shots }
import ./voiding { Voiding }
import ./wear

pub fn add_routes(edit router: http.Router<Text>) {
  router.read("GET /molds/:mold_id/releases", list_releases)
  router.change("POST /molds/:mold_id/releases", grant_release)
  router.change("POST /molds/:mold_id/releases/:id/void", void_release)
}

data Release is Row {
  id: Id<Releases>,
  mold_id: Int,
  extra_shots: Int,
  reason: Text,
  applies_at: Moment,
  recorded_by: Int,
  recorded_at: Moment,
  voided_at: Moment?,
  voided_by: Int?,
  void_reason: Text?,
}

Release is Json { writes_null = true }

fn list_releases(_: SignedIn<Text>, mold_id: Int, paging: Paging) -> Page<Release> {
  access.require_mold(mold_id)
  db.page<Release>(access.release_history().where("mold_id = {mold_id}"), "id desc", paging.page())
}

// `applies_at` picks an earlier period, to cover a run that's logged after the mold was maintained.
data NewRelease is Json { extra_shots: Shots, reason: Reason, applies_at: Moment? = none }

fn grant_release(
  toolroom: Toolroom,
  edit tx: Tx,
  mold_id: Int,
  new: NewRelease,
) -> Created<Release> {
  mold = access.lock_mold(edit tx, mold_id)
  applies_at = mold.time_of(new.applies_at)
  Created(row.required(tx.execute_one<Release>("""
    insert into {toolroom.releases(mold)} (
      mold_id, extra_shots, reason, applies_at, recorded_by, recorded_at)
    values ({mold.id}, {new.extra_shots}, {new.reason}, {applies_at}, {toolroom.id}, {mold.now})
    returning *
    """)))
}

// The toolroom can always stop a mold, so this is allowed even if runs have used the release. They
// stand. A running job that needs it has to be cancelled first.
fn void_release(toolroom: Toolroom, edit tx: Tx, mold_id: Int, id: Int, given: Voiding) -> Release {
  mold = access.lock_mold(edit tx, mold_id)
  voided: Release =
    voiding.void(edit tx, toolroom.releases(mold), id, mold, toolroom.id, given.reason)
  wear.protect_held_shots(edit tx, mold)
  voided
}
