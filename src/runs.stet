// Press runs. rules.stet decides whether one is accepted.
import error
import json { Json }
import sql { Row }
import server/db { Page, Tx }
import server/http { Created, SignedIn }
import server/row
import server/row_ids { Id }
import server/verbs { Verbs }
import ./access { LockedMold, RunLogger, Runs }
import ./blockages
import ./fields { Paging, Parts, Shots }
import ./maintenance
import ./rules { Accepted, Counts, Refusal }
import ./wear

pub fn add_routes(edit router: http.Router<Text>) {
  router.read("GET /molds/:mold_id/runs", list_runs)
  router.change("POST /molds/:mold_id/runs", log_run)
}

data Run is Row {
  id: Id<Runs>,
  mold_id: Int,
  press_id: Int,
  started_at: Moment,
  shots: Int,
  open_cavities: Int,
  good_parts: Int,
  scrap_parts: Int,
  recorded_by: Int,
  recorded_at: Moment,
}

Run is Json { writes_null = true }

fn list_runs(_: SignedIn<Text>, mold_id: Int, paging: Paging) -> Page<Run> {
  access.require_mold(mold_id)
  db.page<Run>(access.runs().where("mold_id = {mold_id}"), "id desc", paging.page())
}

data NewRun is Json {
  press_id: Int,
  shots: Shots,
  good_parts: Parts,
  scrap_parts: Parts,
  started_at: Moment? = none,
}

fn log_run(logger: RunLogger, edit tx: Tx, mold_id: Int, new: NewRun) -> Created<Run> {
  mold = access.lock_mold(edit tx, mold_id)
  started_at = mold.time_of(new.started_at)
  require_press(edit tx, new.press_id)

  // Such a run doesn't count toward today's limit, so an early date would be a way around that.
  if not logger.is_supervisor and maintenance.was_done_after(edit tx, mold, started_at) {
    fail error.forbidden(
      "only a supervisor may log a run from before the last maintenance",
      code: "before_maintenance",
    )
  }

  counts = Counts { shots: new.shots, good_parts: new.good_parts, scrap_parts: new.scrap_parts }
  open_cavities = blockages.open_cavities(edit tx, mold, started_at)
  so_far = wear.in_period_of(edit tx, mold, started_at)
  accepted = rules.accept(counts, open_cavities, so_far) catch refusal { fail explain(refusal) }
  Created(save(edit tx, logger, mold, new.press_id, started_at, accepted))
}

fn require_press(edit tx: Tx, id: Int) {
  if tx.one<Int>("select id from {access.presses()} where id = {id}") is none {
    fail error.new(422, "there's no press {id}", code: "unknown_press")
  }
}

fn explain(refusal: Refusal) -> error.Error {
  match refusal {
    :parts_mismatch(expected) => error.new(
      422,
      "good parts plus scrap must be {expected}, which is the shots times the open cavities",
      code: "parts_mismatch",
    )
    :over_limit(uncovered) => error.conflict(
      "the run would take the mold past its limit; shots that no release covers: {uncovered}",
      code: "over_limit",
    )
  }
}

fn save(
  edit tx: Tx,
  logger: RunLogger,
  mold: LockedMold,
  press_id: Int,
  started_at: Moment,
  run: Accepted,
) -> Run {
  row.required(tx.execute_one<Run>("""
    insert into {logger.runs(mold)} (
      mold_id, press_id, started_at, shots, open_cavities, good_parts, scrap_parts,
      recorded_by, recorded_at)
    values (
      {mold.id}, {press_id}, {started_at}, {run.counts.shots}, {run.open_cavities},
      {run.counts.good_parts}, {run.counts.scrap_parts}, {logger.id}, {mold.now})
    returning *
    """))
}
