// Press runs. One that's already on record is refused, and rules.stet decides on any other.
import error
import json { Json }
import sql { Row }
import server/db { Db, Page, Tx }
import server/http { Created, SignedIn }
import server/row
import server/row_ids { Id }
import server/verbs { Verbs }
import ./access { Accounts, LockedMold, RunLogger, RunningJob, Runs, Supervisor }
import ./blockages
import ./fields { Paging, Parts, Reason, Shots }
import ./maintenance
import ./presses
import ./rules { Accepted, Counts, Refusal, Wear }
import ./voiding { Voiding }
import ./wear

pub fn add_routes(edit router: http.Router<Text>) {
  router.read("GET /molds/:mold_id/runs", list_runs)
  router.change("POST /molds/:mold_id/runs", log_run)
  router.change("POST /molds/:mold_id/runs/:id/void", void_run)
  router.change("POST /molds/:mold_id/runs/:id/correction", correct_run)
}

pub data Run is Row {
  id: Id<Runs>,
  mold_id: Int,
  press_id: Int,
  started_at: Moment,
  shots: Shots,
  open_cavities: Int,
  good_parts: Int,
  scrap_parts: Int,
  replaces_id: Int?,
  recorded_by: Int,
  recorded_at: Moment,
  voided_at: Moment?,
  voided_by: Int?,
  void_reason: Text?,
}

Run is Json { writes_null = true }

fn list_runs(_: SignedIn<Text>, mold_id: Int, paging: Paging) -> Page<Run> {
  access.require_mold(mold_id)
  db.page<Run>(access.run_history().where("mold_id = {mold_id}"), "id desc", paging.page())
}

spec fn has_counts(run: Accepted, shots: Int, good_parts: Int, scrap_parts: Int) -> Bool {
  run.counts.shots == shots
    and run.counts.good_parts == good_parts
    and run.counts.scrap_parts == scrap_parts
}

data NewRun is Json {
  press_id: Int,
  shots: Shots,
  good_parts: Parts,
  scrap_parts: Parts,
  started_at: Moment? = none,
}

fn log_run(logger: RunLogger, edit tx: Tx, mold_id: Int, new: NewRun) -> Created<Run> {
  // What's saved is what was sent, under its sender's name.
  claim before insert(_, _, mold, entry, run) {
    mold.id == mold_id
      and entry.press_id == new.press_id
      and entry.recorded_by == logger.id
      and entry.started_at == (new.started_at else mold.now)
      and entry.origin is :logged
      and has_counts(run, new.shots, new.good_parts, new.scrap_parts)
  }

  // An operator can't make room by dating a run before the last maintenance, or in the future.
  claim before insert(_, _, mold, entry) {
    mold.tracked_from <= entry.started_at <= mold.now
      and (logger.is_supervisor
        or last maintenance.was_done_after(_, mold, entry.started_at) returned false)
  }

  claim succeeds == (insert returned _)

  mold = access.lock_mold(edit tx, mold_id)
  started_at = mold.time_of(new.started_at)

  // Such a run doesn't count toward today's limit, so an early date would be a way around that.
  if not logger.is_supervisor and maintenance.was_done_after(edit tx, mold, started_at) {
    fail error.forbidden(
      "only a supervisor may log a run from before the last maintenance",
      code: "before_maintenance",
    )
  }

  Created(accept_and_save(edit tx, logger.runs(mold), mold, Entry {
    press_id: new.press_id,
    started_at,
    counts: Counts { shots: new.shots, good_parts: new.good_parts, scrap_parts: new.scrap_parts },
    recorded_by: logger.id,
    origin: :logged,
  }))
}

// The run that the mold's running job has made. The caller has to end that job.
pub fn log_for_job(
  edit tx: Tx,
  logger: RunLogger,
  mold: LockedMold,
  job: RunningJob,
  counts: Counts,
) -> Run {
  accept_and_save(edit tx, logger.runs(mold), mold, Entry {
    press_id: job.press_id,
    started_at: job.started_at,
    counts,
    recorded_by: logger.id,
    origin: :job,
  })
}

fn void_run(supervisor: Supervisor, edit tx: Tx, mold_id: Int, id: Int, given: Voiding) -> Run {
  mold = access.lock_mold(edit tx, mold_id)
  voiding.void(edit tx, supervisor.runs(mold), id, mold, supervisor.id, given.reason)
}

data Correction is Json {
  press_id: Int,
  shots: Shots,
  good_parts: Parts,
  scrap_parts: Parts,
  reason: Reason,
}

// Voids a run and logs another at the same time in its place. If that's refused, the first stands.
fn correct_run(
  supervisor: Supervisor,
  edit tx: Tx,
  mold_id: Int,
  id: Int,
  new: Correction,
) -> Created<Run> {
  claim before insert(_, _, mold, entry, run) {
    mold.id == mold_id
      and entry.press_id == new.press_id
      and entry.recorded_by == supervisor.id
      and has_counts(run, new.shots, new.good_parts, new.scrap_parts)
      and last voiding.void<Run>(_, _, id, mold, supervisor.id, new.reason) returned mistake
      and entry.started_at == mistake.started_at
      and entry.origin == :correction(mistake)
  }

  claim succeeds == (insert returned _)

  mold = access.lock_mold(edit tx, mold_id)
  runs = supervisor.runs(mold)
  mistake: Run = voiding.void(edit tx, runs, id, mold, supervisor.id, new.reason)
  Created(accept_and_save(edit tx, runs, mold, Entry {
    press_id: new.press_id,
    started_at: mistake.started_at,
    counts: Counts { shots: new.shots, good_parts: new.good_parts, scrap_parts: new.scrap_parts },
    recorded_by: supervisor.id,
    origin: :correction(mistake),
  }))
}

// A run that's still to be judged.
pub data Entry {
  press_id: Int,
  started_at: Moment,
  counts: Counts,
  recorded_by: Id<Accounts>,
  origin: Origin,
}

pub type Origin =
  | logged
  | correction(mistake: Run)  // The mistake has just been voided.
  | job                       // The mold's running job made it.

// The claims here and in main.stet share these three. The code mustn't, or one slip would change
// both.

// The period has room for these shots, beside any that are held for another run.
pub spec fn fits(shots: Int, origin: Origin, mold: LockedMold, so_far: Wear) -> Bool {
  held_for_another = if origin is :job { 0 } else { so_far.held_shots }
  so_far.shots_since_maintenance + shots + held_for_another
    <= mold.shot_limit + so_far.released_shots
}

pub spec fn adds_no_shots(shots: Int, origin: Origin) -> Bool {
  origin is :correction(mistake) and shots <= mistake.shots
}

pub spec fn keeps_its_press(entry: Entry) -> Bool {
  entry.origin is :correction(mistake) and mistake.press_id == entry.press_id
}

// The claims here say that no run is refused without cause. Those in main.stet say that none is
// saved that shouldn't be.
fn accept_and_save(
  edit tx: Tx,
  runs: sql.Writable<Runs, sql.Everyone>,
  mold: LockedMold,
  entry: Entry,
) -> Run {
  claim never uses Db.write except [insert]
  claim insert.calls.size <= 1

  // A run that's dated from a running job's start on, or is already on record, is refused before
  // its counts are judged, and no other is.
  spec is_under_a_job =
    entry.origin is not :job and mold.job is some(job) and job.started_at <= entry.started_at
  claim if is_under_a_job { blockages.open_cavities never called }

  claim if require_press returned _ and not is_under_a_job {
    (blockages.open_cavities called)
      == (keeps_its_press(entry)
        or find_entered(_, mold, entry.press_id, entry.started_at) returned none)
  }

  // Once its facts have been read, a run that adds up and fits isn't refused.
  claim insert called
    or not (last blockages.open_cavities returned open
      and entry.counts.good_parts + entry.counts.scrap_parts == entry.counts.shots * open
      and last wear.in_period_of returned so_far
      and fits(entry.counts.shots, entry.origin, mold, so_far))

  require_press(edit tx, entry.press_id)
  if entry.origin is not :job { mold.require_no_job_at(entry.started_at) }
  refuse_duplicate(edit tx, mold, entry)
  open_cavities = blockages.open_cavities(edit tx, mold, entry.started_at)
  period = wear.in_period_of(edit tx, mold, entry.started_at)
  (so_far, replaced_shots) = match entry.origin {
    :logged => (period, 0)
    :correction(mistake) => (period, mistake.shots)
    :job => (Wear { ..period, held_shots: 0 }, 0)  // The held shots are its own.
  }

  run = rules.accept(entry.counts, open_cavities, so_far, replaced_shots) catch refusal {
    fail explain(refusal, so_far.held_shots)
  }

  insert(edit tx, runs, mold, entry, run)
}

// The claims in main.stet say what has to be true of every run that gets here.
fn insert(
  edit tx: Tx,
  runs: sql.Writable<Runs, sql.Everyone>,
  mold: LockedMold,
  entry: Entry,
  run: Accepted,
) -> Run {
  replaces_id = if entry.origin is :correction(mistake) { some(mistake.id) } else { none }
  row.required(tx.execute_one<Run>("""
    insert into {runs} (
      mold_id, press_id, started_at, shots, open_cavities, good_parts, scrap_parts,
      replaces_id, recorded_by, recorded_at)
    values (
      {mold.id}, {entry.press_id}, {entry.started_at}, {run.counts.shots}, {run.open_cavities},
      {run.counts.good_parts}, {run.counts.scrap_parts},
      {replaces_id}, {entry.recorded_by}, {mold.now})
    returning *
    """))
}

fn refuse_duplicate(edit tx: Tx, mold: LockedMold, entry: Entry) {
  // An older database may hold a run twice, and either can still be corrected on its own press.
  if entry.origin is :correction(mistake) and mistake.press_id == entry.press_id { return }

  require_not_entered(edit tx, mold, entry.press_id, entry.started_at)
}

// Fails if the mold has a run that isn't voided with this press and start.
pub fn require_not_entered(edit tx: Tx, mold: LockedMold, press_id: Int, started_at: Moment) {
  claim succeeds == (find_entered(_, mold, press_id, started_at) returned none)

  if find_entered(edit tx, mold, press_id, started_at) is some(id) {
    fail error.conflict(
      "the mold already has a run on that press with that start, which is run {id}",
      code: "duplicate_run",
    )
  }
}

// The id of the first run that isn't voided and has this mold, press and start.
fn find_entered(edit tx: Tx, mold: LockedMold, press_id: Int, started_at: Moment) -> Int? {
  tx.one<Int>("""
    select id from {access.runs()}
    where mold_id = {mold.id} and press_id = {press_id} and started_at = {started_at}
    order by id limit 1
    """)
}

fn require_press(edit tx: Tx, id: Int) {
  if tx.one<Int>("select id from {access.presses()} where id = {id}") is none {
    fail presses.unknown(id)
  }
}

fn explain(refusal: Refusal, held_shots: Int) -> error.Error {
  match refusal {
    :parts_mismatch(expected) => error.new(
      422,
      "good parts plus scrap must be {expected}, which is the shots times the open cavities",
      code: "parts_mismatch",
    )
    :over_limit(uncovered) if held_shots > 0 => error.conflict(
      "the run and the shots that a job holds would take the mold past its limit; shots that no release covers: {uncovered}",
      code: "over_limit",
    )
    :over_limit(uncovered) => error.conflict(
      "the run would take the mold past its limit; shots that no release covers: {uncovered}",
      code: "over_limit",
    )
  }
}
