// How worn each mold is. Every count is added up from the records when it's asked for, so there's
// no stored total that could drift from them.
//
// A *period* runs from one maintenance until just before the next. The first has no beginning and
// includes the mold's opening count, and the current one has no end.
import error
import sql { Row }
import server/db { Db, Tx }
import server/row
import ./access { LockedMold }
import ./rules { Wear }

pub data Standing is Row {
  id: Int,
  lifetime_shots: Int,
  maintained_at: Moment?,  // When the period began.
  shots_since_maintenance: Int,
  released_shots: Int,
  shots_to_limit: Int,  // Negative once the mold is past its limit.
  held_shots: Int,      // The planned shots of a job that's running in the period.
  free_shots: Int,
}

// Each mold in the period that includes `time`, or else in its current one.
pub fn standings(time: Moment? = none) -> sql.Rows<Standing> {
  """
    select mold.id,
      mold.opening_lifetime_shots + (
        select coalesce(sum(run.shots), 0)::bigint from {access.runs()} where run.mold_id = mold.id
      ) as lifetime_shots,
      nullif(period.begins, '-infinity') as maintained_at,
      counted.shots as shots_since_maintenance,
      released_shots,
      mold.shot_limit - counted.shots as shots_to_limit,
      held_shots,
      mold.shot_limit + released_shots - counted.shots - held_shots as free_shots
    from {access.molds()}
    cross join (select coalesce({time}::timestamptz, 'infinity') as time) asked
    cross join lateral (
      select coalesce(max(done_at) filter (where done_at <= asked.time), '-infinity') as begins,
        coalesce(min(done_at) filter (where done_at > asked.time), 'infinity') as ends
      from {access.maintenances()} where maintenance.mold_id = mold.id) period
    cross join lateral (
      select coalesce(sum(run.shots), 0)::bigint + case
        when period.begins = '-infinity' then mold.opening_shots_since_maintenance else 0 end as shots
      from {access.runs()}
      where run.mold_id = mold.id
        and run.started_at >= period.begins and run.started_at < period.ends) counted
    cross join lateral (
      select
        (select coalesce(sum(extra_shots), 0)::bigint from {access.releases()}
          where shot_release.mold_id = mold.id
            and applies_at >= period.begins and applies_at < period.ends) as released_shots,
        (select coalesce(sum(planned_shots), 0)::bigint from {access.running_jobs()}
          where job.mold_id = mold.id
            and job.started_at >= period.begins and job.started_at < period.ends) as held_shots
      ) granted
    """
}

data Counted is Row { shots_since_maintenance: Size, released_shots: Size, held_shots: Size }

// This counts the whole period, so a run that's logged late also has to fit beside later ones.
pub fn in_period_of(edit tx: Tx, mold: LockedMold, time: Moment) -> Wear {
  Counted { shots_since_maintenance, released_shots, held_shots } = row.required(tx.one<Counted>("""
    select shots_since_maintenance, released_shots, held_shots from {standings(time)}
    where id = {mold.id}
    """))

  Wear { shot_limit: mold.shot_limit, released_shots, shots_since_maintenance, held_shots }
}

// Call this after a write that may take room from a running job. Failing undoes that write.
pub fn protect_held_shots(edit tx: Tx, mold: LockedMold) {
  claim never uses Db.write
  claim succeeds == (mold.job is none or (last free_shots(_, mold) returned free and free >= 0))

  job = mold.job else return
  if free_shots(edit tx, mold) < 0 {
    fail error.conflict("that would take shots that are held for job {job.id}", code: "shots_held")
  }
}

// This reads the limit again, since the transaction may have changed it.
fn free_shots(edit tx: Tx, mold: LockedMold) -> Int {
  row.required(tx.one<Int>("select free_shots from {standings()} where id = {mold.id}"))
}
