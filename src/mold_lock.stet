// The lock on a mold, and the times at which a locked mold may be given a record. All writes to one
// mold's records take turns, so what one has checked is still true when it commits.
//
// This is part of access.stet because taking the lock updates the mold's row, whatever the caller's
// role, and no other module may do that.
part of access

pub check LockedMold {
  pub id: Int,
  pub cavities: Cavities,
  pub shot_limit: Shots,
  pub tracked_from: Moment,
  pub now: Moment,  // Later than any earlier change to this mold, even if the clock has gone back.
  pub job: RunningJob?,
}

pub data RunningJob is Row { id: Int, press_id: Int, started_at: Moment, started_by: Int }

data MoldAtLock is Row { cavities: Cavities, shot_limit: Shots, tracked_from: Moment, now: Moment }

// Waits for the mold's other writers, and holds them off until the transaction ends.
pub fn lock_mold(edit tx: Tx, id: Int) -> LockedMold {
  MoldAtLock { cavities, shot_limit, tracked_from, now } = error.found(
    tx.execute_one<MoldAtLock>("""
      update {Molds.rows()}
      set last_change_at = greatest(now(), last_change_at + interval '1 microsecond')
      where id = {id}
      returning cavities, shot_limit, tracked_from, last_change_at as now
      """)
  )

  // The statement above can't read this, as it sees other tables as they were before it waited.
  job = tx.one<RunningJob>("select * from {running_jobs()} where mold_id = {id}")
  LockedMold { id, cavities, shot_limit, tracked_from, now, job }
}

// ## When a record may be dated

// A running job has the mold to itself from its start on.
pub fn LockedMold.require_no_job_at(self, time: Moment) {
  claim fails == (@job is some(job) and job.started_at <= time)

  if @job is some(job) and time >= job.started_at {
    fail error.conflict("the mold is busy with job {job.id}", code: "mold_busy")
  }
}

// When something happened to the mold. What came before `tracked_from` is in its opening counts.
pub fn LockedMold.time_of(self, given: Moment?) -> Moment {
  claim succeeds == (@tracked_from <= (given else @now) <= @now)
  claim if succeeds { result == (given else @now) }

  time = fields.past_or_now(given, @now)
  if time < @tracked_from {
    fail error.new(422, "the mold is only tracked from {@tracked_from}", code: "before_tracking")
  }

  time
}
