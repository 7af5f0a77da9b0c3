// A register of mold wear, on Postgres. Any number of copies can share the database. database/
// has the tables, access.stet says who may do what, mold_lock.stet has a mold's writes take turns,
// rules.stet decides whether a run is accepted, and wear.stet adds up the shots. Most other modules
// have the routes for one kind of record.
//
// What must never happen, and what stops it:
//
// Runs and the limit
// - A run's parts don't add up. `rules.accept` refuses it, and so does the database, which also
//   refuses a blockage that would contradict it later.
// - A run passes the limit with no release. `rules.accept` refuses it under the mold's lock, and
//   the database checks again at the commit.
// - A run that's entered twice, with the same mold, press and start, counts twice.
//   `runs.accept_and_save` refuses it under the mold's lock, and the database checks again.
// - A release is used twice. The database refuses maintenance that's dated between a release and
//   the shots that it covers, however many rows the transaction adds.
//
// Jobs
// - A mold or a press has two running jobs, or a job makes two runs. jobs.stet looks under their
//   locks, and the database has a unique index for each, and lets a job end once.
// - A job is refused as over the limit within its plan. `rules.accept` keeps other runs off its
//   shots, `wear.protect_held_shots` undoes any other write that takes them, and the database
//   checks again, and fixes the mold's details.
// - A job can't be finished, because its run is already on record. `jobs.start_job` refuses it,
//   and while it runs no other run can be given its start.
// - A job is dated before the last maintenance, so that its shots miss today's limit.
//   `jobs.start_job` refuses it under the mold's lock, and the database checks again.
// - A job runs through a blocking or an unblocking, so that its true parts don't add up.
//   `jobs.start_job` refuses a start before one, and while it runs none can be dated from then on.
// - Maintenance clears the shots of a job that wasn't over by then.
//   `maintenance.require_no_finished_job_at` refuses it under the mold's lock.
// - A job hides that it was entered late. Its `recorded_at` is the server's own time, which the
//   database won't let change.
//
// The records
// - Lifetime shots are lost. They're a mold's opening count and its runs. The database won't let a
//   mold be deleted or replaced, or a run be deleted or rewritten, and maintenance.stet claims that
//   it writes to no run.
// - A record is rewritten, or a voiding is undone. The database refuses both.
// - A correction moves a blockage's beginning or end without being asked to. blockages.stet claims
//   that it keeps whichever it isn't given.
// - One mold's wear is split over two records whose names differ only in case. The database refuses
//   the second name.
//
// Roles
// - Someone does what only another role may. Rows can only be written through a caller's type in
//   access.stet, and access.tests tries each route.
//
// The claims below hold for every route, including any that's added later. They stop at the SQL,
// and README.md says what checks that.

import cores
import keys
import settings
import system
import server/config
import server/db { Db, Tx }
import server/http
import ./access
import ./accounts
import ./database
import ./report
import ./releases
import ./maintenance
import ./blockages
import ./runs
import ./jobs
import ./shot_limits
import ./molds
import ./presses
import ./voiding
import ./wear

// Each saved run's parts add up, for the cavities that its transaction found open when it started.
claim before runs.insert(_, _, mold, entry, run) inside db.change {
  last blockages.open_cavities(_, mold, entry.started_at) returned open
    and run.open_cavities == open
    and run.counts.good_parts + run.counts.scrap_parts == run.counts.shots * open
}

// It fits its period's limit and releases, beside any shots that are held for another run, or else
// it's a correction that adds no shots.
claim before runs.insert(_, _, mold, entry, run) inside db.change {
  last wear.in_period_of(_, mold, entry.started_at) returned so_far
    and (runs.fits(run.counts.shots, entry.origin, mold, so_far)
      or runs.adds_no_shots(run.counts.shots, entry.origin))
}

// No other run was found with its press and start, or else it's a correction that keeps its press.
claim before runs.insert(_, _, mold, entry) inside db.change {
  last runs.find_entered(_, mold, entry.press_id, entry.started_at) returned none
    or runs.keeps_its_press(entry)
}

// A correction takes the place of a run from the same moment, which its transaction has voided.
claim before runs.insert(_, _, mold, entry) inside db.change {
  if entry.origin is :correction(mistake) {
    last voiding.void<runs.Run>(_, _, _, mold) returned mistake
      and mistake.started_at == entry.started_at
  }
}

// Those facts are still true when it's saved. They're read under the mold's lock, by a function
// that writes nothing but the one run.
claim before blockages.open_cavities(_, mold) inside db.change { access.lock_mold returned mold }
claim before wear.in_period_of(_, mold) inside db.change { access.lock_mold returned mold }

claim before runs.find_entered(_, mold) inside db.change { access.lock_mold returned mold }

claim before runs.insert inside runs.accept_and_save {
  blockages.open_cavities called and wear.in_period_of called
}

// While a job is running, a run or a maintenance is only saved with an earlier time, apart from
// the job's own run, which has its press and start.
claim before runs.insert(_, _, mold, entry) {
  if entry.origin is :job {
    mold.job is some(job) and entry.press_id == job.press_id and entry.started_at == job.started_at
  } else {
    if mold.job is some(job) { entry.started_at < job.started_at }
  }
}

claim before maintenance.insert(_, _, mold, _, done_at) {
  if mold.job is some(job) { done_at < job.started_at }
}

// Nor is maintenance saved with a time by which the last finished job before it wasn't over.
claim before maintenance.insert(_, _, mold, _, done_at) inside db.change {
  last maintenance.last_finished_before(_, mold, done_at) returned found
    and (if found is some(job) { job.ends_at <= done_at })
}

// Lifetime shots are a mold's opening count and its runs. These are all that can change either.
claim never uses access.RunLogger.runs except [runs.log_run, runs.log_for_job]
claim never uses access.Supervisor.runs except [runs.void_run, runs.correct_run]
claim never uses runs.log_for_job except [jobs.finish_job]

claim never uses access.Toolroom.molds except [
  molds.add_mold,
  molds.correct_mold,
  shot_limits.change_limit,
]

// Only the toolroom sets a limit, records maintenance or grants a release, and only a supervisor
// voids a run.
claim before molds.add_mold inside db.change { access.Toolroom.admit returned _ }
claim before shot_limits.change_limit inside db.change { access.Toolroom.admit returned _ }
claim before maintenance.insert inside db.change { access.Toolroom.admit returned _ }
claim before releases.grant_release inside db.change { access.Toolroom.admit returned _ }
claim before voiding.void<runs.Run> inside db.change { access.Supervisor.admit returned _ }

// Nor can anyone else make room by changing an opening count, hide parts by blocking a cavity, or
// take another role by making an account or a token.
claim before molds.correct_mold inside db.change { access.Toolroom.admit returned _ }
claim before blockages.add inside db.change { access.Toolroom.admit returned _ }
claim before blockages.unblock inside db.change { access.Toolroom.admit returned _ }
claim before accounts.add_account inside db.change { access.Admin.admit returned _ }
claim before accounts.replace_token inside db.change { access.Admin.admit returned _ }

// A record is voided in the name of the caller who asked for that.
claim before voiding.void(who: who) inside db.change {
  any access.Toolroom.admit returned caller { caller.id == who }
    or any access.Supervisor.admit returned caller { caller.id == who }
}

// Only these functions write, so a new one can't go round the claims above.
claim never uses Db.write except [
  access.lock_mold,
  accounts.add_account,
  accounts.replace_token,
  accounts.revoke_token,
  blockages.add,
  blockages.unblock,
  jobs.cancel_job,
  jobs.insert,
  jobs.mark_finished,
  maintenance.insert,
  molds.add_mold,
  molds.correct_mold,
  presses.add_press,
  presses.rename_press,
  releases.grant_release,
  runs.insert,
  shot_limits.change_limit,
  voiding.void,
]

fn add_routes(edit router: http.Router<Text>) {
  accounts.add_routes(edit router)
  presses.add_routes(edit router)
  molds.add_routes(edit router)
  shot_limits.add_routes(edit router)
  runs.add_routes(edit router)
  jobs.add_routes(edit router)
  blockages.add_routes(edit router)
  maintenance.add_routes(edit router)
  releases.add_routes(edit router)
  report.add_routes(edit router)
  router.health("/healthz", () => true)
}

// HOSTS lists the names that the server answers to, and DATABASE_URL names the database.
fn main() {
  system.private_file_modes()  // so that this machine's other users can't read what it saves
  host = settings.host("HOST") else "127.0.0.1"
  port = settings.port("PORT") else 8080
  admin_token = Keys.get("ADMIN_TOKEN") else fail config.invalid("ADMIN_TOKEN", "it isn't set")
  if not keys.has_min_size(admin_token, 16) {
    fail config.invalid("ADMIN_TOKEN", "it's under 16 bytes, so it could be guessed")
  }

  http_config = http.Config { max_body: 65_536 }

  // Check the settings first, since a migration can't be undone.
  http_config.validate(host)

  // Writes to one mold queue on its row (`access.lock_mold`), and each then reads what the last one
  // saved. Serializable transactions would fail and run again instead.
  var opened = db.open_from_settings(db.all_read_committed())
  opened.migrate<database.Migrations>()

  // Up to four cores serve requests. They share what's created above, and the database's
  // connections. Each has its own copy of anything that's created inside this call
  // (`stet doc SERVICE.cores`).
  cores.each(config.core_count(port), _ => {
    with Db = opened {
      http.serve(
        host,
        port,
        http_config,
        request => access.sign_in(request, admin_token),
        http.json_errors,
        add_routes,
      )
    }
  })
}
