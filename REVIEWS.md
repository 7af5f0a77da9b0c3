# Reviews

## 2027-01-06, at 23ea527

Two minor bugs. No request gave a wrong count, lost a record or got a 500.

### Tried
On the built program, with Postgres 15:
- Late jobs against later runs, blockages, maintenance and releases. Times with offsets, nanoseconds, a leap second and years 0 to 9999. Paging through tied jobs and molds.
- Strangers, wrong roles, reused idempotency keys, bad bodies and cursors, odd names, and a billion shots on 10,000 cavities.
- 25,000 random writes from 16 callers to two servers, with one killed four times and lost requests retried. The runs on record were exactly those that got 201. Counts, cavities and scrap rates agreed with the records, and no finish within its plan was over the limit. The report also stayed consistent while runs and maintenance were being saved.
- A million runs on 2,400 molds. A hundred jobs started in 0.2 s, and a page of the report took 0.6 s.

### Bugs
1. **The database accepts a finished job that names another mold's run.** It takes an import or hand-typed SQL; no route does it.
   - Input: log a run R on mold A and press P at 06:00. Then, for another mold B and press Q, send `insert into job (mold_id, press_id, planned_shots, started_at, started_by, status, ended_at, ended_by, run_id) values (B, Q, 400, '2026-06-01 08:00Z', 1, 'finished', now(), 1, R)`.
   - Right: it's refused. README.md says that, whoever sends the statement, the database checks that a finished job's "one run has its mold, press and start".
   - Seen: it commits. B's list has the job as finished by run R, and B has 0 lifetime shots.
2. **Some names that differ only in case are both accepted.**
   - Input: `POST /molds` with the name `ΔΙΣΚΟΣ 1`, and then with `Δισκος 1`, on the development database (locale C.UTF-8).
   - Right: 409 for the second. NOTES.md says that no two molds or presses "share a name, ignoring case".
   - Seen: both get 201. So do `Gießform` and `GIESSFORM`, and the presses `ΟΔΟΣ` and `οδος`. The pairs `Öl`/`öl` and `Пресс`/`пресс` are caught.

### For the owner to decide
These follow from the documented rules, and several were settled in tickets, but each could hurt. All were tried, on molds with four cavities and a limit of 1,000.
1. **A late job that's refused leaves real wear uncounted,** since its press is already running. At 900 shots, a job of 400 from 08:00 gets `over_limit`, and the mold still shows 100 free. Likewise, a job whose finish of 1,001 is refused can be cancelled by its operator, which leaves a count of 0.
2. **A late job can span a blocking** (open question 2). With cavity 3 blocked from 09:00, a job from 08:00 makes 100 shots before that and 300 after. Its true 1,300 parts get 422, and an impossible 1,600 get 201. Splitting it as NOTES.md says works, but no reply suggests that.
3. **Maintenance that's dated inside a finished job clears all of its shots.** A job from 08:00 is finished with 1,000 shots. Maintenance at 08:01, which was refused while it ran, now gets 201 and leaves 1,000 free.
4. **Maintenance that's typed in late with no time stops an honest late job** (open question 1). A job from before that typing gets 403 `before_maintenance`.
5. **The same work can count twice.** A run of 400 with no time, then entered again as a job from 08:00 on the same press, counts 800. A job from 08:01 is also accepted after the mold's job from 08:00 has finished, though their times overlap.
6. **A mistyped later run can hold up a late job's finish.** A run at 10:00 says 600 for 60, and a job of 400 from 08:00 makes 450. The finish gets `over_limit`, and the correction `mold_busy`. Once the run is voided, its true 60 can't be logged until the job ends, and nothing keeps room for them.
7. **An operator can date a job into an old blockage,** as with a run. Two cavities were blocked from 02:00 to 03:00, months ago. A job from 02:30 is finished today with 400 shots and only 800 parts.
8. **Raising a limit for a moment frees a used release.** A run of 1,300 at 06:00 is covered by a release of 300 at 10:00. Raise the limit to 1,300, record maintenance at 08:00, and lower it to 1,000. Another 1,300 shots get 201 on the same release. A raised limit also lets a supervisor add shots to an old, full period with no release.
9. **Opening counts can be erased without a trace.** Before a mold has records, a `PATCH` takes 50,000 lifetime shots to 0.
10. **Hand-typed SQL gets round the rules on time.** Maintenance dated tomorrow clears today's count. A run with a running job's press and start is accepted, and the job's finish then gets `duplicate_run`.

### What's called proved
Each of these slips, made in a scratch copy, left all 72 claims proved. The committed code has none of them.
- `runs.log_for_job` swaps good parts and scrap. README.md called it proved that a run has the counts that were sent.
- `runs.log_for_job` sets `finishes_job: false`, so that every finish is refused. Nothing proved ties a finish to the proof that held shots can be made.
- `jobs.start_job` refuses every plan of more than one shot.

Also, the claim that an operator's run has no later maintenance covers a run that's logged directly, and not a job's.

## 2027-01-07, at c3e6a9e

Two more minor bugs, which both take SQL that's sent by hand. No route of this build broke a rule. The code is the same as at the last review, so its two bugs still stand.

### Tried
On the built program, with Postgres 15, where the last review didn't look:
- Upgrades of databases that three older builds wrote (a14ab64, e4977dd and 8a4622a), with retries across the upgrade, both builds serving at once, and going back. Two new copies together upgraded a million runs from a14ab64 in 33 s, while it accepted 14,000 more and lost none.
- A dump and restore with a job running, and a database whose default isolation, date style or time zone differs.
- 4,000 connections to the database cut at random, some at the commit, under 8,000 writes that were retried by key. Lifetime and released shots were exact. A cut gave 503, or 24 times 500.
- README.md's promises about the database, against `truncate`, upserts and statements that write several rows.
- One mold's records through another's routes, one list's cursor on another, odd `PATCH` bodies, repeated and misspelt fields, NULs, and times before year 1. README.md's example, as it's printed.
- The same call 30 times over on a million runs, in case a cached plan is slow, and paging through 100,000 runs. None slowed down.

### Bugs
1. **Two maintenances in one statement let a release be used twice.** An import of a mold's maintenance history could do it.
   - Input: mold M has four cavities, a limit of 1,000, a release of 300 that applies at 10:00, and a run of 1,300 at 06:00. Send `insert into maintenance (mold_id, work, done_at, recorded_by, recorded_at) values (M, 'cleaned', '2026-06-01 08:00Z', 1, now()), (M, 'cleaned', '2026-06-01 09:00Z', 1, now())`. Then log another run of 1,300.
   - Right: the statement is refused, as its first row is when it's sent alone. README.md says that, whoever sends it, "new maintenance doesn't part a release from the shots that it covers". NOTES.md's rule 2 says that a released shot can only be made once.
   - Seen: it commits, M shows 1,300 free, and the run gets 201. That's 600 shots past the limit on a release of 300. The statement also commits with both rows at 08:00.
2. **Deleting a mold and inserting it again, in one statement, erases lifetime shots.** Nobody is likely to do this by accident.
   - Input: mold M has four cavities, opening counts of 50,000 and 800, and a run of 100. Send `with d as (delete from mold where id = M returning *) insert into mold select id, name, 8, shot_limit, tracked_from, last_change_at, 0, 0 from d`.
   - Right: it's refused, as an `update` of its opening count is. README.md says that, whoever sends the statement, a mold's cavities and opening counts "stay as they are while it has a run".
   - Seen: it commits. M has eight cavities, 100 lifetime shots and 100 since maintenance.

### For the owner to decide
These add to the last review's list. All were tried, on molds with four cavities and, unless it says otherwise, a limit of 1,000.
1. **Voiding a run to change its time can lose its wear.** NOTES.md says to void it and log it again, but the second step can be refused, and the first can't be undone. With a run of 900 and a limit since lowered to 500, it gets `over_limit`. The mold then shows 0 lifetime shots and 500 free.
2. **Voided maintenance can't always be put back.** A mold made 1,900 shots under a limit of 2,000, was maintained at 08:00, and now has a limit of 1,000, 900 shots and an unused release of 200. Void the maintenance to mend a typo, and recording it again at 08:00 gets 409, which says that the release covers earlier shots. It never did. The mold is left at -1,600 free, and the maintenance is only accepted once the release is voided.
3. **Any operator can end another's job with almost no wear.** One who gets 403 for cancelling a job of 900 gets 201 for finishing it with 1 shot, which leaves 999 free.
4. **A run that's typed in with no time, after maintenance, hides an overrun.** A mold at 900 makes 400 more and is maintained. The run then gets 201 with no release, and counts against the clean mold.
5. **Paging through the report can miss the nearest mold.** With four molds, read two, take the last to its limit, and read the next page. That mold is on neither.
6. **One locked mold can stall the rest.** With a transaction left open in psql on one mold, and 20 writes waiting for it, another mold's run took 29 s. Reads still worked.
7. **A build from before jobs still starts on today's database, and ignores them.** It accepted runs and a blocking under a running job, and gave 500 where held shots were at stake. One run had the job's press and start, so the job's finish got `duplicate_run`. README.md doesn't say to stop older copies.
8. **If the database's clock is ever ahead, a mold that's written to stays in the future,** and no route brings it back. I stood in for that by moving its `last_change_at` on a year. Maintenance with no time was then dated 2028. A run with its true start got 403 from an operator, and from a supervisor it got 201 and missed the count.
9. **The admin can act in anyone's name,** by replacing their token. A release granted that way shows the toolmaker as its author. Only the server's log shows that a token was replaced.
