# Notes

There are no open questions. README.md explains the words that are used here.

## Rules that must always hold
1. A run is accepted only if its good parts plus its scrap equal its shots times the cavities that were open when it started, and nothing recorded later makes that untrue.
2. No run takes a mold past its limit unless releases cover all of the excess, even when two operators submit at once. A released shot can only be made once, unless the limit is then raised to cover it, so no statement lets new maintenance part a release from its shots.
3. Maintenance resets the count toward the limit, and never erases lifetime shots. No statement deletes a mold.
4. Only the toolroom sets a limit, records maintenance or grants a release. An operator can't make room under a limit, though ending a job gives back the shots that it held.
5. A run is counted once if it's sent again within a day under the same idempotency key, or entered again with the same mold, press and start, even by two operators at once. A pair that an older database held counts until a supervisor voids one. A refused run isn't counted at all.
6. A mistaken run, blockage, maintenance or release stays on record, with who voided it, when and why, and no longer counts.
7. Correcting a blockage changes when it began or ended, and who ended it, only if the correction says so. One that gives an end, even the same one, is recorded as ended by its sender. A kept time is held to the same rules as one that's given, and if the correction is refused, the first blockage stands.
8. Once a job has started, finishing it with no more than its planned shots is never refused as over the limit, whatever was recorded meanwhile.
9. A mold, and a press, each have at most one running job, and a job makes at most one run, even when people submit at once.
10. A job's run has the start that the job was given. The job's `recorded_at` is when it was entered, and never changes.
11. No route lets new maintenance clear a job's shots unless that job was over by then.
12. No route accepts a job with a start before a blocking or an unblocking that's already on record.

## Other rules

### Limits and periods
- A run may land exactly on the limit. One that would pass it is refused whole.
- Every period is judged by today's limit. So once a limit is raised from 1,000 to 2,000, a supervisor can log 1,900 shots from before the last maintenance with no release, and released shots that the new limit covers can be made again.
- A run, a release or a maintenance falls in a period by its own time, and not by when it was recorded. So maintenance that's recorded late doesn't clear the runs or the releases dated after it.
- Lowering a limit, voiding a release, or voiding or backdating maintenance is allowed even if it leaves a mold past its limit, as long as it takes no held shots. Its runs stand, and the next one needs a release for all of the excess.
- Backdated maintenance is refused if it would leave shots uncovered on one side of it and released shots unused on the other. Void the release first, and grant it again with those shots' time as `applies_at`. An import is judged in that way as a whole, against the periods that there were before it, and a release that was already on record counts as unused if only the import's own runs use it.

### Runs
- A run that starts at the very time of a maintenance, a blocking or an unblocking comes after it. One that spans any of those has to be logged as two.
- An operator may date a run as far back as the last maintenance, even into an old blockage, and gets 403 for an earlier one, even if it's also a duplicate. A supervisor may log that one. It has to fit its own period, and a release's `applies_at` can cover it.
- A run's correction keeps its mold and its time. To change either, void it and log it again.
- To change a blockage in a way that would change a run's open cavities, void the run first.
- Maintenance doesn't unblock cavities. Shots with every cavity blocked are accepted with no parts, since they still wear the mold.

### Jobs
- A job holds its planned shots in the current period only, and never expires. It holds its press against other jobs only, so another mold's run may be logged there.
- A job that's entered late isn't stopped by a run of its mold with a later start. That run stands, and can be voided while the job is running, but its correction gets `mold_busy` until the job ends. If the press started before the last maintenance, a supervisor can log the earlier shots as a run, and the job can start at the maintenance.
- `mold_busy` goes by each time that a request gives or a correction keeps, including the end of a blockage that's recorded whole. So it doesn't refuse a null end that reopens an earlier blockage. A time in the future, and a run's unknown press, get their 422 first.
- A job's run is judged by the cavities that are on record, when it's finished, as open at its start. That holds even for one that an older build let start before a blocking or an unblocking.
- A job that has ended gets 409 `job_ended` even from an operator who couldn't have cancelled it.
- A job keeps the id of the run that finished it, even once that's corrected or voided. A run that's voided and logged again is no longer the job's, so the job stops keeping maintenance out.
- Two finished jobs of a mold that have the same start don't end each other, and `during_job` names the one that lasts longer.

### The rest
- Releases and held shots don't move a mold in the report, and molds that tie are in the order they were registered.
- Until other records rest on a mold's opening counts, the toolroom can put them right, lifetime shots included, and no record is kept of the old ones.
- If a database already held two names that differ only in case, either can be kept or changed to a free one. The name stays taken until both have changed.
- Presses and accounts are never deleted, and an account keeps its role.
- A request that's already under way when its token is revoked may still be saved.
- `/healthz` says that the server is up, even if its database isn't.
