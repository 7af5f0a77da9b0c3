# Notes

## Rules that must always hold
1. A run is accepted only if its good parts plus its scrap equal its shots times the cavities that were open when it ran, and nothing recorded later makes that untrue.
2. No run takes a mold past its limit unless releases cover all of the excess, even when two operators submit at once. A released shot can only be made once, unless the limit is then raised to cover it.
3. Maintenance resets the count toward the limit, and never erases lifetime shots.
4. Only the toolroom sets a limit, records maintenance or grants a release. An operator can't make room under a limit, though ending a job gives back the shots that it held.
5. A run that's sent again within a day under the same idempotency key is counted once, and a refused run isn't counted at all.
6. A mistaken run, blockage, maintenance or release stays on record, with who voided it, when and why, and no longer counts.
7. Correcting a blockage changes when it began or ended only if the correction says so.
8. A run that's entered twice with the same mold, press and start is counted once, even when two operators submit it at once. If a database already held such a pair, both count until a supervisor voids one.
9. Once a job has started, finishing it with no more than its planned shots is never refused as over the limit, whatever was recorded meanwhile.
10. A mold, and a press, each have at most one running job, and a job makes at most one run, even when people submit at once.
11. A job's run has the start that the job was given.
12. A job's `recorded_at` is when it was entered, and never changes.
13. New maintenance never clears a job's shots unless that job was over by then.
14. No job is accepted with a start before a blocking or an unblocking that's already on record.
15. No statement lets new maintenance part a release from its shots, or deletes a mold.

## Other rules
A *period* is the time from one maintenance until the next. A *job* is a run that's under way.

- A run is judged by the cavities that were open when it started, and not when it was logged.
- Only the toolroom blocks a cavity, and only a supervisor corrects or voids a run.
- Every period is judged by today's limit. So once a limit is raised from 1,000 to 2,000, a supervisor can log 1,900 shots from before the last maintenance with no release, and released shots that the new limit covers can be made again.
- A run may land exactly on the limit. One that would pass it is refused whole.
- A period's releases add up, and end with it. They belong to the mold, and not to a press or an operator.
- A run, a release or a maintenance falls in a period by its own time, and not by when it was recorded. So maintenance that's recorded late doesn't clear the runs or the releases dated after it.
- A run that starts at the very time of a maintenance, a blocking or an unblocking comes after it. One that spans any of those has to be logged as two.
- An operator may date a run as far back as the last maintenance, even into an old blockage. Its `recorded_at` shows that it was late.
- Only a supervisor may log a run from before the last maintenance. It has to fit its own period, and a release's `applies_at` can cover it.
- No time may be in the future, or before the mold's `tracked_from`.
- Lowering a limit, voiding a release, or voiding or backdating maintenance is allowed even if it leaves a mold past its limit. Its runs stand, and the next one needs a release for all of the excess. While it has a running job, they're refused if they'd make `free_shots` negative.
- But backdated maintenance is refused where it could let a release be used twice, which is if it would leave shots uncovered on one side of it and released shots unused on the other. Void the release first, and grant it again with those shots' time as `applies_at`.
- An import of maintenance is judged as a whole, by the same rule, against the periods that there were before it. A release that was already on record counts as unused if only the import's own runs use it.
- A run's correction keeps its mold and its time. To change either, void it and log it again. A correction that adds no shots isn't held to the limit.
- A correction that moves a run to another press can be refused as a duplicate. One that keeps its press can't.
- An operator's run from before the last maintenance gets its 403 even if it's also a duplicate.
- A blockage's correction that keeps its end also keeps who ended it. One that gives an end, even the same one, is recorded as ended by its sender.
- A kept end is held to the same rules as one that's given. If a correction is refused, the first blockage stands.
- A blockage can't be added, ended, corrected or voided in a way that changes an accepted run's open cavities. Void the run first.
- Maintenance doesn't unblock cavities.
- Shots with every cavity blocked are accepted with no parts, since they still wear the mold.
- A job that's entered late may give its start. A run of its mold that's already on record with a later start stands, and doesn't stop it. That run can be voided while the job is running, but its correction gets `mold_busy` until the job ends.
- Nobody may start a job before its mold's last maintenance, since its shots would miss the current limit. A supervisor can log the earlier shots as a run, and the job can start at the maintenance.
- A job is refused as a duplicate if a run that isn't voided has its mold, press and start, since it could never be finished.
- A job holds its press against other jobs only. Another mold's run may be logged on that press.
- A cancelled job counts no wear.
- A job holds its planned shots in the current period, from when it's entered until it's finished or cancelled. It never expires. A supervisor's run in an earlier period doesn't have to leave room for it.
- While a job is running, no run, maintenance, blocking or unblocking of its mold may be dated from its start on. That includes the end of a blockage that's recorded whole. A time in the future, and a run's unknown press, still get their 422 first.
- A running job doesn't stop a release, a higher limit, or the voiding of a run or a blockage. Nor does it stop a blockage's correction that neither gives nor keeps a time from its start on, even one whose null reopens the blockage.
- A job's run is judged by the cavities that are on record, when it's finished, as open at its start. That holds even for one that an older build let start before a blocking or an unblocking.
- A job that has ended gets 409 `job_ended` even from an operator who couldn't have cancelled it.
- Two finished jobs of a mold that have the same start don't end each other, and `during_job` names the one that lasts longer.
- A run that's voided and logged again is no longer its job's, so that job stops keeping maintenance out.
- A job keeps the id of the run that finished it, even once that's corrected or voided.
- A scrap rate is scrap over all parts made, from 0 to 1, and is null if none were made.
- The mold that's nearest its limit is the one with the fewest shots left. Releases and held shots don't move a mold in the report, and molds that tie are in the order they were registered.
- Once a mold has a run, blockage, maintenance or release that isn't voided, or a running job, only its name and its limit can change. Until then the toolroom can put its opening counts right, lifetime shots included, and no record is kept of the old ones.
- No two molds, and no two presses, share a name, ignoring case, though names that only look alike are allowed. Molds, presses, jobs and accounts are never deleted, and an account keeps its role.
- If a database already held two names that differ only in case, either can be kept or changed to a free one. The name stays taken until both have changed.
- A request that's already under way when its token is revoked may still be saved.
- `/healthz` says that the server is up, even if its database isn't.
- A name has up to 100 characters and a reason up to 2,000. A mold has up to 10,000 cavities, and a run, a job, a limit, a release or an opening count up to a billion shots.
