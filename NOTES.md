# Notes

## Open questions
- **Is "at the time" when a run was made, or when it was logged?** Taken as when it was made. A run may say when it started, and is judged by the cavities that were open then.
- **Does "nearest their limits" mean fewest shots left, or the largest share used?** Taken as fewest shots left. Releases don't move a mold down the list, since they don't undo wear.
- **Who blocks a cavity?** Taken as the toolroom alone, since an operator who could would be able to hide missing parts.
- **Who corrects a run?** Taken as a supervisor alone, since an operator who could void one would be able to make room under the limit.
- **Should a new limit apply to shots that were already made?** Taken as yes: every period is judged by today's limit. So once a limit is raised from 1,000 to 2,000, a supervisor can log 1,900 shots from before the last maintenance with no release, and released shots that the new limit covers can be made again. The alternative is the limit at the run's own time.
- **May backdated maintenance be refused?** Taken as yes, where it could let a release be used twice (see below). The alternative is to tie each release to the runs that used it.
- **How far back may an operator date a run?** Taken as back to the last maintenance. So one who dates a run into an old blockage can leave that cavity's parts out, though the run's `recorded_at` shows that it was late. The alternative is to need a supervisor after a shift or a day.
- **Should a change to a mold's opening counts stay on record?** Taken as no. Until the mold has other records, the toolroom can rewrite them, lifetime shots included, and the old counts aren't kept.

## Rules that must always hold
1. A run is accepted only if its good parts plus its scrap equal its shots times the cavities that were open when it ran, and nothing recorded later makes that untrue.
2. No run takes a mold past its limit unless releases cover all of the excess, even when two operators submit at once. A released shot can only be made once, unless the limit is then raised to cover it.
3. Maintenance resets the count toward the limit, and never erases lifetime shots.
4. Only the toolroom sets a limit, records maintenance or grants a release. An operator can't make room under a limit.
5. A run that's sent again within a day under the same idempotency key is counted once, and a refused run isn't counted at all.
6. A mistaken run, blockage, maintenance or release stays on record, with who voided it, when and why, and no longer counts.
7. Correcting a blockage changes when it began or ended only if the correction says so.
8. A run that's entered twice with the same mold, press and start is counted once, even when two operators submit it at once. If a database already held such a pair, both count until a supervisor voids one.

## Other rules
A *period* is the time from one maintenance until the next.

- A run may land exactly on the limit. One that would pass it is refused whole.
- A period's releases add up, and end with it. They belong to the mold, and not to a press or an operator.
- A run, a release or a maintenance falls in a period by its own time, and not by when it was recorded. So maintenance that's recorded late doesn't clear the runs or the releases dated after it.
- A run that starts at the very time of a maintenance, a blocking or an unblocking comes after it. One that spans any of those has to be logged as two.
- Only a supervisor may log a run from before the last maintenance. It has to fit its own period, under today's limit, and a release's `applies_at` can cover it.
- No time may be in the future, or before the mold's `tracked_from`.
- Lowering a limit, voiding a release, or voiding or backdating maintenance is allowed even if it leaves a mold past its limit. Its runs stand, and the next one needs a release for all of the excess.
- But backdated maintenance is refused if it would leave shots uncovered on one side of it and released shots unused on the other. Void the release first, and grant it again with those shots' time as `applies_at`.
- A run's correction keeps its mold and its time. To change either, void it and log it again. A correction that adds no shots isn't held to the limit.
- A correction that moves a run to another press can be refused as a duplicate. One that keeps its press can't.
- An operator's run from before the last maintenance gets its 403 even if it's also a duplicate.
- A blockage's correction that keeps its end also keeps who ended it. One that gives an end, even the same one, is recorded as ended by its sender.
- A kept end is held to the same rules as one that's given. If a correction is refused, the first blockage stands.
- A blockage can't be added, ended, corrected or voided in a way that changes an accepted run's open cavities. Void the run first.
- Maintenance doesn't unblock cavities.
- Shots with every cavity blocked are accepted with no parts, since they still wear the mold.
- A scrap rate is scrap over all parts made, from 0 to 1, and is null if none were made. Molds that tie in the report are in the order they were registered.
- Once a mold has a run, blockage, maintenance or release that isn't voided, only its name and its limit can change.
- No two molds, and no two presses, share a name, ignoring case, though names that only look alike are allowed. Molds, presses and accounts are never deleted, and an account keeps its role.
- A request that's already under way when its token is revoked may still be saved.
- `/healthz` says that the server is up, even if its database isn't.
- A name has up to 100 characters and a reason up to 2,000. A mold has up to 10,000 cavities, and a run, a limit, a release or an opening count up to a billion shots.
