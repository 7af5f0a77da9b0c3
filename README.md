# Mold shot life register

A mold in a plastics plant wears a little each time that it's used, and has to be maintained before it wears too far. This HTTP service counts that wear, checks that the parts which operators report add up, and refuses work that would take a mold past its limit. It keeps its records in Postgres.

Operators record the work of the presses. The toolroom, which maintains the molds, sets their limits. Supervisors put mistakes right, and ask which molds are nearest their limits. An admin gives each of them an account and a token.

## The words that it uses

- A **shot** is one cycle of a press, and wear is counted in shots.
- A **cavity** is a hollow in a mold, which makes one part with every shot. The toolroom can block a damaged one off, and the record of that is a **blockage**.
- A **run** is a number of shots that one mold made on one press. Its good parts plus its scrap have to equal its shots times the cavities that were open when it started.
- A **period** is the time from one maintenance of a mold until the next. The mold's **limit** is how many shots it may make in a period. Maintenance starts that count again, and leaves the mold's lifetime count as it is.
- A **release** is the toolroom's permission for a mold to make some extra shots past its limit. A period's releases add up, and end with it.
- A **job** is a run that's under way. It holds its mold, its press and its planned shots until it's finished or cancelled, so the operator has a firm answer before the press starts.
- To **void** a record is to take it back. It stays on record, with who voided it, when and why, but no longer counts.

## A shift's work

An operator starts a job before the press starts, and finishes it with the counts when the press stops. To try that, you need Stet, Postgres 14 or later, curl 7.82 or later, and jq. In this folder, and with no DATABASE_URL set, start the server on a new development database:

    stet build
    export ADMIN_TOKEN=$(openssl rand -hex 16)
    DATA=$(mktemp -d) kit/bin/with-database tmp/main 2> server.log &
    until curl -s 127.0.0.1:8080/healthz; do sleep 1; done

In the same shell, hire an operator, a toolmaker and a supervisor, and add a press and a mold. One of the mold's four cavities is blocked, so each shot makes three parts.

    call() { curl -s -H "Authorization: Bearer $1" "127.0.0.1:8080$2" ${3:+--json} ${3:+"$3"}; echo; }
    hire() {
      id=$(call $ADMIN_TOKEN /accounts "{\"name\": \"$1\", \"role\": \"$2\"}" | jq .id)
      call $ADMIN_TOKEN /accounts/$id/token '{}' | jq -r .token
    }
    ann=$(hire Ann operator); tom=$(hire Tom toolroom); sue=$(hire Sue supervisor)

    call $sue /presses '{"name": "Press 1"}'
    call $tom /molds '{"name": "Cap 28", "cavities": 4, "shot_limit": 1000}'
    call $tom /molds/1/blockages '{"cavity": 3, "reason": "flash"}'

Ann's order needs 1,100 shots, which is 100 past the limit. Her job is refused until Tom grants a release.

    job='{"press_id": 1, "planned_shots": 1100}'
    call $ann /molds/1/jobs "$job" | jq .code                     # "over_limit"
    call $tom /molds/1/releases '{"extra_shots": 100, "reason": "finish the order"}'
    call $ann /molds/1/jobs "$job" | jq .status                   # "running"
    call $ann /molds/1 | jq -c '[.held_shots, .free_shots]'       # [1100,0]
    call $ann /molds/1/jobs/1/finish '{"shots": 1100, "good_parts": 3267, "scrap_parts": 33}'

Sue sees that the mold is past its limit, and Tom maintains it. The last line stops the server.

    call $sue /reports/nearest-limits | jq '.items[0].shots_to_limit'       # -100
    call $tom /molds/1/maintenance '{"work": "cleaned and polished"}'
    call $ann /molds/1 | jq -c '[.shots_since_maintenance, .lifetime_shots]'  # [0,1100]
    kill $!

A mold shows its running job's planned shots as `held_shots`. Its `free_shots` is the limit plus `released_shots`, less `shots_since_maintenance` and `held_shots`.

A shift doesn't always go that smoothly:
- **If the press started before the job was entered,** give that time as `started_at`. The job's run has it too, and the job's `recorded_at` shows when it was entered.
- **If the work is already over,** log it directly as a run, with no job.
- **If the job made any shots, finish it, even if all of its parts are scrap.** A cancelled job counts no wear.
- **If it made more shots than planned,** the finish is accepted as long as they're free. A finish is held to every rule of a run, and if it's refused, the job keeps running.
- **If a cavity has to be blocked,** finish the job, record the blockage, and start another job.
- **If a run's counts or press were mistyped,** a supervisor corrects it. That voids it and logs another in its place.

The supervisor's report puts the mold with the fewest shots to its limit first. It has each mold's scrap rate on each press since its last maintenance, which is the scrap over all parts made, from 0 to 1, or null if none were made.

## Running it in a plant

The server needs Postgres 14 or later, and makes its own tables. Any number of copies can share a database. ADMIN_TOKEN is the admin's token, and the server won't start unless it has at least 16 bytes.

    DATABASE_URL=postgres://user:password@localhost/molds tmp/main

It listens on 127.0.0.1:8080, unless you set HOST and PORT.

## Routes

Bodies are JSON, and a field marked `?` may be left out. Times are RFC 3339, and default to now. None may be in the future, or before the mold's `tracked_from`, which is when the register began to count its shots. `…` stands for `/molds/:mold_id`.

| Route | Who | Body |
|-|-|-|
| `POST /accounts` | admin | `name`, `role` (`operator`, `toolroom` or `supervisor`) |
| `POST`, `DELETE /accounts/:id/token` | admin | None. Replaces or revokes the token |
| `POST /presses`, `PATCH /presses/:id` | supervisor | `name` |
| `POST /molds` | toolroom | `name`, `cavities`, `shot_limit`, `tracked_from?`, and for a used mold `opening?`, which has `lifetime_shots` and `shots_since_maintenance` |
| `PATCH /molds/:id` | toolroom | Any of those but `shot_limit` |
| `POST …/limit-changes` | toolroom | `shot_limit`, `reason` |
| `POST …/jobs` | operator, supervisor | `press_id`, `planned_shots`, `started_at?` |
| `POST …/jobs/:id/finish` | operator, supervisor | `shots`, `good_parts`, `scrap_parts`. The reply is the run |
| `POST …/jobs/:id/cancel` | its starter, supervisor, toolroom | `reason` |
| `POST …/runs` | operator, supervisor | `press_id`, `shots`, `good_parts`, `scrap_parts`, `started_at?` |
| `POST …/runs/:id/correction` | supervisor | `press_id`, `shots`, `good_parts`, `scrap_parts`, `reason` |
| `POST …/runs/:id/void` | supervisor | `reason` |
| `POST …/blockages` | toolroom | `cavity` (from 1), `reason`, `blocked_at?`, `unblocked_at?` (if left out, it's still blocked) |
| `POST …/blockages/:id/correction` | toolroom | The same, but a time that's left out stays as it was. `"unblocked_at": null` says that it's still blocked, which undoes a mistaken unblocking |
| `POST …/blockages/:id/unblock` | toolroom | `unblocked_at?` |
| `POST …/maintenance` | toolroom | `work`, `done_at?` |
| `POST …/releases` | toolroom | `extra_shots`, `reason`, `applies_at?` |
| `POST …/blockages/:id/void`, `…/maintenance/:id/void`, `…/releases/:id/void` | toolroom | `reason` |
| `GET /reports/nearest-limits` | supervisor | |
| `GET /me`, `/accounts`, `/presses`, `/molds`, `/molds/:id` | anyone signed in | |
| `GET …/runs`, `…/blockages`, `…/maintenance`, `…/releases`, `…/limit-changes` | anyone signed in | None. The last to be recorded comes first, and voided records are included |
| `GET …/jobs` | anyone signed in | None. The last to be entered comes first, and ended jobs are included |
| `GET /jobs` | anyone signed in | None. The plant's running jobs, in order of `started_at`. Those that tie are in the order that they were entered |
| `GET /healthz` | anyone | |

A list has up to 100 `items`, or fewer with `?limit=`. Pass its `next` as `?after=` for more. Send an `Idempotency-Key` header with a write, and a retry within a day gets the first reply and isn't counted again. Each caller has their own keys, and one who sends a different request under the same key gets 409 `key_reused`.

## Refusals

A refusal has an `error` in words, and most have a `code`. A run whose parts don't add up gets 422 `parts_mismatch`, and one past the limit gets 409 `over_limit`.

Before either of those, a run gets 409 `duplicate_run` if its mold already has one that isn't voided, on the same press and with the same `started_at`. The `error` ends with that run's id. The counts, the sender and the time's offset make no difference.

A mold or a press gets 409, when it's added or renamed, if another has the same name but for case.

Jobs bring these refusals:

| Refusal | When |
|-|-|
| 422 `in_the_future` or `before_tracking`, then 422 `unknown_press`, then 409 `mold_busy`, `press_busy` or `over_limit` | A start, for the first of those that applies |
| 403 `before_maintenance`, then 409 `duplicate_run` | After those, a start that's dated before the mold's last maintenance, whoever sends it, or that has the mold, press and start of a run that isn't voided |
| 409 `cavities_changed` | Last, a start that's before a blocking or an unblocking of its mold, of a blockage that isn't voided. The `error` gives the latest such time. Log the earlier shots as runs, and start the job from then |
| 409 `mold_busy` | A run, maintenance, blocking or unblocking is dated from a running job's start on |
| 409 `during_job` | Straight after that, maintenance is dated strictly inside a finished job |
| 409 `over_limit` | An earlier run, or its correction, would take held shots |
| 409 `shots_held` | A lower limit, a voided release, or voided or backdated maintenance would. The toolroom can cancel the job first |
| 409 `job_ended` | The job has already been finished or cancelled |

The `error` of `mold_busy`, `press_busy` and `shots_held` ends with the job's id.

A finished job lasts from its `started_at` until its `ended_at`, or until another finished job of its mold starts, if that's sooner. Only jobs whose run, or its correction, still counts are reckoned. The `error` of `during_job` gives the job's id and those two times, and maintenance may be dated at either. Maintenance that's already on record stands.

## Limits

*On the floor*
- **A voiding can't be undone,** and entering the run or the maintenance again can be refused. To mend a typo in a maintenance's `work`, record the right one at the same time, and then void the wrong one.
- **A run that's entered twice is only caught if its start matches exactly.** Runs whose starts differ, even by a microsecond, are different runs, and so are runs that give no start. Both then count until a supervisor voids one.
- **A run that's logged directly has no end,** so maintenance that's dated a minute after its start clears all of its shots.
- **A blocking or an unblocking may be dated inside a finished job.** The job's run keeps the cavities that were open at its start.

*Names and sizes*
- Names are compared in lower case, by the database's locale, with `ß` read as `ss` and `ς` as `σ`. Nothing else is caught. Accents count, so `Öl` and `Ol` differ, as do `Δίσκος` and `ΔΙΣΚΟΣ`. Other irregular pairs, such as `ﬁ` and `FI` or the Turkish `ı` and `I`, also differ.
- In the `C` locale, only A to Z have a lower case, so create the database with a UTF-8 one.
- A name has up to 100 characters, and a reason up to 2,000. A mold has up to 10,000 cavities. A run, a job, a limit, a release or an opening count has up to a billion shots.

*Older builds*
- **Stop older copies before using jobs.** A build from before jobs starts on today's database, and ignores them.
- A rule of the database covers the writes made since its migration ran. So an older database may hold a run twice, or two names that differ only in case. Both runs count until a supervisor voids one, and both names stay usable.

*Imports, and SQL that's typed by hand*
- Only the routes refuse maintenance inside a finished job, and a job that starts before a blocking or an unblocking.
- The database doesn't check roles, or that a new limit has its limit change.
- It takes a record's times as given. So a statement can clear a count with maintenance in the future, or pass the limit as the correction of a run that was voided earlier, by copying the time of that voiding.
- A job that's inserted as already finished isn't checked at all, even against its run.
- A transaction above read committed can miss a name that was added since it began.
- The tables' owner can turn the rules off.

## What's proved, checked and tested

`stet prove` proves the program's claims, and `stet test --scripts` runs its tests. SPEC.md has the owner's brief, and NOTES.md has the rules that must always hold and the finer ones that aren't here.

### Proved

These hold for every input. The proofs stop at the SQL, so "saved" means handed to the function that has the `insert`. They take the database's answers as given. That it finds the right cavities, counts, releases, runs, jobs, maintenance and accounts is only tested, and so is that a lock holds others off.

*Runs*
- A run is saved only if its parts add up, and it fits its mold's present limit and its releases, beside any shots held for another run. A correction that adds no shots is let off the limit. The cavities, count and releases are asked for as of the run's start, under the mold's lock.
- A run is refused, before its counts are judged, if another has its mold, press and start. A correction that keeps its press is let off.
- Once a run gets as far as having its counts judged, it's saved if it adds up and fits.
- A run that's logged directly has the counts, press and time that were sent. An operator can't date it before the last maintenance.
- A run's correction has the counts and press that were sent, and keeps the run's time.

*Jobs*
- A job is saved only if its planned shots fit, and neither its mold nor its press has a job under way.
- A job has the start that it gives, or else now. A start that's given can't be before the last maintenance, or match a run of that mold on that press. Neither check stops a job that gives none.
- A job is saved only if it starts at or after its mold's last blocking or unblocking. Finding that time is only tested.
- While a job is running, any other run, maintenance, blocking or unblocking of its mold is saved only with a time before the job's start.
- Maintenance isn't saved with a time before the end of the last finished job that started before it. Finding that job and its end is only tested.
- Only a running job can be finished.
- **That a job which should start does start, and that one can always be finished within its plan, are only tested.** Just the arithmetic is proved: a run within the held shots fits the limit, as long as the mold's free shots aren't negative. The database checks at every commit that they aren't while a job runs.
- That a job's run has the job's press and start and the counts that were sent, and that `recorded_at` is when the job was entered, are also only tested.

*Other records*
- A blockage's correction has the beginning and the end that it gives, or no end for a null. A time that it leaves out stays as it was, and a kept end keeps who ended it.
- Recording or voiding maintenance can't erase a run. Maintenance is saved for the mold and the time that were asked for. That the count then starts again, and that lifetime shots are added up rightly, are only tested.
- No job, maintenance or directly logged run is dated in the future, or before its mold was first tracked. For other records, that's only tested.
- Given a press's good parts and scrap, its scrap rate is right to the nearest millionth. That it's given the right totals is only tested.

*Roles*
- Only the toolroom registers or corrects a mold, changes a limit, blocks or unblocks a cavity, records maintenance or grants a release. Only a supervisor voids a run, and only the admin adds an account or hands out a token. Who may use the other routes is only tested.
- A record is voided in its caller's name.

The compiler lets only the functions listed in src/main.stet write to the database. That each one's SQL does just what it should is only tested.

### Checked by the database

The database checks these at every commit, whoever sends the statement, within the limits above.

- A new run's parts add up, it has the cavities that were open at its start, and it fits the limit and the releases. A correction that adds no shots is let off the limit.
- No other run that counts has a new run's mold, press and start. A correction that keeps its press is let off.
- A blockage is of a cavity that the mold has, and can't be added, ended, moved or voided so as to contradict an accepted run.
- New maintenance doesn't part a release from the shots that it covers under today's limit, which would let it be used again. That holds however many rows the statement or the transaction has. To tell which are new, the database puts its transaction's id in the `saved_in` column of each run, maintenance and release.
- A mold, and a press, have at most one running job. It started in its mold's current period, and its planned shots fit there.
- No job is deleted or rewritten, and that includes its `recorded_at`. It ends once, and a running job can only be finished by a run that has its mold, press and start.
- No run, blockage, maintenance, release or limit change is deleted or rewritten. A blockage can be ended once, and all but a limit change can be voided once, after which who, when and why can't change.
- A mold's or a press's new name isn't another's, but for case. That's checked as the statement ends.
- No mold is deleted, or given another id.
- A mold's cavities, opening counts and `tracked_from` stay as they are while it has a run, blockage, maintenance or release that isn't voided, or a running job.

### Only tested

All of the SQL is only tested. So are retries, that a voided record no longer counts, that one mold's records leave another's alone, the codes and words of refusals, and the order of the lists and the report.

- Generated histories of several molds are compared with a plain model.
- So are generated imports of maintenance, runs and releases.
- A run is raced against other runs, a copy of itself, a blockage, a correction, maintenance, a lowered limit, and the voiding of a release or of maintenance. Most of those races are also run across two real servers. A blockage's correction is raced against its unblocking.
- A job's start is raced against another's, an earlier run, a lowered limit and a voided release, and its finish against another finish and a cancel. A late job is raced against maintenance, a blocking and its own run. Starts and finishes are also raced across two real servers.
- The server is started on an older database that holds a run twice, on one from before jobs, and on one whose jobs have no `recorded_at`. It's also started on ones with twin names, maintenance inside a job, a job across a blocking, and records with no `saved_in`.
- Generated names are compared with Unicode's case folding, and twin names are raced across two real servers.
- A correction is tried under crashes and lost replies.
- The counts, the report and each write to a mold are timed in a plant with a million runs.
