# Mold shot life register

An HTTP service on Postgres that tracks mold wear, reconciles each press run's parts, and refuses runs past a maintenance limit without a toolroom release. SPEC.md has the brief, and NOTES.md the rules and open questions.

## Running it

Build it with `stet build`. It needs Postgres 14 or later, and makes its own tables. Any number of copies can share a database.

    export ADMIN_TOKEN=$(openssl rand -hex 16)
    DATABASE_URL=postgres://user:password@localhost/molds tmp/main

It listens on 127.0.0.1:8080, unless you set HOST and PORT. To try it on a development database, run `kit/bin/with-database tmp/main` instead. Then, in a shell with the same ADMIN_TOKEN:

    call() { curl -s -H "Authorization: Bearer $1" "127.0.0.1:8080$2" ${3:+--json} ${3:+"$3"}; echo; }
    hire() {
      id=$(call $ADMIN_TOKEN /accounts "{\"name\": \"$1\", \"role\": \"$2\"}" | jq .id)
      call $ADMIN_TOKEN /accounts/$id/token '{}' | jq -r .token
    }
    ann=$(hire Ann operator); tom=$(hire Tom toolroom); sue=$(hire Sue supervisor)

    call $sue /presses '{"name": "Press 1"}'
    call $tom /molds '{"name": "Cap 28", "cavities": 4, "shot_limit": 1000}'
    call $tom /molds/1/blockages '{"cavity": 3, "reason": "flash"}'

    run='{"press_id": 1, "shots": 1100, "good_parts": 3267, "scrap_parts": 33}'
    call $ann /molds/1/runs "$run"    # refused: 100 shots past the limit
    call $tom /molds/1/releases '{"extra_shots": 100, "reason": "finish the order"}'
    call $ann /molds/1/runs "$run"    # accepted

    call $sue /reports/nearest-limits
    call $tom /molds/1/maintenance '{"work": "cleaned and polished"}'
    call $ann /molds/1                # 0 shots since maintenance, 1100 in its lifetime

## Routes

Bodies are JSON, and a field marked `?` may be left out. Times are RFC 3339, and default to now. `…` stands for `/molds/:mold_id`.

| Route | Who | Body |
|-|-|-|
| `POST /accounts` | admin | `name`, `role` (`operator`, `toolroom` or `supervisor`) |
| `POST`, `DELETE /accounts/:id/token` | admin | None. Replaces or revokes the token |
| `POST /presses`, `PATCH /presses/:id` | supervisor | `name` |
| `POST /molds` | toolroom | `name`, `cavities`, `shot_limit`, `tracked_from?`, and for a used mold `opening?`, which has `lifetime_shots` and `shots_since_maintenance` |
| `PATCH /molds/:id` | toolroom | Any of those but `shot_limit` |
| `POST …/limit-changes` | toolroom | `shot_limit`, `reason` |
| `POST …/runs` | operator, supervisor | `press_id`, `shots`, `good_parts`, `scrap_parts`, `started_at?` |
| `POST …/runs/:id/correction` | supervisor | `press_id`, `shots`, `good_parts`, `scrap_parts`, `reason` |
| `POST …/runs/:id/void` | supervisor | `reason` |
| `POST …/blockages`, `…/blockages/:id/correction` | toolroom | `cavity` (from 1), `reason`, `blocked_at?`, `unblocked_at?` (if left out, it's still blocked) |
| `POST …/blockages/:id/unblock` | toolroom | `unblocked_at?` |
| `POST …/maintenance` | toolroom | `work`, `done_at?` |
| `POST …/releases` | toolroom | `extra_shots`, `reason`, `applies_at?` |
| `POST …/blockages/:id/void`, `…/maintenance/:id/void`, `…/releases/:id/void` | toolroom | `reason` |
| `GET /reports/nearest-limits` | supervisor | |
| `GET /me`, `/accounts`, `/presses`, `/molds`, `/molds/:id` | anyone signed in | |
| `GET …/runs`, `…/blockages`, `…/maintenance`, `…/releases`, `…/limit-changes` | anyone signed in | None. The last to be recorded comes first, and voided records are included |
| `GET /healthz` | anyone | |

A list has up to 100 `items`, or fewer with `?limit=`. Pass its `next` as `?after=` for more. Send an `Idempotency-Key` header with a write, and a retry within a day gets the first reply and isn't counted again.

A refusal has an `error` in words. A run whose parts don't add up gets 422 with the `code` `parts_mismatch`, and one past the limit gets 409 with `over_limit`.

## What's proved, checked and tested

**Proved,** for every input:
- Given a mold's open cavities, count, limit and releases, a run is accepted exactly when its parts add up and any excess is released. The one exception is a correction that adds no shots, whose parts still have to add up. Finding those facts in the database, and saving the run, are only tested.
- Given a press's good parts and scrap, its scrap rate is right to the nearest millionth. Adding them up is only tested.
- The check on a record's time passes just those from when its mold was first tracked until now. That each route makes the check is only tested.

**Checked by the database** at every commit: a new run's parts, open cavities and limit; that no blockage contradicts an accepted run; that a run's counts are never rewritten; and that no run, blockage, maintenance, release or limit change is deleted.

**Only tested:** roles, retries, voiding, what maintenance resets, and the report's order. Generated histories are compared with a plain model, 40 submissions at a time race across two real servers, and the counts and the report are run on a million runs.
