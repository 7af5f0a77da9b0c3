#!/bin/sh
# Loads a large plant's ten years, which is 2,000 molds, a million runs and every other kind of
# record. It then times each read of them, and each write, dated as far back as it can be.
#
# Mold 1 has a tenth of the runs, and has never been maintained. Its cavity 5 has been blocked
# throughout, and cavity 2 on 5,000 occasions between runs. Each other mold has had a cavity blocked
# for one month in six.
set -e
command -v psql > /dev/null || { echo "it needs psql" > "$SKIP_FILE"; exit 0; }

export ADMIN_TOKEN=a-token-for-this-script-alone
"$PROGRAM" 2> server.log &
server=$!
trap 'kill $server' EXIT
curl -sf --retry 60 --retry-delay 1 --retry-all-errors "$URL/healthz" > /dev/null

# The rules would check each row in turn, so they're off for the load.
psql -q -1 -v ON_ERROR_STOP=1 "$DATABASE_URL" <<'SQL'
alter table run disable trigger user;
alter table maintenance disable trigger user;
alter table blockage disable trigger user;
alter table shot_release disable trigger user;
alter table job disable trigger user;
insert into press (name) select 'P' || n from generate_series(1, 100) n;
insert into mold (name, cavities, shot_limit, tracked_from, last_change_at,
    opening_lifetime_shots, opening_shots_since_maintenance)
  select 'M' || n, case n when 1 then 5 else 4 end, 100001000, now() - interval '11 years', now(), 0, 0
  from generate_series(1, 2000) n;
insert into maintenance (mold_id, work, done_at, recorded_by, recorded_at)
  select mold, 'cleaned', now() - n * interval '6 months', 1, now()
  from generate_series(2, 2000) mold, generate_series(1, 20) n;
insert into run (mold_id, press_id, started_at, shots, open_cavities, good_parts, scrap_parts,
    recorded_by, recorded_at)
  select mold, 1 + n % 97, now() - (1000001 - n) * interval '5 minutes', 1000, open,
    1000 * open - 100, 100, 1, now()
  from generate_series(1, 1000000) n,
    lateral (select case when n % 10 = 0 then 1 else 2 + n % 1999 end) molds (mold),
    lateral (select (1000000 - n) / (720 * 12)) months (month),
    lateral (select case when mold > 1 and (mold + month) % 6 = 0 then 3 else 4 end) cavities (open);
insert into blockage (mold_id, cavity, reason, blocked_at, recorded_by, recorded_at)
  values (1, 5, 'cracked', now() - interval '10 years', 1, now());
insert into blockage (mold_id, cavity, reason, blocked_at, unblocked_at, recorded_by, recorded_at)
  select 1, 2, 'flash', started_at + interval '1 minute', started_at + interval '2 minutes', 1, now()
  from run where mold_id = 1 and id % 200 = 0;
insert into blockage (mold_id, cavity, reason, blocked_at, unblocked_at, recorded_by, recorded_at)
  select mold, 1, 'flash', now() - (month + 1) * interval '720 hours',
    now() - month * interval '720 hours', 1, now()
  from generate_series(2, 2000) mold, generate_series(0, 119) month where (mold + month) % 6 = 0;
insert into shot_release (mold_id, extra_shots, reason, applies_at, recorded_by, recorded_at)
  select mold_id, 1, 'rush order', started_at, 1, now() from run where id % 50 = 1 or id % 2000 = 0;
insert into limit_change (mold_id, previous_limit, shot_limit, reason, recorded_by, recorded_at)
  select mold_id, 100001000, 100001000, 'inspected', 1, now() from maintenance;
insert into job (mold_id, press_id, planned_shots, started_at, started_by, status, ended_at, ended_by,
    run_id)
  select mold_id, press_id, shots, started_at, 1, 'finished', now(), 1, id from run where id % 20 = 0;
alter table job enable trigger user;
alter table shot_release enable trigger user;
alter table run enable trigger user;
alter table maintenance enable trigger user;
alter table blockage enable trigger user;
analyze press, mold, maintenance, run, blockage, shot_release, limit_change, job;
SQL

# call TOKEN STATUS PATH [BODY [METHOD]] leaves the reply in reply.json.
call() {
  outcome=$(curl -s -m 20 -o reply.json -w '%{http_code} in %{time_total} s' \
    -H "authorization: Bearer $1" ${4:+--json "$4"} ${5:+-X "$5"} "$URL$3")
  echo "$3: $outcome" >&2
  [ "${outcome%% *}" = "$2" ]
}

last_id() { sed 's/^{"id":\([0-9]*\).*/\1/' reply.json; }

hire() {
  call "$ADMIN_TOKEN" 201 /accounts "{\"name\": \"$1\", \"role\": \"$1\"}"
  call "$ADMIN_TOKEN" 201 "/accounts/$2/token" '{}'
  cut -d '"' -f 4 reply.json
}

supervisor=$(hire supervisor 2)
toolmaker=$(hire toolroom 3)
run='{"press_id": 1, "shots": 1000, "good_parts": 4000, "scrap_parts": 0}'

call "$supervisor" 201 /molds/2/runs "$run"
call "$supervisor" 201 /molds/1/runs "$run"
call "$supervisor" 409 /molds/1/runs "$run"
call "$supervisor" 200 /molds/1
grep -q '"lifetime_shots":100001000' reply.json
call "$supervisor" 200 /reports/nearest-limits
grep -q '^{"items":\[{"id":1,' reply.json
call "$supervisor" 200 /molds
for kind in runs jobs blockages maintenance releases limit-changes; do
  call "$supervisor" 200 /molds/1/$kind
done

long_ago=$(psql -At "$DATABASE_URL" -c "select to_json(now() - interval '9 years 11 months')")
void='{"reason": "wrong mold"}'

call "$toolmaker" 200 /molds/1 '{"name": "Cap"}' PATCH
call "$toolmaker" 409 /molds/1 '{"cavities": 6}' PATCH
call "$toolmaker" 201 /molds/1/limit-changes '{"shot_limit": 100002000, "reason": "inspected"}'
call "$toolmaker" 201 /molds/1/releases \
  "{\"extra_shots\": 1, \"reason\": \"late\", \"applies_at\": $long_ago}"
call "$toolmaker" 200 "/molds/1/releases/$(last_id)/void" "$void"

call "$supervisor" 201 /molds/1/runs "${run%?}, \"started_at\": $long_ago}"
late_run=$(last_id)
call "$supervisor" 409 /molds/1/runs "${run%?}, \"started_at\": $long_ago}"
grep -q "run $late_run\".*duplicate_run" reply.json
call "$supervisor" 201 "/molds/1/runs/$late_run/correction" "${run%?}, \"reason\": \"typo\"}"
call "$supervisor" 201 "/molds/1/runs/$(last_id)/correction" \
  '{"press_id": 2, "shots": 1000, "good_parts": 4000, "scrap_parts": 0, "reason": "wrong press"}'
call "$supervisor" 200 "/molds/1/runs/$(last_id)/void" "$void"

call "$supervisor" 409 /molds/1/jobs \
  "{\"press_id\": 3, \"planned_shots\": 1, \"started_at\": $long_ago}"
last_change=$(sed 's/.*last changed at \([^;]*\);.*cavities_changed.*/"\1"/' reply.json)
call "$supervisor" 201 /molds/1/jobs \
  "{\"press_id\": 3, \"planned_shots\": 1, \"started_at\": $last_change}"
call "$supervisor" 201 "/molds/1/jobs/$(last_id)/finish" \
  '{"shots": 1, "good_parts": 4, "scrap_parts": 0}'

job='{"press_id": 1, "planned_shots": 1000}'
call "$supervisor" 201 /molds/1/jobs "$job"
call "$toolmaker" 200 "/molds/1/jobs/$(last_id)/cancel" "$void"
call "$supervisor" 201 /molds/1/jobs "$job"
running_job=$(last_id)
call "$supervisor" 200 /jobs
call "$toolmaker" 409 /molds/1/limit-changes '{"shot_limit": 1, "reason": "worn"}'
grep -q shots_held reply.json
call "$toolmaker" 201 /molds/1/limit-changes '{"shot_limit": 100003000, "reason": "inspected"}'
call "$supervisor" 201 /molds/1/runs "${run%?}, \"started_at\": $long_ago}"
call "$supervisor" 201 "/molds/1/jobs/$running_job/finish" \
  '{"shots": 1000, "good_parts": 4000, "scrap_parts": 0}'

call "$toolmaker" 201 /molds/1/maintenance '{"work": "cleaned"}'
call "$toolmaker" 200 "/molds/1/maintenance/$(last_id)/void" "$void"
call "$toolmaker" 201 /molds/1/maintenance "{\"work\": \"cleaned\", \"done_at\": $long_ago}"
last_year=$(psql -At "$DATABASE_URL" -c "select to_json(now() - interval '1 year')")
call "$toolmaker" 409 /molds/1/maintenance "{\"work\": \"cleaned\", \"done_at\": $last_year}"
grep -q during_job reply.json

call "$toolmaker" 201 /molds/1/blockages '{"cavity": 1, "reason": "flash"}'
call "$toolmaker" 200 "/molds/1/blockages/$(last_id)/unblock" '{}'
call "$toolmaker" 409 /molds/1/blockages \
  "{\"cavity\": 3, \"reason\": \"flash\", \"blocked_at\": $long_ago}"
call "$toolmaker" 200 /molds/1/blockages/2/void "$void"
call "$toolmaker" 201 /molds/1/blockages/1/correction '{"cavity": 4, "reason": "wrong cavity"}'
call "$toolmaker" 200 "/molds/1/blockages/$(last_id)/unblock" '{}'
call "$toolmaker" 201 "/molds/1/blockages/$(last_id)/correction" '{"cavity": 3, "reason": "typo"}'
grep -q '"unblocked_by":3' reply.json

# Maintenance on a mold that's far past its limit, and an import of ten years of it for 20 molds.
call "$toolmaker" 201 /molds/1/limit-changes '{"shot_limit": 1000000, "reason": "worn"}'
call "$toolmaker" 201 /molds/1/maintenance '{"work": "cleaned"}'
psql -q -v ON_ERROR_STOP=1 "$DATABASE_URL" >&2 <<'SQL'
\timing on
insert into maintenance (mold_id, work, done_at, recorded_by, recorded_at)
  select mold, 'cleaned', now() - n * interval '1 month', 1, now()
  from generate_series(1, 20) mold, generate_series(1, 120) n;
SQL
