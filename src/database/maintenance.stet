// The table `maintenance`, and its rules. No route checks `parts_no_release`, so the database alone
// refuses those requests. Maintenance also has to leave a running job its shots (jobs.stet).
part of database

const create_maintenance = db.step(
  "create_maintenance",
  """
    create table maintenance (
      id bigserial primary key,
      mold_id bigint not null references mold,
      work text not null,
      done_at timestamptz not null,
      recorded_by bigint not null references account,
      recorded_at timestamptz not null,
      voided_at timestamptz,
      voided_by bigint references account,
      void_reason text,
      check (num_nulls(voided_at, voided_by, void_reason) in (0, 3)));
    create index maintenance_by_mold on maintenance (mold_id, id)
    """,
)

const add_maintenance_saved_in = db.step(
  "add_maintenance_saved_in",
  """
    alter table maintenance add column saved_in bigint;
    create trigger set_saved_in before insert on maintenance for each row execute function set_saved_in()
    """,
)

// ## Adding one

// A transaction's maintenance splits a period into pieces. A piece is *short* if its shots pass the
// limit by more than its releases, and has some to *spare* if its shots don't use all of those. If
// one piece were short while another had some to spare, released shots could be made twice.
//
// Say that a mold has a limit of 1,000, a run of 1,300 at 06:00, and a release of 300 at 10:00 that
// covers the run. An import of maintenance at 08:00 and 09:00 would leave these, and is refused:
//
//     piece            shots   released
//     until 08:00      1,300   0          short
//     08:00 to 09:00   0       0
//     from 09:00       0       300        300 to spare
//
// It's no better if the import also has a run of 1,300 at 11:00, since that would be the release's
// second use. So a piece also has some to spare if it does by its old records alone. Maintenance at
// 04:00 and 11:00 leaves the first run and the release in one piece, and is accepted.
//
// Each new row has to pass one of two tests, which are the two sides of the outer `or`.
//
// The first is quick, and is all that most rows need: neither piece beside the row (`side`) is
// short. Above, the row at 09:00 passes it. But a short piece is always beside some new row, here
// the one at 08:00, and that row has to pass the second.
//
// The second judges all of the pieces. Read it from the inside out:
// - `events` is the mold's maintenance, runs, releases and opening count, each with its time.
// - `period` is the one that the row fell in before this transaction.
// - `swept` is that period's events. Each has the number of its piece, which is a running count of
//   the maintenance, and `is_old` unless this transaction added it (saved_in.stet).
// - `piece` adds those up into `is_short` and `has_spare`.
const parts_no_release: Literal = """
  not exists (
    select 1 from mold, (
      select coalesce(max(done_at), '-infinity') as begins, new.done_at as ends from maintenance
      where mold_id = new.mold_id and voided_at is null and done_at < new.done_at
      union all
      select new.done_at, coalesce(min(done_at), 'infinity') from maintenance
      where mold_id = new.mold_id and voided_at is null and done_at > new.done_at) side
    where mold.id = new.mold_id
      and case when side.begins = '-infinity' then mold.opening_shots_since_maintenance else 0 end + (
        select coalesce(sum(shots), 0) from run
        where mold_id = new.mold_id and voided_at is null
          and started_at >= side.begins and started_at < side.ends
      ) > mold.shot_limit + (
        select coalesce(sum(extra_shots), 0) from shot_release
        where mold_id = new.mold_id and voided_at is null
          and applies_at >= side.begins and applies_at < side.ends))
  or (
    select not (bool_or(piece.is_short) and bool_or(piece.has_spare and not piece.is_short)) from (
      select sum(swept.shots) - mold.shot_limit > sum(swept.released) as is_short,
        sum(swept.released) > greatest(0, sum(swept.shots) - mold.shot_limit)
          or coalesce(sum(swept.released) filter (where swept.is_old), 0)
            > greatest(0, sum(swept.shots) filter (where swept.is_old) - mold.shot_limit) as has_spare
      from mold, (
        select events.shots, events.released, events.saved_in is distinct from new.saved_in as is_old,
          sum(events.splits) over (order by events.at) as piece
        from (
          select done_at as at, 1 as splits, 0 as shots, 0 as released, saved_in from maintenance
          where mold_id = new.mold_id and voided_at is null
          union all
          select started_at, 0, shots, 0, saved_in from run
          where mold_id = new.mold_id and voided_at is null
          union all
          select applies_at, 0, 0, extra_shots, saved_in from shot_release
          where mold_id = new.mold_id and voided_at is null
          union all
          select '-infinity', 0, opening_shots_since_maintenance, 0, null from mold
          where id = new.mold_id) events, (
          select coalesce(max(done_at) filter (where done_at <= new.done_at), '-infinity') as begins,
            coalesce(min(done_at) filter (where done_at > new.done_at), 'infinity') as ends
          from maintenance
          where mold_id = new.mold_id and voided_at is null and saved_in is distinct from new.saved_in
          ) period
        where events.at >= period.begins and events.at < period.ends) swept
      where mold.id = new.mold_id
      group by swept.piece, mold.shot_limit) piece)
  """

const parts_a_release: Literal = "that time is between a release and the shots that it covers; void the release, and grant it again with their time as applies_at"

const maintenance_parts_no_release = db_rules.on_insert(
  "maintenance_parts_no_release",
  "maintenance",
  parts_no_release,
  message: parts_a_release,
)

// ## It stays on record

const maintenance_is_only_voided = db_rules.on_update(
  "maintenance_is_only_voided",
  "maintenance",
  """
    old.voided_at is null
      and (new.id, new.mold_id, new.work, new.done_at, new.recorded_by, new.recorded_at)
        = (old.id, old.mold_id, old.work, old.done_at, old.recorded_by, old.recorded_at)
    """,
)

const maintenance_keeps_its_saved_in =
  db_rules.on_update("maintenance_keeps_its_saved_in", "maintenance", keeps_saved_in)

const maintenance_is_kept = db_rules.on_delete("maintenance_is_kept", "maintenance", "false")
