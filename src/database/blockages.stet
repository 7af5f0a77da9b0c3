// The table `blockage`, and its rules. No route checks `blocked_once`, or that a blockage leaves a
// run its open cavities, so the database alone refuses those requests.
part of database

const create_blockage = db.step(
  "create_blockage",
  """
    create table blockage (
      id bigserial primary key,
      mold_id bigint not null references mold,
      cavity bigint not null check (cavity > 0),
      reason text not null,
      blocked_at timestamptz not null,
      unblocked_at timestamptz check (unblocked_at > blocked_at),
      unblocked_by bigint references account,
      recorded_by bigint not null references account,
      recorded_at timestamptz not null,
      voided_at timestamptz,
      voided_by bigint references account,
      void_reason text,
      check (num_nulls(voided_at, voided_by, void_reason) in (0, 3)),
      -- Ranges of one number stand in for `=`, which would need the btree_gist extension.
      constraint blocked_once exclude using gist (
        int8range(mold_id, mold_id, '[]') with &&,
        int8range(cavity, cavity, '[]') with &&,
        tstzrange(blocked_at, unblocked_at) with &&) where (voided_at is null));
    create index blockage_by_mold on blockage (mold_id, id)
    """,
)

// ## Adding, ending or voiding one

// Open cavities are found by counting blockages, so one of any other cavity would hide parts.
const blockage_is_of_a_real_cavity = db_rules.on_insert(
  "blockage_is_of_a_real_cavity",
  "blockage",
  "new.cavity <= (select cavities from mold where id = new.mold_id)",
)

// Each run since this blockage began still has the open cavities that it was accepted with. This
// goes through the mold's blockings, unblockings and runs once, in order of time, since looking up
// the blockages of each run is too slow. A running sum includes everything that ties with its row.
const keeps_open_cavities: Literal = """
  not exists (
    select 1 from (
      select events.open_cavities, sum(events.change) over (order by events.at) as blocked
      from (
        select started_at as at, 0 as change, open_cavities from run
        where mold_id = new.mold_id and voided_at is null and started_at >= new.blocked_at
        union all
        select blocked_at, 1, null from blockage where mold_id = new.mold_id and voided_at is null
        union all
        select unblocked_at, -1, null from blockage
        where mold_id = new.mold_id and voided_at is null and unblocked_at is not null) events) swept
    where swept.open_cavities + swept.blocked <> (select cavities from mold where id = new.mold_id))
  """

const contradicts_a_run: Literal = "that would change the open cavities of an accepted run"

const new_blockage_keeps_open_cavities = db_rules.on_insert(
  "new_blockage_keeps_open_cavities",
  "blockage",
  keeps_open_cavities,
  message: contradicts_a_run,
)

const blockage_still_keeps_open_cavities = db_rules.on_update(
  "blockage_still_keeps_open_cavities",
  "blockage",
  keeps_open_cavities,
  message: contradicts_a_run,
)

// ## It stays on record

// A blockage is only checked against the runs from where it now begins, so that mustn't move.
const blockage_is_only_ended_or_voided = db_rules.on_update(
  "blockage_is_only_ended_or_voided",
  "blockage",
  """
    old.voided_at is null
      and (new.id, new.mold_id, new.cavity, new.reason, new.blocked_at)
        = (old.id, old.mold_id, old.cavity, old.reason, old.blocked_at)
      and (new.recorded_by, new.recorded_at) = (old.recorded_by, old.recorded_at)
      and (old.unblocked_at is null or (new.unblocked_at, new.unblocked_by)
        is not distinct from (old.unblocked_at, old.unblocked_by))
    """,
)

const blockage_is_kept = db_rules.on_delete("blockage_is_kept", "blockage", "false")
