// The table `shot_release`, and its rules. A release can't be voided while a running job needs it
// (jobs.stet).
part of database

const create_shot_release = db.step(
  "create_shot_release",
  """
    create table shot_release (
      id bigserial primary key,
      mold_id bigint not null references mold,
      extra_shots bigint not null check (extra_shots > 0),
      reason text not null,
      applies_at timestamptz not null,
      recorded_by bigint not null references account,
      recorded_at timestamptz not null,
      voided_at timestamptz,
      voided_by bigint references account,
      void_reason text,
      check (num_nulls(voided_at, voided_by, void_reason) in (0, 3)));
    create index shot_release_by_mold on shot_release (mold_id, id)
    """,
)

const add_shot_release_saved_in = db.step(
  "add_shot_release_saved_in",
  """
    alter table shot_release add column saved_in bigint;
    create trigger set_saved_in before insert on shot_release for each row execute function set_saved_in()
    """,
)

// ## It stays on record

const shot_release_is_only_voided = db_rules.on_update(
  "shot_release_is_only_voided",
  "shot_release",
  """
    old.voided_at is null
      and (new.id, new.mold_id, new.extra_shots, new.reason, new.applies_at)
        = (old.id, old.mold_id, old.extra_shots, old.reason, old.applies_at)
      and (new.recorded_by, new.recorded_at) = (old.recorded_by, old.recorded_at)
    """,
)

const shot_release_keeps_its_saved_in =
  db_rules.on_update("shot_release_keeps_its_saved_in", "shot_release", keeps_saved_in)

const shot_release_is_kept = db_rules.on_delete("shot_release_is_kept", "shot_release", "false")
