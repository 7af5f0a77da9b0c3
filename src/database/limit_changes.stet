// The table `limit_change`, whose rows stay just as they were added.
part of database

const create_limit_change = db.step(
  "create_limit_change",
  """
    create table limit_change (
      id bigserial primary key,
      mold_id bigint not null references mold,
      previous_limit bigint not null,
      shot_limit bigint not null,
      reason text not null,
      recorded_by bigint not null references account,
      recorded_at timestamptz not null);
    create index limit_change_by_mold on limit_change (mold_id, id)
    """,
)

const limit_change_is_final = db_rules.on_update("limit_change_is_final", "limit_change", "false")
const limit_change_is_kept = db_rules.on_delete("limit_change_is_kept", "limit_change", "false")
