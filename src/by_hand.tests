// Helpers for the tests that send SQL straight to the database, as an import or a person might.
import sql
import server/db
import server/test_db

// Sends statements straight to the scene's database, in one transaction. Returns what refused them,
// if anything did.
pub fn refuser(statements: [Sql]) -> Text? {
  with db.Pool = db.new_pool(), db.Db = test_db.of_scene() {
    db.transaction(tx => {
      for statement in statements { _ = tx.execute(db.unchecked(statement)) }
    }) catch e {
      return "{e.detail()}"
    }
  }

  none
}

pub fn is_refused_by(rule: Str, statement: Sql) -> Bool {
  refuser([statement]) is some(why) and why.contains(rule)
}

pub fn is_refused_as_parting(statements: [Sql]) -> Bool {
  refuser(statements) is some(why) and why.contains("void the release")
}

// These add records in the admin's name, to mold 1 unless they're given another.

pub fn insert_run(
  shots: Int,
  open_cavities: Int,
  good_parts: Int,
  started_at: Text? = none,
  replaces_id: Int? = none,
) -> Sql {
  """
    insert into run (
      mold_id, press_id, started_at, shots, open_cavities, good_parts, scrap_parts,
      replaces_id, recorded_by, recorded_at)
    values (
      1, 1, coalesce({started_at}::text::timestamptz, now()), {shots}, {open_cavities},
      {good_parts}, 0, {replaces_id}, 1, now())
    """
}

pub fn insert_job(
  mold_id: Int,
  press_id: Int,
  planned_shots: Int,
  started_at: Text? = none,
) -> Sql {
  """
    insert into job (mold_id, press_id, planned_shots, started_at, started_by)
    values ({mold_id}, {press_id}, {planned_shots}, coalesce({started_at}::text::timestamptz, now()), 1)
    """
}

pub fn insert_blockage(mold_id: Int, cavity: Int, blocked_at: Text) -> Sql {
  """
    insert into blockage (mold_id, cavity, reason, blocked_at, recorded_by, recorded_at)
    values ({mold_id}, {cavity}, 'flash', {blocked_at}::text::timestamptz, 1, now())
    """
}

pub fn insert_maintenance(times: [Text]) -> Sql {
  """
    insert into maintenance (mold_id, work, done_at, recorded_by, recorded_at)
    select 1, 'cleaned', unnest({times}::text[])::timestamptz, 1, now()
    """
}

pub fn insert_release(extra_shots: Int, applies_at: Text) -> Sql {
  """
    insert into shot_release (mold_id, extra_shots, reason, applies_at, recorded_by, recorded_at)
    values (1, {extra_shots}, 'rush order', {applies_at}::text::timestamptz, 1, now())
    """
}
