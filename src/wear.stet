// How worn each mold is. Every count is added up from the records when it's asked for, so there's
// no stored total that could drift from them.
import sql { Row }
import server/db { Tx }
import server/row
import ./access { LockedMold }
import ./rules { Wear }

pub data Standing is Row {
  id: Int,
  lifetime_shots: Int,
  shots_since_maintenance: Int,
  released_shots: Int,
  shots_to_limit: Int,  // Negative once the mold is past its limit.
}

pub fn standings() -> sql.Rows<Standing> {
  """
    select mold.id,
      mold.opening_lifetime_shots + made.shots as lifetime_shots,
      counted.shots as shots_since_maintenance,
      0::bigint as released_shots,
      mold.shot_limit - counted.shots as shots_to_limit
    from {access.molds()}
    cross join lateral (
      select coalesce(sum(run.shots), 0)::bigint as shots from {access.runs()}
      where run.mold_id = mold.id) made
    cross join lateral (select mold.opening_shots_since_maintenance + made.shots as shots) counted
    """
}

data Counted is Row { shots_since_maintenance: Size, released_shots: Size }

pub fn of(edit tx: Tx, mold: LockedMold) -> Wear {
  Counted { shots_since_maintenance, released_shots } = row.required(tx.one<Counted>("""
    select shots_since_maintenance, released_shots from {standings()} where id = {mold.id}
    """))

  Wear { shot_limit: mold.shot_limit, released_shots, shots_since_maintenance }
}
