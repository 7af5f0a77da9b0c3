// The molds.
import error
import json { Json }
import sql { Row }
import server/db { Page, Tx }
import server/http { Created, SignedIn }
import server/row
import server/row_ids { Id }
import server/verbs { Verbs }
import ./access { Molds, Toolroom }
import ./fields { Cavities, Name, Paging, ShotCount, Shots }
import ./wear

pub fn add_routes(edit router: http.Router<Text>) {
  router.read("GET /molds", list_molds)
  router.query("GET /molds/:id", show_mold)
  router.change("POST /molds", add_mold)
  router.change("PATCH /molds/:id", correct_mold)
}

// The shots that a mold had made before the register began to track it.
data Opening is Json { lifetime_shots: ShotCount, shots_since_maintenance: ShotCount }
  where shots_since_maintenance <= lifetime_shots,
    "can't have more shots since maintenance than in its lifetime"

Opening is Row {
  lifetime_shots as "opening_lifetime_shots"
  shots_since_maintenance as "opening_shots_since_maintenance"
}

data Mold is Row {
  id: Id<Molds>,
  name: Text,
  cavities: Int,
  tracked_from: Moment,
  opening: Opening,
  shot_limit: Int,
  lifetime_shots: Int,
  maintained_at: Moment?,
  shots_since_maintenance: Int,
  released_shots: Int,
  shots_to_limit: Int,
  held_shots: Int,
  free_shots: Int,
  blocked_cavities: List<Int>,
}

Mold is Json { writes_null = true }

fn molds() -> sql.Rows<Mold> {
  """
    select *, array(
      select cavity from {access.blockages()}
      where blockage.mold_id = mold.id and unblocked_at is null order by cavity) as blocked_cavities
    from {access.molds()} join {wear.standings()} using (id)
    """
}

fn list_molds(_: SignedIn<Text>, paging: Paging) -> Page<Mold> {
  db.page<Mold>(molds(), "id", paging.page())
}

fn find_mold(edit tx: Tx, id: Int) -> Mold { error.found(tx.find<Mold>(molds(), id)) }

fn show_mold(_: SignedIn<Text>, edit tx: Tx, id: Int) -> Mold { find_mold(edit tx, id) }

data NewMold is Json {
  name: Name,
  cavities: Cavities,
  shot_limit: Shots,
  tracked_from: Moment? = none,
  opening: Opening = Opening { lifetime_shots: 0, shots_since_maintenance: 0 },
}

fn add_mold(toolroom: Toolroom, edit tx: Tx, new: NewMold) -> Created<Mold> {
  now = row.required(tx.one<Moment>("select now()"))
  tracked_from = fields.past_or_now(new.tracked_from, now)
  id = row.required(tx.execute_one<Int>("""
    insert into {toolroom.molds()} (
      name, cavities, shot_limit, tracked_from, last_change_at,
      opening_lifetime_shots, opening_shots_since_maintenance)
    values (
      {new.name}, {new.cavities}, {new.shot_limit}, {tracked_from}, {now},
      {new.opening.lifetime_shots}, {new.opening.shots_since_maintenance})
    returning id
    """))

  Created(find_mold(edit tx, id))
}

data Details is Json, Row { name: Name, cavities: Cavities, tracked_from: Moment, opening: Opening }

// Once other records rest on a mold's details, the database lets only its name change.
fn correct_mold(toolroom: Toolroom, edit tx: Tx, id: Int, patch: http.Patch<Details>) -> Mold {
  mold = access.lock_mold(edit tx, id)
  current = row.required(tx.one<Details>("select * from {access.molds()} where id = {id}"))
  new = patch.applied_to(current)
  tracked_from = fields.past_or_now(new.tracked_from, mold.now)
  tx.must_change("""
    update {toolroom.molds()}
    set name = {new.name}, cavities = {new.cavities}, tracked_from = {tracked_from},
      opening_lifetime_shots = {new.opening.lifetime_shots},
      opening_shots_since_maintenance = {new.opening.shots_since_maintenance}
    where id = {id}
    """)

  find_mold(edit tx, id)
}
