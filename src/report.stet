// The molds that are nearest their limits, with each one's scrap by press since its maintenance.
import format
import json { Json }
import sql { Row }
import server/db { Page, Tx }
import server/http
import server/verbs { Verbs }
import ./access { Supervisor }
import ./fields { Paging }
import ./wear

pub fn add_routes(edit router: http.Router<Text>) {
  router.query("GET /reports/nearest-limits", nearest_limits)
}

data Ranked is Row {
  id: Int,
  name: Text,
  shot_limit: Int,
  maintained_at: Moment?,
  shots_since_maintenance: Int,
  released_shots: Int,
  shots_to_limit: Int,
  held_shots: Int,
  free_shots: Int,
}

Ranked is Json { writes_null = true }

data Totals is Row {
  mold_id: Int,
  press_id: Int,
  press_name: Text,
  shots: Int,
  good_parts: Size,
  scrap_parts: Size,
}

Totals is Json

// Six places show one part in a million.
type Rate = Decimal(6)

data PressScrap { totals: format.Flat<Totals>, scrap_rate: Rate? }
PressScrap is Json { writes_null = true }

data Line is Json { mold: format.Flat<Ranked>, scrap_by_press: List<PressScrap> }

// The share of the parts that were scrap. There's none if the runs made no parts.
fn scrap_rate(good_parts: Size, scrap_parts: Size) -> Rate? {
  spec parts = good_parts + scrap_parts
  claim (result is none) == (parts == 0)

  // It's within half a millionth of the exact share, and so from 0 to 1.
  claim if result is some(rate) {
    -parts <= 2 * (rate.units * parts - scrap_parts * 1_000_000) <= parts
  }

  claim if result is some(rate) { 0 <= rate <= 1 }

  Rate.from_ratio(scrap_parts, good_parts + scrap_parts, :half_up)
}

// The fewest shots to the limit come first. Releases don't count, since they don't undo wear.
fn nearest_limits(_: Supervisor, edit tx: Tx, paging: Paging) -> Page<Line> {
  molds: sql.Rows<Ranked> = """
    select id, name, shot_limit, maintained_at, shots_since_maintenance, released_shots,
      shots_to_limit, held_shots, free_shots
    from {access.molds()} join {wear.standings()} using (id)
    """
  page = tx.page<Ranked>(molds, "shots_to_limit, id", paging.page())
  totals = totals_by_press(edit tx, page.items.map(mold => mold.id))
  Page { items: page.items.map(mold => line_for(mold, totals)), next: page.next }
}

fn totals_by_press(edit tx: Tx, mold_ids: [Int]) -> List<Totals> {
  tx.all<Totals>("""
    select standing.id as mold_id, made.*
    from (select id, maintained_at from {wear.standings()} where id = any({mold_ids})) standing
    cross join lateral (
      select press.id as press_id, press.name as press_name, sum(run.shots)::bigint as shots,
        sum(run.good_parts)::bigint as good_parts, sum(run.scrap_parts)::bigint as scrap_parts
      from {access.runs()} join {access.presses()} on press.id = run.press_id
      where run.mold_id = standing.id
        and run.started_at >= coalesce(standing.maintained_at, '-infinity')
      group by press.id, press.name) made
    order by made.press_id
    """)
}

fn line_for(mold: Ranked, all_totals: [Totals]) -> Line {
  scrap_by_press = all_totals.filter(totals => totals.mold_id == mold.id).map(totals => PressScrap {
    totals: format.Flat(totals),
    scrap_rate: scrap_rate(totals.good_parts, totals.scrap_parts),
  })

  Line { mold: format.Flat(mold), scrap_by_press }
}
