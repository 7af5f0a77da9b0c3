import keys { FakeKeys }
import sql
import server/scenarios
import server/test_db
import ./plant { february, void_as, with_plant }

with scenarios, Keys, KeyChecks = plant.fake_keys()

// Sends a statement straight to the scene's database. Returns what refused it, if anything did.
fn refuser(statement: Sql) -> Text? {
  with db.Pool = db.new_pool(), db.Db = test_db.of_scene() {
    _ = db.execute(db.unchecked(statement)) catch e { return "{e.detail()}" }
  }

  none
}

fn is_refused_by(rule: Str, statement: Sql) -> Bool {
  refuser(statement) is some(why) and why.contains(rule)
}

fn insert_run(shots: Int, open_cavities: Int, good_parts: Int) -> Sql {
  """
    insert into run (
      mold_id, press_id, started_at, shots, open_cavities, good_parts, scrap_parts,
      recorded_by, recorded_at)
    values (1, 1, now(), {shots}, {open_cavities}, {good_parts}, 0, 2, now())
    """
}

test "the database refuses a run that breaks a rule, whoever sends it" {
  with_plant(floor => {
    expect floor.block(1).status() == 201 and floor.release(10).status() == 201
    expect is_refused_by("parts_reconcile", insert_run(10, 3, 29))
    expect is_refused_by("run_has_its_open_cavities", insert_run(10, 4, 40))
    expect is_refused_by("run_is_within_limit", insert_run(1011, 3, 3033))
    expect refuser(insert_run(1010, 3, 3030)) is none
    expect is_refused_by("run_is_within_limit", insert_run(1, 3, 3))
  })
}

test "the database lets no record be erased, and no run be rewritten" {
  with_plant(floor => {
    replies = [
      floor.run(10),
      floor.block(1),
      floor.maintain(),
      floor.release(1),
      floor.set_limit(9),
    ]
    expect replies.all(reply => reply.status() == 201)
    expect is_refused_by("run_is_only_voided", "update run set shots = 1, good_parts = 4")
    expect is_refused_by("run_is_kept", "delete from run")
    expect is_refused_by("blockage_is_kept", "delete from blockage")
    expect is_refused_by("maintenance_is_kept", "delete from maintenance")
    expect is_refused_by("shot_release_is_kept", "delete from shot_release")
    expect is_refused_by("limit_change_is_kept", "delete from limit_change")
  })
}

test "the database lets no blockage be moved from under a run" {
  with_plant(floor => {
    expect floor.block(1, february(5)).status() == 201 and floor.add_mold("Lid", 1000) == 2
    expect floor.run(10, 3, february(10)).status() == 201
    before = floor.everything()

    rule = "blockage_is_only_ended_or_voided"
    expect is_refused_by(rule, "update blockage set blocked_at = '2027-02-11Z'")
    expect is_refused_by(rule, "update blockage set mold_id = 2")
    expect is_refused_by(contradicts_a_run, "update blockage set unblocked_at = '2027-02-10Z'")
    expect is_refused_by(
      contradicts_a_run,
      "update blockage set voided_at = now(), voided_by = 3, void_reason = 'typo'",
    )
    expect floor.everything() == before

    expect refuser("update blockage set unblocked_at = '2027-02-11Z', unblocked_by = 3") is none
    expect is_refused_by(rule, "update blockage set unblocked_at = null, unblocked_by = null")
    expect is_refused_by(rule, "update blockage set unblocked_at = '2027-02-12Z'")
    expect is_refused_by(rule, "update blockage set unblocked_by = 4")
    expect void_as(floor.sue, "runs/1").status() == 200
    expect void_as(floor.tom, "blockages/1").status() == 200
  })
}
