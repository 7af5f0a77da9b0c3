// Starts the server on databases that older builds left, oldest first. Some hold rows that today's
// rules would refuse.
import keys { FakeKeys }
import sql
import server/db
import server/scenarios
import server/test_db
import ./by_hand {
  insert_blockage, insert_maintenance, insert_release, insert_run, is_refused_as_parting, refuser,
}
import ./database {
  steps_before_jobs, steps_before_recorded_at, steps_before_saved_in, steps_that_allowed_pairs,
}
import ./main
import ./plant { Plant, cancel_as, correction_body, ids, june, outcome, void_as }

with scenarios, Keys, KeyChecks = plant.fake_keys()

// Each mold has four cavities and a limit of 1000, and has been tracked since the day in June.
data Rows {
  presses: List<Text> = ["P1"],
  molds: List<Text> = ["Cap"],
  opening_shots: Int = 0,
  records: List<Sql> = [],
}

fn with_older_database(steps: [db.Step], rows: Rows, scene: fn(Plant)) {
  presses_and_molds: List<Sql> = [
    "insert into press (name) select unnest({rows.presses}::text[])",
    """
      insert into mold (
        name, cavities, shot_limit, tracked_from, last_change_at,
        opening_lifetime_shots, opening_shots_since_maintenance)
      select unnest({rows.molds}::text[]), 4, 1000, '2026-06-01Z', now(),
        {rows.opening_shots}, {rows.opening_shots}
      """,
  ]

  inserts = presses_and_molds + rows.records
  test_db.run(main.main, steps, inserts: inserts, () => scene(plant.hire_staff()))
}

test "a pair of runs in an older database counts until one is voided, and can be corrected" {
  run = insert_run(450, 4, 1800, june(6))
  with_older_database(steps_that_allowed_pairs, Rows { records: [run, run] }, floor => {
    expect floor.shots() == (900, 900)
    expect outcome(floor.run_on(1, 450, june(6))) == "409 duplicate_run"
    expect floor.correct_run(1, 400, 1600).status() == 201 and floor.shots() == (850, 850)
    expect void_as(floor.sue, "runs/2").status() == 200 and floor.shots() == (400, 400)
  })
}

// They leave mold 1 with 400 free shots.
fn a_run_and_a_release() -> List<Sql> {
  [insert_run(900, 4, 3600, june(6)), insert_release(300, june(7))]
}

test "a mold in a database from before jobs holds nothing, and can start one" {
  with_older_database(steps_before_jobs, Rows { records: a_run_and_a_release() }, floor => {
    expect floor.held_and_free() == (0, 400) and ids(floor.ann.get("/molds/1/jobs")).is_empty()
    expect floor.start_job(400).status() == 201 and floor.finish_job(1, 400).status() == 201
  })
}

const a_job_of_each_status: Sql = """
  insert into job (
    mold_id, press_id, planned_shots, started_at, started_by,
    status, ended_at, ended_by, run_id, cancel_reason)
  values
    (1, 1, 900, '2026-06-01 06:00Z', 1, 'finished', '2026-06-01 07:00Z', 1, 1, null),
    (1, 1, 400, '2026-06-01 08:00Z', 1, 'cancelled', '2026-06-01 09:00Z', 1, null, 'no resin'),
    (1, 1, 400, '2026-06-01 10:00Z', 1, 'running', null, null, null, null)
  """

test "the jobs in an older database were recorded as they started, and a running one can end" {
  rows = Rows { records: a_run_and_a_release() + [a_job_of_each_status] }
  with_older_database(steps_before_recorded_at, rows, floor => {
    listed = floor.ann.get("/molds/1/jobs")
    for i, hour in [10, 8, 6] {
      expect listed.text_at("items.{i}.started_at") == june(hour)
      expect listed.text_at("items.{i}.recorded_at") == june(hour)
    }

    expect floor.ann.get("/jobs").text_at("items.0.recorded_at") == june(10)
    if each(false, true) {
      expect cancel_as(floor.tom, 3).text_at("recorded_at") == june(10)
    } else {
      expect floor.finish_job(3, 400).status() == 201
    }

    expect floor.ann.get("/molds/1/jobs").text_at("items.0.recorded_at") == june(10)
    expect outcome(floor.finish_job(3, 400)) == "409 job_ended"
  })
}

// The build from before `saved_in` was also the last to allow maintenance inside a job, a job
// across a blocking, and twin names.

const a_finished_job_and_a_running_one: Sql = """
  insert into job (
    mold_id, press_id, planned_shots, started_at, started_by, status, ended_at, ended_by, run_id)
  values (1, 1, 1000, '2026-06-01 08:00Z', 1, 'finished', now(), 1, 1),
    (2, 1, 400, '2026-06-01 08:00Z', 1, 'running', null, null, null)
  """

test "in an older database, maintenance inside a job stands, and a job across a blocking finishes" {
  rows = Rows {
    molds: ["Gießform", "GIESSFORM"],
    records: [
      insert_run(1000, 4, 4000, june(8)),
      a_finished_job_and_a_running_one,
      insert_maintenance([june(8, 1)]),
      insert_blockage(2, 3, june(9)),
    ],
  }

  with_older_database(steps_before_saved_in, rows, wiped => {
    expect wiped.shots() == (0, 1000) and wiped.run(100).status() == 201

    // Its run has the cavities that were open at its start.
    blocked = wiped.at_mold(2)
    expect outcome(blocked.correct_blockage(1, correction_body(2))) == "409 mold_busy"
    expect outcome(blocked.unblock(1, june(10))) == "409 mold_busy"
    expect outcome(blocked.unblock(1, june(7))) == "422 ends_before_start"
    expect outcome(blocked.finish_job(2, 400, 1200)) == "422 parts_mismatch"
    expect blocked.finish_job(2, 400, 1600).status() == 201
  })
}

test "an import can't part a release in an older database from its shots either" {
  records = [insert_release(300, june(10)), insert_run(400, 4, 1600, june(6))]
  with_older_database(steps_before_saved_in, Rows { opening_shots: 900, records }, floor => {
    parting = insert_maintenance([june(8), june(9)])
    expect is_refused_as_parting([parting])
    expect is_refused_as_parting([parting, insert_run(1300, 4, 5200, june(11))])
    expect void_as(floor.tom, "releases/1").status() == 200 and refuser([parting]) is none
  })
}

test "twins in an older database stay usable, and the name is taken until both are renamed" {
  twins = Rows { presses: ["ΟΔΟΣ", "οδος"], molds: ["Gießform", "GIESSFORM"] }
  with_older_database(steps_before_saved_in, twins, floor => {
    for id in [1, 2] {
      expect floor.tom.patch("/molds/{id}", `{"tracked_from":"2026-01-01T00:00:00Z"}`).status()
        == 200
      expect floor.at_mold(id).run_on(id, 100, june(8)).status() == 201
    }

    first = each(1, 2)
    for id in [first, 3 - first] {
      for name in ["gießform", "giessform"] { expect floor.add_mold(name).status() == 409 }
      expect floor.rename_mold(id, "Gießform {id}").status() == 200
    }

    expect floor.add_mold("gießform").status() == 201
  })
}
