import keys { FakeKeys }
import sim
import sql
import server/scenarios
import server/test_db
import ./by_hand {
  insert_blockage, insert_job, insert_maintenance, insert_release, insert_run,
  is_refused_as_parting, is_refused_by, refuser,
}
import ./plant {
  Plant, february, june, outcome, void_as, with_plant, with_plant_in_june, with_records,
}

with scenarios, Keys, KeyChecks = plant.fake_keys()

test "the database refuses a run that breaks a rule, whoever sends it" {
  with_plant(floor => {
    expect floor.block(1).status() == 201 and floor.release(10).status() == 201
    expect is_refused_by("parts_reconcile", insert_run(10, 3, 29))
    expect is_refused_by("run_has_its_open_cavities", insert_run(10, 4, 40))
    expect is_refused_by("run_is_within_limit", insert_run(1011, 3, 3033))
    expect refuser([insert_run(1010, 3, 3030)]) is none
    expect is_refused_by("run_is_within_limit", insert_run(1, 3, 3))
  })
}

test "the database lets no record be erased, and no run be rewritten" {
  with_plant(floor => {
    replies = [
      floor.run(10),
      floor.block(1),
      floor.maintain(),
      floor.release(1),
      floor.set_limit(9),
    ]
    expect replies.all(reply => reply.status() == 201)
    expect is_refused_by("run_is_only_voided", "update run set shots = 1, good_parts = 4")
    expect is_refused_by("run_is_kept", "delete from run")
    expect is_refused_by("blockage_is_kept", "delete from blockage")
    expect is_refused_by("maintenance_is_kept", "delete from maintenance")
    expect is_refused_by("shot_release_is_kept", "delete from shot_release")
    expect is_refused_by("limit_change_is_kept", "delete from limit_change")
  })
}

test "the database lets no blockage be moved from under a run" {
  with_plant(floor => {
    expect floor.block(1, february(5)).status() == 201 and floor.add_mold("Lid").int_at("id") == 2
    expect floor.run(10, 3, february(10)).status() == 201
    before = floor.everything()

    rule = "blockage_is_only_ended_or_voided"
    expect is_refused_by(rule, "update blockage set blocked_at = '2027-02-11Z'")
    expect is_refused_by(rule, "update blockage set mold_id = 2")
    expect is_refused_by(contradicts_a_run, "update blockage set unblocked_at = '2027-02-10Z'")
    expect is_refused_by(
      contradicts_a_run,
      "update blockage set voided_at = now(), voided_by = 3, void_reason = 'typo'",
    )
    expect floor.everything() == before

    expect refuser(["update blockage set unblocked_at = '2027-02-11Z', unblocked_by = 3"]) is none
    expect is_refused_by(rule, "update blockage set unblocked_at = null, unblocked_by = null")
    expect is_refused_by(rule, "update blockage set unblocked_at = '2027-02-12Z'")
    expect is_refused_by(rule, "update blockage set unblocked_by = 4")
    expect void_as(floor.sue, "runs/1").status() == 200
    expect void_as(floor.tom, "blockages/1").status() == 200
  })
}

const voidable_tables: [Literal] = ["run", "blockage", "maintenance", "shot_release"]

// For each column that has a value in the table's one row, an update that changes it a little. This
// asks the database for the columns, so it also covers any that's added later.
fn small_edits(table: Literal) -> List<Sql> {
  columns = test_db.rows("""
    select column_name::text, data_type::text from information_schema.columns, {Sql.name(table)} kept
    where table_name = {table}::text and to_jsonb(kept) ->> column_name::text is not null
    order by ordinal_position
    """)

  expect not columns.is_empty()
  columns.map(found => {
    [some(name), some(kind)] = found else panic("a column has a name and a type")
    column = sql.any_name(name)
    changed: Sql = match kind {
      "bigint" => "{column} + 1"
      "text" => "{column} || '!'"
      "timestamp with time zone" => "{column} - interval '1 microsecond'"
      else => panic("add a case for this type of column")
    }

    update: Sql = "update {Sql.name(table)} set {column} = {changed}"
    update
  })
}

// `small_edits` adds one to each foreign key, and that has to name a row.
fn add_spare_mold_and_account(floor: Plant) {
  expect floor.add_mold("Lid").status() == 201
  _ = plant.hire("bo", "operator")
}

// A statement that's merely malformed doesn't count.
fn is_refused_as_a_rewrite(statement: Sql) -> Bool {
  rules = [
    "_is_only_", "_is_final", "run_keeps_its_origin", "_keeps_its_saved_in", "parts_reconcile",
  ]
  refuser([statement]) is some(why) and rules.any(rule => why.contains(rule))
}

test "the database lets no column of a record be rewritten" {
  with_records(floor => {
    add_spare_mold_and_account(floor)
    before = floor.everything()
    for table in voidable_tables + ["limit_change"] {
      for update in small_edits(table) { expect is_refused_as_a_rewrite(update) }
      expect refuser(["truncate {Sql.name(table)}"]) is not none
    }

    expect is_refused_as_a_rewrite("update run set replaces_id = id")
    expect is_refused_as_a_rewrite("update run set good_parts = 29, scrap_parts = 1")
    expect floor.everything() == before
  })
}

test "the database keeps a record voided, with who voided it, when and why" {
  with_records(floor => {
    add_spare_mold_and_account(floor)
    expect void_as(floor.sue, "runs/1").status() == 200
    for record in ["blockages/1", "maintenance/1", "releases/1"] {
      expect void_as(floor.tom, record).status() == 200
    }

    before = floor.everything()
    for table in voidable_tables {
      for update in small_edits(table) { expect is_refused_as_a_rewrite(update) }
      expect is_refused_as_a_rewrite(
        "update {Sql.name(table)} set voided_at = null, voided_by = null, void_reason = null"
      )
    }

    expect floor.everything() == before
  })
}

test "the database counts just the run's own mold and period, and nothing that's voided" {
  with_plant(floor => {
    lid = floor.at_new_mold("Lid")
    opening = `{"opening":{"lifetime_shots":500,"shots_since_maintenance":100}}`
    replies = [
      floor.tom.patch("/molds/1", opening),
      floor.run(200, 4, february(10)),
      floor.run(400, 4, february(11)),
      void_as(floor.sue, "runs/2"),
      floor.maintain(february(10)),
      floor.maintain(february(12)),
      void_as(floor.tom, "maintenance/2"),
      floor.maintain(february(20)),
      floor.release(30, february(20)),
      floor.release(50, february(15)),
      void_as(floor.tom, "releases/2"),
      lid.block(1, february(2)),
      lid.run(7, 3, february(15)),
      lid.release(70, february(15)),
      lid.maintain(february(14)),
    ]

    expect replies.all(reply => reply.status() is 200 | 201)
    for (day, room) in [(9, 900), (15, 800), (20, 1030)] {
      too_many = insert_run(room + 1, 4, 4 * (room + 1), february(day))
      expect is_refused_by("run_is_within_limit", too_many)
      expect refuser([insert_run(room, 4, 4 * room, february(day))]) is none
    }
  })
}

test "the database doesn't let a run that was voided earlier excuse a new one from the limit" {
  with_plant(floor => {
    expect floor.run(1000, 4, february(5)).status() == 201
    expect void_as(floor.sue, "runs/1").status() == 200 and floor.run(1000).status() == 201
    again = insert_run(1000, 4, 4000, february(5), replaces_id: 1)
    expect is_refused_by("correction_voids_its_mistake", again)
  })
}

test "the database refuses a blockage of a cavity that the mold doesn't have" {
  with_plant(_ => {
    for cavity in [4, 5] {
      insert = insert_blockage(1, cavity, february(5))
      expect is_refused_by("blockage_is_of_a_real_cavity", insert) == (cavity == 5)
    }

    expect test_db.rows("select cavity from blockage") == [[some("4")]]
  })
}

test "the database refuses a second run with the same mold, press and start" {
  with_plant(floor => {
    lid = floor.at_new_mold("Lid")
    others = [
      lid.run_on(1, 10, february(5)),
      floor.run_on(2, 10, february(5)),
      floor.run_on(1, 10, "2027-02-05T00:00:00.000001Z"),
      floor.run_on(1, 10, february(5)),
      void_as(floor.sue, "runs/4"),
    ]

    expect others.all(reply => reply.status() is 200 | 201)
    expect refuser([insert_run(10, 4, 40, february(5))]) is none
    expect is_refused_by("run_is_entered_once", insert_run(20, 4, 80, february(5)))

    // Nor can the run on press 2 be moved there.
    correction = insert_run(10, 4, 40, february(5), replaces_id: 2)
    expect is_refused_by(
      "run_is_entered_once",
      """
        with voided as (
          update run set voided_at = now(), voided_by = 4, void_reason = 'typo' where id = 2)
        {correction}
        """,
    )
  })
}

test "the database lets a mold, and a press, have one running job" {
  with_plant(floor => {
    expect floor.add_mold("Lid").int_at("id") == 2 and floor.start_job(10).status() == 201
    expect is_refused_by("one_job_on_a_mold", insert_job(1, 2, 10))
    expect is_refused_by("one_job_on_a_press", insert_job(2, 1, 10))
    expect refuser([insert_job(2, 2, 10)]) is none
  })
}

test "the database lets nothing take a running job's shots, whoever sends it" {
  with_plant(floor => {
    history = [
      floor.run(1, 4, february(2)),
      floor.maintain(february(3)),
      floor.release(300, february(4)),
      floor.run(900, 4, february(6)),
    ]
    expect history.all(reply => reply.status() == 201)

    rule = "running_job_keeps_its_shots"
    expect is_refused_by(rule, insert_job(1, 1, 401))
    expect refuser([insert_job(1, 1, 400)]) is none
    expect is_refused_by(rule, insert_run(1, 4, 4, february(7)))
    expect is_refused_by(rule, "update mold set shot_limit = 999")
    for table in voidable_tables[2..] {
      void: Sql =
        "update {Sql.name(table)} set voided_at = now(), voided_by = 3, void_reason = 'typo'"
      expect is_refused_by(rule, void)
    }

    for done_at in [february(5), "2027-04-01Z"] {
      expect is_refused_by(rule, insert_maintenance([done_at]))
    }

    expect floor.finish_job(2, 400).status() == 201
  })
}

test "the database refuses a running job from before the last maintenance" {
  with_plant(floor => {
    expect floor.maintain(february(5)).status() == 201
    expect is_refused_by("running_job_keeps_its_shots", insert_job(1, 1, 10, february(4)))
    expect refuser([insert_job(1, 1, 10, february(5))]) is none
  })
}

test "the database keeps a job, and only lets it end once, with its own run or with none" {
  with_records(floor => {
    add_spare_mold_and_account(floor)
    expect floor.start_job(10).status() == 201
    expect is_refused_by(
      "job_is_finished_by_its_run",
      "update job set status = 'finished', ended_at = now(), ended_by = 2, run_id = 1",
    )

    rules = ["job_is_only_ended", "job_fits_its_status", "job_keeps_its_recorded_at"]
    for is_finished in [false, true] {
      if is_finished {
        expect floor.finish_job(1, 5, 15).status() == 201 and floor.run(1, 3).status() == 201
      }

      before = floor.everything()
      for update in small_edits("job") {
        expect refuser([update]) is some(why) and rules.any(rule => why.contains(rule))
      }

      expect is_refused_by("job_is_kept", "delete from job")
      expect floor.everything() == before
    }

    expect is_refused_by(
      "job_is_only_ended",
      "update job set status = 'running', ended_at = null, ended_by = null, run_id = null",
    )
  })
}

test "the database lets no job's recorded_at change, even as the job ends" {
  with_plant(floor => {
    expect floor.add_mold("Lid").int_at("id") == 2 and floor.start_job(10).status() == 201
    expect refuser([insert_job(2, 2, 10)]) is none  // An older build saves no recorded_at.
    for id in [1, 2] {
      expect is_refused_by(
        "job_keeps_its_recorded_at",
        """
          update job set status = 'cancelled', ended_at = now(), ended_by = 2,
            cancel_reason = 'no resin', recorded_at = '2027-02-01Z'
          where id = {id}
          """,
      )
    }

    expect is_refused_by("job_keeps_its_recorded_at", "update job set recorded_at = null")
  })
}

// A release of 300 at 10:00 covers a run of 1300 at 06:00.
fn with_a_used_release(scene: fn(Plant)) {
  with_plant_in_june(floor => {
    expect floor.release(300, june(10)).status() == 201
    expect floor.run(1300, 4, june(6)).status() == 201
    scene(floor)
  })
}

test "an import of maintenance can't part a release from its shots, however many rows it has" {
  with_a_used_release(floor => {
    for hours in [[8, 9][..], [9, 8][..], [8, 8][..], [8][..], [4, 7, 8, 9, 11][..]] {
      times = hours.map(hour => june(hour))
      expect is_refused_as_parting([insert_maintenance(times)])
      expect is_refused_as_parting(times.map(time => insert_maintenance([time])))
    }

    expect floor.held_and_free() == (0, 0) and outcome(floor.run(1300)) == "409 over_limit"
    expect refuser([insert_maintenance([june(4), june(11)])]) is none
    expect floor.held_and_free() == (0, 1000)
  })
}

test "an import can't part a release by using savepoints, ids of its own, or the release itself" {
  with_a_used_release(floor => {
    in_savepoints: Sql = """
      do $$ begin
        for hour in 8..9 loop
          begin
            insert into maintenance (mold_id, work, done_at, recorded_by, recorded_at)
            values (1, 'cleaned', make_timestamptz(2026, 6, 1, hour, 0, 0, 'UTC'), 3, now());
          exception when unique_violation then null;
          end;
        end loop;
      end $$
      """

    with_ids: Sql = """
      insert into maintenance (id, mold_id, work, done_at, recorded_by, recorded_at, saved_in)
      values (-1, 1, 'cleaned', '2026-06-01 08:00Z', 3, '2026-06-01 08:00Z', 1),
        (-2, 1, 'cleaned', '2026-06-01 09:00Z', 3, '2026-06-01 09:00Z', 2)
      """

    (at_eight, second_run) = (insert_maintenance([june(8)]), insert_run(1300, 4, 5200, june(11)))
    expect is_refused_as_parting([in_savepoints])
    expect is_refused_as_parting([with_ids])
    expect is_refused_as_parting([at_eight, second_run])
    expect is_refused_as_parting([second_run, at_eight])
    expect is_refused_as_parting(["update shot_release set reason = reason", at_eight, second_run])
    expect floor.held_and_free() == (0, 0)
  })
}

test "an import is judged as a whole, and its voided maintenance parts nothing" {
  with_a_used_release(floor => {
    voided: Sql = """
      insert into maintenance (
        mold_id, work, done_at, recorded_by, recorded_at, voided_at, voided_by, void_reason)
      values (1, 'cleaned', '2026-06-01 08:00Z', 3, now(), now(), 3, 'typo')
      """

    expect refuser([voided]) is none
    expect refuser([
      insert_maintenance([june(8), june(9)]),
      "update shot_release set voided_at = now(), voided_by = 3, void_reason = 'too late'",
      insert_release(300, june(6)),
    ]) is none
    expect floor.held_and_free() == (0, 1000)
  })
}

test "a mold that's past its limit takes an import that leaves its releases as they were" {
  with_plant_in_june(floor => {
    history = [
      floor.release(50, june(1)),
      floor.maintain(june(2)),
      floor.run(1000, 4, june(6)),
      floor.maintain(june(20)),
      floor.release(50, june(21)),
      floor.set_limit(900),
    ]

    expect history.all(reply => reply.status() == 201)
    expect refuser([
      insert_maintenance([june(2), june(8), june(9), june(20)]),
      insert_release(300, june(10)),
      insert_run(1200, 4, 4800, june(11)),
    ]) is none
  })
}

// Mold 1's records, as hours of the day in June. Each run has 600 shots, and each release 200.
data Hours { runs: List<Int> = [], releases: List<Int> = [], maintenance: List<Int> = [] }

fn Hours.period(self, hour: Int) -> Int { @maintenance.count(done => done <= hour) }

fn Hours.has_room_for_every_run(self) -> Bool {
  @runs.all(run => {
    600 * @runs.count(other => @period(other) == @period(run))
      <= 1000 + 200 * @releases.count(release => @period(release) == @period(run))
  })
}

// Adds a few records to `hours`, and returns the statement that inserts them.
fn some_insert(edit hours: Hours) -> Sql {
  hour = Sim.below(12)
  match Sim.below(5) {
    0 if not hours.runs.has(hour) => {
      hours.runs.push(hour)
      insert_run(600, 4, 2400, june(hour))
    }
    1 => {
      hours.releases.push(hour)
      insert_release(200, june(hour))
    }
    else => {
      done = List.filled_by(1 + Sim.below(3), _ => Sim.below(12))
      hours.maintenance.extend(done)
      insert_maintenance(done.map(at => june(at)))
    }
  }
}

// This asks nothing of which rows are new or next to each other.
test "an import commits just if every run is still within its limit and releases" (
  _seed: sim.Seed,
) {
  set_time_limit(5m)
  with_plant_in_june(floor => {
    var saved = Hours {}
    for _ in 0..8 {
      hour = 6 + Sim.below(6)
      expect floor.release(200, june(hour)).status() == 201
      saved.releases.push(hour)
      start = Sim.below(8)
      if floor.run(600, 4, june(start)).status() == 201 { saved.runs.push(start) }
    }

    for _ in 0..20 {
      var next = copy saved, statements = List<Sql>()
      for _ in 0..=Sim.below(4) { statements.push(some_insert(edit next)) }
      expect (refuser(statements) is none) == next.has_room_for_every_run()
      if next.has_room_for_every_run() { saved = next }
    }
  })
}

test "the database lets no mold be deleted, even to put another in its place" {
  with_plant(floor => {
    opening = `{"opening":{"lifetime_shots":50000,"shots_since_maintenance":800}}`
    expect floor.tom.patch("/molds/1", opening).status() == 200 and floor.run(100).status() == 201
    expect is_refused_by(
      "mold_is_kept",
      """
        with d as (delete from mold where id = 1 returning *)
        insert into mold select id, name, 8, shot_limit, tracked_from, last_change_at, 0, 0 from d
        """,
    )

    expect floor.mold().int_at("cavities") == 4 and floor.shots() == (900, 50_100)
    expect floor.add_mold("Lid").int_at("id") == 2
    expect is_refused_by("mold_is_kept", "delete from mold where id = 2")
  })
}

// Foreign keys are checked when a statement ends, so they let a row go if another has taken its id.
// Each of these puts a mold with no shots in mold 1's place.
test "no statement takes a mold's opening shots or its cavities from under its records" {
  with_plant(floor => {
    opening = `{"opening":{"lifetime_shots":500,"shots_since_maintenance":0}}`
    expect floor.tom.patch("/molds/1", opening).status() == 200
    expect floor.add_mold("Lid").int_at("id") == 2 and floor.run(100).status() == 201
    before = floor.everything()

    removals: [Sql] = ["delete from mold where id = 1", "update mold set id = 99 where id = 1"]

    replacements: [Sql] = [
      "insert into mold select 1, 'Tub', 8, 1000, tracked_from, now(), 0, 0 from gone",
      "update mold set id = 1 where id = 2 and exists (select 1 from gone)",
    ]

    for removal in removals {
      for replacement in replacements {
        expect refuser(["with gone as ({removal} returning *) {replacement}"]) is not none
        expect floor.everything() == before
      }
    }

    expect refuser(["truncate mold cascade"]) is not none and floor.everything() == before
  })
}
