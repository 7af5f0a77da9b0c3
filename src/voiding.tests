import keys { FakeKeys }
import tasks
import server/scenarios
import ./plant {
  Plant, blockage_body, february, june, outcome, void_as, with_plant, with_plant_in_june,
}

with scenarios, Keys, KeyChecks = plant.fake_keys()

test "a voided run stays on record, and no longer counts" {
  with_plant(floor => {
    expect floor.run(1000, started_at: february(10)).status() == 201
    expect void_as(floor.ann, "runs/1").status() == 403
    expect void_as(floor.sue, "runs/2").status() == 404
    expect floor.add_mold("Lid").int_at("id") == 2
    expect floor.sue.post("/molds/2/runs/1/void", `{"reason":"typo"}`).status() == 404

    voided = void_as(floor.sue, "runs/1")
    expect voided.int_at("voided_by") == 4 and voided.text_at("void_reason") == "wrong mold"
    expect voided.is_time_near("voided_at", 0s)
    expect floor.ann.get("/molds/1/runs").json_at("items") == "[{voided.body}]"
    expect outcome(void_as(floor.sue, "runs/1")) == "409 already_voided"

    expect floor.shots() == (0, 0)
    expect floor.block(1, february(9)).status() == 201 and floor.run(1000, 3).status() == 201
  })
}

test "a correction takes the run's place, and is judged as of the run's time" {
  with_plant(floor => {
    run = floor.run(100)
    expect floor.block(1).status() == 201 and floor.maintain().status() == 201

    corrected = floor.correct_run(1, 1000, 3990, 10)
    expect corrected.int_at("replaces_id") == 1
    expect corrected.text_at("started_at") == run.text_at("started_at")
    expect floor.shots() == (0, 1000)
    expect outcome(floor.correct_run(1, 100, 400)) == "409 already_voided"
  })
}

test "a refused correction leaves the run standing" {
  with_plant(floor => {
    run = floor.run(100)
    expect outcome(floor.correct_run(1, 100, 399)) == "422 parts_mismatch"
    expect outcome(floor.correct_run(1, 1001, 4004)) == "409 over_limit"
    expect floor.ann.get("/molds/1/runs").json_at("items") == "[{run.body}]"
  })
}

test "a run on a mold that's past its limit can be corrected, but not lengthened" {
  with_plant(floor => {
    expect floor.run(900).status() == 201 and floor.set_limit(500).status() == 201
    expect outcome(floor.correct_run(1, 901, 3604)) == "409 over_limit"
    expect floor.correct_run(1, 900, 3500, 100).status() == 201
    expect floor.shots() == (900, 900)
  })
}

test "of two corrections of one run at once, one is saved" {
  with_plant(floor => {
    expect floor.run(100).status() == 201
    statuses =
      simulate(only: [], () => tasks.map_index(2, _ => floor.correct_run(1, 90, 360).status()))
    expect statuses.sorted() == [201, 409] and floor.shots() == (90, 90)
  })
}

test "voiding maintenance brings back the shots that it had cleared" {
  with_plant(floor => {
    expect floor.run(800).status() == 201 and floor.maintain().status() == 201
    expect floor.run(700).status() == 201
    expect void_as(floor.tom, "maintenance/1").int_at("voided_by") == 3
    expect floor.shots() == (1500, 1500)
    expect floor.mold().json_at("maintained_at") == "null"
    expect outcome(floor.run(1)) == "409 over_limit"
    expect floor.ann.get("/molds/1/maintenance").text_at("items.0.void_reason") == "wrong mold"
  })
}

// Its first period is past today's limit, and its second has a release that's unused.
fn mold_with_a_lowered_limit(floor: Plant, name: Str) -> Plant {
  mold = floor.at_mold(floor.add_mold(name, 2000).int_at("id"))
  history = [
    mold.run(1900, 4, june(6)),
    mold.maintain(june(8)),
    mold.set_limit(1000),
    mold.run(900, 4, june(10)),
    mold.release(200),
  ]

  expect history.all(reply => reply.status() == 201)
  mold
}

test "maintenance can be replaced before it's voided, where it couldn't be put back afterwards" {
  with_plant_in_june(floor => {
    lid = mold_with_a_lowered_limit(floor, "Lid")
    tub = mold_with_a_lowered_limit(floor, "Tub")

    expect lid.maintain(june(8)).status() == 201
    expect void_as(floor.tom, "maintenance/1", lid.mold_id).status() == 200
    expect lid.shots() == (900, 2800) and lid.held_and_free() == (0, 300)

    expect void_as(floor.tom, "maintenance/2", tub.mold_id).status() == 200
    expect tub.maintain(june(8)).status() == 409
    expect tub.shots() == (2800, 2800) and tub.held_and_free() == (0, -1600)
  })
}

test "a voided release covers no more runs, and those that it covered stand" {
  with_plant(floor => {
    expect floor.release(5000).status() == 201 and floor.run(1100).status() == 201
    expect void_as(floor.tom, "releases/1").status() == 200
    expect outcome(floor.run(1)) == "409 over_limit"
    expect floor.shots() == (1100, 1100)
    expect floor.ann.get("/molds/1/releases").int_at("items.0.voided_by") == 3
  })
}

test "a blockage can be voided only once no run relies on it" {
  with_plant(floor => {
    expect floor.block(1, february(5)).status() == 201 and floor.run(10, 3).status() == 201
    expect void_as(floor.tom, "blockages/1").status() == 409
    expect void_as(floor.sue, "runs/1").status() == 200
    expect void_as(floor.tom, "blockages/1").status() == 200

    expect outcome(floor.unblock(1)) == "409 already_voided"
    expect floor.mold().json_at("blocked_cavities") == "[]"
    expect floor.run(10, 4).status() == 201 and floor.block(1).status() == 201
    expect floor.ann.get("/molds/1/blockages").int_at("items.size") == 2
  })
}

test "the wrong cavity can be put right under the runs that relied on its blockage" {
  with_plant(floor => {
    expect floor.block(1, february(5)).status() == 201
    expect floor.run(10, 3, february(6)).status() == 201

    path = "/molds/1/blockages/1/correction"
    expect floor.tom.post(path, blockage_body(2, february(7))).status() == 409
    expect floor.mold().json_at("blocked_cavities") == "[1]"
    expect floor.tom.post(path, blockage_body(2)).text_at("blocked_at") == february(5)
    expect floor.mold().json_at("blocked_cavities") == "[2]"
  })
}

test "whatever fails, a correction is saved whole or not at all, and its retry saves it once" {
  set_time_limit(5m)
  with_plant(floor => {
    expect floor.run(100).status() == 201
    keyed = Plant { ..floor, sue: floor.sue.with_header("idempotency-key", "typo 1") }
    reply = simulate(() => keyed.correct_run(1, 90, 360))
    shots = floor.shots()
    expect shots == (90, 90) or (shots == (100, 100) and reply.end is not :status(201))

    expect keyed.correct_run(1, 90, 360).status() == 201 and floor.shots() == (90, 90)
    expect floor.ann.get("/molds/1/runs").int_at("items.size") == 2
  })
}
