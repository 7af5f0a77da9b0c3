import keys { FakeKeys }
import tasks
import server/scenarios
import ./plant { february, refusal, void_as, with_plant }

with scenarios, Keys, KeyChecks = plant.fake_keys()

test "a voided run stays on record, and no longer counts" {
  with_plant(floor => {
    expect floor.run(1000, started_at: february(10)).status() == 201
    expect void_as(floor.ann, "runs/1").status() == 403
    expect void_as(floor.sue, "runs/2").status() == 404
    expect floor.add_mold("Lid", 1000) == 2
    expect floor.sue.post("/molds/2/runs/1/void", `{"reason":"typo"}`).status() == 404

    voided = void_as(floor.sue, "runs/1")
    expect voided.int_at("voided_by") == 4 and voided.text_at("void_reason") == "wrong mold"
    expect voided.is_time_near("voided_at", 0s)
    expect floor.ann.get("/molds/1/runs").json_at("items") == "[{voided.body}]"
    expect refusal(void_as(floor.sue, "runs/1")) == "409 already_voided"

    expect floor.shots() == (0, 0)
    expect floor.block(1, february(9)).status() == 201 and floor.run(1000, 3).status() == 201
  })
}

test "a correction takes the run's place, and is judged as of the run's time" {
  with_plant(floor => {
    run = floor.run(100)
    expect floor.block(1).status() == 201 and floor.maintain().status() == 201

    corrected = floor.correct_run(1, 1000, 3990, 10)
    expect corrected.int_at("replaces_id") == 1
    expect corrected.text_at("started_at") == run.text_at("started_at")
    expect floor.shots() == (0, 1000)
    expect refusal(floor.correct_run(1, 100, 400)) == "409 already_voided"
  })
}

test "a refused correction leaves the run standing" {
  with_plant(floor => {
    run = floor.run(100)
    expect refusal(floor.correct_run(1, 100, 399)) == "422 parts_mismatch"
    expect refusal(floor.correct_run(1, 1001, 4004)) == "409 over_limit"
    expect floor.ann.get("/molds/1/runs").json_at("items") == "[{run.body}]"
  })
}

test "a run on a mold that's past its limit can be corrected, but not lengthened" {
  with_plant(floor => {
    expect floor.run(900).status() == 201 and floor.set_limit(500).status() == 201
    expect refusal(floor.correct_run(1, 901, 3604)) == "409 over_limit"
    expect floor.correct_run(1, 900, 3500, 100).status() == 201
    expect floor.shots() == (900, 900)
  })
}

test "of two corrections of one run at once, one is saved" {
  with_plant(floor => {
    expect floor.run(100).status() == 201
    statuses =
      simulate(only: [], () => tasks.map_index(2, _ => floor.correct_run(1, 90, 360).status()))
    expect statuses.sorted() == [201, 409] and floor.shots() == (90, 90)
  })
}
