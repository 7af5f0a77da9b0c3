import json
import keys { FakeKeys }
import tasks
import server/scenarios
import ./plant { february, hire, refusal, run_body, with_plant }

with scenarios, Keys, KeyChecks = plant.fake_keys()

test "a run is accepted only if its parts add up" {
  with_plant(floor => {
    for scrap_parts in [9, 11] {
      body = json.encode(plant.RunBody { shots: 100, good_parts: 390, scrap_parts })
      refused = floor.ann.post("/molds/1/runs", body)
      expect refusal(refused) == "422 parts_mismatch" and refused.contains("must be 400")
    }

    expect floor.shots() == (0, 0)
    run = floor.ann.post(
      "/molds/1/runs",
      `{"press_id":2,"shots":100,"good_parts":390,"scrap_parts":10}`,
    )
    expect run.status() == 201
      and run.int_at("open_cavities") == 4
      and run.int_at("recorded_by") == 2
    expect floor.shots() == (100, 100)
    expect floor.sue.get("/molds/1/runs").json_at("items") == "[{run.body}]"
  })
}

test "a run that makes no sense is refused" {
  with_plant(floor => {
    expect floor.run(0).status() == 400
    expect floor.run(1_000_000_001).status() == 400
    expect floor.ann.post(
      "/molds/1/runs",
      `{"press_id":1,"shots":1,"good_parts":5,"scrap_parts":-1}`,
    ).status() == 400
    expect refusal(
      floor.ann.post("/molds/1/runs", `{"press_id":9,"shots":1,"good_parts":4,"scrap_parts":0}`)
    ) == "422 unknown_press"
    expect floor.ann.post("/molds/9/runs", run_body(1)).status() == 404
    expect refusal(floor.run(1, started_at: "2027-03-02T00:00:00Z")) == "422 in_the_future"
    expect refusal(floor.run(1, started_at: "2027-01-31T23:59:59Z")) == "422 before_tracking"
    expect floor.run(1, started_at: february(1)).status() == 201
  })
}

test "a run may reach the limit, and not pass it" {
  with_plant(floor => {
    expect floor.run(900).status() == 201
    refused = floor.run(130)
    expect refusal(refused) == "409 over_limit" and refused.contains("covers: 30")
    expect floor.run(100).status() == 201
    expect refusal(floor.run(1)) == "409 over_limit"
    expect floor.mold().int_at("shots_to_limit") == 0

    expect floor.set_limit(800).status() == 201
    expect floor.mold().int_at("shots_to_limit") == -200
    expect refusal(floor.run(1)) == "409 over_limit"
  })
}

test "a mold's opening shots count toward its limit" {
  with_plant(floor => {
    used = `{"name":"Lid","cavities":4,"shot_limit":1000,"opening":{"lifetime_shots":5000,"shots_since_maintenance":990}}`
    expect floor.tom.post("/molds", used).int_at("shots_to_limit") == 10
    expect refusal(floor.ann.post("/molds/2/runs", run_body(11))) == "409 over_limit"
    expect floor.ann.post("/molds/2/runs", run_body(10)).status() == 201
    expect floor.ann.get("/molds/2").int_at("lifetime_shots") == 5010
    expect floor.shots() == (0, 0)
  })
}

test "of several operators who submit at once, only those that fit are accepted" {
  with_plant(floor => {
    operators = [floor.ann, hire("bo", "operator"), hire("cy", "operator")]
    statuses = simulate(only: [], () => {
      tasks.map_index(3, i => operators[i].post("/molds/1/runs", run_body(400)).status())
    })

    expect statuses.sorted() == [201, 201, 409]
    expect floor.shots() == (800, 800)
  })
}

test "a retry doesn't count a run twice, even if a reply is lost" {
  with_plant(floor => {
    ann = floor.ann.with_header("idempotency-key", "shift 1")
    _ = simulate(only: [:lost_reply], () => ann.post("/molds/1/runs", run_body(100)))
    expect ann.post("/molds/1/runs", run_body(100)).status() == 201
    expect floor.shots() == (100, 100)
  })
}
