import keys { FakeKeys }
import server/scenarios { move_clock }
import ./plant { february, refusal, run_body, void_as, with_plant }

with scenarios, Keys, KeyChecks = plant.fake_keys()

test "maintenance resets the count toward the limit, and keeps lifetime shots" {
  with_plant(floor => {
    expect floor.run(1000).status() == 201
    done = floor.maintain()
    expect floor.shots() == (0, 1000)
    expect floor.mold().text_at("maintained_at") == done.text_at("done_at")
    expect floor.ann.get("/molds/1/maintenance").json_at("items") == "[{done.body}]"

    expect refusal(floor.run(1001)) == "409 over_limit"
    expect floor.run(1000).status() == 201
    expect floor.shots() == (1000, 2000)
  })
}

test "maintenance clears a mold's opening count, and no other mold's" {
  with_plant(floor => {
    used = `{"name":"Lid","cavities":4,"shot_limit":1000,"opening":{"lifetime_shots":5000,"shots_since_maintenance":990}}`
    expect floor.tom.post("/molds", used).status() == 201 and floor.run(7).status() == 201
    expect floor.tom.post("/molds/2/maintenance", `{"work":"cleaned"}`).status() == 201

    lid = floor.ann.get("/molds/2")
    expect lid.int_at("shots_since_maintenance") == 0 and lid.int_at("lifetime_shots") == 5000
    expect floor.shots() == (7, 7)
  })
}

test "maintenance that's recorded late doesn't clear the runs that followed it" {
  with_plant(floor => {
    for day in [9, 10, 11] {
      expect floor.run(day, started_at: february(day)).status() == 201
    }

    expect floor.maintain(february(10)).status() == 201
    expect floor.shots() == (21, 30)

    expect floor.maintain(february(5)).status() == 201
    expect floor.shots() == (21, 30)
    expect refusal(floor.maintain("2027-03-02T00:00:00Z")) == "422 in_the_future"
  })
}

test "a run from before the last maintenance takes a supervisor, and has to fit its own period" {
  with_plant(floor => {
    expect floor.run(900, started_at: february(8)).status() == 201
    expect floor.maintain(february(10)).status() == 201
    expect floor.run(500, started_at: february(10)).status() == 201
    expect refusal(floor.run(100, started_at: february(5))) == "403 before_maintenance"

    too_many = floor.sue.post("/molds/1/runs", run_body(101, started_at: february(5)))
    expect refusal(too_many) == "409 over_limit"
    expect floor.sue.post("/molds/1/runs", run_body(100, started_at: february(5))).status() == 201
    expect floor.shots() == (500, 1500)
  })
}

test "an operator's late run isn't held up by voided maintenance, or by another mold's" {
  with_plant(floor => {
    lid = floor.at_mold(floor.add_mold("Lid", 1000))
    expect floor.maintain(february(10)).status() == 201
    expect lid.run(100, started_at: february(5)).status() == 201
    expect refusal(floor.run(100, started_at: february(5))) == "403 before_maintenance"

    expect void_as(floor.tom, "maintenance/1").status() == 200
    expect floor.run(100, started_at: february(5)).status() == 201
  })
}

test "records keep their order if the clock goes back" {
  with_plant(floor => {
    expect floor.run(900).status() == 201
    move_clock(-1h)
    expect floor.maintain().status() == 201 and floor.shots() == (0, 900)
    move_clock(-1h)
    expect floor.run(1000).status() == 201 and floor.shots() == (1000, 1900)
  })
}
