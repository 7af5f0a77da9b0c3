import keys { FakeKeys }
import server/scenarios { Reply, move_clock }
import ./plant {
  Plant, cancel_as, february, june, outcome, run_body, void_as, with_plant, with_plant_in_june,
}

with scenarios, Keys, KeyChecks = plant.fake_keys()

test "maintenance resets the count toward the limit, and keeps lifetime shots" {
  with_plant(floor => {
    expect floor.run(1000).status() == 201
    done = floor.maintain()
    expect floor.shots() == (0, 1000)
    expect floor.mold().text_at("maintained_at") == done.text_at("done_at")
    expect floor.ann.get("/molds/1/maintenance").json_at("items") == "[{done.body}]"

    expect outcome(floor.run(1001)) == "409 over_limit"
    expect floor.run(1000).status() == 201
    expect floor.shots() == (1000, 2000)
  })
}

test "maintenance clears a mold's opening count, and no other mold's" {
  with_plant(floor => {
    used = `{"name":"Lid","cavities":4,"shot_limit":1000,"opening":{"lifetime_shots":5000,"shots_since_maintenance":990}}`
    expect floor.tom.post("/molds", used).status() == 201 and floor.run(7).status() == 201
    expect floor.tom.post("/molds/2/maintenance", `{"work":"cleaned"}`).status() == 201

    lid = floor.ann.get("/molds/2")
    expect lid.int_at("shots_since_maintenance") == 0 and lid.int_at("lifetime_shots") == 5000
    expect floor.shots() == (7, 7)
  })
}

test "maintenance that's recorded late doesn't clear the runs that followed it" {
  with_plant(floor => {
    for day in [9, 10, 11] {
      expect floor.run(day, started_at: february(day)).status() == 201
    }

    expect floor.maintain(february(10)).status() == 201
    expect floor.shots() == (21, 30)

    expect floor.maintain(february(5)).status() == 201
    expect floor.shots() == (21, 30)
    expect outcome(floor.maintain("2027-03-02T00:00:00Z")) == "422 in_the_future"
  })
}

test "a run from before the last maintenance takes a supervisor, and has to fit its own period" {
  with_plant(floor => {
    expect floor.run(900, started_at: february(8)).status() == 201
    expect floor.maintain(february(10)).status() == 201
    expect floor.run(500, started_at: february(10)).status() == 201
    expect outcome(floor.run(100, started_at: february(5))) == "403 before_maintenance"

    too_many = floor.sue.post("/molds/1/runs", run_body(101, started_at: february(5)))
    expect outcome(too_many) == "409 over_limit"
    expect floor.sue.post("/molds/1/runs", run_body(100, started_at: february(5))).status() == 201
    expect floor.shots() == (500, 1500)
  })
}

test "an operator's late run isn't held up by voided maintenance, or by another mold's" {
  with_plant(floor => {
    lid = floor.at_new_mold("Lid")
    expect floor.maintain(february(10)).status() == 201
    expect lid.run(100, started_at: february(5)).status() == 201
    expect outcome(floor.run(100, started_at: february(5))) == "403 before_maintenance"

    expect void_as(floor.tom, "maintenance/1").status() == 200
    expect floor.run(100, started_at: february(5)).status() == 201
  })
}

test "records keep their order if the clock goes back" {
  with_plant(floor => {
    expect floor.run(900).status() == 201
    move_clock(-1h)
    expect floor.maintain().status() == 201 and floor.shots() == (0, 900)
    move_clock(-1h)
    expect floor.run(1000).status() == 201 and floor.shots() == (1000, 1900)
  })
}

// Enters a job late and finishes it. Returns its `ended_at`.
fn Plant.work_from(self, started_at: Str, shots: Int, press_id: Int = 1) -> Text {
  id = @start_job(shots, press_id, from: started_at).int_at("id")
  expect @finish_job(id, shots).status() == 201
  @ann.get("/molds/{@mold_id}/jobs").text_at("items.0.ended_at")
}

fn expect_during_job(reply: Reply, id: Int, from: Str, until: Str) {
  expect outcome(reply) == "409 during_job"
  expect reply.text_at("error").contains("job {id}, which ran from {from} until {until}")
}

test "maintenance is dated at a finished job's start or at its end, and not in between" {
  with_plant_in_june(floor => {
    ended_at = floor.work_from(june(8), 1000)
    expect_during_job(floor.maintain(june(8, 1)), 1, june(8), ended_at)
    expect floor.held_and_free() == (0, 0)

    expect floor.maintain(june(8)).status() == 201 and floor.shots() == (1000, 1000)
    expect floor.maintain(ended_at).status() == 201 and floor.shots() == (0, 1000)
  })
}

test "a finished job keeps maintenance out for as long as its run or a correction of it counts" {
  with_plant_in_june(floor => {
    ended_at = floor.work_from(june(8), 400)
    corrections = each(0, 1, 2)
    for id in 1..=corrections {
      expect floor.correct_run(id, 350, 1400, press_id: id).status() == 201
    }

    expect_during_job(floor.maintain(june(9)), 1, june(8), ended_at)
    expect void_as(floor.sue, "runs/{1 + corrections}").status() == 200

    // This one isn't the job's, though it has the same press and start.
    expect floor.run(400, 4, june(8)).status() == 201
    expect floor.maintain(june(9)).status() == 201
  })
}

test "a finished job is over when its mold's next one starts, whichever was entered first" {
  with_plant_in_june(floor => {
    is_in_order = each(true, false)
    if is_in_order { _ = floor.work_from(june(8), 400) }
    _ = floor.work_from(june(14), 300)
    if not is_in_order { _ = floor.work_from(june(8), 400) }

    expect_during_job(floor.maintain(june(13)), if is_in_order { 1 } else { 2 }, june(8), june(14))
    expect floor.maintain(june(14)).status() == 201 and floor.shots() == (300, 700)
  })
}

test "a job isn't cut short by one that's voided, cancelled, running or on another mold" {
  with_plant_in_june(floor => {
    ended_at = floor.work_from(june(8), 400)
    _ = (floor.work_from(june(9), 100), floor.at_new_mold("Lid").work_from(june(10), 100))
    history = [
      void_as(floor.sue, "runs/2"),
      floor.start_job(100, from: june(11)),
      cancel_as(floor.ann, 4),
      floor.start_job(100, from: june(14)),
    ]

    expect history.all(reply => reply.status() is 200 | 201)
    for hour in 9..=13 {
      expect_during_job(floor.maintain(june(hour)), 1, june(8), ended_at)
    }

    expect outcome(floor.maintain(june(14))) == "409 mold_busy"
  })
}

test "two jobs with the same start don't end each other, and the longer one is named" {
  with_plant_in_june(floor => {
    first_end = floor.work_from(june(8), 400)
    last_end = floor.work_from(june(8), 400, press_id: 2)
    for time in [june(9), first_end] {
      expect_during_job(floor.maintain(time), 2, june(8), last_end)
    }
  })
}

test "neither a cancelled job nor a run that's logged directly keeps maintenance out" {
  with_plant_in_june(floor => {
    expect floor.start_job(400, from: june(7)).status() == 201
    expect cancel_as(floor.ann, 1).status() == 200 and floor.run(400, 4, june(8)).status() == 201
    expect floor.maintain(june(8, 1)).status() == 201 and floor.shots() == (0, 400)
  })
}
