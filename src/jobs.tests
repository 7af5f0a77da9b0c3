import keys { FakeKeys }
import sim
import tasks
import server/scenarios { Reply }
import ./plant { Plant, outcome, refusal, with_plant }

with scenarios, Keys, KeyChecks = plant.fake_keys()

fn ids(page: Reply) -> List<Int> {
  List.filled_by(page.int_at("items.size"), i => page.int_at("items.{i}.id"))
}

// Sends two requests together, and returns their replies in order. One may have a head start, so
// that the other arrives in the middle of its transaction.
fn race(send: fn(Int) -> Reply) -> List<Reply> {
  (later, delay) = (each(0, 1), each(0ms, 1ms, 4ms))
  simulate(only: [], () => tasks.map_index(2, i => {
    if i == later { sim.sleep(delay) }
    send(i)
  }))
}

test "a job starts now, in its sender's name, and is listed" {
  with_plant(floor => {
    job = floor.start_job(400, press_id: 2)
    expect job.status() == 201 and job.is_time_near("started_at", 0s)
    expect job.body.replace(job.text_at("started_at"), "now")
      == `{"id":1,"mold_id":1,"press_id":2,"planned_shots":400,"started_at":"now","started_by":2,"status":"running","ended_at":null,"ended_by":null,"run_id":null,"cancel_reason":null}`
    for path in ["/jobs", "/molds/1/jobs"] {
      expect floor.tom.get(path).json_at("items") == "[{job.body}]"
    }

    expect floor.tom.get("/molds/2/jobs").status() == 404
  })
}

test "a start is refused for the first reason that applies" {
  with_plant(floor => {
    lid = floor.at_mold(floor.add_mold("Lid", 1000))
    expect floor.start_job(0).status() == 400 and floor.start_job(1_000_000_001).status() == 400
    expect floor.at_mold(9).start_job(1).status() == 404
    expect floor.start_job(400).status() == 201

    expect refusal(floor.start_job(5000, press_id: 9)) == "422 unknown_press"
    for press_id in [1, 2] {
      refused = floor.start_job(5000, press_id)
      expect refusal(refused) == "409 mold_busy" and refused.text_at("error").ends_with("job 1")
    }

    busy = lid.start_job(5000)
    expect refusal(busy) == "409 press_busy" and busy.text_at("error").ends_with("job 1")
    over = lid.start_job(1001, press_id: 2)
    expect refusal(over) == "409 over_limit" and over.text_at("error").ends_with("by 1")
    expect lid.start_job(1000, press_id: 2).status() == 201

    first = floor.ann.get("/jobs?limit=1")
    expect ids(first) == [1] and ids(floor.ann.get("/jobs?after={first.text_at("next")}")) == [2]
  })
}

test "a mold that's past its limit needs a release for the excess and for the job" {
  with_plant(floor => {
    expect floor.run(900).status() == 201 and floor.set_limit(800).status() == 201
    expect floor.held_and_free() == (0, -100)
    expect floor.start_job(50).text_at("error").ends_with("by 150")
    expect floor.release(150).status() == 201 and floor.start_job(50).status() == 201
    expect floor.held_and_free() == (50, 0)
  })
}

test "held shots aren't wear, and don't move a mold in the report" {
  with_plant(floor => {
    lid = floor.at_mold(floor.add_mold("Lid", 1000))
    expect lid.run(1).status() == 201 and floor.start_job(1000).status() == 201
    expect floor.shots() == (0, 0) and floor.mold().int_at("shots_to_limit") == 1000
    expect floor.held_and_free() == (1000, 0) and lid.held_and_free() == (0, 999)

    report = floor.sue.get("/reports/nearest-limits")
    expect ids(report) == [2, 1] and report.json_at("items.1.scrap_by_press") == "[]"
    expect report.int_at("items.1.held_shots") == 1000 and report.int_at("items.1.free_shots") == 0
  })
}

test "of two jobs that start at once on one press, one runs" {
  with_plant(floor => {
    expect floor.add_mold("Lid", 1000) == 2
    replies = race(i => floor.at_mold(1 + i).start_job(400))
    expect replies.map(outcome).sorted() == ["201", "409 press_busy"]
    expect ids(floor.ann.get("/jobs")) == [1]
  })
}

test "of two jobs that start at once on one mold, one runs" {
  with_plant(floor => {
    replies = race(i => floor.start_job(400, press_id: 1 + i))
    expect replies.map(outcome).sorted() == ["201", "409 mold_busy"]
    expect floor.held_and_free() == (400, 600)
  })
}
