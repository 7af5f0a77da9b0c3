import keys { FakeKeys }
import time
import server/scenarios { Reply }
import ./by_hand { insert_blockage, refuser }
import ./plant {
  Plant, cancel_as, correction_body, hire, ids, june, outcome, race, run_body, void_as, with_plant,
  with_plant_in_june,
}

with scenarios, Keys, KeyChecks = plant.fake_keys()

// ## Starting, and the order of its refusals

test "a job starts now, in its sender's name, and is listed" {
  with_plant(floor => {
    job = floor.start_job(400, press_id: 2)
    expect job.status() == 201 and job.is_time_near("started_at", 0s)
    expect job.body.replace(job.text_at("started_at"), "now")
      == `{"id":1,"mold_id":1,"press_id":2,"planned_shots":400,"started_at":"now","started_by":2,"recorded_at":"now","status":"running","ended_at":null,"ended_by":null,"run_id":null,"cancel_reason":null}`
    for path in ["/jobs", "/molds/1/jobs"] {
      expect floor.tom.get(path).json_at("items") == "[{job.body}]"
    }

    expect floor.tom.get("/molds/2/jobs").status() == 404
  })
}

test "a job that's entered late has the start that it was given, and so does its run" {
  with_plant_in_june(floor => {
    job = floor.start_job(400, from: "2026-06-01T10:00:00+02:00")
    expect job.status() == 201 and job.text_at("started_at") == june(8)
    expect job.is_time_near("recorded_at", 0s) and floor.held_and_free() == (400, 600)

    scenarios.wait(1h)
    run = floor.finish_job(1, 400)
    expect run.status() == 201 and run.text_at("started_at") == june(8)
    expect floor.shots() == (400, 400)
    expect floor.ann.get("/molds/1/jobs").text_at("items.0.recorded_at")
      == job.text_at("recorded_at")
  })
}

test "a job's start is from when its mold was first tracked until now, before any other refusal" {
  with_plant_in_june(floor => {
    for is_busy in [false, true] {
      if is_busy { expect floor.start_job(400, from: june(0)).status() == 201 }
      for press_id in [1, 9] {
        tomorrow = floor.start_job(400, press_id, from: "2027-03-02T09:00:00Z")
        expect outcome(tomorrow) == "422 in_the_future"
        untracked = floor.start_job(400, press_id, from: "2026-05-31T23:59:59Z")
        expect outcome(untracked) == "422 before_tracking"
      }
    }

    expect floor.start_job(400, from: "08:00").status() == 400
  })
}

test "a start is refused for the first reason that applies" {
  with_plant(floor => {
    lid = floor.at_new_mold("Lid")
    expect floor.start_job(0).status() == 400 and floor.start_job(1_000_000_001).status() == 400
    expect floor.at_mold(9).start_job(1).status() == 404
    expect floor.start_job(400).status() == 201

    expect outcome(floor.start_job(5000, press_id: 9)) == "422 unknown_press"
    for press_id in [1, 2] {
      refused = floor.start_job(5000, press_id)
      expect outcome(refused) == "409 mold_busy" and refused.text_at("error").ends_with("job 1")
    }

    busy = lid.start_job(5000)
    expect outcome(busy) == "409 press_busy" and busy.text_at("error").ends_with("job 1")
    over = lid.start_job(1001, press_id: 2)
    expect outcome(over) == "409 over_limit" and over.text_at("error").ends_with("by 1")
    expect lid.start_job(1000, press_id: 2).status() == 201

    first = floor.ann.get("/jobs?limit=1")
    expect ids(first) == [1] and ids(floor.ann.get("/jobs?after={first.text_at("next")}")) == [2]
  })
}

test "a late job's other refusals keep their order, even if it starts before the job in its way" {
  with_plant_in_june(floor => {
    lid = floor.at_new_mold("Lid")
    history = [floor.maintain(june(7)), lid.maintain(june(7)), floor.start_job(400, from: june(8))]
    expect history.all(reply => reply.status() == 201)
    for start in [june(6), june(7), june(9)] {
      expect outcome(floor.start_job(5000, press_id: 9, from: start)) == "422 unknown_press"
      expect outcome(floor.start_job(5000, from: start)) == "409 mold_busy"
      expect outcome(lid.start_job(5000, from: start)) == "409 press_busy"
      expect outcome(lid.start_job(5000, press_id: 2, from: start)) == "409 over_limit"
    }
  })
}

// ## One job on a mold, and on a press

test "of two jobs that start at once on one mold, one runs" {
  with_plant(floor => {
    replies = race(() => floor.start_job(400), () => floor.start_job(400, press_id: 2))
    expect replies.map(outcome).sorted() == ["201", "409 mold_busy"]
    expect floor.held_and_free() == (400, 600)
  })
}

test "of two jobs that start at once on one press, one runs" {
  with_plant(floor => {
    expect floor.add_mold("Lid").int_at("id") == 2
    replies = race(() => floor.start_job(400), () => floor.at_mold(2).start_job(400))
    expect replies.map(outcome).sorted() == ["201", "409 press_busy"]
    expect ids(floor.ann.get("/jobs")) == [1]
  })
}

// ## The planned shots have to fit

test "a mold that's past its limit needs a release for the excess and for the job" {
  with_plant(floor => {
    expect floor.run(900).status() == 201 and floor.set_limit(800).status() == 201
    expect floor.held_and_free() == (0, -100)
    expect floor.start_job(50).text_at("error").ends_with("by 150")
    expect floor.release(150).status() == 201 and floor.start_job(50).status() == 201
    expect floor.held_and_free() == (50, 0)
  })
}

test "a late job has to fit beside its period's runs, whether they start before it or after" {
  with_plant_in_june(floor => {
    expect floor.run(900, 4, june(each(6, 10))).status() == 201
    refused = floor.start_job(400, from: june(8))
    expect outcome(refused) == "409 over_limit" and refused.text_at("error").ends_with("by 300")
    expect floor.start_job(100, from: june(8)).status() == 201 and floor.held_and_free() == (100, 0)
  })
}

test "of a job and an earlier run that race for the same shots, one gets them" {
  with_plant_in_june(floor => {
    replies = race(() => floor.start_job(600), () => floor.run(600, 4, june(6)))
    expect replies.map(outcome).sorted() == ["201", "409 over_limit"]
    expect floor.held_and_free() == (if replies[0].status() == 201 { 600 } else { 0 }, 400)
  })
}

// ## A start and the last maintenance

test "nobody starts a job before the last maintenance, where its shots would miss the limit" {
  with_plant_in_june(floor => {
    history = [floor.maintain(june(8)), floor.maintain(june(10))]
    expect history.all(reply => reply.status() == 201)
    before = floor.everything()
    for shift in [floor, Plant { ..floor, ann: floor.sue }] {
      for start in [june(6), june(8), "2026-06-01T09:59:59.999999Z"] {
        expect outcome(shift.start_job(400, from: start)) == "403 before_maintenance"
      }
    }

    expect floor.everything() == before
    expect floor.start_job(400, from: june(10)).status() == 201
      and floor.held_and_free() == (400, 600)
    expect cancel_as(floor.ann, 1).status() == 200

    expect void_as(floor.tom, "maintenance/2").status() == 200
    expect floor.start_job(400, from: june(9)).status() == 201
    expect floor.finish_job(2, 400).status() == 201 and floor.shots() == (400, 400)
  })
}

test "of a late job and a maintenance after its start that race, one is saved" {
  with_plant_in_june(floor => {
    replies = race(() => floor.start_job(400, from: june(8)), () => floor.maintain())
    expect replies.map(outcome)
      == if replies[0].status() == 201 {
        ["201", "409 mold_busy"]
      } else {
        ["403 before_maintenance", "201"]
      }
  })
}

// ## A start and a run that's already on record

test "a job whose run is already on record is refused, since it could never be finished" {
  with_plant_in_june(floor => {
    expect floor.run_on(1, 300, june(8)).status() == 201
    refused = floor.start_job(400, from: "2026-06-01T10:00:00+02:00")
    expect outcome(refused) == "409 duplicate_run" and refused.text_at("error").ends_with("run 1")
    expect floor.held_and_free() == (0, 700)

    // On another press it's another run, and the first can't be moved into its way.
    expect floor.start_job(400, press_id: 2, from: june(8)).status() == 201
    expect outcome(floor.correct_run(1, 300, 1200, press_id: 2)) == "409 mold_busy"
    expect floor.finish_job(1, 400).status() == 201
    expect outcome(floor.start_job(100, press_id: 2, from: june(8))) == "409 duplicate_run"

    expect void_as(floor.sue, "runs/1").status() == 200
    expect floor.start_job(400, from: june(8)).status() == 201
    expect floor.finish_job(2, 400).status() == 201 and floor.shots() == (800, 800)
  })
}

test "of a late job and its own run that are entered at once, one counts" {
  with_plant_in_june(floor => {
    replies = race(() => floor.start_job(400, from: june(8)), () => floor.run(400, 4, june(8)))
    if replies[0].status() == 201 {
      expect outcome(replies[1]) == "409 mold_busy" and floor.finish_job(1, 400).status() == 201
    } else {
      expect replies.map(outcome) == ["409 duplicate_run", "201"]
    }

    expect floor.shots() == (400, 400)
  })
}

// ## A start and the open cavities

fn expect_cavities_changed(reply: Reply, at: Str) {
  expect outcome(reply) == "409 cavities_changed"
  expect reply.text_at("error")
    == "the mold's open cavities last changed at {at}; log the earlier shots as runs, and start the job from then"
}

test "a job can't start before a blocking, so the shots before that are logged as a run" {
  with_plant_in_june(floor => {
    expect floor.block(3, june(9)).status() == 201
    expect_cavities_changed(floor.start_job(400, from: june(8)), june(9))
    expect floor.held_and_free() == (0, 1000) and ids(floor.ann.get("/molds/1/jobs")).is_empty()

    expect floor.run(100, 4, june(8)).status() == 201
    expect floor.start_job(300, from: june(9)).status() == 201
    expect floor.finish_job(1, 300, 900).status() == 201 and floor.shots() == (400, 400)
  })
}

test "a job can't start before an unblocking, unless its blockage is voided or another mold's" {
  with_plant_in_june(floor => {
    expect floor.block(3, june(2), until: june(9)).status() == 201
    expect floor.at_new_mold("Lid").block(3, june(10)).status() == 201
    for hour in [1, 8] {
      expect_cavities_changed(floor.start_job(400, from: june(hour)), june(9))
    }

    expect outcome(floor.start_job(1001, from: june(8))) == "409 over_limit"
    expect void_as(floor.tom, "blockages/1").status() == 200
    expect floor.start_job(400, from: june(8)).status() == 201
  })
}

test "a job that gives no start can't begin before a blocking that was typed in by hand" {
  with_plant(floor => {
    tomorrow = "2027-03-02T09:00:00.000Z"
    expect refuser([insert_blockage(1, 3, tomorrow)]) is none
    expect_cavities_changed(floor.start_job(400), tomorrow)
  })
}

test "a change of cavities is the last reason to refuse a start" {
  with_plant_in_june(floor => {
    history = [floor.maintain(june(7)), floor.run(1, 4, june(8)), floor.block(3, june(9))]
    expect history.all(reply => reply.status() == 201)
    expect outcome(floor.start_job(400, from: june(6))) == "403 before_maintenance"
    expect outcome(floor.start_job(400, from: june(8))) == "409 duplicate_run"
    expect_cavities_changed(floor.start_job(400, from: june(7)), june(9))
  })
}

test "of a late job and a blocking after its start that race, one is saved" {
  with_plant_in_june(floor => {
    replies = race(() => floor.start_job(400, from: june(8)), () => floor.block(3))
    expect replies.map(outcome)
      == if replies[0].status() == 201 {
        ["201", "409 mold_busy"]
      } else {
        ["409 cavities_changed", "201"]
      }
  })
}

// ## A running job keeps its mold busy

test "nothing is dated from a running job's start on, and a microsecond earlier will do" {
  with_plant_in_june(floor => {
    expect floor.block(1, june(1)).status() == 201
    start = floor.start_job(400).text_at("started_at")
    before = floor.everything()
    busy = [none, some(start)].flat_map(at => [
      floor.run(5000, 2, at),
      floor.maintain(at),
      floor.block(2, at),
      floor.unblock(1, at),
    ])
      + [
        floor.block(2, june(1), until: start),
        floor.correct_blockage(1, correction_body(1, from: start)),
        floor.correct_blockage(1, correction_body(1, until: some(some(start)))),
      ]

    for reply in busy {
      expect outcome(reply) == "409 mold_busy" and reply.text_at("error").ends_with("job 1")
    }

    expect outcome(floor.run(1, 3, "2099-01-01T00:00:00Z")) == "422 in_the_future"
    expect outcome(floor.run_on(9, 1, start)) == "422 unknown_press"
    expect floor.everything() == before

    earlier = time.format((time.parse(start) else panic("a job's start is a time")) - 1us)
    allowed = [
      floor.correct_blockage(1, correction_body(3)),
      floor.unblock(2, earlier),
      floor.block(2, earlier),
      floor.maintain(earlier),
      floor.run(10, 3, earlier),
      floor.release(10),
    ]

    expect allowed.all(reply => reply.status() is 200 | 201)
  })
}

test "a late job keeps its mold busy from the start that it was given" {
  with_plant_in_june(floor => {
    expect floor.start_job(400, from: june(8)).status() == 201
    for reply in [
      floor.run(100, 4, june(8)),
      floor.run(100, 4, june(9)),
      floor.block(3, june(9)),
      floor.maintain(june(9)),
    ] {
      expect outcome(reply) == "409 mold_busy"
    }

    expect floor.run(100, 4, june(7)).status() == 201
    expect floor.block(3, "2026-06-01T07:30:00Z").status() == 201
    expect outcome(floor.finish_job(1, 400, 1600)) == "422 parts_mismatch"
    expect floor.finish_job(1, 400, 1200).status() == 201 and floor.shots() == (500, 500)
  })
}

test "an unblocking is judged by its own time, even if its blockage began just as a job started" {
  with_plant_in_june(floor => {
    expect floor.block(3, june(8)).status() == 201
    expect floor.start_job(400, from: june(8)).status() == 201
    expect outcome(floor.unblock(1, june(9))) == "409 mold_busy"
    expect outcome(floor.unblock(1, june(7))) == "422 ends_before_start"
  })
}

test "a run with a later start stands, and is corrected once the job has ended" {
  with_plant_in_june(floor => {
    expect floor.run(300, 4, june(10)).status() == 201
    expect floor.start_job(400, from: june(8)).status() == 201
      and floor.held_and_free() == (400, 300)
    expect outcome(floor.correct_run(1, 200, 800)) == "409 mold_busy"
    expect floor.finish_job(1, 400).status() == 201 and floor.shots() == (700, 700)
    expect floor.correct_run(1, 200, 800).status() == 201
  })
}

test "a mistyped later run that holds up a finish is voided, and logged again after it" {
  with_plant_in_june(floor => {
    expect floor.run(600, 4, june(10)).status() == 201
    expect floor.start_job(400, from: june(8)).status() == 201
    expect outcome(floor.finish_job(1, 450)) == "409 over_limit"

    expect void_as(floor.sue, "runs/1").status() == 200
    expect outcome(floor.run(60, 4, june(10))) == "409 mold_busy"
    expect floor.finish_job(1, 450).status() == 201 and floor.run(60, 4, june(10)).status() == 201
    expect floor.shots() == (510, 510)
  })
}

test "another mold's run is logged on a job's press, and a job of nothing but scrap is wear" {
  with_plant_in_june(floor => {
    expect floor.start_job(400, from: june(8)).status() == 201
    expect floor.at_new_mold("Lid").run(100).status() == 201
    scrapped = `{"shots":50,"good_parts":0,"scrap_parts":200}`
    expect floor.ann.post("/molds/1/jobs/1/finish", scrapped).status() == 201
    expect floor.shots() == (50, 50)
  })
}

test "a running job fixes its mold's details, as a run does" {
  with_plant_in_june(floor => {
    lid = floor.at_new_mold("Lid")
    expect floor.start_job(400).status() == 201 and lid.run(1).status() == 201
    opening = `{"opening":{"lifetime_shots":900,"shots_since_maintenance":900}}`
    for change in [opening, `{"cavities":8}`, `{"tracked_from":"2026-01-01T00:00:00Z"}`] {
      refused = floor.tom.patch("/molds/1", change)
      expect refused.status() == 409 and refused.body == floor.tom.patch("/molds/2", change).body
    }

    expect floor.tom.patch("/molds/1", `{"name":"Cap 28"}`).status() == 200
    expect cancel_as(floor.tom, 1).status() == 200
    expect floor.tom.patch("/molds/1", opening).status() == 200
  })
}

// ## A running job keeps its shots

test "held shots aren't wear, and don't move a mold in the report" {
  with_plant(floor => {
    lid = floor.at_new_mold("Lid")
    expect lid.run(1).status() == 201 and floor.start_job(1000).status() == 201
    expect floor.shots() == (0, 0) and floor.mold().int_at("shots_to_limit") == 1000
    expect floor.held_and_free() == (1000, 0) and lid.held_and_free() == (0, 999)

    report = floor.sue.get("/reports/nearest-limits")
    expect ids(report) == [2, 1] and report.json_at("items.1.scrap_by_press") == "[]"
    expect report.int_at("items.1.held_shots") == 1000 and report.int_at("items.1.free_shots") == 0
  })
}

test "a job holds nothing in an earlier period, or on another mold" {
  with_plant_in_june(floor => {
    lid = floor.at_new_mold("Lid")
    expect floor.maintain(june(8)).status() == 201 and floor.start_job(1000).status() == 201
    expect floor.sue.post("/molds/1/runs", run_body(1000, 4, june(6))).status() == 201
    refused = floor.run(1, 4, june(8))
    expect outcome(refused) == "409 over_limit" and refused.contains("a job holds")
    expect floor.held_and_free() == (1000, 0)
    expect lid.run(1000).status() == 201 and lid.maintain().status() == 201
  })
}

test "earlier records have to leave a job its shots, and its finish is judged by them" {
  with_plant_in_june(floor => {
    expect floor.start_job(400).status() == 201
    for reply in [floor.run(10), floor.maintain(), floor.block(3)] {
      expect outcome(reply) == "409 mold_busy"
    }

    expect outcome(floor.run(601, 4, june(6))) == "409 over_limit"
    expect floor.run(600, 4, june(6)).status() == 201
    expect outcome(floor.correct_run(1, 601, 2404)) == "409 over_limit"
    expect floor.correct_run(1, 500, 2000).status() == 201
    expect floor.block(3, june(8)).status() == 201 and outcome(floor.unblock(1)) == "409 mold_busy"
    expect outcome(floor.finish_job(1, 400, 1600)) == "422 parts_mismatch"
    expect floor.finish_job(1, 400, 1200).status() == 201 and floor.shots() == (900, 900)
    expect floor.unblock(1).status() == 200
  })
}

test "a limit can't be lowered, or a release voided, from under a job until it's cancelled" {
  with_plant_in_june(floor => {
    history = [floor.run(900), floor.release(300), floor.start_job(300)]
    expect history.all(reply => reply.status() == 201)
    before = floor.everything()
    for refused in [floor.set_limit(899), void_as(floor.tom, "releases/1")] {
      expect outcome(refused) == "409 shots_held" and refused.text_at("error").ends_with("job 1")
    }

    expect floor.everything() == before
    expect floor.set_limit(900).status() == 201
    expect outcome(void_as(floor.tom, "releases/1")) == "409 shots_held"

    expect cancel_as(floor.tom, 1).status() == 200
    expect void_as(floor.tom, "releases/1").status() == 200
    expect floor.set_limit(800).status() == 201 and floor.held_and_free() == (0, -100)
  })
}

test "maintenance that a job relies on can't be voided" {
  with_plant_in_june(floor => {
    history = [floor.run(900, 4, june(6)), floor.maintain(june(8)), floor.start_job(400)]
    expect history.all(reply => reply.status() == 201)
    expect outcome(void_as(floor.tom, "maintenance/1")) == "409 shots_held"
    expect floor.held_and_free() == (400, 600)

    expect floor.correct_run(1, 600, 2400).status() == 201
    expect void_as(floor.tom, "maintenance/1").status() == 200
    expect floor.held_and_free() == (400, 0) and floor.finish_job(1, 400).status() == 201
  })
}

test "maintenance can't be backdated so as to end a release that a job needs" {
  with_plant_in_june(floor => {
    history = [floor.release(300, june(6)), floor.run(900, 4, june(10)), floor.start_job(400)]
    expect history.all(reply => reply.status() == 201)
    expect outcome(floor.maintain(june(8))) == "409 shots_held"
    expect floor.maintain(june(12)).status() == 201 and floor.held_and_free() == (400, 600)
  })
}

test "a job that races a loss of room either doesn't start, or can be finished" {
  with_plant_in_june(floor => {
    expect floor.release(300).status() == 201
    is_limit = each(false, true)
    replies = race(
      () => floor.start_job(1300),
      () => if is_limit { floor.set_limit(999) } else { void_as(floor.tom, "releases/1") },
    )

    if replies[0].status() == 201 {
      expect outcome(replies[1]) == "409 shots_held" and floor.finish_job(1, 1300).status() == 201
    } else {
      expect outcome(replies[0]) == "409 over_limit" and replies[1].status() is 200 | 201
    }
  })
}

// ## Finishing and cancelling

test "a job holds its shots until anyone finishes it, and that logs its run" {
  with_plant_in_june(floor => {
    expect floor.run(900).status() == 201
    refused = floor.start_job(400, press_id: 2)
    expect outcome(refused) == "409 over_limit" and refused.contains("by 300")
    expect floor.release(300).status() == 201
    job = floor.start_job(400, press_id: 2)
    expect job.status() == 201

    for shown in [floor.mold().body, floor.sue.get("/reports/nearest-limits").body] {
      expect shown.contains(
        `"shots_since_maintenance":900,"released_shots":300,"shots_to_limit":100,"held_shots":400,"free_shots":0`
      )
    }

    next_shift = Plant { ..floor, ann: hire("bo", "operator") }
    run = next_shift.finish_job(1, 350)
    expect run.status() == 201 and run.int_at("press_id") == 2 and run.int_at("recorded_by") == 5
    expect run.text_at("started_at") == job.text_at("started_at")
    expect floor.shots() == (1250, 1250) and floor.held_and_free() == (0, 50)

    ended = floor.ann.get("/molds/1/jobs")
    expect ended.text_at("items.0.status") == "finished" and ended.int_at("items.0.ended_by") == 5
    expect ended.int_at("items.0.run_id") == run.int_at("id")
    expect ended.text_at("items.0.ended_at") == run.text_at("recorded_at")
    for shift in [floor, next_shift] {
      expect outcome(shift.finish_job(1, 10)) == "409 job_ended"
      expect outcome(cancel_as(shift.ann, 1)) == "409 job_ended"
    }

    expect outcome(floor.run_on(2, 10, job.text_at("started_at"))) == "409 duplicate_run"
    expect floor.start_job(50, press_id: 2).status() == 201
    expect outcome(floor.finish_job(1, 10)) == "409 job_ended"
    expect floor.finish_job(3, 10).status() == 404
  })
}

test "a refused finish leaves the job running, and voiding its run leaves it finished" {
  with_plant_in_june(floor => {
    expect floor.start_job(400).status() == 201
    expect outcome(floor.finish_job(1, 400, 1599)) == "422 parts_mismatch"
    expect outcome(floor.finish_job(1, 1001)) == "409 over_limit"
    expect ids(floor.ann.get("/jobs")) == [1] and floor.held_and_free() == (400, 600)

    keyed = Plant { ..floor, ann: floor.ann.with_header("idempotency-key", "job 1") }
    run = keyed.finish_job(1, 1000)
    retried = keyed.finish_job(1, 1000)
    expect run.status() == 201 and retried.status() == 201 and retried.body == run.body

    finished = floor.ann.get("/molds/1/jobs")
    expect finished.text_at("items.0.status") == "finished"
    expect void_as(floor.sue, "runs/1").status() == 200
    expect floor.shots() == (0, 0) and floor.held_and_free() == (0, 1000)
    expect floor.ann.get("/molds/1/jobs").body == finished.body
  })
}

test "a job's starter, a supervisor or the toolroom cancels it, which frees all that it held" {
  with_plant_in_june(floor => {
    lid = floor.at_new_mold("Lid")
    expect floor.start_job(400).status() == 201 and lid.start_job(400, press_id: 2).status() == 201
    expect ids(floor.ann.get("/jobs")) == [1, 2]
    bo = hire("bo", "operator")
    expect outcome(cancel_as(bo, 1)) == "403 not_your_job"

    for i, canceller in [floor.ann, floor.tom, floor.sue] {
      id = ids(floor.ann.get("/molds/1/jobs"))[0]
      job = cancel_as(canceller, id)
      expect job.status() == 200 and job.text_at("status") == "cancelled"
      expect job.int_at("ended_by") == 2 + i and job.is_time_near("ended_at", 0s)
      expect job.text_at("cancel_reason") == "no resin" and job.json_at("run_id") == "null"
      expect outcome(floor.finish_job(id, 10)) == "409 job_ended"
      expect floor.shots() == (0, 0) and floor.held_and_free() == (0, 1000)
      expect floor.start_job(400).status() == 201
    }

    expect ids(bo.get("/jobs")) == [2, 5] and ids(bo.get("/molds/1/jobs")) == [5, 4, 3, 1]
  })
}

test "of two people who end a job at once, one does, and it makes at most one run" {
  with_plant(floor => {
    expect floor.start_job(400).status() == 201
    is_cancel = each(false, true)
    replies = race(
      () => floor.finish_job(1, 400),
      () => if is_cancel { cancel_as(floor.tom, 1) } else { floor.finish_job(1, 400) },
    )

    runs = if is_cancel and replies[1].status() == 200 { 0 } else { 1 }
    expect replies.map(outcome).sorted() == [if runs == 0 { "200" } else { "201" }, "409 job_ended"]
    expect floor.ann.get("/molds/1/runs").int_at("items.size") == runs
    expect floor.held_and_free() == (0, 1000 - 400 * runs)
  })
}

test "a blocking may be dated inside a finished job, whose run keeps its cavities" {
  with_plant_in_june(floor => {
    expect floor.start_job(400, from: june(8)).status() == 201
    expect floor.finish_job(1, 400).status() == 201
    expect floor.block(3, june(8)).status() == 409 and floor.block(3, june(9)).status() == 201

    expect floor.ann.get("/molds/1/runs").int_at("items.0.open_cavities") == 4
    expect outcome(floor.correct_run(1, 400, 1300)) == "422 parts_mismatch"
    expect floor.correct_run(1, 350, 1400).status() == 201
  })
}

// ## Lists

test "running jobs are listed by their starts, and a mold's jobs by when they were entered" {
  with_plant_in_june(floor => {
    expect floor.sue.post("/presses", `{"name":"P3"}`).status() == 201
    first = floor.ann.post("/molds/1/jobs", `{"press_id":1,"planned_shots":400,"started_at":null}`)
    expect first.text_at("recorded_at") == first.text_at("started_at")
    for i, name in ["Lid", "Tub"] {
      expect floor.at_new_mold(name).start_job(400, press_id: 2 + i, from: june(8)).status() == 201
    }

    expect ids(floor.ann.get("/jobs")) == [2, 3, 1]
    var page = floor.ann.get("/jobs?limit=1")
    expect ids(page) == [2]
    for id in [3, 1] {
      page = floor.ann.get("/jobs?limit=1&after={page.text_at("next")}")
      expect ids(page) == [id]
    }

    expect cancel_as(floor.ann, 1).status() == 200
    expect floor.start_job(400, from: june(7)).status() == 201
    expect ids(floor.ann.get("/molds/1/jobs")) == [4, 1]
  })
}
