import json
import keys { FakeKeys }
import tasks
import time
import server/scenarios { Reply }
import ./plant {
  Plant, february, hire, ids, june, outcome, race, run_body, void_as, with_plant,
  with_plant_in_june,
}

with scenarios, Keys, KeyChecks = plant.fake_keys()

test "a run is accepted only if its parts add up" {
  with_plant(floor => {
    for scrap_parts in [9, 11] {
      body = json.encode(plant.RunBody { shots: 100, good_parts: 390, scrap_parts })
      refused = floor.ann.post("/molds/1/runs", body)
      expect outcome(refused) == "422 parts_mismatch" and refused.contains("must be 400")
    }

    expect floor.shots() == (0, 0)
    run = floor.ann.post(
      "/molds/1/runs",
      `{"press_id":2,"shots":100,"good_parts":390,"scrap_parts":10}`,
    )
    expect run.status() == 201
      and run.int_at("open_cavities") == 4
      and run.int_at("recorded_by") == 2
    expect floor.shots() == (100, 100)
    expect floor.sue.get("/molds/1/runs").json_at("items") == "[{run.body}]"
  })
}

test "a run that makes no sense is refused" {
  with_plant(floor => {
    expect floor.run(0).status() == 400
    expect floor.run(1_000_000_001).status() == 400
    expect floor.ann.post(
      "/molds/1/runs",
      `{"press_id":1,"shots":1,"good_parts":5,"scrap_parts":-1}`,
    ).status() == 400
    expect outcome(
      floor.ann.post("/molds/1/runs", `{"press_id":9,"shots":1,"good_parts":4,"scrap_parts":0}`)
    ) == "422 unknown_press"
    expect floor.ann.post("/molds/9/runs", run_body(1)).status() == 404
    expect outcome(floor.run(1, started_at: "2027-03-02T00:00:00Z")) == "422 in_the_future"
    expect outcome(floor.run(1, started_at: "2027-01-31T23:59:59Z")) == "422 before_tracking"
    expect floor.run(1, started_at: february(1)).status() == 201
  })
}

test "a run may reach the limit, and not pass it" {
  with_plant(floor => {
    expect floor.run(900).status() == 201
    refused = floor.run(130)
    expect outcome(refused) == "409 over_limit" and refused.contains("covers: 30")
    expect floor.run(100).status() == 201
    expect outcome(floor.run(1)) == "409 over_limit"
    expect floor.mold().int_at("shots_to_limit") == 0

    expect floor.set_limit(800).status() == 201
    expect floor.mold().int_at("shots_to_limit") == -200
    expect outcome(floor.run(1)) == "409 over_limit"
  })
}

test "runs are listed a hundred at a time, with the last to be recorded first" {
  set_time_limit(5m)
  with_plant_in_june(floor => {
    recorded = List.filled_by(101, _ => floor.run(1).int_at("id"))
    first = floor.ann.get("/molds/1/runs")
    expect ids(first) == recorded[1..].reversed()

    second = floor.ann.get("/molds/1/runs?after={first.text_at("next")}")
    expect ids(second) == [recorded[0]] and json.parse(second.body).at("next").opt_text() is none
    for query in ["limit=0", "limit=101", "after=nonsense"] {
      expect floor.ann.get("/molds/1/runs?{query}").status() == 400
    }
  })
}

test "a mold's opening shots count toward its limit" {
  with_plant(floor => {
    used = `{"name":"Lid","cavities":4,"shot_limit":1000,"opening":{"lifetime_shots":5000,"shots_since_maintenance":990}}`
    expect floor.tom.post("/molds", used).int_at("shots_to_limit") == 10
    expect outcome(floor.ann.post("/molds/2/runs", run_body(11))) == "409 over_limit"
    expect floor.ann.post("/molds/2/runs", run_body(10)).status() == 201
    expect floor.ann.get("/molds/2").int_at("lifetime_shots") == 5010
    expect floor.shots() == (0, 0)
  })
}

test "of several operators who submit at once, only those that fit are accepted" {
  with_plant(floor => {
    operators = [floor.ann, hire("bo", "operator"), hire("cy", "operator")]
    statuses = simulate(only: [], () => {
      tasks.map_index(3, i => operators[i].post("/molds/1/runs", run_body(400)).status())
    })

    expect statuses.sorted() == [201, 201, 409]
    expect floor.shots() == (800, 800)
  })
}

// The changes that can take away the room that a run needs. Each has the field of its reply that
// says when it was made, and the mold's two counts if it comes before the run below, or after it.
table Rival          | made_at: Str  | shots_if_first: (Int, Int) | shots_if_second: (Int, Int) {
  correction         | "recorded_at" | (601, 901)                 | (1700, 2000)
  maintenance        | "done_at"     | (0, 900)                   | (0, 2000)
  lowered_limit      | "recorded_at" | (600, 900)                 | (1700, 2000)
  voided_release     | "voided_at"   | (600, 900)                 | (1700, 2000)
  voided_maintenance | "voided_at"   | (900, 900)                 | (2000, 2000)
}

fn Rival.send(self, floor: Plant) -> Reply {
  match self {
    :correction => floor.correct_run(2, 601, 2404)
    :maintenance => floor.maintain()
    :lowered_limit => floor.set_limit(999)
    :voided_release => void_as(floor.tom, "releases/1")
    :voided_maintenance => void_as(floor.tom, "maintenance/1")
  }
}

fn time_at(reply: Reply, field: Str) -> Moment {
  time.parse(reply.text_at(field)) else panic("that field isn't a time")
}

test "a run that races a change is accepted only if it came first" {
  set_time_limit(5m)
  rival = each(Rival.all)
  with_plant(floor => {
    history = [floor.run(300), floor.maintain(), floor.release(700), floor.run(600)]
    expect history.all(reply => reply.status() == 201)

    replies = race(() => floor.run(1100), () => rival.send(floor))
    (run, change) = (replies[0], replies[1])
    if run.status() != 201 {
      expect outcome(run) == "409 over_limit" and change.status() is 200 | 201
      expect floor.shots() == rival.shots_if_first
      return
    }

    expect floor.shots() == rival.shots_if_second
    if rival == :correction {
      expect outcome(change) == "409 over_limit"
    } else {
      expect time_at(run, "started_at") < time_at(change, rival.made_at)
    }
  })
}

test "a run that races maintenance is counted in the period that its time says" {
  with_plant(floor => {
    expect floor.run(300).status() == 201
    replies = race(() => floor.run(100), () => floor.maintain())
    was_first = time_at(replies[0], "started_at") < time_at(replies[1], "done_at")
    expect floor.shots() == (if was_first { 0 } else { 100 }, 400)
  })
}

test "a retry doesn't count a run twice, even if a reply is lost" {
  with_plant(floor => {
    ann = floor.ann.with_header("idempotency-key", "shift 1")
    _ = simulate(only: [:lost_reply], () => ann.post("/molds/1/runs", run_body(100)))
    expect ann.post("/molds/1/runs", run_body(100)).status() == 201
    expect floor.shots() == (100, 100)
  })
}

test "a refused run can be sent again under its key, and a retried release is granted once" {
  with_plant(floor => {
    keyed = Plant {
      ..floor,
      ann: floor.ann.with_header("idempotency-key", "shift 1"),
      tom: floor.tom.with_header("idempotency-key", "shift 1"),
    }

    expect outcome(keyed.run(1100)) == "409 over_limit" and floor.shots() == (0, 0)
    for _ in 0..2 {
      expect keyed.release(100).status() == 201 and keyed.run(1100).status() == 201
    }

    expect floor.mold().int_at("released_shots") == 100 and floor.shots() == (1100, 1100)
  })
}

test "a key stands for one request, and belongs to its sender" {
  with_plant_in_june(floor => {
    ann = floor.ann.with_header("idempotency-key", "k")
    expect ann.post("/molds/1/runs", run_body(100)).status() == 201
    expect outcome(ann.post("/molds/1/runs", run_body(200))) == "409 key_reused"
    expect floor.shots() == (100, 100)

    bo = hire("bo", "operator").with_header("idempotency-key", "k")
    expect bo.post("/molds/1/runs", run_body(100)).status() == 201 and floor.shots() == (200, 200)
  })
}

test "a run that's entered again is refused, whoever sends it and however its time is written" {
  with_plant_in_june(floor => {
    run = run_body(450, started_at: june(6))
    ann = floor.ann.with_header("idempotency-key", "shift 1")
    first = ann.post("/molds/1/runs", run)
    retried = ann.post("/molds/1/runs", run)
    expect first.status() == 201 and retried.status() == 201 and retried.body == first.body

    again = hire("bo", "operator").post("/molds/1/runs", run)
    expect floor.shots() == (450, 450)
    expect outcome(again) == "409 duplicate_run" and again.text_at("error").ends_with("run 1")
    in_local_time = run_body(600, started_at: "2026-06-01T08:00:00+02:00")
    expect outcome(floor.sue.post("/molds/1/runs", in_local_time)) == "409 duplicate_run"
    expect floor.run(200, started_at: june(14)).status() == 201 and floor.shots() == (650, 650)
  })
}

test "a correction can't move a run onto another, and a voided run leaves its start free" {
  with_plant_in_june(floor => {
    expect floor.run_on(1, 450, june(6)).status() == 201
    expect floor.run_on(2, 50, june(6)).status() == 201
    moved = floor.correct_run(2, 50, 200, press_id: 1)
    expect outcome(moved) == "409 duplicate_run" and floor.shots() == (500, 500)

    corrected = floor.correct_run(1, 400, 1600, press_id: 1)
    expect corrected.status() == 201 and floor.shots() == (450, 450)
    expect void_as(floor.sue, "runs/{corrected.int_at("id")}").status() == 200
    expect floor.run_on(1, 300, june(6)).status() == 201 and floor.shots() == (350, 350)
  })
}

test "a run that two operators enter at once is counted once, if they give its start" {
  with_plant_in_june(floor => {
    next_shift = Plant { ..floor, ann: hire("bo", "operator") }
    replies = race(() => floor.run(450, 4, june(6)), () => next_shift.run(450, 4, june(6)))
    expect replies.map(outcome).sorted() == ["201", "409 duplicate_run"]
    expect floor.shots() == (450, 450)
    for shift in [floor, next_shift] { expect shift.run(100).status() == 201 }
    expect floor.shots() == (650, 650)
  })
}

test "of a run and a correction that race for one press and start, one is saved" {
  with_plant_in_june(floor => {
    expect floor.run_on(2, 50, june(6)).status() == 201
    replies =
      race(() => floor.run_on(1, 450, june(6)), () => floor.correct_run(1, 50, 200, press_id: 1))

    if replies[0].status() == 201 {
      expect outcome(replies[1]) == "409 duplicate_run" and floor.shots() == (500, 500)
    } else {
      expect outcome(replies[0]) == "409 duplicate_run" and replies[1].status() == 201
      expect floor.shots() == (50, 50)
    }
  })
}
