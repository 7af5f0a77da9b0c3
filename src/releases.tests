import keys { FakeKeys }
import sim
import tasks
import server/scenarios { Reply }
import ./plant { Plant, RunBody, february, hire, outcome, run_body, void_as, with_plant }

with scenarios, Keys, KeyChecks = plant.fake_keys()

test "releases add up, and have to cover all of the excess" {
  with_plant(floor => {
    expect floor.run(900).status() == 201
    granted = floor.release(49)
    expect floor.ann.get("/molds/1/releases").json_at("items") == "[{granted.body}]"
    expect outcome(floor.run(150)) == "409 over_limit"

    expect floor.release(1).status() == 201
    expect floor.run(150).status() == 201
    expect floor.mold().int_at("released_shots") == 50
    expect floor.mold().int_at("shots_to_limit") == -50

    // Its shots are used up.
    expect outcome(floor.run(1)) == "409 over_limit"
  })
}

test "a release is for one mold, and ends at its next maintenance" {
  with_plant(floor => {
    expect floor.release(500).status() == 201 and floor.add_mold("Lid").int_at("id") == 2
    expect outcome(floor.ann.post("/molds/2/runs", run_body(1001))) == "409 over_limit"

    expect floor.maintain().status() == 201
    expect floor.mold().int_at("released_shots") == 0
    expect outcome(floor.run(1001)) == "409 over_limit"
  })
}

test "a late run takes a release for its own period" {
  with_plant(floor => {
    late = run_body(1100, started_at: february(5))
    expect floor.maintain(february(10)).status() == 201
    expect floor.release(100, february(10)).status() == 201
    expect outcome(floor.sue.post("/molds/1/runs", late)) == "409 over_limit"

    expect floor.release(100, february(9)).status() == 201
    expect floor.sue.post("/molds/1/runs", late).status() == 201
    expect floor.mold().int_at("released_shots") == 100 and floor.shots() == (0, 1100)
  })
}

test "two operators who submit at once can't both use one release" {
  with_plant(floor => {
    operators = [floor.ann, hire("bo", "operator")]
    expect floor.run(1000).status() == 201 and floor.release(100).status() == 201
    statuses = simulate(only: [], () => {
      tasks.map_index(2, i => operators[i].post("/molds/1/runs", run_body(60)).status())
    })

    expect statuses.sorted() == [201, 409]
    expect floor.shots() == (1060, 1060)
  })
}

test "a release that's used up isn't freed by maintenance that's recorded late" {
  with_plant(floor => {
    expect floor.release(100).status() == 201
    expect floor.run(1100, started_at: february(5)).status() == 201
    refused = floor.maintain(february(10))
    expect refused.status() == 409 and refused.contains("void the release")
    expect outcome(floor.run(1100)) == "409 over_limit"

    expect void_as(floor.tom, "releases/1").status() == 200
    expect floor.release(100, february(5)).status() == 201
    expect floor.maintain(february(10)).status() == 201
    expect outcome(floor.run(1001)) == "409 over_limit" and floor.run(1000).status() == 201
  })
}

test "maintenance that's done now is accepted, however far past its limit the mold is" {
  with_plant(floor => {
    expect floor.release(100).status() == 201 and floor.run(1100).status() == 201
    expect floor.set_limit(1).status() == 201
    expect floor.maintain().status() == 201 and floor.shots() == (0, 1100)
  })
}

// Each run is on a press of its own, so that any number can start at the very same time.
fn run_on_a_new_press(floor: Plant, shots: Int, day: Int) -> Reply {
  name = "P{floor.sue.get("/presses").int_at("items.size") + 1}"
  press_id = floor.sue.post("/presses", json.object().put("name", name).finish()).int_at("id")
  body = RunBody { press_id, shots, good_parts: 4 * shots, started_at: february(day) }
  floor.sue.post("/molds/1/runs", json.encode(body))
}

// This asks nothing of which period a release is in. It fills every period, and counts the shots.
test "each released shot can be made exactly once, in whatever order things are recorded" (
  _seed: sim.Seed,
) {
  set_time_limit(5m)
  with_plant(floor => {
    var released = 0, period_starts = Set.of([1])
    for _ in 0..24 {
      day = 1 + Sim.below(6)
      match Sim.below(8) {
        0 => if day > 1 and floor.maintain(february(day)).status() == 201 { period_starts.add(day) }
        1..=3 => released += floor.release(200, february(day)).int_at("extra_shots")
        else => _ = run_on_a_new_press(floor, 600, day)
      }
    }

    for day in period_starts {
      while run_on_a_new_press(floor, 200, day).status() == 201 {}
    }

    expect floor.mold().int_at("lifetime_shots") == 1000 * period_starts.size + released
  })
}
