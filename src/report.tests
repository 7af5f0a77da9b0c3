import keys { FakeKeys }
import server/scenarios { Reply }
import ./plant { Plant, RunBody, february, run_body, void_as, with_plant }

with scenarios, Keys, KeyChecks = plant.fake_keys()

expect scrap_rate(2, 1) == some(0.333333) and scrap_rate(1, 2) == some(0.666667)
expect scrap_rate(0, 5) == some(1) and scrap_rate(0, 0) is none

fn names(page: Reply) -> List<Text> {
  List.filled_by(page.int_at("items.size"), i => page.text_at("items.{i}.name"))
}

test "molds are ranked by the shots left to their limits, whatever has been released" {
  with_plant(floor => {
    for (name, limit) in [("Lid", 300), ("Tub", 5000), ("Peg", 300)] {
      expect floor.add_mold(name, limit).status() == 201
    }

    expect floor.ann.post("/molds/3/runs", run_body(4500)).status() == 201
    expect names(floor.sue.get("/reports/nearest-limits")) == ["Lid", "Peg", "Tub", "Cap"]

    expect floor.release(9000).status() == 201 and floor.run(1001).status() == 201
    first = floor.sue.get("/reports/nearest-limits?limit=2")
    expect names(first) == ["Cap", "Lid"] and first.int_at("items.0.shots_to_limit") == -1
    expect first.json_at("items.1.scrap_by_press") == "[]"
    expect names(floor.sue.get("/reports/nearest-limits?after={first.text_at("next")}"))
      == ["Peg", "Tub"]
  })
}

fn log_scrap(floor: Plant, press_id: Int, shots: Int, scrap_parts: Int, day: Int) {
  body = RunBody {
    press_id,
    shots,
    good_parts: shots * 4 - scrap_parts,
    scrap_parts,
    started_at: february(day),
  }

  expect floor.ann.post("/molds/1/runs", json.encode(body)).status() == 201
}

test "scrap is by press, over the parts made since the last maintenance" {
  with_plant(floor => {
    log_scrap(floor, 1, 100, 400, day: 9)
    expect floor.maintain(february(10)).status() == 201
    log_scrap(floor, 2, 50, 200, day: 11)
    expect void_as(floor.sue, "runs/2").status() == 200
    log_scrap(floor, 2, 50, 0, day: 11)
    log_scrap(floor, 1, 10, 20, day: 10)
    log_scrap(floor, 1, 90, 5, day: 12)

    presses = floor.sue.get("/reports/nearest-limits")
    expect presses.int_at("items.0.scrap_by_press.size") == 2
    expect presses.json_at("items.0.scrap_by_press.0")
      == `{"mold_id":1,"press_id":1,"press_name":"P1","shots":100,"good_parts":375,"scrap_parts":25,"scrap_rate":0.062500}`
    expect presses.json_at("items.0.scrap_by_press.1.scrap_rate") == "0.000000"
  })
}

test "a press whose runs made no parts has no scrap rate" {
  with_plant(floor => {
    for cavity in 1..=4 { expect floor.block(cavity).status() == 201 }
    expect floor.run(10, 0).status() == 201
    report = floor.sue.get("/reports/nearest-limits")
    expect report.json_at("items.0.scrap_by_press.0.scrap_rate") == "null"
  })
}
