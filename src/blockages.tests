import keys { FakeKeys }
import tasks
import time
import server/scenarios
import ./plant {
  Plant, correction_body, february, hire, june, outcome, race, run_body, with_plant,
  with_plant_in_june,
}

with scenarios, Keys, KeyChecks = plant.fake_keys()

test "a blocked cavity makes no parts until it's unblocked" {
  with_plant(floor => {
    expect floor.run(10).status() == 201
    expect floor.block(3).status() == 201
    expect floor.mold().json_at("blocked_cavities") == "[3]"
    expect outcome(floor.run(10, 4)) == "422 parts_mismatch"
    expect floor.run(10, 3).int_at("open_cavities") == 3

    expect floor.unblock(1).int_at("unblocked_by") == 3
    expect floor.mold().json_at("blocked_cavities") == "[]"
    expect outcome(floor.run(10, 3)) == "422 parts_mismatch"
    expect floor.run(10, 4).status() == 201
    expect floor.ann.get("/molds/1/blockages").int_at("items.size") == 1
  })
}

test "a run that's logged late is judged by the cavities that were open when it started" {
  with_plant(floor => {
    expect floor.block(1, february(10), february(20)).status() == 201
    expect floor.block(2, february(15)).status() == 201
    for (day, open) in [(9, 4), (10, 3), (15, 2), (19, 2), (20, 3)] {
      expect outcome(floor.run(10, open + 1, february(day))) == "422 parts_mismatch"
      expect floor.run(10, open, february(day)).status() == 201
    }
  })
}

test "a blockage can't be backdated over an accepted run" {
  with_plant(floor => {
    expect floor.run(10, 4, february(10)).status() == 201
    expect floor.block(1, february(10)).status() == 409
    expect floor.block(1, february(5), february(10)).status() == 201

    id = floor.block(2, february(11)).int_at("id")
    expect floor.run(10, 3, february(15)).status() == 201
    expect floor.unblock(id, february(15)).status() == 409
    expect floor.unblock(id, february(16)).status() == 200
  })
}

test "a blockage that can't have happened is refused" {
  with_plant(floor => {
    expect floor.block(0).status() == 400
    expect outcome(floor.block(5)) == "422 unknown_cavity"
    expect outcome(floor.block(1, february(9), february(9))) == "422 ends_before_start"
    expect floor.block(1, february(9)).status() == 201
    expect outcome(floor.block(1)) == "409 already_blocked"
    expect outcome(floor.unblock(1, february(8))) == "422 ends_before_start"

    expect floor.add_mold("Lid").int_at("id") == 2
    expect floor.tom.post("/molds/2/blockages/1/unblock", `{}`).status() == 404
    expect floor.ann.post("/molds/2/runs", run_body(10, 4)).status() == 201

    expect floor.unblock(1).status() == 200
    expect outcome(floor.unblock(1)) == "409 already_unblocked"
  })
}

test "shots with every cavity blocked still wear the mold" {
  with_plant(floor => {
    for cavity in 1..=4 { expect floor.block(cavity).status() == 201 }
    expect floor.run(10, 0).status() == 201
    expect floor.shots() == (10, 10)
  })
}

test "a run and a blockage that arrive at once agree on which came first" {
  with_plant(floor => {
    replies = simulate(only: [], () => tasks.map_index(2, i => if i == 0 {
      floor.run(10, 4)
    } else {
      floor.block(1)
    }))

    expect replies[1].status() == 201
    if replies[0].status() == 201 {
      expect time.parse(replies[0].text_at("started_at")) is some(ran)
        and time.parse(replies[1].text_at("blocked_at")) is some(blocked)
        and ran < blocked
    } else {
      expect outcome(replies[0]) == "422 parts_mismatch"
    }
  })
}

test "correcting the cavity of a blockage that has ended keeps its end, and who ended it" {
  with_plant_in_june(floor => {
    expect floor.block(3, june(2), june(5)).int_at("unblocked_by") == 3
    next_shift = Plant { ..floor, tom: hire("tia", "toolroom") }
    corrected = next_shift.correct_blockage(1, `{"cavity":2,"reason":"wrong cavity"}`)
    expect corrected.status() == 201 and corrected.int_at("cavity") == 2
    expect floor.mold().json_at("blocked_cavities") == "[]"
    expect corrected.text_at("blocked_at") == june(2)
    expect corrected.text_at("unblocked_at") == june(5)
    expect corrected.int_at("unblocked_by") == 3 and corrected.int_at("recorded_by") == 5

    expect outcome(floor.run(100, 3)) == "422 parts_mismatch"
    expect floor.run(100, 4).status() == 201
  })
}

test "a blockage that has ended can be corrected under later runs, but not reopened" {
  with_plant_in_june(floor => {
    expect floor.block(3, june(2), june(5)).status() == 201
    expect floor.run(100, 3, june(3)).status() == 201 and floor.run(100, 4, june(6)).status() == 201
    corrected = floor.correct_blockage(1, `{"cavity":2,"reason":"wrong cavity"}`)
    expect corrected.status() == 201 and corrected.text_at("unblocked_at") == june(5)

    before = floor.everything()
    reopening = `{"cavity":2,"reason":"still blocked","unblocked_at":null}`
    refused = floor.correct_blockage(corrected.int_at("id"), reopening)
    expect refused.status() == 409 and refused.contains("an accepted run")
    expect floor.everything() == before
  })
}

test "a kept end has to follow the corrected beginning, and a null end undoes the unblocking" {
  with_plant_in_june(floor => {
    expect floor.block(3, june(2), june(5)).status() == 201
    before = floor.everything()
    expect outcome(floor.correct_blockage(1, correction_body(3, june(6))))
      == "422 ends_before_start"
    expect floor.everything() == before

    reopening = `{"cavity":3,"reason":"still blocked","unblocked_at":null}`
    expect floor.correct_blockage(1, reopening).status() == 201
    expect floor.mold().json_at("blocked_cavities") == "[3]"
  })
}

// Each way that a blockage can stand, with each thing that a correction can say of its times.
test "a correction changes when a blockage began or ended only if it says so" {
  set_time_limit(5m)
  with_plant_in_june(floor => {
    mistake = match each(0..3) {
      0 => floor.block(3, june(2))
      1 => floor.block(3, june(2), june(5))
      else => floor.unblock(floor.block(3, june(2)).int_at("id"))
    }

    from: Text? = each(none, june(1))
    until: Text?? = each(none, some(none), some(june(5)))
    next_shift = Plant { ..floor, tom: hire("tia", "toolroom") }
    corrected = next_shift.correct_blockage(1, correction_body(2, from, until))
    expect corrected.text_at("blocked_at") == (from else june(2))

    end = (corrected.json_at("unblocked_at"), corrected.json_at("unblocked_by"))
    expect end == match until {
      none => (mistake.json_at("unblocked_at"), mistake.json_at("unblocked_by"))
      some(none) => ("null", "null")
      some(some(time)) => (json.quote(time), "5")
    }

    expect floor.mold().json_at("blocked_cavities") == if end.0 == "null" { "[2]" } else { "[]" }
  })
}

test "a correction that races an unblocking doesn't undo it" {
  with_plant_in_june(floor => {
    expect floor.block(3, june(2)).status() == 201
    replies =
      race(() => floor.unblock(1, june(5)), () => floor.correct_blockage(1, correction_body(2)))

    expect replies[1].status() == 201
    if replies[0].status() == 200 {
      expect floor.mold().json_at("blocked_cavities") == "[]"
    } else {
      expect outcome(replies[0]) == "409 already_voided"
      expect floor.mold().json_at("blocked_cavities") == "[2]"
    }
  })
}
