import json
import keys { FakeKeys }
import sim
import unicode
import server/scenarios
import ./plant { february, outcome, with_plant, with_plant_in_june }

with scenarios, Keys, KeyChecks = plant.fake_keys()

test "no record is dated in the future, or before its mold was tracked" {
  with_plant(floor => {
    expect floor.block(1, february(5)).status() == 201
    for (time, code) in [
      ("9999-12-31T23:59:59Z", "in_the_future"),
      ("2027-01-31T23:59:59Z", "before_tracking"),
    ] {
      replies = [
        floor.run(1, 3, time),
        floor.block(2, time),
        floor.block(2, february(5), time),
        floor.unblock(1, time),
        floor.maintain(time),
        floor.release(1, time),
      ]

      expect replies.all(reply => outcome(reply) == "422 {code}")
    }
  })
}

test "a name, a mold's cavities and a reason may reach their limits, and not pass them" {
  with_plant_in_june(floor => {
    for (size, cavities, status) in [(101, 10_000, 400), (100, 10_001, 400), (100, 10_000, 201)] {
      mold = json.object()
        .put("name", "ö".repeat(size))
        .put("cavities", cavities)
        .put("shot_limit", 1000)
      expect floor.tom.post("/molds", mold.finish()).status() == status
    }

    for (reason, status) in [("ö".repeat(2000), 201), ("ö".repeat(2001), 400), (" ", 400)] {
      release = json.object().put("extra_shots", 1).put("reason", reason)
      expect floor.tom.post("/molds/1/releases", release.finish()).status() == status
    }
  })
}

// Each line is one letter's spellings. Names are short, so that many of them clash.
const spellings: List<List<Text>> = [
  ["ß", "ẞ", "ss", "SS"],
  ["s", "S"],
  ["σ", "ς", "Σ"],
  ["ö", "Ö"],
  ["o", "O"],
  ["ж", "Ж"],
]

fn some_name() -> Text {
  List.filled_by(1 + Sim.below(2), _ => sim.one_of(sim.one_of(spellings))).join("")
}

test "a name is refused just if another is the same by Unicode's case folding" (_seed: sim.Seed) {
  set_time_limit(5m)
  with_plant(floor => {
    for (path, client) in [("/molds", floor.tom), ("/presses", floor.sue)] {
      var folded_by_id = Map<Int, Text>()
      for _ in 0..40 {
        name = some_name()
        folded = unicode.fold_full(name)
        body = json.object().put("name", name)
        is_rename = not folded_by_id.is_empty() and Sim.below(3) == 0
        renamed = if is_rename { some(sim.one_of(folded_by_id.keys())) } else { none }
        reply = match renamed {
          some(id) => client.patch("{path}/{id}", body.finish())
          none if path == "/presses" => client.post(path, body.finish())
          none => client.post(path, body.put("cavities", 4).put("shot_limit", 1).finish())
        }

        if folded_by_id.any((id, other) => other == folded and some(id) != renamed) {
          expect reply.status() == 409
        } else {
          expect reply.status() == if is_rename { 200 } else { 201 }
          folded_by_id[reply.int_at("id")] = folded
        }
      }
    }
  })
}
