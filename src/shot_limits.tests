import keys { FakeKeys }
import tasks
import server/scenarios
import ./plant { with_plant }

with scenarios, Keys, KeyChecks = plant.fake_keys()

test "a new limit takes effect, and the old one stays on record" {
  with_plant(floor => {
    expect floor.set_limit(800).status() == 201
    expect floor.mold().int_at("shot_limit") == 800

    changes = floor.ann.get("/molds/1/limit-changes")
    expect changes.int_at("items.0.previous_limit") == 1000
    expect changes.int_at("items.0.recorded_by") == 3
    expect floor.ann.get("/molds/2/limit-changes").status() == 404
  })
}

test "limits that are set at once each follow the last" {
  with_plant(floor => {
    _ = tasks.map_index(4, i => floor.set_limit(100 + i).status())

    changes = floor.ann.get("/molds/1/limit-changes")
    var limit = floor.mold().int_at("shot_limit")
    for i in 0..4 {
      expect changes.int_at("items.{i}.shot_limit") == limit
      limit = changes.int_at("items.{i}.previous_limit")
    }

    expect limit == 1000
  })
}
