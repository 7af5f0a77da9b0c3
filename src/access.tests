import keys { FakeKeys }
import server/access_test { Customer }
import server/request_search
import server/scenarios { anonymous }
import server/test_db
import ./plant {
  admin, blockage_body, cancel_as, february, void_as, with_plant, with_records, with_server,
}

with scenarios, Keys, KeyChecks = plant.fake_keys()

test "each route is open to its roles and no others" {
  routes = [
    ("POST /presses", "supervisor"),
    ("PATCH /presses/1", "supervisor"),
    ("POST /molds", "toolroom"),
    ("PATCH /molds/1", "toolroom"),
    ("POST /molds/1/limit-changes", "toolroom"),
    ("POST /molds/1/maintenance", "toolroom"),
    ("POST /molds/1/maintenance/1/void", "toolroom"),
    ("POST /molds/1/releases", "toolroom"),
    ("POST /molds/1/releases/1/void", "toolroom"),
    ("POST /molds/1/blockages", "toolroom"),
    ("POST /molds/1/blockages/1/unblock", "toolroom"),
    ("POST /molds/1/blockages/1/void", "toolroom"),
    ("POST /molds/1/blockages/1/correction", "toolroom"),
    ("POST /molds/1/runs", "operator supervisor"),
    ("POST /molds/1/runs/1/void", "supervisor"),
    ("POST /molds/1/runs/1/correction", "supervisor"),
    ("POST /molds/1/jobs", "operator supervisor"),
    ("POST /molds/1/jobs/1/finish", "operator supervisor"),
    ("POST /molds/1/jobs/1/cancel", "operator toolroom supervisor"),
    ("GET /jobs", "operator toolroom supervisor admin"),
    ("GET /molds/1/jobs", "operator toolroom supervisor admin"),
    ("GET /reports/nearest-limits", "supervisor"),
    ("GET /molds/1/runs", "operator toolroom supervisor admin"),
  ]

  with_plant(floor => {
    people = [
      ("operator", floor.ann),
      ("toolroom", floor.tom),
      ("supervisor", floor.sue),
      ("admin", admin()),
    ]
    for (route, allowed) in routes {
      (method, rest) = route.cut(' ')
      path = rest else panic("a route has a path")
      expect anonymous().call(method, path, "").status() == 401
      for (role, client) in people {
        expect (client.call(method, path, "").status() != 403) == allowed.contains(role)
      }
    }
  })
}

test "a record can't be changed through another mold" {
  with_records(floor => {
    lid = floor.at_new_mold("Lid")
    expect floor.start_job(10).status() == 201 and lid.start_job(10, press_id: 2).status() == 201
    before = (floor.everything(), lid.everything())
    replies = [
      void_as(lid.sue, "runs/1", lid.mold_id),
      void_as(lid.tom, "blockages/1", lid.mold_id),
      void_as(lid.tom, "maintenance/1", lid.mold_id),
      void_as(lid.tom, "releases/1", lid.mold_id),
      lid.correct_run(1, 10, 40),
      lid.tom.post("/molds/2/blockages/1/correction", blockage_body(2)),
      lid.unblock(1),
      lid.finish_job(1, 10),
      cancel_as(lid.tom, 1, lid.mold_id),
    ]

    for reply in replies { expect reply.status() == 404 }
    expect (floor.everything(), lid.everything()) == before
  })
}

// There's one plant, so every "customer" is a shift in it.
fn set_up_shift(name: Str) -> Customer {
  ann = plant.hire("{name} operator", "operator")
  tom = plant.hire("{name} toolmaker", "toolroom")
  sue = plant.hire("{name} supervisor", "supervisor")
  expect ann.post("/molds/1/runs", plant.run_body(2, 3)).status() == 201
  expect sue.post("/presses", json.object().put("name", name).finish()).status() == 201
  expect tom.post("/molds/1/releases", `{"extra_shots":3,"reason":"rush"}`).status() == 201
  expect tom.post("/molds/1/limit-changes", `{"shot_limit":20,"reason":"worn"}`).status() == 201
  expect tom.post("/molds/1/maintenance", `{"work":"cleaned"}`).status() == 201

  mold = json.object().put("name", name).put("cavities", 2).put("shot_limit", 5)
  expect tom.post("/molds", mold.finish()).status() == 201

  // These only work with times that are in order, which a generated request seldom has.
  day = 2 + 2 * tom.get("/molds/1/blockages").int_at("items.size")
  id = tom.post("/molds/1/blockages", blockage_body(2, february(day), february(day + 1)))
    .int_at("id")
  corrected = blockage_body(3, february(day), february(day + 1))
  expect tom.post("/molds/1/blockages/{id}/correction", corrected).status() == 201

  open = tom.post("/molds/1/blockages", blockage_body(4)).int_at("id")
  expect tom.post("/molds/1/blockages/{open}/unblock", `{}`).status() == 200

  // A running job would turn most other requests away, so both of these are ended.
  shift = plant.Plant { ann, tom, sue }
  expect shift.finish_job(shift.start_job(2).int_at("id"), 1, 3).status() == 201
  expect cancel_as(ann, shift.start_job(2).int_at("id")).status() == 200

  Customer {
    people: [admin(), sue, tom, ann],
    never_changes: [
      ([ann, sue], "select id, shot_limit, cavities from mold"),
      ([ann, sue], "select * from maintenance"),
      ([ann, sue], "select * from shot_release"),
      ([ann, sue], "select * from blockage"),
      ([ann, tom], "select id from run where voided_at is not null"),
      ([tom], "select id, run_id from job"),
      ([ann, tom, sue], "select id, role, token_hash::text from account"),
    ],
  }
}

// This finds each route by itself, so it also covers any that's added later.
test "no route lets a role change what only another may" {
  set_time_limit(5m)
  access_test.run(
    scene => with_records(_ => scene()),
    set_up_shift,
    [:shared("/*")],
    read_rows: test_db.rows,
  )
}

// Each search takes seconds, and a thorough run makes one for every seed.
type Seed = request_search.Seed where it < 8

test "no request gets a 500, or breaks one of the database's own checks" (seed: Seed) {
  set_time_limit(5m)
  request_search.run(scene => with_records(_ => scene()), seed, set_up_shift, requests: 300)
}
