import keys { FakeKeys }
import server/scenarios { Reply }
import ./plant { Plant, hire, race, void_as, with_plant, with_server }

with scenarios, Keys, KeyChecks = plant.fake_keys()

test "the toolroom registers a mold, and anyone who's signed in can read it" {
  with_server(() => {
    (tom, ann) = (hire("tom", "toolroom"), hire("ann", "operator"))
    cap = `{"name":"Cap","cavities":4,"shot_limit":1000}`
    expect ann.post("/molds", cap).status() == 403
    expect tom.post("/molds", cap).status() == 201
    expect tom.post("/molds", cap).status() == 409

    mold = ann.get("/molds/1")
    expect mold.int_at("cavities") == 4 and mold.int_at("shot_limit") == 1000
    expect mold.is_time_near("tracked_from", 0s)
    expect ann.get("/molds").json_at("items.0") == mold.body
    expect ann.get("/molds/2").status() == 404
  })
}

test "a mold that can't exist is refused" {
  with_server(() => {
    tom = hire("tom", "toolroom")
    refusals = [
      (`{"name":"Cap","cavities":0,"shot_limit":1000}`, 400),
      (`{"name":"Cap","cavities":4,"shot_limit":0}`, 400),
      (`{"name":"Cap","cavities":4,"shot_limit":9,"opening":{"lifetime_shots":5}}`, 400),
      (
        `{"name":"Cap","cavities":4,"shot_limit":9,"opening":{"lifetime_shots":5,"shots_since_maintenance":6}}`,
        400,
      ),
      (`{"name":"Cap","cavities":4,"shot_limit":9,"tracked_from":"2099-01-01T00:00:00Z"}`, 422),
    ]

    for (body, status) in refusals { expect tom.post("/molds", body).status() == status }

    expect tom.get("/molds").int_at("items.size") == 0
  })
}

test "a mold's details can be corrected until other records rest on them" {
  with_plant(floor => {
    corrected = floor.tom.patch("/molds/1", `{"cavities":8,"opening":{"lifetime_shots":50}}`)
    expect corrected.int_at("cavities") == 8 and floor.shots() == (0, 50)
    expect floor.tom.patch("/molds/1", `{"opening":{"shots_since_maintenance":51}}`).status() == 400
    expect floor.tom.patch("/molds/1", `{"shot_limit":5000}`).status() == 400

    expect floor.run(10, 8).status() == 201
    for change in [
      `{"cavities":4}`,
      `{"opening":{"lifetime_shots":0}}`,
      `{"tracked_from":"2027-02-02T00:00:00Z"}`,
    ] {
      expect floor.tom.patch("/molds/1", change).status() == 409
    }

    expect floor.tom.patch("/molds/1", `{"name":"Cap 28"}`).text_at("name") == "Cap 28"
    expect void_as(floor.sue, "runs/1").status() == 200
    expect floor.tom.patch("/molds/1", `{"cavities":4}`).status() == 200

    expect floor.block(4).status() == 201
    expect floor.tom.patch("/molds/1", `{"cavities":2}`).status() == 409
  })
}

test "one mold's records show in none of another's counts or lists" {
  with_plant(floor => {
    molds = [floor, floor.at_new_mold("Lid")]
    for i, busy in molds {
      idle = molds[1 - i]
      before = idle.everything()
      busy.add_one_of_each()
      expect idle.everything() == before
    }
  })
}

test "no two molds have names that differ only in case, though they may look alike" {
  with_plant(floor => {
    expect floor.add_mold("Gießform").status() == 201
    for refused in [floor.add_mold("GIESSFORM"), floor.rename_mold(1, "GIESSFORM")] {
      expect refused.status() == 409 and refused.body == floor.add_mold("Gießform").body
    }

    expect floor.rename_mold(2, "GIESSFORM").status() == 200
    for name in ["Öl", "Ol", "O\u{308}l", "Kır", "Kir", "Δίσκος", "ΔΙΣΚΟΣ"] {
      expect floor.add_mold(name).status() == 201
    }
  })
}

test "of two molds that take one name at once, one gets it" {
  with_plant(floor => {
    is_rename = each(false, true)
    replies = race(
      () => floor.add_mold("ΔΙΣΚΟΣ 1"),
      () => if is_rename { floor.rename_mold(1, "Δισκος 1") } else { floor.add_mold("Δισκος 1") },
    )

    statuses = replies.map(reply => reply.status())
    expect statuses == [201, 409] or statuses == [409, if is_rename { 200 } else { 201 }]
  })
}
