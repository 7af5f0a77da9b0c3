import keys { FakeKeys }
import server/scenarios
import ./plant { hire, with_server }

with scenarios, Keys, KeyChecks = plant.fake_keys()

test "a supervisor adds and renames presses, and no two share a name" {
  with_server(() => {
    (sue, ann) = (hire("sue", "supervisor"), hire("ann", "operator"))
    expect ann.post("/presses", `{"name":"P1"}`).status() == 403
    expect sue.post("/presses", `{"name":"P1"}`).body == `{"id":1,"name":"P1"}`
    expect sue.post("/presses", `{"name":"P2"}`).status() == 201
    expect sue.post("/presses", `{"name":"p1"}`).status() == 409
    expect sue.patch("/presses/2", `{"name":"P1"}`).status() == 409
    expect sue.patch("/presses/9", `{"name":"P9"}`).status() == 404
    expect sue.patch("/presses/2", `{"name":"Engel"}`).status() == 200
    expect ann.get("/presses").json_at("items") == `[{"id":1,"name":"P1"},{"id":2,"name":"Engel"}]`
  })
}

test "no two presses have names that differ only in case" {
  with_server(() => {
    sue = hire("sue", "supervisor")
    expect sue.post("/presses", `{"name":"P1"}`).status() == 201
    expect sue.post("/presses", `{"name":"ΟΔΟΣ"}`).status() == 201
    expect sue.post("/presses", `{"name":"οδος"}`).status() == 409
    expect sue.patch("/presses/1", `{"name":"οδος"}`).status() == 409
    expect sue.patch("/presses/2", `{"name":"οδος"}`).status() == 200
  })
}

test "a name that's blank, padded or unstorable is refused" {
  with_server(() => {
    sue = hire("sue", "supervisor")
    for name in [`""`, `" "`, `"P1 "`, `"P\u0000"`, "null"] {
      expect sue.post("/presses", "\{\"name\":{name}}").status() == 400
    }
  })
}
