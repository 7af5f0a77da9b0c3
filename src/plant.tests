// Helpers for the tests that run the real server.
import json { Json }
import keys { FakeKeys }
import sim
import tasks
import server/db { Schema }
import server/scenarios { Reply, TestClient, as_user }
import server/test_db
import ./database
import ./main

const admin_token: Str = "the admin's token for tests"

// The test database accepts any client, so its password is empty.
pub fn fake_keys() -> FakeKeys {
  FakeKeys.with_keys([("DATABASE_URL", "".bytes), ("ADMIN_TOKEN", admin_token.bytes)])
}

pub fn with_server(scene: fn()) { test_db.run(main.main, database.Migrations.steps, scene) }

pub fn with_token(name: Str, token: Str) -> TestClient {
  as_user(name).with_header("authorization", "Bearer {token}")
}

pub fn admin() -> TestClient { with_token("admin", admin_token) }

// Adds an account, and returns a client who has its token.
pub fn hire(name: Str, role: Str) -> TestClient {
  body = json.object().put("name", name).put("role", role).finish()
  id = admin().post("/accounts", body).int_at("id")
  with_token(name, admin().post("/accounts/{id}/token", "").text_at("token"))
}

// Ann is account 2, Tom is 3 and Sue is 4. The methods act on one mold.
pub data Plant {
  ann: TestClient,
  tom: TestClient,
  sue: TestClient,
  mold_id: Int = 1,
  tracked_from: Text = february(1),  // For the molds that a test adds.
}

// The same people, at work on another mold.
pub fn Plant.at_mold(self, mold_id: Int) -> Plant { Plant { ..self, mold_id } }

// Starts the server with an operator, a toolmaker, a supervisor, presses 1 and 2, and mold 1. That
// has four cavities and a limit of 1000 shots, and has been tracked since February.
pub fn with_plant(scene: fn(Plant)) { with_server(() => scene(set_up())) }

pub fn hire_staff() -> Plant {
  Plant {
    ann: hire("ann", "operator"),
    tom: hire("tom", "toolroom"),
    sue: hire("sue", "supervisor"),
  }
}

pub fn set_up() -> Plant {
  plant = hire_staff()
  for press in [`{"name":"P1"}`, `{"name":"P2"}`] {
    expect plant.sue.post("/presses", press).status() == 201
  }

  expect plant.add_mold("Cap").int_at("id") == 1
  plant
}

// The tests' clock starts on the first of March.
pub fn february(day: Int) -> Text { "2027-02-{day.zero_pad(2)}T00:00:00.000Z" }

// A time on 2026-06-01, for tests that follow one day on the floor.
pub fn june(hour: Int, minute: Int = 0) -> Text {
  "2026-06-01T{hour.zero_pad(2)}:{minute.zero_pad(2)}:00.000Z"
}

// Like `with_plant`, but its molds have been tracked since the start of that day.
pub fn with_plant_in_june(scene: fn(Plant)) {
  with_plant(floor => {
    body = json.object().put("tracked_from", june(0)).finish()
    expect floor.tom.patch("/molds/1", body).status() == 200
    scene(Plant { ..floor, tracked_from: june(0) })
  })
}

// Tom registers a mold with four cavities.
pub fn Plant.add_mold(self, name: Str, shot_limit: Int = 1000) -> Reply {
  body = json.object()
    .put("name", name)
    .put("cavities", 4)
    .put("shot_limit", shot_limit)
    .put("tracked_from", @tracked_from)
  @tom.post("/molds", body.finish())
}

pub fn Plant.at_new_mold(self, name: Str) -> Plant { @at_mold(@add_mold(name).int_at("id")) }

pub fn Plant.rename_mold(self, id: Int, name: Str) -> Reply {
  @tom.patch("/molds/{id}", json.object().put("name", name).finish())
}

pub fn Plant.mold(self) -> Reply { @ann.get("/molds/{@mold_id}") }

pub fn Plant.set_limit(self, shot_limit: Int) -> Reply {
  body = json.object().put("shot_limit", shot_limit).put("reason", "inspected")
  @tom.post("/molds/{@mold_id}/limit-changes", body.finish())
}

// The body of a run on press 1 with no scrap.
pub fn run_body(shots: Int, open_cavities: Int = 4, started_at: Text? = none) -> Text {
  json.encode(RunBody { shots, good_parts: shots * open_cavities, started_at })
}

pub data RunBody is Json {
  press_id: Int = 1,
  shots: Int,
  good_parts: Int,
  scrap_parts: Int = 0,
  started_at: Text? = none,
}

// Ann logs a run.
pub fn Plant.run(self, shots: Int, open_cavities: Int = 4, started_at: Text? = none) -> Reply {
  @ann.post("/molds/{@mold_id}/runs", run_body(shots, open_cavities, started_at))
}

// Ann logs a run on the given press, with all four cavities open.
pub fn Plant.run_on(self, press_id: Int, shots: Int, started_at: Text) -> Reply {
  body = RunBody { press_id, shots, good_parts: 4 * shots, started_at }
  @ann.post("/molds/{@mold_id}/runs", json.encode(body))
}

// The mold's shots since maintenance, and in its lifetime.
pub fn Plant.shots(self) -> (Int, Int) {
  mold = @mold()
  (mold.int_at("shots_since_maintenance"), mold.int_at("lifetime_shots"))
}

// A reply's status, and its code if it's a refusal, as in "201" or "409 over_limit".
pub fn outcome(reply: Reply) -> Text {
  status = reply.status()
  if status < 300 { "{status}" } else { "{status} {reply.text_at("code")}" }
}

pub fn ids(page: Reply) -> List<Int> {
  List.filled_by(page.int_at("items.size"), i => page.int_at("items.{i}.id"))
}

// Sends two requests together, and returns their replies in order. The test runs once for each head
// start that either may have, so that the other arrives in the middle of its transaction.
pub fn race(first: concurrent fn() -> Reply, second: concurrent fn() -> Reply) -> List<Reply> {
  (later, delay) = (each(0, 1), each(0ms, 1ms, 4ms))
  simulate(only: [], () => tasks.map_index(2, i => {
    if i == later { sim.sleep(delay) }
    if i == 0 { first() } else { second() }
  }))
}

// A body with a time in it, if there is one.
fn timed(field: Str, time: Text?) -> json.Writer {
  if time is some(text) { json.object().put(field, text) } else { json.object() }
}

// Ann starts a job. With `from`, she enters one that's already under way.
pub fn Plant.start_job(self, planned_shots: Int, press_id: Int = 1, from: Text? = none) -> Reply {
  body = timed("started_at", from).put("press_id", press_id).put("planned_shots", planned_shots)
  @ann.post("/molds/{@mold_id}/jobs", body.finish())
}

// Ann finishes it, with no scrap.
pub fn Plant.finish_job(self, id: Int, shots: Int, good_parts: Int? = none) -> Reply {
  body = json.object()
    .put("shots", shots)
    .put("good_parts", good_parts else (4 * shots))
    .put("scrap_parts", 0)
  @ann.post("/molds/{@mold_id}/jobs/{id}/finish", body.finish())
}

pub fn cancel_as(client: TestClient, id: Int, mold_id: Int = 1) -> Reply {
  client.post("/molds/{mold_id}/jobs/{id}/cancel", `{"reason":"no resin"}`)
}

pub fn Plant.held_and_free(self) -> (Int, Int) {
  mold = @mold()
  (mold.int_at("held_shots"), mold.int_at("free_shots"))
}

data BlockageBody is Json {
  cavity: Int,
  reason: Text = "flash",
  blocked_at: Text?,
  unblocked_at: Text?,
}

pub fn blockage_body(cavity: Int, from: Text? = none, until: Text? = none) -> Text {
  json.encode(BlockageBody { cavity, blocked_at: from, unblocked_at: until })
}

pub fn Plant.block(self, cavity: Int, from: Text? = none, until: Text? = none) -> Reply {
  @tom.post("/molds/{@mold_id}/blockages", blockage_body(cavity, from, until))
}

data CorrectionBody is Json {
  cavity: Int,
  reason: Text = "typo",
  blocked_at: Text?,
  unblocked_at: Text??,
}

// `until` is left out if it's none, and is null if it's `some(none)`.
pub fn correction_body(cavity: Int, from: Text? = none, until: Text?? = none) -> Text {
  json.encode(CorrectionBody { cavity, blocked_at: from, unblocked_at: until })
}

pub fn Plant.correct_blockage(self, id: Int, body: Str) -> Reply {
  @tom.post("/molds/{@mold_id}/blockages/{id}/correction", body)
}

pub fn Plant.unblock(self, id: Int, time: Text? = none) -> Reply {
  @tom.post("/molds/{@mold_id}/blockages/{id}/unblock", timed("unblocked_at", time).finish())
}

pub fn Plant.maintain(self, time: Text? = none) -> Reply {
  @tom.post("/molds/{@mold_id}/maintenance", timed("done_at", time).put("work", "cleaned").finish())
}

pub fn Plant.release(self, extra_shots: Int, time: Text? = none) -> Reply {
  body = timed("applies_at", time).put("extra_shots", extra_shots).put("reason", "rush order")
  @tom.post("/molds/{@mold_id}/releases", body.finish())
}

// `record` is a path under the mold, such as "runs/1".
pub fn void_as(client: TestClient, record: Str, mold_id: Int = 1) -> Reply {
  client.post("/molds/{mold_id}/{record}/void", `{"reason":"wrong mold"}`)
}

pub fn Plant.correct_run(
  self,
  id: Int,
  shots: Int,
  good_parts: Int,
  scrap_parts: Int = 0,
  press_id: Int = 1,
) -> Reply {
  body = json.object()
    .put("press_id", press_id)
    .put("shots", shots)
    .put("good_parts", good_parts)
    .put("scrap_parts", scrap_parts)
    .put("reason", "typo")
  @sue.post("/molds/{@mold_id}/runs/{id}/correction", body.finish())
}

// Adds a record of each kind, and leaves cavity 1 blocked.
pub fn Plant.add_one_of_each(self) {
  replies = [@block(1), @run(10, 3), @release(5), @maintain(), @set_limit(20)]
  expect replies.all(reply => reply.status() == 201)
}

// Like `with_plant`, but mold 1 has a record of each kind.
pub fn with_records(scene: fn(Plant)) {
  with_plant(floor => {
    floor.add_one_of_each()
    scene(floor)
  })
}

// The mold, and each list of its records.
pub fn Plant.everything(self) -> List<Text> {
  ["", "/runs", "/jobs", "/blockages", "/maintenance", "/releases", "/limit-changes"].map(path => {
    reply = @ann.get("/molds/{@mold_id}{path}")
    expect reply.status() == 200
    reply.body
  })
}
