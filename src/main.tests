// Runs generated histories of two molds on the real server and on a plain model, which is written
// from SPEC.md and NOTES.md and calls none of the server's code. Events come in any order over a
// few days, so there are many ties and late entries.
import json { Json }
import keys { FakeKeys }
import sim
import server/scenarios { Reply }
import ./plant { Plant, RunBody, february, void_as, with_plant }

with scenarios, Keys, KeyChecks = plant.fake_keys()

const last_day = 6

data ModelRun { id: Int, day: Int, press: Int, shots: Int, good: Int, scrap: Int }
data ModelBlockage { id: Int, cavity: Int, from: Int, until: Int }
data Event { id: Int, day: Int, extra_shots: Int = 0 }

// One mold. A voided record is simply taken out.
data Model {
  id: Int,
  cavities: Int,
  opening_lifetime: Int,
  opening_count: Int,
  limit: Int = 1000,
  runs: List<ModelRun> = [],
  blockages: List<ModelBlockage> = [],
  maintenance: List<Event> = [],
  releases: List<Event> = [],
}

fn Model.blocked_on(self, day: Int) -> List<Int> {
  List
    .filled_by(@cavities, i => i + 1)
    .filter(
      cavity => @blockages.any(each => each.cavity == cavity and each.from <= day < each.until)
    )
}

fn Model.open_on(self, day: Int) -> Int { @cavities - @blocked_on(day).size }

fn Model.reconciles(self) -> Bool {
  @runs.all(run => run.good + run.scrap == run.shots * @open_on(run.day))
}

fn Model.period(self, day: Int) -> Int { @maintenance.count(done => done.day <= day) }

fn Model.runs_around(self, day: Int) -> List<ModelRun> {
  @runs.filter(run => @period(run.day) == @period(day))
}

fn Model.released_around(self, day: Int) -> Int {
  @releases.filter(each => @period(each.day) == @period(day)).sum(each => each.extra_shots)
}

fn Model.shots_around(self, day: Int) -> Int {
  @runs_around(day).sum(run => run.shots) + if @period(day) == 0 { @opening_count } else { 0 }
}

fn Model.is_over(self, day: Int) -> Bool { @shots_around(day) > @limit + @released_around(day) }

fn Model.shots_to_limit(self) -> Int { @limit - @shots_around(last_day) }

fn add_mold(floor: Plant, name: Str) -> Model {
  (cavities, opening_count) = (2 + Sim.below(3), 300 * Sim.below(5))
  opening_lifetime = opening_count + 5000 * Sim.below(2)
  opening = json.object()
    .put("lifetime_shots", opening_lifetime)
    .put("shots_since_maintenance", opening_count)
  body = json.object()
    .put("name", name)
    .put("cavities", cavities)
    .put("shot_limit", 1000)
    .put("tracked_from", february(1))
    .object("opening", opening)
  id = floor.tom.post("/molds", body.finish()).int_at("id")
  Model { id, cavities, opening_lifetime, opening_count }
}

fn some_day() -> Int { 1 + Sim.below(last_day) }

// Its parts are usually right for the model's open cavities.
fn some_run(model: Model, day: Int) -> ModelRun {
  shots = 100 * (1 + Sim.below(8))
  parts = shots * (if Sim.below(5) == 0 { Sim.below(5) } else { model.open_on(day) })
  scrap = parts / 10 * Sim.below(3)
  ModelRun { id: 0, day, press: 1 + Sim.below(2), shots, good: parts - scrap, scrap }
}

// Adds the run to the model if it should be accepted, and expects the server to have done the same.
fn settle_run(edit model: Model, run: ModelRun, reply: Reply, replaces: ModelRun? = none) {
  var next = copy model
  next.runs.retain(each => some(each.id) != replaces?.id)
  next.runs.push(run)
  adds_shots = run.shots > (replaces?.shots else 0)
  expected = if not next.reconciles() {
    422
  } else if adds_shots and next.is_over(run.day) {
    409
  } else {
    201
  }

  expect reply.status() == expected
  if expected != 201 { return }
  next.runs[next.runs.size - 1].id = reply.int_at("id")
  model = next
}

fn log_run(edit model: Model, floor: Plant) {
  run = some_run(model, some_day())
  body = RunBody {
    press_id: run.press,
    shots: run.shots,
    good_parts: run.good,
    scrap_parts: run.scrap,
    started_at: february(run.day),
  }

  logger = if model.period(run.day) == model.period(last_day) { floor.ann } else { floor.sue }
  settle_run(edit model, run, logger.post("/molds/{model.id}/runs", json.encode(body)))
}

fn correct_run(edit model: Model, floor: Plant) {
  if model.runs.is_empty() { return }
  mistake = model.runs[Sim.below(model.runs.size)]
  run = ModelRun { ..some_run(model, mistake.day), press: 1 }
  settle_run(
    edit model,
    run,
    floor.correct_run(mistake.id, run.shots, run.good, run.scrap),
    mistake,
  )
}

fn block(edit model: Model, floor: Plant) {
  (cavity, from) = (1 + Sim.below(2), some_day())
  until = from + 1 + Sim.below(3)
  reply = floor.block(cavity, february(from), february(until))
  overlaps =
    model.blockages.any(each => each.cavity == cavity and each.from < until and from < each.until)
  is_refused = overlaps or model.runs.any(run => from <= run.day < until)
  expect reply.status() == if is_refused { 409 } else { 201 }
  if not is_refused {
    model.blockages.push(ModelBlockage { id: reply.int_at("id"), cavity, from, until })
  }
}

fn void_blockage(edit model: Model, floor: Plant) {
  if model.blockages.is_empty() { return }
  var next = copy model
  id = next.blockages.remove(Sim.below(next.blockages.size)).id
  expect void_as(floor.tom, "blockages/{id}", model.id).status()
    == if next.reconciles() { 200 } else { 409 }
  if next.reconciles() { model = next }
}

fn void_event(edit events: List<Event>, floor: Plant, kind: Str) {
  if events.is_empty() { return }
  id = events.remove(Sim.below(events.size)).id
  expect void_as(floor.tom, "{kind}/{id}", floor.mold_id).status() == 200
}

fn take_a_step(edit model: Model, floor: Plant) {
  day = some_day()
  match Sim.below(18) {
    0 | 1 => model.maintenance.push(Event { id: floor.maintain(february(day)).int_at("id"), day })
    2 | 3 => model.releases.push(Event {
      id: floor.release(200, february(day)).int_at("id"),
      day,
      extra_shots: 200,
    })
    4 | 5 => block(edit model, floor)
    6 => void_blockage(edit model, floor)
    7 => void_event(edit model.maintenance, floor, "maintenance")
    8 => void_event(edit model.releases, floor, "releases")
    9 => model.limit = floor.set_limit(300 * (1 + Sim.below(4))).int_at("shot_limit")
    10 => if model.runs.pop() is some(run) {
      expect void_as(floor.sue, "runs/{run.id}", model.id).status() == 200
    }
    11 | 12 => correct_run(edit model, floor)
    else => log_run(edit model, floor)
  }
}

fn expect_the_same_mold(model: Model, mold: json.Node) {
  expect mold.at("id").int() == model.id
  expect mold.at("lifetime_shots").int()
    == model.opening_lifetime + model.runs.sum(run => run.shots)
  expect mold.at("shots_since_maintenance").int() == model.shots_around(last_day)
}

fn expect_the_same_line(model: Model, line: json.Node) {
  expect line.at("id").int() == model.id
  expect line.at("shots_to_limit").int() == model.shots_to_limit()
  expect line.at("released_shots").int() == model.released_around(last_day)

  current = model.runs_around(last_day)
  presses = [1, 2].filter(press => current.any(run => run.press == press))
  expect line.at("scrap_by_press").decode<List<Made>>() == presses.map(press_id => {
    runs = current.filter(run => run.press == press_id)
    Made {
      press_id,
      shots: runs.sum(run => run.shots),
      good_parts: runs.sum(run => run.good),
      scrap_parts: runs.sum(run => run.scrap),
    }
  })
}

data Made is Json { press_id: Int, shots: Int, good_parts: Int, scrap_parts: Int }

// `models` has every mold, in the order that they were registered.
fn expect_the_same(models: [Model], floor: Plant) {
  molds = json.parse(floor.ann.get("/molds").body)
  for i, model in models { expect_the_same_mold(model, molds.at("items").item(i)) }

  report = json.parse(floor.sue.get("/reports/nearest-limits").body)
  for i, model in models.sorted_by(each => each.shots_to_limit()) {
    expect_the_same_line(model, report.at("items").item(i))
  }
}

test "the server agrees with a plain model" (_seed: sim.Seed) {
  set_time_limit(5m)
  with_plant(floor => {
    idle = Model { id: 1, cavities: 4, opening_lifetime: 0, opening_count: 0 }
    var models = [idle, add_mold(floor, "Lid"), add_mold(floor, "Tub")]
    for _ in 0..80 {
      at = 1 + Sim.below(2)
      at_mold = floor.at_mold(models[at].id)
      take_a_step(edit models[at], at_mold)
      expect_the_same(models, floor)
    }
  })
}
