// Runs generated histories of one mold on the real server and on a plain model, which is written
// from SPEC.md and NOTES.md and calls none of the server's code. Events come in any order over a
// few days, so there are many ties and late entries.
import json
import keys { FakeKeys }
import sim
import server/scenarios { Reply }
import ./plant { Plant, RunBody, february, void_as, with_plant }

with scenarios, Keys, KeyChecks = plant.fake_keys()

const last_day = 6

data ModelRun { id: Int, day: Int, press: Int, shots: Int, good: Int, scrap: Int }
data ModelBlockage { id: Int, cavity: Int, from: Int, until: Int }
data Event { id: Int, day: Int, extra_shots: Int = 0 }

// A voided record is simply taken out.
data Model {
  limit: Int = 1000,
  runs: List<ModelRun> = [],
  blockages: List<ModelBlockage> = [],
  maintenance: List<Event> = [],
  releases: List<Event> = [],
}

fn Model.open_on(self, day: Int) -> Int {
  [1, 2, 3, 4].count(
    cavity => not @blockages.any(each => each.cavity == cavity and each.from <= day < each.until)
  )
}

fn Model.reconciles(self) -> Bool {
  @runs.all(run => run.good + run.scrap == run.shots * @open_on(run.day))
}

fn Model.period(self, day: Int) -> Int { @maintenance.count(done => done.day <= day) }

fn Model.runs_around(self, day: Int) -> List<ModelRun> {
  @runs.filter(run => @period(run.day) == @period(day))
}

fn Model.released_around(self, day: Int) -> Int {
  @releases.filter(each => @period(each.day) == @period(day)).sum(each => each.extra_shots)
}

fn Model.is_over(self, day: Int) -> Bool {
  @runs_around(day).sum(run => run.shots) > @limit + @released_around(day)
}

fn some_day() -> Int { 1 + Sim.below(last_day) }

// Its parts are usually right for the model's open cavities.
fn some_run(model: Model, day: Int) -> ModelRun {
  shots = 100 * (1 + Sim.below(8))
  parts = shots * (if Sim.below(5) == 0 { Sim.below(5) } else { model.open_on(day) })
  scrap = parts / 10 * Sim.below(3)
  ModelRun { id: 0, day, press: 1 + Sim.below(2), shots, good: parts - scrap, scrap }
}

// Adds the run to the model if it should be accepted, and expects the server to have done the same.
fn settle_run(edit model: Model, run: ModelRun, reply: Reply, replaces: ModelRun? = none) {
  var next = copy model
  next.runs.retain(each => some(each.id) != replaces?.id)
  next.runs.push(run)
  adds_shots = run.shots > (replaces?.shots else 0)
  expected = if not next.reconciles() {
    422
  } else if adds_shots and next.is_over(run.day) {
    409
  } else {
    201
  }

  expect reply.status() == expected
  if expected != 201 { return }
  next.runs[next.runs.size - 1].id = reply.int_at("id")
  model = next
}

fn log_run(edit model: Model, floor: Plant) {
  run = some_run(model, some_day())
  body = RunBody {
    press_id: run.press,
    shots: run.shots,
    good_parts: run.good,
    scrap_parts: run.scrap,
    started_at: february(run.day),
  }

  logger = if model.period(run.day) == model.period(last_day) { floor.ann } else { floor.sue }
  settle_run(edit model, run, logger.post("/molds/1/runs", json.encode(body)))
}

fn correct_run(edit model: Model, floor: Plant) {
  if model.runs.is_empty() { return }
  mistake = model.runs[Sim.below(model.runs.size)]
  run = ModelRun { ..some_run(model, mistake.day), press: 1 }
  settle_run(
    edit model,
    run,
    floor.correct_run(mistake.id, run.shots, run.good, run.scrap),
    mistake,
  )
}

fn block(edit model: Model, floor: Plant) {
  (cavity, from) = (1 + Sim.below(2), some_day())
  until = from + 1 + Sim.below(3)
  reply = floor.block(cavity, february(from), february(until))
  overlaps =
    model.blockages.any(each => each.cavity == cavity and each.from < until and from < each.until)
  is_refused = overlaps or model.runs.any(run => from <= run.day < until)
  expect reply.status() == if is_refused { 409 } else { 201 }
  if not is_refused {
    model.blockages.push(ModelBlockage { id: reply.int_at("id"), cavity, from, until })
  }
}

fn void_blockage(edit model: Model, floor: Plant) {
  if model.blockages.is_empty() { return }
  var next = copy model
  id = next.blockages.remove(Sim.below(next.blockages.size)).id
  expect void_as(floor.tom, "blockages/{id}").status() == if next.reconciles() { 200 } else { 409 }
  if next.reconciles() { model = next }
}

fn void_event(edit events: List<Event>, floor: Plant, kind: Str) {
  if events.is_empty() { return }
  id = events.remove(Sim.below(events.size)).id
  expect void_as(floor.tom, "{kind}/{id}").status() == 200
}

fn take_a_step(edit model: Model, floor: Plant) {
  day = some_day()
  match Sim.below(18) {
    0 | 1 => model.maintenance.push(Event { id: floor.maintain(february(day)).int_at("id"), day })
    2 | 3 => model.releases.push(Event {
      id: floor.release(200, february(day)).int_at("id"),
      day,
      extra_shots: 200,
    })
    4 | 5 => block(edit model, floor)
    6 => void_blockage(edit model, floor)
    7 => void_event(edit model.maintenance, floor, "maintenance")
    8 => void_event(edit model.releases, floor, "releases")
    9 => model.limit = floor.set_limit(300 * (1 + Sim.below(4))).int_at("shot_limit")
    10 => if model.runs.pop() is some(run) {
      expect void_as(floor.sue, "runs/{run.id}").status() == 200
    }
    11 | 12 => correct_run(edit model, floor)
    else => log_run(edit model, floor)
  }
}

fn expect_the_same(model: Model, floor: Plant) {
  current = model.runs_around(last_day)
  shots = current.sum(run => run.shots)
  expect floor.shots() == (shots, model.runs.sum(run => run.shots))

  report = floor.sue.get("/reports/nearest-limits")
  expect report.int_at("items.0.shots_to_limit") == model.limit - shots
  expect report.int_at("items.0.released_shots") == model.released_around(last_day)

  presses = [1, 2].filter(press => current.any(run => run.press == press))
  expect report.int_at("items.0.scrap_by_press.size") == presses.size
  for i, press in presses {
    on_press = current.filter(run => run.press == press)
    expect report.int_at("items.0.scrap_by_press.{i}.good_parts") == on_press.sum(run => run.good)
    expect report.int_at("items.0.scrap_by_press.{i}.scrap_parts") == on_press.sum(run => run.scrap)
  }
}

test "the server agrees with a plain model" (_seed: sim.Seed) {
  set_time_limit(5m)
  with_plant(floor => {
    var model = Model {}
    for _ in 0..40 {
      take_a_step(edit model, floor)
      expect_the_same(model, floor)
    }
  })
}
