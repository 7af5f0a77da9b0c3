// Runs generated histories of two molds on the real server and on a plain model, which is written
// from SPEC.md, README.md and NOTES.md and calls none of the server's code. Events come in any
// order over a few days, so there are many ties and late entries.
import json { Json }
import keys { FakeKeys }
import sim
import server/scenarios { Reply }
import ./plant {
  Plant, RunBody, cancel_as, correction_body, february, outcome, void_as, with_plant,
}

with scenarios, Keys, KeyChecks = plant.fake_keys()

// A time is a day in February. A request that leaves its time out happens after all of those, and
// after the one before it, so each step of a history counts as a later day of its own.
const first_step = 100
const end_of_time = 1000

data ModelRun {
  id: Int,
  day: Int,
  press: Int,
  shots: Int,
  good: Int,
  scrap: Int,
  made_by: FinishedJob? = none,
}

data FinishedJob { id: Int, ended: Int }
data ModelBlockage { id: Int, cavity: Int, from: Int, until: Int }
data ModelJob { id: Int, day: Int, press: Int, planned: Int }
data Event { id: Int, day: Int, extra_shots: Int = 0 }

// One mold. A voided record is simply taken out.
data Model {
  id: Int,
  cavities: Int,
  opening_lifetime: Int,
  opening_count: Int,
  limit: Int = 1000,
  runs: List<ModelRun> = [],
  blockages: List<ModelBlockage> = [],
  maintenance: List<Event> = [],
  releases: List<Event> = [],
  job: ModelJob? = none,  // The one that's running.
}

fn Model.blocked_on(self, day: Int) -> List<Int> {
  List
    .filled_by(@cavities, i => i + 1)
    .filter(
      cavity => @blockages.any(each => each.cavity == cavity and each.from <= day < each.until)
    )
}

fn Model.open_on(self, day: Int) -> Int { @cavities - @blocked_on(day).size }

// The days on which a cavity was blocked or unblocked.
fn Model.cavity_changes(self) -> List<Int> {
  @blockages.flat_map(each => [each.from, each.until]).filter(day => day != end_of_time)
}

fn Model.reconciles(self) -> Bool {
  @runs.all(run => run.good + run.scrap == run.shots * @open_on(run.day))
}

fn Model.period(self, day: Int) -> Int { @maintenance.count(done => done.day <= day) }

fn Model.runs_around(self, day: Int) -> List<ModelRun> {
  @runs.filter(run => @period(run.day) == @period(day))
}

fn Model.released_around(self, day: Int) -> Int {
  @releases.filter(each => @period(each.day) == @period(day)).sum(each => each.extra_shots)
}

fn Model.shots_around(self, day: Int) -> Int {
  @runs_around(day).sum(run => run.shots) + if @period(day) == 0 { @opening_count } else { 0 }
}

fn Model.is_over(self, day: Int) -> Bool { @shots_around(day) > @limit + @released_around(day) }

fn Model.has_unused_release(self, day: Int) -> Bool {
  @released_around(day) > max(@shots_around(day) - @limit, 0)
}

fn Model.shots_to_limit(self) -> Int { @limit - @shots_around(end_of_time) }

fn Model.held(self) -> Int { @job?.planned else 0 }
fn Model.free(self) -> Int { @shots_to_limit() + @released_around(end_of_time) - @held() }
fn Model.starves_its_job(self) -> Bool { @job is not none and @free() < 0 }
fn Model.is_busy_on(self, day: Int) -> Bool { @job is some(job) and job.day <= day < end_of_time }

// The finished jobs that had begun making shots by that day, and weren't over yet.
fn Model.jobs_under_way_on(self, day: Int) -> List<Int> {
  job_runs = @runs.filter(run => run.made_by is not none)
  job_runs.filter_map(run => {
    job = try run.made_by
    is_over = job.ended <= day or job_runs.any(next => run.day < next.day <= day)
    if run.day < day and not is_over { job.id } else { none }
  })
}

// Registers a mold whose cavities and opening counts are drawn, and returns its model.
fn some_mold(floor: Plant, name: Str) -> Model {
  (cavities, opening_count) = (2 + Sim.below(3), 300 * Sim.below(5))
  opening_lifetime = opening_count + 5000 * Sim.below(2)
  opening = json.object()
    .put("lifetime_shots", opening_lifetime)
    .put("shots_since_maintenance", opening_count)
  body = json.object()
    .put("name", name)
    .put("cavities", cavities)
    .put("shot_limit", 1000)
    .put("tracked_from", february(1))
    .object("opening", opening)
  id = floor.tom.post("/molds", body.finish()).int_at("id")
  Model { id, cavities, opening_lifetime, opening_count }
}

fn some_day(today: Int) -> Int {
  if Sim.below(3) == 0 { today } else { 1 + Sim.below(6) }
}

fn as_sent(day: Int) -> Text? {
  if day < first_step { february(day) } else { none }
}

// Its parts are usually right for the model's open cavities.
fn some_run(model: Model, day: Int) -> ModelRun {
  shots = 100 * (1 + Sim.below(8))
  parts = shots * (if Sim.below(5) == 0 { Sim.below(5) } else { model.open_on(day) })
  scrap = parts / 10 * Sim.below(3)
  ModelRun { id: 0, day, press: 1 + Sim.below(2), shots, good: parts - scrap, scrap }
}

// Adds the run to the model if it should be accepted, and expects the server to have done the same.
fn settle_run(edit model: Model, run: ModelRun, reply: Reply, replaces: ModelRun? = none) {
  var next = copy model
  next.runs.retain(each => some(each.id) != replaces?.id)
  earlier = next.runs.first_where(each => each.press == run.press and each.day == run.day)
  next.runs.push(run)
  adds_shots = run.shots > (replaces?.shots else 0)
  if model.is_busy_on(run.day) {
    expect outcome(reply) == "409 mold_busy"
  } else if earlier is some(other) {
    expect outcome(reply) == "409 duplicate_run"
    expect reply.text_at("error").ends_with("run {other.id}")
  } else if not next.reconciles() {
    expect outcome(reply) == "422 parts_mismatch"
  } else if next.starves_its_job() or (adds_shots and next.is_over(run.day)) {
    expect outcome(reply) == "409 over_limit"
  } else {
    expect reply.status() == 201
    next.runs[next.runs.size - 1].id = reply.int_at("id")
    model = next
  }
}

fn log_run(edit model: Model, floor: Plant, day: Int) {
  run = some_run(model, day)
  body = RunBody {
    press_id: run.press,
    shots: run.shots,
    good_parts: run.good,
    scrap_parts: run.scrap,
    started_at: as_sent(day),
  }

  is_operator = Sim.below(2) == 0
  logger = if is_operator { floor.ann } else { floor.sue }
  reply = logger.post("/molds/{model.id}/runs", json.encode(body))
  if is_operator and model.period(day) != model.period(end_of_time) {
    expect outcome(reply) == "403 before_maintenance"
  } else {
    settle_run(edit model, run, reply)
  }
}

fn correct_run(edit model: Model, floor: Plant) {
  if model.runs.is_empty() { return }
  mistake = model.runs[Sim.below(model.runs.size)]
  run = ModelRun { ..some_run(model, mistake.day), made_by: mistake.made_by }
  settle_run(
    edit model,
    run,
    floor.correct_run(mistake.id, run.shots, run.good, run.scrap, run.press),
    mistake,
  )
}

// Half are left open, and a few end as they begin.
fn some_blockage(model: Model, from: Int) -> ModelBlockage {
  until = if from >= first_step or Sim.below(2) == 0 { end_of_time } else { from + Sim.below(4) }
  ModelBlockage { id: 0, cavity: 1 + Sim.below(model.cavities), from, until }
}

// Like `settle_run`, for a blockage that's added, ended or corrected.
fn settle_blockage(
  edit model: Model,
  blockage: ModelBlockage,
  reply: Reply,
  replaces_id: Int? = none,
) {
  var next = copy model
  next.blockages.retain(each => some(each.id) != replaces_id)
  overlaps = next.blockages.any(
    each => each.cavity == blockage.cavity
      and each.from < blockage.until
      and blockage.from < each.until
  )

  next.blockages.push(blockage)

  // An unblocking dates only the end. That matters if a job started just as the blockage began.
  is_unblocking = replaces_id == some(blockage.id)
  if (not is_unblocking and model.is_busy_on(blockage.from)) or model.is_busy_on(blockage.until) {
    expect outcome(reply) == "409 mold_busy"
  } else if blockage.until <= blockage.from {
    expect outcome(reply) == "422 ends_before_start"
  } else if overlaps {
    expect outcome(reply) == "409 already_blocked"
  } else if not next.reconciles() {
    expect reply.status() == 409 and reply.contains("an accepted run")
  } else {
    expect reply.status() == if is_unblocking { 200 } else { 201 }
    next.blockages[next.blockages.size - 1].id = reply.int_at("id")
    model = next
  }
}

fn block(edit model: Model, floor: Plant, day: Int) {
  blockage = some_blockage(model, day)
  reply = floor.block(blockage.cavity, as_sent(day), as_sent(blockage.until))
  settle_blockage(edit model, blockage, reply)
}

fn unblock(edit model: Model, floor: Plant, day: Int) {
  open = model.blockages.filter(each => each.until == end_of_time)
  if open.is_empty() { return }
  ended = ModelBlockage { ..sim.one_of(open), until: day }
  settle_blockage(edit model, ended, floor.unblock(ended.id, as_sent(day)), ended.id)
}

// A correction that leaves a time out keeps the mistake's. A null end means it's still blocked.
fn correct_blockage(edit model: Model, floor: Plant, day: Int) {
  if model.blockages.is_empty() { return }
  mistake = sim.one_of(model.blockages)
  var blockage = some_blockage(model, if as_sent(day) is none { mistake.from } else { day })
  keeps_end = Sim.below(3) == 0
  if keeps_end { blockage.until = mistake.until }
  until: Text?? = if keeps_end { none } else { some(as_sent(blockage.until)) }
  reply = floor.correct_blockage(mistake.id, correction_body(blockage.cavity, as_sent(day), until))
  settle_blockage(edit model, blockage, reply, mistake.id)
}

fn void_blockage(edit model: Model, floor: Plant) {
  if model.blockages.is_empty() { return }
  var next = copy model
  id = next.blockages.remove(Sim.below(next.blockages.size)).id
  expect void_as(floor.tom, "blockages/{id}", model.id).status()
    == if next.reconciles() { 200 } else { 409 }
  if next.reconciles() { model = next }
}

fn maintain(edit model: Model, floor: Plant, day: Int) {
  var next = copy model
  next.maintenance.push(Event { id: 0, day })
  is_new_period = not model.maintenance.any(done => done.day == day)
  sides = [day - 1, day]
  frees_a_release = is_new_period
    and sides.any(side => next.is_over(side))
    and sides.any(side => next.has_unused_release(side))

  reply = floor.maintain(as_sent(day))
  if model.is_busy_on(day) {
    expect outcome(reply) == "409 mold_busy"
  } else if model.jobs_under_way_on(day).max() is some(id) {
    expect outcome(reply) == "409 during_job" and reply.contains("job {id},")
  } else if next.starves_its_job() {
    expect outcome(reply) == "409 shots_held"
  } else if frees_a_release {
    expect reply.status() == 409 and reply.contains("void the release")
  } else {
    model.maintenance.push(Event { id: reply.int_at("id"), day })
  }
}

// For a change that's only refused if it takes a job's shots.
fn settle_room(edit model: Model, next: Model, reply: Reply, status: Int) {
  if next.starves_its_job() {
    expect outcome(reply) == "409 shots_held"
  } else {
    expect reply.status() == status
    model = next
  }
}

fn void_event(edit model: Model, floor: Plant, kind: Str) {
  var next = copy model
  edit events = if kind == "releases" { next.releases } else { next.maintenance }
  if events.is_empty() { return }
  id = events.remove(Sim.below(events.size)).id
  settle_room(edit model, next, void_as(floor.tom, "{kind}/{id}", floor.mold_id), 200)
}

fn start_job(edit model: Model, floor: Plant, day: Int, busy_presses: [Int]) {
  (press, planned) = (1 + Sim.below(2), 100 * (1 + Sim.below(8)))
  reply = floor.start_job(planned, press, from: as_sent(day))

  // Its parts could never add up unless the same cavities were open throughout.
  if reply.status() == 201 {
    for later in day..end_of_time { expect model.blocked_on(later) == model.blocked_on(day) }
  }

  if model.job is not none {
    expect outcome(reply) == "409 mold_busy"
  } else if busy_presses.has(press) {
    expect outcome(reply) == "409 press_busy"
  } else if planned > model.free() {
    expect outcome(reply) == "409 over_limit"
    expect reply.text_at("error").ends_with("by {planned - model.free()}")
  } else if model.period(day) != model.period(end_of_time) {
    expect outcome(reply) == "403 before_maintenance"
  } else if model.runs.any(run => run.press == press and run.day == day) {
    expect outcome(reply) == "409 duplicate_run"
  } else if model.cavity_changes().max() is some(latest) and latest > day {
    expect outcome(reply) == "409 cavities_changed"
    if as_sent(latest) is some(time) { expect reply.contains(time) }
  } else {
    model.job = ModelJob { id: reply.int_at("id"), day, press, planned }
  }
}

fn end_job(edit model: Model, floor: Plant, today: Int) {
  job = copy model.job else return
  var ended = Model { ..copy model, job: none }
  if Sim.below(4) == 0 {
    expect cancel_as(floor.tom, job.id, model.id).status() == 200
    model = ended
    return
  }

  made = some_run(model, job.day)
  made_by = FinishedJob { id: job.id, ended: today }
  run = ModelRun { ..made, press: job.press, good: made.good + made.scrap, scrap: 0, made_by }
  reply = floor.finish_job(job.id, run.shots, run.good)
  if run.shots <= job.planned { expect not reply.contains("over_limit") }
  expect not reply.contains("duplicate_run")
  if reply.status() == 201 and as_sent(job.day) is some(start) {
    expect reply.text_at("started_at") == start
  }

  settle_run(edit ended, run, reply)
  if reply.status() == 201 { model = ended }
}

fn void_run(edit model: Model, floor: Plant) {
  if model.runs.is_empty() { return }
  id = model.runs.remove(Sim.below(model.runs.size)).id
  expect void_as(floor.sue, "runs/{id}", model.id).status() == 200
}

fn take_a_step(edit model: Model, floor: Plant, today: Int, busy_presses: [Int]) {
  day = some_day(today)
  match Sim.below(30) {
    0 | 1 => maintain(edit model, floor, day)
    2 | 3 => model.releases.push(Event {
      id: floor.release(200, as_sent(day)).int_at("id"),
      day,
      extra_shots: 200,
    })
    4..=6 => block(edit model, floor, day)
    7 | 8 => unblock(edit model, floor, day)
    9 => correct_blockage(edit model, floor, day)
    10 => void_blockage(edit model, floor)
    11 => void_event(edit model, floor, "maintenance")
    12 => void_event(edit model, floor, "releases")
    13 => {
      next = Model { ..copy model, limit: 300 * (1 + Sim.below(4)) }
      settle_room(edit model, next, floor.set_limit(next.limit), 201)
    }
    14 => void_run(edit model, floor)
    15 | 16 => correct_run(edit model, floor)
    17..=19 => start_job(edit model, floor, day, busy_presses)
    20..=22 => end_job(edit model, floor, today)
    else => log_run(edit model, floor, day)
  }
}

fn expect_the_same_mold(model: Model, mold: json.Node) {
  expect mold.at("id").int() == model.id
  expect mold.at("lifetime_shots").int()
    == model.opening_lifetime + model.runs.sum(run => run.shots)
  expect mold.at("shots_since_maintenance").int() == model.shots_around(end_of_time)
  expect mold.at("held_shots").int() == model.held() and mold.at("free_shots").int() == model.free()
  expect mold.at("blocked_cavities").decode<List<Int>>() == model.blocked_on(end_of_time - 1)
}

fn expect_the_same_line(model: Model, line: json.Node) {
  expect line.at("id").int() == model.id
  expect line.at("shots_to_limit").int() == model.shots_to_limit()
  expect line.at("released_shots").int() == model.released_around(end_of_time)
  expect line.at("held_shots").int() == model.held() and line.at("free_shots").int() == model.free()

  current = model.runs_around(end_of_time)
  presses = [1, 2].filter(press => current.any(run => run.press == press))
  expect line.at("scrap_by_press").decode<List<Made>>() == presses.map(press_id => {
    runs = current.filter(run => run.press == press_id)
    Made {
      press_id,
      shots: runs.sum(run => run.shots),
      good_parts: runs.sum(run => run.good),
      scrap_parts: runs.sum(run => run.scrap),
    }
  })
}

data Made is Json { press_id: Int, shots: Int, good_parts: Int, scrap_parts: Int }

// `models` has every mold, in the order that they were registered.
fn expect_the_same(models: [Model], floor: Plant) {
  molds = json.parse(floor.ann.get("/molds").body)
  for i, model in models { expect_the_same_mold(model, molds.at("items").item(i)) }

  running = models.filter_map(model => model.job).sorted_by(job => (job.day, job.id))
  listed = json.decode<List<Listed>>(floor.ann.get("/jobs").json_at("items"))
  expect listed.map(job => job.id) == running.map(job => job.id)

  report = json.parse(floor.sue.get("/reports/nearest-limits").body)
  for i, model in models.sorted_by(each => each.shots_to_limit()) {
    expect_the_same_line(model, report.at("items").item(i))
  }
}

data Listed is Json { id: Int, voided_by: Int? }

fn expect_the_same_records(model: Model, floor: Plant) {
  for (kind, ids) in [
    ("runs", model.runs.map(each => each.id)),
    ("blockages", model.blockages.map(each => each.id)),
    ("maintenance", model.maintenance.map(each => each.id)),
    ("releases", model.releases.map(each => each.id)),
  ] {
    listed = json.decode<List<Listed>>(floor.ann.get("/molds/{model.id}/{kind}").json_at("items"))
    live = listed.filter(each => each.voided_by is none)
    expect live.map(each => each.id) == ids.sorted().reversed()
  }
}

test "the server agrees with a plain model" (_seed: sim.Seed) {
  set_time_limit(5m)
  with_plant(floor => {
    idle = Model { id: 1, cavities: 4, opening_lifetime: 0, opening_count: 0 }
    var models = [idle, some_mold(floor, "Lid"), some_mold(floor, "Tub")]
    for today in first_step..first_step + 125 {
      at = 1 + Sim.below(2)
      at_mold = floor.at_mold(models[at].id)
      busy_presses = models.filter_map(model => model.job?.press)
      take_a_step(edit models[at], at_mold, today, busy_presses)
      expect_the_same(models, floor)
    }

    for model in models { expect_the_same_records(model, floor) }
  })
}

// The histories above seldom finish several late jobs on one mold. These have little else, and try
// maintenance on every day after each step.
test "maintenance clears a job's shots only if the job was over by then" (_seed: sim.Seed) {
  set_time_limit(5m)
  with_plant(floor => {
    var model = Model { id: 1, cavities: 4, opening_lifetime: 0, opening_count: 0, limit: 100_000 }
    expect floor.set_limit(model.limit).status() == 201
    for today in first_step..first_step + 10 {
      match Sim.below(6) {
        0 => void_run(edit model, floor)
        1 => correct_run(edit model, floor)
        2 => log_run(edit model, floor, some_day(today))
        else => {
          start_job(edit model, floor, 1 + Sim.below(6), [])
          end_job(edit model, floor, today)
        }
      }

      for day in 1..=7 {
        maintain(edit model, floor, day)
        void_event(edit model, floor, "maintenance")
      }
    }
  })
}

// These have only blockages, and try a job from every day after each step.
test "a job starts only if its mold's cavities haven't changed since" (_seed: sim.Seed) {
  set_time_limit(5m)
  with_plant(floor => {
    var model = Model { id: 1, cavities: 4, opening_lifetime: 0, opening_count: 0 }
    for _ in 0..8 {
      day = 1 + Sim.below(6)
      match Sim.below(5) {
        0 => void_blockage(edit model, floor)
        1 => correct_blockage(edit model, floor, day)
        2 => unblock(edit model, floor, day)
        else => block(edit model, floor, day)
      }

      for start in 1..=9 {
        start_job(edit model, floor, start, [])
        if model.job.take() is some(job) { expect cancel_as(floor.tom, job.id).status() == 200 }
      }
    }
  })
}
