// Whether a run is accepted, and whether a job's shots can be held. Nothing here reads the
// database: callers pass in the facts.
must not panic

import ./fields { CavityCount, Parts, ShotCount, Shots }

// What the operator counted.
pub data Counts { shots: Shots, good_parts: Parts, scrap_parts: Parts }

// How a mold stands between one maintenance and the next. A running job has `held_shots` to come.
pub data Wear {
  shot_limit: Shots,
  released_shots: Size,
  shots_since_maintenance: Size,
  held_shots: Size,
}

fn Wear.free_shots(self) -> Int {
  @shot_limit + @released_shots - @shots_since_maintenance - @held_shots
}

pub type Refusal =
  | parts_mismatch(expected: Int)
  | over_limit(uncovered: Int)  // The shots that a release would still have to cover.

// Only `accept` can make one of these.
pub check Accepted { pub counts: Counts, pub open_cavities: CavityCount }

spec fn reconciles(run: Counts, open_cavities: Int) -> Bool {
  run.good_parts + run.scrap_parts == run.shots * open_cavities
}

// How far past its limit the run and the held shots would leave the mold. It's negative if there's
// room to spare.
spec fn excess(run: Counts, wear: Wear) -> Int {
  wear.shots_since_maintenance + wear.held_shots + run.shots - wear.shot_limit
}

// For a correction, `wear` leaves out the run that it replaces, which had `replaced_shots`. One
// that adds no shots isn't held to the limit, or a mold whose limit was lowered could never be put
// right.
pub fn accept(
  run: Counts,
  open_cavities: CavityCount,
  wear: Wear,
  replaced_shots: ShotCount = 0,
) -> Accepted {
  spec is_covered = excess(run, wear) <= wear.released_shots
  claim succeeds == (reconciles(run, open_cavities) and (is_covered or run.shots <= replaced_shots))
  claim if succeeds {
    result.counts == run and result.open_cavities == open_cavities
  }

  // A refusal has the number that would put it right.
  claim if not reconciles(run, open_cavities) {
    fails Refusal.parts_mismatch(expected) and expected == run.shots * open_cavities
  } else if fails {
    fails Refusal.over_limit(uncovered) and uncovered == excess(run, wear) - wear.released_shots
  }

  // With no release, a mold never passes its limit or gets further past it. No part comes from a
  // blocked cavity.
  claim if succeeds and wear.released_shots == 0 {
    wear.shots_since_maintenance + run.shots
      <= max(wear.shot_limit, wear.shots_since_maintenance + replaced_shots)
  }

  claim if succeeds and open_cavities == 0 { run.good_parts == 0 and run.scrap_parts == 0 }

  expected = run.shots * open_cavities
  if run.good_parts + run.scrap_parts != expected { fail Refusal.parts_mismatch(expected) }

  shots_left = wear.free_shots()
  if run.shots > shots_left and run.shots > replaced_shots {
    fail Refusal.over_limit(run.shots - shots_left)
  }

  Accepted { counts: run, open_cavities }
}

// By how many shots a job's plan exceeds those that are free.
pub data Shortfall { shots: Int }

pub fn hold(planned_shots: Shots, wear: Wear) {
  spec needed = wear.shots_since_maintenance + wear.held_shots + planned_shots
  spec allowed = wear.shot_limit + wear.released_shots
  claim if needed <= allowed {
    succeeds
  } else {
    fails Shortfall { shots } and shots == needed - allowed
  }

  free_shots = wear.free_shots()
  if planned_shots > free_shots { fail Shortfall { shots: planned_shots - free_shots } }
}

// A job is never over the limit within its plan, as long as its mold's free shots aren't negative.
// Its run is judged with nothing held, since those shots are its own.
pub proof fn held_shots_can_be_made(run: Counts, wear: Wear) {
  require wear.free_shots() >= 0, run.shots <= wear.held_shots
  claim excess(run, Wear { ..wear, held_shots: 0 }) <= wear.released_shots
}
