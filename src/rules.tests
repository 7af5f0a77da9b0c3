fn wear(shots_since_maintenance: Size, released_shots: Size = 0, held_shots: Size = 0) -> Wear {
  Wear { shot_limit: 1000, released_shots, shots_since_maintenance, held_shots }
}

const run = Counts { shots: 100, good_parts: 390, scrap_parts: 10 }

test "parts have to match the open cavities exactly" {
  expect accept(run, 4, wear(0)).counts == run
  expect accept(run, 3, wear(0)) fails :parts_mismatch(300)
  expect accept(Counts { ..run, scrap_parts: 9 }, 4, wear(0)) fails :parts_mismatch(400)
}

test "a run may land on the limit, and one shot more needs a release" {
  expect accept(run, 4, wear(900)).counts == run
  expect accept(run, 4, wear(901)) fails :over_limit(1)
  expect accept(run, 4, wear(901, released_shots: 1)).counts == run
}

test "a release has to cover what the mold was already over by" {
  expect accept(run, 4, wear(1050, released_shots: 100)) fails :over_limit(50)
}

test "a correction is only held to the limit if it adds shots" {
  expect accept(run, 4, wear(1050), replaced_shots: 100).counts == run
  expect accept(run, 4, wear(1050), replaced_shots: 99) fails :over_limit(150)
  expect accept(run, 3, wear(0), replaced_shots: 100) fails :parts_mismatch(300)
}

test "a run has to leave room for the shots that a job holds" {
  expect accept(run, 4, wear(500, held_shots: 400)).counts == run
  expect accept(run, 4, wear(501, held_shots: 400)) fails :over_limit(1)
}
