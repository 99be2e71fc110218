// Whether a cell is hot after it has held each of these densities in turn.
fn states(densities: [Size]) -> List<Bool> {
  var cell = Cell.empty(), seen = List<Bool>()
  for density in densities {
    cell.hold(Gas { jade: density })
    seen.push(cell.is_hot)
  }

  seen
}

test "a cell turns hot just above one density, and cools just below the other" {
  expect states([40_000, 40_001, 10_000, 9_999]) == [false, true, true, false]
}

test "a density that wobbles around either threshold flips the cell only once" {
  expect states([39_999, 40_001, 39_999, 40_001, 39_999]) == [false, true, true, true, true]
  expect states([50_000, 9_999, 10_001, 9_999, 10_001]) == [true, false, false, false, false]
}

test "a hot cell warms through slowly, and chills quickly once it's cold" {
  var cell = Cell.empty()
  cell.hold(Gas { amber: 30_000, rose: 30_000 })
  for _ in 0..90 { cell = cell.after_step(cell.gas) }
  expect cell.warmth == full_warmth / 2

  cell.hold(Gas {})
  for _ in 0..15 { cell = cell.after_step(cell.gas) }
  expect cell.warmth == 0
}
