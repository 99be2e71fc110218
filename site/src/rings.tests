test "the rings number every cell once" {
  expect ring_of_each.size == cell_count
  for ring in 0..ring_count {
    expect ring_of(first_cell(ring)) == ring
    expect ring_of(first_cell(ring) + size(ring) - 1) == ring
  }
}

test "a cell's neighbors are beside it in its own ring, and in the rings on either side" (
  id: CellId,
  steps: u32,
) {
  rotation = Rotation.at(F64(steps))
  (ring, around) = (ring_of(id), rotation.neighbors(id))
  expect ring_of(around.ahead) == ring and rotation.neighbors(around.ahead).behind == id
  expect (around.inner.map(inner => ring_of(inner)) else -1) == ring - 1
  expect (around.outer.map(outer => ring_of(outer)) else ring_count) == ring + 1
  for other in [around.ahead, around.behind, around.inner else id, around.outer else id] {
    expect (rotation.center_of(other) - rotation.center_of(id)).length() < 1.6
  }
}

test "each cell is found under its own center" (id: CellId, steps: u32) {
  rotation = Rotation.at(F64(steps))
  expect rotation.cell_under(rotation.center_of(id)) == id
}

test "there's no cell at the star, or beyond the rim" {
  rotation = Rotation.at(0.0)
  expect rotation.cell_under(direction(1) * 4.4) is none
  expect rotation.cell_under(direction(1) * 48.6) is none
}

test "a ring that's four times as far out takes eight times as long to go round" {
  turns = Rotation.at(10.0).turns
  expect (turns[10 - first_radius] / turns[40 - first_radius] - 8.0).abs() < 0.001
}
