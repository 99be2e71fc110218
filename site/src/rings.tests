test "the rings number every cell once" {
  expect ring_of_each.size == cell_count
  for ring in 0..ring_count {
    expect ring_of(first_cell(ring)) == ring
    expect ring_of(first_cell(ring) + size(ring) - 1) == ring
  }
}

test "a cell's neighbors are beside it in its own ring, and in the rings on either side" (
  id: CellId,
  steps: u32,
) {
  rotation = Rotation.at(F64(steps))
  (ring, around) = (ring_of(id), rotation.neighbors(id))
  expect ring_of(around.ahead) == ring and rotation.neighbors(around.ahead).behind == id
  expect (around.inner.map(inner => ring_of(inner)) else -1) == ring - 1
  expect (around.outer.map(outer => ring_of(outer)) else ring_count) == ring + 1
  if around.inner is some(inner) {
    apart = fraction(angle_of(rotation, id) - angle_of(rotation, inner) + 0.5) - 0.5
    expect apart.abs() * F64(size(ring - 1)) <= 1.0
  }
}

fn angle_of(rotation: Rotation, id: CellId) -> F64 {
  ring = ring_of(id)
  rotation.turns[ring] + (F64(id - first_cell(ring)) + 0.5) / F64(size(ring))
}

test "a ring that's four times as far out takes eight times as long to go round" {
  turns = Rotation.at(10.0).turns
  expect (turns[10 - first_radius] / turns[40 - first_radius] - 8.0).abs() < 0.001
}
