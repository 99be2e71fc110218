import ./gas { Gas }

fn cell_of(density: Size, is_hot: Bool) -> Cell {
  var made = Cell.empty()
  if is_hot { made.hold(Gas { amber: cell.heats_above + 1 }) }
  made.hold(Gas { amber: density })
  for _ in 0..full_warmth { made = made.after_step(made.gas) }
  made
}

test "hot gas spreads ten times as fast as cold gas of the same density" {
  (hot, cold, empty) = (cell_of(20_000, true), cell_of(20_000, false), Cell.empty())
  expect spread(hot, empty) == 10 * spread(cold, empty) > 0
}

test "hot gas sinks at least four times as fast, in every ring" (ring: Ring) {
  expect sinking(cell_of(20_000, true), ring) > 4 * sinking(cell_of(20_000, false), ring) > 0
}

test "a cold cell spreads gas only to a thinner one" {
  (thick, thin) = (cell_of(30_000, false), cell_of(15_000, false))
  expect spread(thick, thin) > 0 and spread(thin, thick) == 0 and spread(thin, thin) == 0
}

test "a hot cell can crowd a neighbor that's about to tip, unless it's about to cool itself" {
  brimming = cell_of(cell.heats_above, false)
  expect spread(cell_of(20_000, true), brimming) > 0
  expect spread(cell_of(cell.cools_below, true), brimming) == 0
}
