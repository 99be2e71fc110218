import ./helpers { curve_of }

test "old readings and flares drop off, but are still counted" {
  var curve = curve_of([1, 13, 1])
  for _ in 0..readings_kept { curve.add(Reading { brightness: 2, hot_share: 0 }) }
  expect curve.readings.size == readings_kept and curve.readings[0].brightness == 2
  expect curve.flares.recent.is_empty() and curve.flares.count == 1
}
