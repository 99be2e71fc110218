import ./disk { Disk }
import ./helpers { holding }
import ./light_curve { LightCurve, readings_kept }

test "an empty disk is dark, and sits at the foot of the chart" {
  expect Reading.of(Disk()) == Reading { brightness: 0, hot_share: 0 }
  expect height_of(0) == 0 and height_of(1e9) == 1
}

test "from ×0.5 to ×150, each hundredth more light is drawn the same amount higher" {
  var light: F32 = 0.5
  step = height_of(1.01) - height_of(1)
  while light * 1.01 <= 150 {
    expect (height_of(light * 1.01) - height_of(light) - step).abs() < step / 100
    light *= 1.01
  }

  expect height_of(149) < 1 and height_of(150.1) == 1
}

test "the scale for the gas doubles to fit the days shown, and comes down when they've gone" {
  var curve = LightCurve()
  expect gas_scale(curve.readings) == 200_000_000
  for (held, top) in [(200_000_000, 200), (200_000_001, 400), (1_700_000_000, 3200), (0, 3200)] {
    curve.add(Reading { brightness: 1, hot_share: 0, books: holding(held) })
    expect gas_scale(curve.readings) == top * 1_000_000
  }

  for _ in 2..readings_kept { curve.add(Reading { brightness: 1, hot_share: 0 }) }
  expect gas_scale(curve.readings) == 3_200_000_000
  curve.add(Reading { brightness: 1, hot_share: 0 })
  expect gas_scale(curve.readings) == 200_000_000
}
