import ./helpers { curve_of }
import ./light_curve

test "a ragged flare counts once, at its highest peak" {
  curve = curve_of([1, 11.9, 13, 6, 20, 6, 13, 4, 11, 1, 13])
  expect curve.flares.recent == [
    Flare { number: 1, began: 2, peaked: 4, peak: 20, is_over: true },
    Flare { number: 2, began: 10, peaked: 10, peak: 13 },
  ]
}

type Outbursts = List<(u8, u8)> where it.size <= 20

test "each outburst is a flare with its own peak, however bright the rests" (outbursts: Outbursts) {
  var light = List<F32>(), peaks = List<F32>()
  for (height, rest) in outbursts + [(0, 255), (0, 0)] {
    peak = 12.1 + F32(height)

    // A dip to ×5 doesn't part it, and a bump to ×12 after it isn't another.
    light.extend([12.1, 5, peak, F32(rest) / 52, 12])
    peaks.push(peak)
  }

  curve = curve_of(light)
  expect curve.flares.count == peaks.size
  expect curve.flares.recent.filter(flare => flare.is_over).map(flare => flare.peak) == peaks
}

test "a flare that never ends stays one flare" {
  curve = curve_of(List.filled(light_curve.readings_kept * 2, F32(13)))
  expect curve.flares.count == 1 and curve.flares.under_way()?.began == 0
}
