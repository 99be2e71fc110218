// How bright the disk has been, as an astronomer would have measured it from far away.
import ./flare_spotter { FlareSpotter, obeys_flare_rule }
import ./reading { Reading, readings_per_day }

pub const days_kept = 120
pub const readings_kept = readings_per_day * days_kept

// `readings` and `flares` hold only the last few months, oldest first. `taken` counts every
// reading.
pub type LightCurve {
  pub readonly readings: List<Reading> = [],
  pub readonly taken: Size = 0,
  pub readonly flares: FlareSpotter = FlareSpotter(),
}
  claim @readings.size == min(@taken, readings_kept)
  claim if @flares.last_ended is some(ended) { ended < @taken }

pub fn LightCurve.new() -> LightCurve { LightCurve {} }

pub fn LightCurve.add(edit self, reading: Reading) {
  // The new reading comes last, the others keep their order, and only the oldest can drop off.
  claim @taken == old @taken + 1
  claim @readings.last() is some(last) and identical(last, reading)
  claim every back in 1..@readings.size {
    identical(@readings[@readings.size - 1 - back], (old @readings)[old @readings.size - back])
  }

  claim obeys_flare_rule(old @flares, @flares, old @taken, reading.brightness)

  if @readings.size == readings_kept { _ = @readings.remove(0) }
  @readings.push(reading)
  @flares.watch(@taken, reading.brightness)
  @taken += 1
  @flares.forget_before(@taken - @readings.size)
}

// An earlier reading, or the oldest if there's none that far back.
pub fn LightCurve.reading_before(self, count: Size) -> Reading {
  @readings.get(max(@readings.size - 1 - count, 0)) else Reading { brightness: 0, hot_share: 0 }
}

pub fn LightCurve.latest(self) -> Reading {
  claim if @readings.last() is some(last) { identical(result, last) }

  @reading_before(0)
}
