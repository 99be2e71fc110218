// How bright the disk has been, as an astronomer would have measured it from far away.
import ./reading { Reading, readings_per_day }

pub const days_kept = 120
pub const readings_kept = readings_per_day * days_kept

// Like a cell, a flare has two thresholds, so that a ragged one is counted only once.
const flare_begins_above: F32 = 12
const flare_ends_below: F32 = 5

// `began` and `peaked` count readings from the start of the world.
pub data Flare { key number: Size, began: Size, peaked: Size, peak: F32, is_over: Bool = false }

// `readings` and `flares` hold only the last few months, oldest first. `taken` counts every
// reading. `flare_ended` is the reading that last ended a flare, which `flares` can't tell, since a
// long one may drop off as soon as it's over.
pub type LightCurve {
  pub readonly readings: List<Reading> = [],
  pub readonly taken: Size = 0,
  pub readonly flares: List<Flare> = [],
  pub readonly flare_count: Size = 0,
  pub readonly flare_ended: Size? = none,
}
  claim @readings.size == min(@taken, readings_kept)
  // Only the latest flare can be under way.
  claim every at in 0..@flares.size - 1 { @flares[at].is_over }
  claim if @flare_ended is some(ended) { ended < @taken }

pub fn LightCurve.new() -> LightCurve { LightCurve {} }

pub fn LightCurve.add(edit self, reading: Reading) {
  // The new reading comes last, the others keep their order, and only the oldest can drop off.
  claim @taken == old @taken + 1
  claim @readings.last() is some(last) and identical(last, reading)
  claim every back in 1..@readings.size {
    identical(@readings[@readings.size - 1 - back], (old @readings)[old @readings.size - back])
  }

  // A flare begins above ×12 and ends below ×5, and is counted once, as it begins.
  spec was_flaring = old @flare_now() is not none
  spec begins = not was_flaring and reading.brightness > 12
  spec ends = was_flaring and reading.brightness < 5
  claim (@flare_now() is not none) == (begins or (was_flaring and not ends))
  claim @flare_ended == (if ends { some(old @taken) } else { old @flare_ended })
  claim @flare_count == old @flare_count + (if begins { 1 } else { 0 })
  claim if @flare_now() is some(flare) {
    flare.began == (if old @flare_now() is some(same) { same.began } else { old @taken })
  }

  if @readings.size == readings_kept { _ = @readings.remove(0) }
  @readings.push(reading)
  @taken += 1
  @watch_for_flare(reading.brightness)

  oldest = @taken - @readings.size
  @flares.retain(flare => not flare.is_over or flare.peaked >= oldest)
}

fn LightCurve.watch_for_flare(edit self, brightness: F32) {
  require @taken > 0

  now = @taken - 1
  if @flare_now() is none {
    if not (brightness > flare_begins_above) { return }
    @flare_count += 1
    @flares.push(Flare { number: @flare_count, began: now, peaked: now, peak: brightness })
  }

  edit flare = @flares[@flares.size - 1]
  if brightness > flare.peak { (flare.peak, flare.peaked) = (brightness, now) }
  flare.is_over = brightness < flare_ends_below
  if flare.is_over { @flare_ended = now }
}

pub fn LightCurve.flare_now(self) -> Flare? {
  flare = try @flares.last()
  if flare.is_over { none } else { flare }
}

// An earlier reading, or the oldest if there's none that far back.
pub fn LightCurve.reading_before(self, count: Size) -> Reading {
  @readings.get(max(@readings.size - 1 - count, 0)) else Reading { brightness: 0, hot_share: 0 }
}

pub fn LightCurve.latest(self) -> Reading {
  claim if @readings.last() is some(last) { identical(result, last) }

  @reading_before(0)
}
