// How bright the disk has been, as an astronomer would have measured it from far away.
import shading { ln, saturate }
import ./books { Books, books_of, over_all_dyes }
import ./disk { Disk }
import ./friction
import ./gas { whole }
import ./rings { cell_count }

pub const readings_per_day = 10
pub const days_kept = 120
pub const readings_kept = readings_per_day * days_kept

// A number of readings, written as days to a tenth.
pub fn in_days(readings: Size) -> Text {
  "{readings / readings_per_day}.{readings % readings_per_day}"
}

// A resting disk's `brightness` is about 1.0. `hot_share` is the fraction of its cells that are
// hot.
pub data Reading {
  brightness: F32,
  hot_share: F32,
  books: Books<Int> = Books { held: 0, swallowed: 0, flung_off: 0, supplied: 0 },
}

const resting_light: F32 = 36_000

// How much brighter the disk would be, just for its heat, if every cell were hot.
const heat_light: F32 = 36

// The reading has this disk's exact totals, and shows whether any of its cells is hot.
pub spec fn Reading.is_true_of(self, disk: Disk) -> Bool {
  @books.supplied == disk.supplied.total()
    and @books.held == disk.total_held()
    and @books.swallowed == disk.swallowed.total()
    and @books.flung_off == disk.flung_off.total()
    and (@hot_share != 0) == disk.has_hot_cell()
}

// Gas also shines as it sinks, and the more so the deeper it is in the star's pull.
pub fn Reading.of(disk: Disk) -> Reading {
  claim result.is_true_of(disk)

  var sinking_light: F32 = 0
  for id, cell in disk.cells {
    ring = rings.ring_of(id)
    sinking = F32(cell.density()) * F32(friction.sinking(cell, ring)) / whole
    sinking_light += sinking / F32(rings.radius(ring))
  }

  hot_share = F32(disk.cells.count(cell => cell.is_hot)) / cell_count
  Reading {
    brightness: sinking_light / resting_light + hot_share * heat_light,
    hot_share,
    books: over_all_dyes(books_of(disk)),
  }
}

// The part of the brightness that comes from sinking gas, which is mostly near the star.
pub fn Reading.infall(self) -> F32 { @brightness - @hot_share * heat_light }

// How far up the chart a brightness goes, from 0.0 to 1.0. Equal steps are equal ratios, as they
// are in magnitudes, from ×0.5 to ×150.
pub fn height_of(brightness: F32) -> F32 { saturate(ln(max(brightness, 0.01) / 0.5) / ln(300)) }

// Like a cell, a flare has two thresholds, so that a ragged one is counted only once.
const flare_begins_above: F32 = 12
const flare_ends_below: F32 = 5

// `began` and `peaked` count readings from the start of the world.
pub data Flare { key number: Size, began: Size, peaked: Size, peak: F32, is_over: Bool = false }

// A peak's brightness, as the curve and the logbook both give it.
pub fn peak_figure(peak: F32) -> Text { peak.to_fixed(0) }

// `readings` and `flares` hold only the last few months, oldest first. `taken` counts every
// reading. `flare_ended` is the reading that last ended a flare, which `flares` can't tell, since a
// long one may drop off as soon as it's over.
pub type LightCurve {
  pub readonly readings: List<Reading> = [],
  pub readonly taken: Size = 0,
  pub readonly flares: List<Flare> = [],
  pub readonly flare_count: Size = 0,
  pub readonly flare_ended: Size? = none,
}
  claim @readings.size == min(@taken, readings_kept)
  // Only the latest flare can be under way.
  claim every at in 0..@flares.size - 1 { @flares[at].is_over }
  claim if @flare_ended is some(ended) { ended < @taken }

pub fn LightCurve.new() -> LightCurve { LightCurve {} }

pub fn LightCurve.add(edit self, reading: Reading) {
  // The new reading comes last, the others keep their order, and only the oldest can drop off.
  claim @taken == old @taken + 1
  claim @readings.last() is some(last) and identical(last, reading)
  claim every back in 1..@readings.size {
    identical(@readings[@readings.size - 1 - back], (old @readings)[old @readings.size - back])
  }

  // A flare begins above ×12 and ends below ×5, and is counted once, as it begins.
  spec was_flaring = old @flare_now() is not none
  spec begins = not was_flaring and reading.brightness > 12
  spec ends = was_flaring and reading.brightness < 5
  claim (@flare_now() is not none) == (begins or (was_flaring and not ends))
  claim @flare_ended == (if ends { some(old @taken) } else { old @flare_ended })
  claim @flare_count == old @flare_count + (if begins { 1 } else { 0 })
  claim if @flare_now() is some(flare) {
    flare.began == (if old @flare_now() is some(same) { same.began } else { old @taken })
  }

  if @readings.size == readings_kept { _ = @readings.remove(0) }
  @readings.push(reading)
  @taken += 1
  @watch_for_flare(reading.brightness)

  oldest = @taken - @readings.size
  @flares.retain(flare => not flare.is_over or flare.peaked >= oldest)
}

fn LightCurve.watch_for_flare(edit self, brightness: F32) {
  require @taken > 0

  now = @taken - 1
  if @flare_now() is none {
    if not (brightness > flare_begins_above) { return }
    @flare_count += 1
    @flares.push(Flare { number: @flare_count, began: now, peaked: now, peak: brightness })
  }

  edit flare = @flares[@flares.size - 1]
  if brightness > flare.peak { (flare.peak, flare.peaked) = (brightness, now) }
  flare.is_over = brightness < flare_ends_below
  if flare.is_over { @flare_ended = now }
}

pub fn LightCurve.flare_now(self) -> Flare? {
  flare = try @flares.last()
  if flare.is_over { none } else { flare }
}

// The top of the chart's scale for the gas in the disk.
pub fn LightCurve.gas_scale(self) -> Int {
  // It fits every reading, and is 200 million, doubled no more often than it takes.
  claim every reading in @readings { reading.books.held <= result }
  claim result == 200_000_000 or any reading in @readings { 2 * reading.books.held > result }
  claim is_doubled_from(200_000_000, result)

  var top = 200_000_000
  for reading in @readings {
    while reading.books.held > top { top *= 2 }
  }

  top
}

spec fn is_doubled_from(first: Int, number: Int) -> Bool {
  number == first
    or (number > max(first, 0) and number % 2 == 0 and is_doubled_from(first, number / 2))
}

// An earlier reading, or the oldest if there's none that far back.
pub fn LightCurve.reading_before(self, count: Size) -> Reading {
  @readings.get(max(@readings.size - 1 - count, 0)) else Reading { brightness: 0, hot_share: 0 }
}

pub fn LightCurve.latest(self) -> Reading {
  claim if @readings.last() is some(last) { identical(result, last) }

  @reading_before(0)
}
