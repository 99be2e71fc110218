// What the disk is doing, in words, as told from its light curve and the gas that it has held.
import ./light_curve { LightCurve }
import ./reading { Reading, readings_per_day }

// Each is named for its title.
pub table Phase | title: Str {
  running_dry   | "Running dry"
  draining      | "Draining"
  storing_gas   | "Storing gas"
  hot_patch     | "A hot patch"
  heat_front    | "Heat front"
  flare         | "Flare"
  cooling       | "Cooling"
  stuck_hot     | "Stuck hot"
  simmering     | "Simmering"
}

pub table story(phase: Phase) -> Str {
  :running_dry => "There's little gas left to store. Pour some in."
  :draining    => "Gas leaves faster than it arrives, so the rings slowly empty."
  :storing_gas => "Cold gas barely sinks, so it piles up in the rings."
  :hot_patch   => "A few crowded cells have tipped. Are their neighbors full enough to follow?"
  :heat_front  => "Each hot cell crowds its neighbors until they tip too."
  :flare       => "Hot gas slides inward fast, and the star swallows what was stored."
  :cooling     => "Drained cells switch off, and the disk goes dark."
  :stuck_hot   => "Gas arrives as fast as it drains, so the disk can't cool."
  :simmering   => "Part of the disk stays hot, without setting off the rest."
}

// An ordinary flare is over well within this many days.
const longest_flare_days = 14

// A hot patch that has stood for this many days isn't about to set off a flare.
const days_to_simmer = 14

// Less gas than this is just a trickle. It's nearly half of the companion's usual feed.
const trickle_per_day = 2_000_000

// Gas in the outer rings hardly shines, so a dim disk isn't always an empty one. This is an eighth
// of what a disk begins with.
const nearly_empty = 20_000_000

// A resting disk's brightness is about 1.0.
const nearly_dark: F32 = 0.3

// Once the gas that's sinking gives this much light, a front has become a blaze.
const blazing_infall: F32 = 8

// Once this share of the cells is hot, a patch has become a front.
const front_share: F32 = 0.03

// The phase that the latest reading calls for. The one that's shown can be up to a day behind it.
pub fn phase_called_for(curve: LightCurve) -> Phase {
  spec readings = curve.readings
  spec is_cold = curve.latest().hot_share == 0
  spec is_dry = curve.latest().brightness < 0.3 and curve.latest().books.held < 20_000_000

  // "Running dry"
  claim (result == :running_dry) == (is_cold and is_dry)

  // "Storing gas" and "Draining"
  claim if result is :storing_gas | :draining { is_cold }
  claim if has_only_lost(readings) { result != :storing_gas }
  claim if has_only_lost(readings) and is_cold and not is_dry { result is :draining | :cooling }
  claim if has_only_gained(readings) { result != :draining }
  claim if has_only_gained(readings) and is_cold and not is_dry { result == :storing_gas }

  // "Cooling" is the only one that may be said both with hot cells and without.
  claim if result == :cooling { is_getting_dimmer(readings) }
  claim if result == :cooling { has_fallen_by_a_tenth(readings) }

  // "A hot patch", "Heat front", "Flare" and the two below all need a hot cell.
  claim if result is :hot_patch | :heat_front | :flare | :stuck_hot | :simmering { not is_cold }

  // "Stuck hot"
  claim (result == :stuck_hot)
    == (not is_cold
      and has_flared_for_two_weeks(curve)
      and supplied_in_past_day(readings) >= 2_000_000
      and not is_four_day_fall(readings))
  claim if has_only_lost(readings) { result != :stuck_hot }

  // "Simmering" is heat that has stood for two weeks, unless a flare is under way or still dying
  // down.
  spec is_standing = has_been_hot_for_two_weeks(readings) and curve.flares.under_way() is none
  claim (result == :simmering) == (is_standing and not has_cooled_since_flare(curve))
  claim if is_standing { result is :simmering | :cooling }

  now = curve.latest()
  if now.hot_share == 0 {
    if now.brightness < nearly_dark and now.books.held < nearly_empty { return :running_dry }
    if not is_draining(curve.readings) { return :storing_gas }

    // The last of a flare's gas is still sliding in for a moment after its cells switch off.
    return if is_fading(curve) { :cooling } else { :draining }
  }

  if curve.flares.under_way() is none and has_stayed_hot(curve.readings) {
    return if is_flare_dying_down(curve) { :cooling } else { :simmering }
  }

  is_long = curve.flares.under_way() is some(flare)
    and curve.taken - flare.began > longest_flare_days * readings_per_day
  if is_long and is_kept_fed(curve) { return :stuck_hot }
  if now.infall() > blazing_infall { return :flare }
  if is_fading(curve) { return :cooling }
  if is_long { return :flare }
  if now.hot_share < front_share { :hot_patch } else { :heat_front }
}

// A flooded disk's gas rises and falls every few days, so a brief loss doesn't count against it.
fn is_kept_fed(curve: LightCurve) -> Bool {
  arrived = curve.latest().books.supplied - curve.reading_before(readings_per_day).books.supplied
  arrived >= trickle_per_day and trend_of(curve.readings) != :falling
}

// The rings turn under a stream, so it needn't be the same cell that's hot each time.
fn has_stayed_hot(readings: [Reading]) -> Bool {
  first = readings.size - 1 - days_to_simmer * readings_per_day
  first >= 0 and readings[first..].all(reading => reading.hot_share != 0)
}

// A simmering disk's light dips now and then too, so a fade counts only until its first break.
fn is_flare_dying_down(curve: LightCurve) -> Bool {
  ended = curve.flares.last_ended else return false
  for ago in 0..curve.taken - ended {
    if not is_fading(curve, ago: ago) { return false }
  }

  true
}

// The light often sags a little on its way to a peak, so it has to fall by a tenth in half a day.
fn is_fading(curve: LightCurve, ago: Size = 0) -> Bool {
  (light, half_day) = (curve.reading_before(ago).brightness, readings_per_day / 2)
  for count in 1..=half_day {
    if not (light < curve.reading_before(ago + count).brightness) { return false }
  }

  light < curve.reading_before(ago + half_day).brightness * 0.9
}

// The latest clear trend decides, so a disk that's about level keeps the title that it has.
fn is_draining(readings: [Reading]) -> Bool {
  for at in reverse 1..readings.size {
    // A front empties the disk so fast that the days before it ended say nothing of those to come.
    past_day = readings[max(at - readings_per_day, 0)..=at]
    if past_day.any(reading => reading.hot_share >= front_share) {
      return readings[at].books.held < readings[at - 1].books.held
    }

    if trend_of(readings[..=at]) is some(trend) { return trend == :falling }
  }

  false
}

type Trend = falling | rising
const trend_days = 4

// The gas in the disk has a trend if the last few days began at one extreme and ended at the other.
// Opposite trends can't share any of their days, so the title can't jitter.
fn trend_of(readings: [Reading]) -> Trend? {
  last = readings.size - 1
  first = last - trend_days * readings_per_day
  if first < 0 { return none }
  (from, between, to) =
    (readings[first].books.held, readings[first + 1..last], readings[last].books.held)
  if between.all(reading => from > reading.books.held > to) { return :falling }
  if between.all(reading => from < reading.books.held < to) { return :rising }
  none
}

// ## What the claims mean
// These have README.md's figures, so that a slip in the constants above can't change the rules too.

// The latest reading is dimmer than every other of the last half day, and there is another.
spec fn is_getting_dimmer(readings: [Reading]) -> Bool {
  last = readings.size - 1
  last > 0 and every at in max(last - readings_per_day / 2, 0)..last {
    readings[last].brightness < readings[at].brightness
  }
}

// For five days, the disk has held less gas at each reading than at those before it.
spec fn has_only_lost(readings: [Reading]) -> Bool {
  first = readings.size - 1 - 5 * readings_per_day
  first >= 0 and every later in first..readings.size {
    every earlier in first..later { readings[later].books.held < readings[earlier].books.held }
  }
}

spec fn has_only_gained(readings: [Reading]) -> Bool {
  first = readings.size - 1 - 5 * readings_per_day
  first >= 0 and every later in first..readings.size {
    every earlier in first..later { readings[later].books.held > readings[earlier].books.held }
  }
}

spec fn supplied_in_past_day(readings: [Reading]) -> Int {
  last = readings.size - 1
  if last < readings_per_day { return 0 }
  readings[last].books.supplied - readings[last - readings_per_day].books.supplied
}

spec fn has_fallen_by_a_tenth(readings: [Reading]) -> Bool {
  last = readings.size - 1
  last > 0 and readings[last].brightness < readings[max(last - 5, 0)].brightness * 0.9
}

// The last four days began at their highest and ended at their lowest.
spec fn is_four_day_fall(readings: [Reading]) -> Bool {
  (first, last) = (readings.size - 41, readings.size - 1)
  first >= 0 and every at in first + 1..last {
    readings[first].books.held > readings[at].books.held > readings[last].books.held
  }
}

spec fn has_flared_for_two_weeks(curve: LightCurve) -> Bool {
  curve.flares.recent.last() is some(flare)
    and not flare.is_over
    and curve.taken - 1 - flare.began >= 140
}

spec fn has_been_hot_for_two_weeks(readings: [Reading]) -> Bool {
  first = readings.size - 141
  first >= 0 and every at in first..readings.size { readings[at].hot_share != 0 }
}

// The light has been falling as "Cooling" requires at every reading, from the one that ended a
// flare.
spec fn has_cooled_since_flare(curve: LightCurve) -> Bool {
  curve.flares.last_ended is some(ended) and every ago in 0..curve.taken - ended {
    so_far = curve.readings[..max(curve.readings.size - ago, 0)]
    is_getting_dimmer(so_far) and has_fallen_by_a_tenth(so_far)
  }
}
