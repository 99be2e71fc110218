// What the disk is doing, in words, as told from its light curve.
import ./light_curve { LightCurve, Reading, readings_per_day }

pub type Phase = starved | resting | sparking | spreading | flaring | cooling | steady

pub table title(phase: Phase) -> Str {
  :starved   => "Running dry"
  :resting   => "Storing gas"
  :sparking  => "A hot patch"
  :spreading => "Heat front"
  :flaring   => "Flare"
  :cooling   => "Cooling"
  :steady    => "Stuck hot"
}

pub table story(phase: Phase) -> Str {
  :starved   => "There's little gas left to store. Pour some in."
  :resting   => "Cold gas barely sinks, so it piles up in the rings."
  :sparking  => "A few crowded cells have tipped. Are their neighbors full enough to follow?"
  :spreading => "Each hot cell crowds its neighbors until they tip too."
  :flaring   => "Hot gas slides inward fast, and the star swallows what was stored."
  :cooling   => "Drained cells switch off, and the disk goes dark."
  :steady    => "Gas arrives as fast as it drains, so the disk can't cool."
}

// An ordinary flare is over well within this many days.
const longest_flare_days = 16

// The latest reading is dimmer than every other of the last half day, and there is another.
spec fn is_getting_dimmer(readings: [Reading]) -> Bool {
  last = readings.size - 1
  last > 0 and every at in max(last - readings_per_day / 2, 0)..last {
    readings[last].brightness < readings[at].brightness
  }
}

// For five days, the disk has held less gas at each reading than at those before it.
spec fn has_only_lost(readings: [Reading]) -> Bool {
  first = readings.size - 1 - 5 * readings_per_day
  first >= 0 and every later in first..readings.size {
    every earlier in first..later { readings[later].held < readings[earlier].held }
  }
}

pub fn phase_of(curve: LightCurve) -> Phase {
  claim if result == :cooling { is_getting_dimmer(curve.readings) }
  claim if has_only_lost(curve.readings) { result != :resting }

  now = curve.latest()
  if now.hot_share == 0 {
    return if now.brightness < 0.3 { :starved } else { :resting }
  }

  flare = curve.flare_now()
  if flare is some(long) and curve.taken - long.began > longest_flare_days * readings_per_day {
    return :steady
  }

  if now.infall() > 8 { return :flaring }
  if is_fading(curve) { return :cooling }
  if now.hot_share < 0.03 { :sparking } else { :spreading }
}

// The light often sags a little on its way to a peak, so it has to fall by a tenth in half a day.
fn is_fading(curve: LightCurve) -> Bool {
  (light, half_day) = (curve.latest().brightness, readings_per_day / 2)
  for count in 1..=half_day {
    if not (light < curve.reading_before(count).brightness) { return false }
  }

  light < curve.reading_before(half_day).brightness * 0.9
}
