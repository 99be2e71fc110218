// Tells from the disk's light when each flare begins, peaks and ends.

// Like a cell, a flare has two thresholds, so that a ragged one is counted only once.
const flare_begins_above: F32 = 12
const flare_ends_below: F32 = 5

// `began` and `peaked` count readings from the start of the world.
pub data Flare { key number: Size, began: Size, peaked: Size, peak: F32, is_over: Bool = false }

// `recent` is oldest first, and `count` also has those that were forgotten. `last_ended` is the
// reading that last ended a flare, which `recent` can't tell, since a long one may be forgotten as
// soon as it's over.
pub type FlareSpotter {
  pub readonly recent: List<Flare> = [],
  pub readonly count: Size = 0,
  pub readonly last_ended: Size? = none,
}
  // Only the latest flare can be under way.
  claim every at in 0..@recent.size - 1 { @recent[at].is_over }

pub fn FlareSpotter.new() -> FlareSpotter { FlareSpotter {} }

// A flare begins above ×12 and ends below ×5, and is counted once, as it begins. The figures are
// README.md's, so that a slip in the constants above can't change the rule too.
pub spec fn obeys_flare_rule(
  before: FlareSpotter,
  after: FlareSpotter,
  now: Int,
  brightness: F32,
) -> Bool {
  was_flaring = before.under_way() is not none
  begins = not was_flaring and brightness > 12
  ends = was_flaring and brightness < 5
  (after.under_way() is not none) == (begins or (was_flaring and not ends))
    and (if ends { after.last_ended == now } else { after.last_ended == before.last_ended })
    and after.count == before.count + (if begins { 1 } else { 0 })
    and if after.under_way() is some(flare) {
      flare.began == (if before.under_way() is some(same) { same.began } else { now })
    }
}

// Takes in the brightness at reading number `now`.
pub fn FlareSpotter.watch(edit self, now: Size, brightness: F32) {
  claim obeys_flare_rule(old self, self, now, brightness)

  if @under_way() is none {
    if not (brightness > flare_begins_above) { return }
    @count += 1
    @recent.push(Flare { number: @count, began: now, peaked: now, peak: brightness })
  }

  edit flare = @recent[@recent.size - 1]
  if brightness > flare.peak { (flare.peak, flare.peaked) = (brightness, now) }
  flare.is_over = brightness < flare_ends_below
  if flare.is_over { @last_ended = now }
}

// Forgets the flares that have ended, and that peaked before this reading.
pub fn FlareSpotter.forget_before(edit self, oldest: Size) {
  @recent.retain(flare => not flare.is_over or flare.peaked >= oldest)
}

pub fn FlareSpotter.under_way(self) -> Flare? {
  flare = try @recent.last()
  if flare.is_over { none } else { flare }
}
