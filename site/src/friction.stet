// How fast friction passes gas along. Each answer is the share of a cell's gas that moves in a
// step.
import ./cell { Cell, full_warmth }
import ./gas { Share, whole }
import ./rings { Ring }

const cold_spread = whole * 14 / 1000
const hot_spread = 10 * cold_spread

// Hot gas pushes three times as hard. So it can crowd a well-filled neighbor until that turns hot
// too, which is how a front travels. But the thresholds are four times apart, so a cell that's
// about to cool can't push its neighbors back over the upper one.
const hot_push = 3

fn pressure(cell: Cell) -> Int {
  cell.density() * (if cell.is_hot { hot_push } else { 1 })
}

// Gas spreads to a neighbor whose pressure is lower.
pub fn spread(from: Cell, to: Cell) -> Share {
  claim result <= whole / 7

  (here, there) = (pressure(from), pressure(to))
  if here <= there { return 0 }
  (if from.is_hot { hot_spread } else { cold_spread }) * (here - there) / here
}

// Friction also slows the gas in its orbit, so that it sinks toward the star. Cold gas sinks faster
// where the rings are shorter, or else it would jam there and never rest. Hot gas only picks up
// speed as it warms through, which gives a front time to cross the disk before it drains.
pub fn sinking(cell: Cell, ring: Ring) -> Share {
  claim result <= whole * 18 / 100

  radius = rings.radius(ring)
  cold = whole * 168 / 1000 / radius
  hot = whole * (150 - radius) / 1000
  cold + hot * cell.warmth * cell.warmth / (full_warmth * full_warmth)
}

// Warm gas blows away from the face of the disk.
pub fn wind(cell: Cell) -> Share { whole * cell.warmth / full_warmth / 1000 }

// A little gas spills over the rim.
pub fn spill(cell: Cell) -> Share {
  (if cell.is_hot { hot_spread } else { cold_spread }) / 20
}
