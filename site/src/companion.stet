// The red dwarf next door, which overflows toward the white one and so feeds the disk.
import random { Rng }
import shading { Vec2, direction, noise, vec2 }
import ./gas { Dye }
import ./parcel { Parcel, in_flight }

// The distances from the white dwarf to the companion's middle, and to the tip where gas leaves it.
pub const separation: F32 = 96
pub const tip: F32 = 66

// How fast it feeds the disk, as a percentage of the usual rate.
pub type Feed = Int where 0 <= it <= 200

// Its gas skims a long way over the disk, and so fills a wide band evenly.
const portions = 500
const usual_portion = 144
pub const usual_supply = portions * usual_portion
const steps_per_dye = 600

// `bearing` is its direction from the white dwarf, in radians.
pub data Companion { feed: Feed = 100, bearing: F32 = 3.08 }

// Its gas takes each dye in turn, so that the disk shows how old each part is.
pub fn dye_at(steps: Size) -> Dye { Dye.all[steps / steps_per_dye % Dye.all.size] }

// The gas of this dye that it gives off at this step.
pub spec fn Companion.output(self, steps: Size, dye: Dye) -> Int {
  if @feed > 0 and dye == dye_at(steps) { portions * portion_at(steps, @feed) } else { 0 }
}

// Adds the parcel that leaves at this step. The stream swells and reaches deeper by turns, which is
// why no two flares are alike.
pub fn Companion.release(self, steps: Size, edit parcels: List<Parcel>, edit rng: Rng) {
  claim every dye: Dye {
    in_flight(parcels, dye) == in_flight(old parcels, dye) + @output(steps, dye)
  }

  if @feed == 0 { return }
  reach = weather(steps, 1900, 7.5)
  (x, y) = rng.normal32_pair()
  drift = (0.022 + reach * 0.03) * (1 + y * 0.4)
  at = direction(@bearing + x * 0.004) * (tip + 1)
  parcels.push(
    Parcel(:companion, at, dye_at(steps), portion_at(steps, @feed), portions, max(drift, 0.002))
  )
}

fn portion_at(steps: Size, feed: Feed) -> Size {
  swell = weather(steps, 700, 0.5)
  (F32(usual_portion * feed) / 100 * (0.75 + swell * 0.5)).to_int_clamped(0, 1000)
}

// Wanders between 0.0 and 1.0, and takes about `period` steps to change.
fn weather(steps: Size, period: Int, seed: F32) -> F32 {
  noise(vec2(F32(F64(steps) / F64(period)), seed))
}
