// The colors of gas, as amounts of light.
import shading { Rgb, rgb }
import ../gas { Dye }

pub const amber = rgb(1, 0.36, 0.05)
pub const rose = rgb(1, 0.06, 0.22)
pub const violet = rgb(0.24, 0.15, 1)
pub const jade = rgb(0.01, 0.66, 0.46)

pub const front = rgb(1, 0.62, 0.24)
pub const blaze = rgb(0.17, 0.42, 1)
pub const ember = rgb(1, 0.13, 0.04)
pub const shadow = rgb(0.45, 0.08, 0.6)

pub table tint(dye: Dye) -> Rgb {
  :amber  => amber
  :rose   => rose
  :violet => violet
  :jade   => jade
}

// The same hue and peak, with less gray in it.
pub fn vivid(color: Rgb) -> Rgb {
  (low, high) = (min(color.r, min(color.g, color.b)), max(color.r, max(color.g, color.b)))
  gray = max(low - 0.12, 0) * 0.9
  (color - gray) * (high / (high - gray))
}
