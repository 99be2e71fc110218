// The far stars behind the disk, and the white dwarf in its middle.
import graphics { Texture }
import shading { Rgb, Vec2, exp, floor, fract, rgb, sin, smoothstep, vec2 }

// `blaze` runs from 0.0 while the star is at rest to 1.0 at the height of a flare.
pub fn backdrop(grain: Texture, at: Vec2, pixel_size: F32, blaze: F32) -> Rgb {
  clouds = grain.sample(at * 0.0022 + 0.3).mix(grain.sample(at.rotate(vec2(0.009, 0.006))), 0.3)
  milky_way = exp(-((at.y + at.x * 0.45 - 12) / 48).powi(2))
  dust = rgb(0.012, 0.022, 0.06).mix(rgb(0.04, 0.014, 0.045), smoothstep(0.4, 0.65, clouds.g))

  // A flare lights up the dust that lies around the two stars.
  echo =
    rgb(0.03, 0.08, 0.2) * (blaze * smoothstep(0.3, 0.8, clouds.r) * exp(at.length() / -55) * 2.5)
  echo
    + rgb(0.003, 0.004, 0.01)
    + dust * (smoothstep(0.3, 0.8, clouds.b) * milky_way)
    + stars(at / pixel_size, 64)
    + stars(at / pixel_size * 1.25 + 1700, 23) * (0.1 + milky_way * 0.2)
}

// There's one star somewhere in each square of a grid, and most are faint. `at` is in CSS pixels.
fn stars(at: Vec2, spacing: F32) -> Rgb {
  square = (at / spacing).map(floor)
  (x, y, size) = (scramble(square), scramble(square + 17.3), scramble(square - 41.7))
  distance = (at - (square + vec2(x, y) * 0.8 + 0.1) * spacing).length()
  color = rgb(1, 0.75, 0.55).mix(rgb(0.6, 0.75, 1), fract(x * 31))
  color * (exp(distance * distance / (-0.6 - size)) * size.powi(6))
}

fn scramble(square: Vec2) -> F32 { fract(sin(square.dot(vec2(1.29898, 7.8233))) * 4375.85) }

const dwarf_radius: F32 = 2

pub fn white_dwarf(at: Vec2, blaze: F32) -> Rgb {
  radius = at.length()
  body = smoothstep(dwarf_radius, dwarf_radius - 0.3, radius) * (3 + blaze * 14)
  halo = exp((dwarf_radius - max(radius, dwarf_radius)) / (0.7 + blaze * 1.6)) * (0.6 + blaze * 3)
  tilted = at.rotate(vec2(0.96, 0.28)).abs()
  spikes = exp(min(tilted.x, tilted.y) * -5 - radius / (2.6 + blaze * 15)) * (0.9 + blaze * 3)
  rgb(0.6, 0.76, 1) * (body + halo + spikes)
}
