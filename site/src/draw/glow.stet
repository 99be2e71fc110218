// The disk as the eye would see it: glowing, streaky gas.
import graphics { Texture }
import math { tau }
import shading { Rgb, Rgba, Vec2, exp, floor, fract, ln, mix, saturate, smoothstep, vec2, white }
import ../rings { first_radius, inner_edge, outer_edge }
import ./palette
import ./surface { Patch, Surface }

// The disk's own light at a place, and how much it hides of the sky behind.
pub fn light_at(surface: Surface, grain: Texture, at: Vec2) -> Rgba {
  (radius, angle) = (at.length(), at.y.atan2(at.x) / tau)
  streaks = streaks_at(surface, grain, radius, angle)

  // Reading a little off to one side frays the cells' edges into wisps.
  gas = surface.near(radius + (streaks - 0.5) * 1.8, angle + (streaks - 0.5) * 0.9 / radius)
  edges = smoothstep(inner_edge - 1.2, inner_edge + 1, radius)
    * smoothstep(outer_edge + 1.5, outer_edge - 3, radius + (0.5 - streaks) * 3)
  light = cold_light(gas, streaks, radius) + hot_light(gas, streaks, radius)
  (light * edges).with_alpha(edges * (1 - exp(gas.crowding() * -9)))
}

// Trailing streaks, from 0.0 to 1.0. Each band of rings carries its own pattern around and fades
// into the next, so the streaks shear without ever winding up.
fn streaks_at(surface: Surface, grain: Texture, radius: F32, angle: F32) -> F32 {
  band = max(radius - first_radius, 0) / 3
  (inner, outer) = (floor(band) * 3, floor(band) * 3 + 3)
  weight = smoothstep(0, 1, fract(band))
  blended = mix(
    streak(grain, radius, angle - surface.turn(inner)),
    streak(grain, radius, angle - surface.turn(outer)),
    weight,
  )

  // Blending two patterns flattens them, which this undoes.
  saturate(0.5 + blended * 1.9 / vec2(weight, 1 - weight).length())
}

fn streak(grain: Texture, radius: F32, angle: F32) -> F32 {
  coarse = grain.sample(vec2(angle + ln(radius) * 0.2, radius * 0.03 + angle)).r
  fine = grain.sample(vec2(angle * 2, radius * 0.085 + angle * 2)).g
  coarse * 0.62 + fine * 0.38 - 0.5
}

// Cold gas shows its dye, more brightly the nearer it is to tipping. Its shadows lean toward
// purple, which keeps them from looking muddy, and the star lights the nearest rings blue.
fn cold_light(gas: Patch, streaks: F32, radius: F32) -> Rgb {
  crowding = min(gas.crowding(), 1.1)
  level = crowding * (0.3 + 12 / (radius * radius)) + crowding.powi(3) * 0.36
  lit = level * (0.14 + streaks.powi(3) * 3.8)
  color = palette.shadow
    .mix(gas.color(), smoothstep(-0.1, 0.17, lit))
    .mix(palette.blaze, smoothstep(17, 2, radius) * 0.8)
  afterglow = palette.ember * (gas.warmth * (1 - gas.heat) * (0.15 + streaks * streaks * 1.6))
  color * lit + white * (lit * lit * 0.07) + afterglow
}

// Gas flashes gold as it tips, and then burns bluer as it warms through and nears the star.
fn hot_light(gas: Patch, streaks: F32, radius: F32) -> Rgb {
  heat = smoothstep(0, 1, gas.heat).powi(2)
  flash = palette.front * (exp(gas.warmth * -42) * 6) + palette.amber * (exp(gas.warmth * -8) * 0.9)
  power =
    min(gas.crowding(), 1.5) * (0.85 + 12 / radius) * (0.55 + smoothstep(0, 0.5, gas.warmth) * 0.55)
  color =
    gas.color().mix(palette.blaze, smoothstep(0.3, 1.8, power) * smoothstep(0, 0.6, gas.warmth))
  (flash * (0.3 + streaks * 1.4) + color * (power * (0.4 + streaks.powi(3) * 4))) * heat
}
