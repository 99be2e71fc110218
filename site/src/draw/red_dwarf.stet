// The companion star, which the white dwarf's tide pulls into a teardrop.
import gpu
import graphics { RenderPass, Texture }
import shading { Quad, Rgb, Rgba, Vec2, direction, exp, rgb, saturate, smoothstep, sqrt, vec2 }
import ../companion { separation, tip }
import ./palette

const mass_ratio: F32 = 0.15

// The depth of the well that both stars' gravity and their orbit make together. The white dwarf is
// at (0, 0), and the companion at (1, 0).
fn roche_potential(at: Vec2) -> F32 {
  from_axis = at - vec2(mass_ratio / (1 + mass_ratio), 0)
  1 / at.length()
    + mass_ratio / max((at - vec2(1, 0)).length(), 0.001)
    + (1 + mass_ratio) / 2 * from_axis.length_squared()
}

// What's left of the potential at the companion's middle, without its own pull.
const floor_potential: F32 = 1 + 0.5 / (1 + mass_ratio)
const brim_potential: F32 = roche_potential(vec2(tip / separation, 0))

// The star fills its well to the brim. This is 0.0 at its middle, and 1.0 at its surface.
fn outwardness(at: Vec2) -> F32 {
  (brim_potential - floor_potential) / max(roche_potential(at) - floor_potential, 0.01)
}

pub fn draw(edit pass: RenderPass, grain: Texture, bearing: F32, days: F32, blaze: F32) {
  pass.draw_quads(
    gpu.Buffer.of([direction(bearing) * separation]),
    :premultiplied,
    center => Quad.square(center, 44),
    (pixel, _) => {
      at = pixel.position_2d().rotate(direction(-bearing)) / separation
      color_at(at, grain, days, blaze)
    },
  )
}

fn color_at(at: Vec2, grain: Texture, days: F32, blaze: F32) -> Rgba {
  from_middle = (at - vec2(1, 0)) * separation

  // The well goes on past the tip, but that side of it belongs to the white dwarf.
  past_tip = max(tip - at.x * separation, 0)
  outward = max(outwardness(at), from_middle.length() / (separation - tip)) + past_tip * 0.05
  cover = smoothstep(1.003, 0.992, outward)
  wisps = grain.sample(from_middle.normalize_or_zero() * 0.3 + days * 0.003).r
  height = max(from_middle.length() - 21 - smoothstep(10, 30, -from_middle.x) * 5, 0)
  corona = palette.ember * (exp(height * (wisps * 0.4 - 0.5)) * smoothstep(18, 6, height))
  skin = surface_color(from_middle, sqrt(saturate(1 - outward * outward)), grain, days, blaze)
  (corona * 0.2).mix(skin, cover).with_alpha(cover)
}

// `facing` is 1.0 where the surface faces the viewer, and 0.0 at the limb.
fn surface_color(from_middle: Vec2, facing: F32, grain: Texture, days: F32, blaze: F32) -> Rgb {
  on_globe = from_middle / (1 + facing * 0.9)
  boiling =
    grain.sample(on_globe * 0.05 + days * 0.004).g + grain.sample(on_globe * 0.062 - days * 0.005).b
  spots = smoothstep(0.24, 0.4, grain.sample(on_globe * 0.011 + vec2(0.4, days * 0.0006)).r)
  heat = (0.4 + facing * 0.6) * (boiling * 1.3 - 0.4) * (0.35 + spots * 0.65)

  // A flare lights up the side that faces it.
  lit = smoothstep(-4, 28, -from_middle.x) * (1 - facing * 0.7) * (0.05 + blaze * 0.9)
  rgb(0.8, 0.1, 0.03) * max(heat, 0)
    + rgb(0.4, 0.16, 0.02) * max(heat, 0).powi(4)
    + palette.front * (lit * boiling)
}
