// What a camera adds: a glow around bright things, and a soft limit to how bright they get.
import graphics { Frame, Texture }
import shading { Rgb, Vec2, black, exp, mix, transparent, vec2 }

// Blurs a picture into one that's smaller by this factor.
fn shrink(edit frame: Frame, picture: Texture, factor: Int) -> Texture {
  (width, height) = (max(picture.width / factor, 1), max(picture.height / factor, 1))
  texel = vec2(1 / F32(width), 1 / F32(height))
  frame.render_to_texture(
    width,
    height,
    transparent,
    (edit pass) => pass.fill(pixel => soften(picture, pixel.uv, texel * 0.6)),
  )
}

fn soften(picture: Texture, uv: Vec2, reach: Vec2) -> Rgb {
  var sum = picture.sample(uv).rgb() * 2
  for corner in [vec2(1, 0.4), vec2(-0.4, 1), vec2(-1, -0.4), vec2(0.4, -1)] {
    sum += picture.sample(uv + corner * reach).rgb()
  }

  sum / 6
}

// The glow around a picture's bright parts, at several widths added together.
pub fn glow(edit frame: Frame, picture: Texture) -> Texture {
  quarter = shrink(edit frame, picture, 4)
  near = shrink(edit frame, quarter, 2)
  middle = shrink(edit frame, shrink(edit frame, near, 2), 2)
  far = shrink(edit frame, shrink(edit frame, middle, 2), 2)
  frame.render_to_texture(
    quarter.width,
    quarter.height,
    transparent,
    (edit pass) => pass.fill(
      pixel => enlarge(near, pixel.uv) * 0.1
        + enlarge(middle, pixel.uv) * 0.08
        + enlarge(far, pixel.uv) * 0.06
    ),
  )
}

fn enlarge(picture: Texture, uv: Vec2) -> Rgb {
  soften(picture, uv, vec2(0.9 / F32(picture.width), 0.9 / F32(picture.height)))
}

// Shadows deepen, any amount of light comes out below 1.0, and the very brightest fades to white.
pub fn develop(light: Rgb) -> Rgb {
  spill = (light.r + light.g + light.b).powi(2) * 0.005
  (light + spill).map(amount => max(1 - exp(amount * -1.5), 1e-6).pow(1.35))
}
