// A texture of noise that repeats without a seam. Reading it costs far less than working noise out
// for each pixel, and it can be wrapped around a ring.
import graphics { Sampler, Texture }
import shading { Vec2, floor, mix, modulo, random, rgb, transparent, vec2 }

// Its three channels are unrelated, and each is from 0.0 to 1.0.
pub fn new() -> Texture {
  graphics.create_texture_by_drawing(
    256,
    256,
    transparent,
    (edit pass) => pass.fill(
      pixel => rgb(clouds(pixel.uv, 0), clouds(pixel.uv, 1), clouds(pixel.uv, 2))
    ),
    sampler: Sampler { mipmaps: false },
  )
}

fn clouds(uv: Vec2, channel: F32) -> F32 {
  bumps(uv, 8, channel) * 0.42
    + bumps(uv, 16, channel + 3) * 0.28
    + bumps(uv, 32, channel + 6) * 0.19
    + bumps(uv, 64, channel + 9) * 0.11
}

fn bumps(uv: Vec2, count: F32, seed: F32) -> F32 {
  corner = (uv * count).map(floor)
  ease = (uv * count - corner).map(t => t * t * (3 - 2 * t))
  mix(
    mix(height(corner, count, seed), height(corner + vec2(1, 0), count, seed), ease.x),
    mix(height(corner + vec2(0, 1), count, seed), height(corner + 1, count, seed), ease.x),
    ease.y,
  )
}

fn height(corner: Vec2, count: F32, seed: F32) -> F32 {
  random((modulo(corner.x, count) + modulo(corner.y, count) * 64 + seed * 4096).to_int_clamped())
}
