// Specks that ride on the gas and show how it moves. They creep inward while it's cold, rush inward
// while it's hot, and are sometimes blown away as sparks. They're only for show, and hold no gas.
import gpu
import graphics { RenderPass }
import math { tau }
import shading { Quad, Rgb, black, direction, mix, random, saturate, smoothstep, white }
import ../rings { inner_edge, orbit_speed, outer_edge }
import ./palette
import ./surface { Patch, Surface }

const mote_count = 7000

// `angle` and `turning` are in turns, and speeds are for each step. `life` runs down from 1.0.
pub data Mote {
  radius: F32,
  angle: F32,
  life: F32,
  size: F32,
  climb: F32 = 0,
  turning: F32 = 0,
  color: Rgb = black,
  is_spark: Bool = false,
}

pub fn new() -> gpu.Buffer<Mote> {
  gpu.Buffer.filled_by(mote_count, k => Mote { ..Mote.new(k), life: random(-1 -% k) })
}

fn Mote.new(seed: Int) -> Mote {
  Mote {
    radius: mix(inner_edge, outer_edge, random(seed *% 4).pow(0.6)),
    angle: random(seed *% 4 +% 1),
    life: 1,
    size: random(seed *% 4 +% 2).powi(4),
  }
}

// `now` is the world's count of steps, of which `steps` have passed since the last call.
pub fn advance(edit motes: gpu.Buffer<Mote>, surface: Surface, steps: F32, now: Size) {
  motes.each((k, edit mote) => {
    seed = now *% mote_count +% k
    if mote.is_spark {
      mote.fly(steps)
    } else {
      mote.ride(surface.near(mote.radius, mote.angle), steps, random(seed *% 4 +% 3))
    }

    mote.radius += mote.climb * steps
    mote.angle = shading.fract(mote.angle + mote.turning * steps)
    if mote.life <= 0 or mote.radius < inner_edge - 1 { mote = Mote.new(seed) }
  })
}

fn Mote.ride(edit self, gas: Patch, steps: F32, luck: F32) {
  @climb = -0.17 / @radius - 0.12 * gas.warmth * gas.warmth
  @turning = orbit_speed(@radius)
  @life -= steps / 420
  @color = gas.color().mix(white, 0.15) * (min(gas.crowding(), 1) * (1.3 + gas.heat * 2))

  // Sparks fly from the front, and from gas that has warmed through.
  is_front = gas.warmth < 0.1
  chance = gas.heat * (if is_front { 0.008 } else { gas.warmth * 0.003 }) * steps
  if luck < chance {
    (@is_spark, @life, @climb) = (true, 1, 0.1 + luck / chance * 0.4)
    @turning = min(@turning, 0.12 / @radius)
    @color = (if is_front { palette.front } else { palette.blaze.mix(white, 0.15) }) * 4.5
  }
}

// A spark keeps its angular momentum, so it turns more slowly as it flies outward.
fn Mote.fly(edit self, steps: F32) {
  @turning *= (@radius / (@radius + @climb * steps)).powi(2)
  @life -= steps / 150
}

fn Mote.quad(self) -> Quad {
  outward = direction(@angle * tau)
  velocity = outward * @climb + outward.perpendicular() * (@turning * tau * @radius)
  (heading, width) = (velocity.normalize_or_zero(), 0.1 + @size * 0.08)
  Quad {
    center: outward * @radius,
    across: heading * (width + min(velocity.length(), 0.6) * (if @is_spark { 2.8 } else { 1.3 })),
    down: heading.perpendicular() * width,
  }
}

pub fn draw(edit pass: RenderPass, motes: gpu.Buffer<Mote>) {
  pass.draw_quads(
    motes,
    :add,
    mote => mote.quad(),
    (pixel, mote) => {
      fade = if mote.is_spark {
        mote.life.powi(2)
      } else {
        saturate(mote.life * (1 - mote.life) * 6)
      }

      shape = smoothstep(0.5, 0, (pixel.uv - 0.5).length())
      mote.color.with_alpha(shape * fade * (0.2 + mote.size))
    },
  )
}
