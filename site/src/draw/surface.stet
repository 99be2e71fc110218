// The face of the disk: its cells as the GPU sees them, and the light that they give.
import gpu
import graphics { RenderPass, Texture }
import math { tau }
import shading {
  Quad, Rgb, Rgba, Vec2, clamp, exp, floor, fract, ln, mix, saturate, smoothstep, vec2, vec4, white,
}
import ../cell { Cell, full_warmth, heats_above }
import ../disk { Disk }
import ../rings { Rotation, first_radius, inner_edge, outer_edge, ring_count }
import ./palette

// A cell, or a blend of several. Its dyes add up to 1.0 at the density that turns a cell hot.
// `heat` is 1.0 in a hot cell and 0.0 in a cold one, and `warmth` follows it slowly.
pub data Patch { amber: F32, rose: F32, violet: F32, jade: F32, heat: F32, warmth: F32 }
pub Patch is vector

fn Patch.of(cell: Cell) -> Patch {
  Patch {
    amber: F32(cell.gas.amber) / heats_above,
    rose: F32(cell.gas.rose) / heats_above,
    violet: F32(cell.gas.violet) / heats_above,
    jade: F32(cell.gas.jade) / heats_above,
    heat: if cell.is_hot { 1 } else { 0 },
    warmth: F32(cell.warmth) / full_warmth,
  }
}

pub fn Patch.crowding(self) -> F32 { @amber + @rose + @violet + @jade }

// A fair blend of several dyes would be gray. So the main one counts for more than its share, and
// most of the gray that's left is taken out.
pub fn Patch.color(self) -> Rgb {
  weights = vec4(@amber, @rose, @violet, @jade).map(amount => (amount + 0.001).powi(3))
  blend = palette.amber * weights.x
    + palette.rose * weights.y
    + palette.violet * weights.z
    + palette.jade * weights.w
  palette.vivid(blend / weights.dot(vec4(1, 1, 1, 1)))
}

// A copy of the disk for one frame.
pub type Surface { pub readonly patches: gpu.Buffer<Patch>, turns: gpu.Buffer<F32> }

pub fn Surface.new(disk: Disk, rotation: Rotation) -> Surface {
  Surface {
    patches: gpu.Buffer.of(disk.cells.map(cell => Patch.of(cell))),
    turns: gpu.Buffer.of(rotation.turns.map(turn => F32(turn))),
  }
}

// Shaders count rings and cells in F32s, since a GPU is slow at 64-bit numbers.
fn Surface.turn(self, ring: F32) -> F32 { @turns.items()[ring.to_int_clamped(0, ring_count - 1)] }

// How many cells round a ring this angle is, from the start of its first cell.
fn Surface.slot(self, ring: F32, angle: F32) -> F32 {
  fract(angle - @turn(ring)) * 6 * (ring + first_radius)
}

fn Surface.patch(self, ring: F32, slot: F32) -> Patch {
  size = 6 * (ring + first_radius)
  wrapped = if slot < 0 { slot + size } else if slot >= size { slot - size } else { slot }
  id = 3 * ring * (ring + 2 * first_radius - 1) + wrapped
  @patches.items()[id.to_int_clamped(0, rings.cell_count - 1)]
}

fn Surface.along_ring(self, ring: F32, angle: F32) -> Patch {
  slot = @slot(ring, angle) - 0.5
  (behind, ahead) = (@patch(ring, floor(slot)), @patch(ring, floor(slot) + 1))
  behind + (ahead - behind) * fract(slot)
}

// A blend of the four cells that are nearest to a place.
pub fn Surface.near(self, radius: F32, angle: F32) -> Patch {
  across = clamp(radius - first_radius, 0, ring_count - 1.001)
  (inner, outer) = (@along_ring(floor(across), angle), @along_ring(floor(across) + 1, angle))
  inner + (outer - inner) * fract(across)
}

// Trailing streaks, from 0.0 to 1.0. Each band of rings carries its own pattern around and fades
// into the next, so the streaks shear without ever winding up.
fn Surface.streaks(self, grain: Texture, radius: F32, angle: F32) -> F32 {
  band = max(radius - first_radius, 0) / 3
  (inner, outer) = (floor(band) * 3, floor(band) * 3 + 3)
  weight = smoothstep(0, 1, fract(band))
  blended = mix(
    streak(grain, radius, angle - @turn(inner)),
    streak(grain, radius, angle - @turn(outer)),
    weight,
  )

  // Blending two patterns flattens them, which this undoes.
  saturate(0.5 + blended * 1.9 / vec2(weight, 1 - weight).length())
}

fn streak(grain: Texture, radius: F32, angle: F32) -> F32 {
  coarse = grain.sample(vec2(angle + ln(radius) * 0.2, radius * 0.03 + angle)).r
  fine = grain.sample(vec2(angle * 2, radius * 0.085 + angle * 2)).g
  coarse * 0.62 + fine * 0.38 - 0.5
}

pub fn Surface.draw(self, edit pass: RenderPass, grain: Texture) {
  pass.draw_quads(
    gpu.Buffer.of([outer_edge + 3]),
    :premultiplied,
    reach => Quad.square(Vec2.zero(), reach),
    (pixel, reach) => {
      at = pixel.position_2d()
      if 1 < at.length() < reach { @glow(grain, at) } else { none }
    },
  )
}

// The disk's own light at a place, and how much it hides of the sky behind.
fn Surface.glow(self, grain: Texture, at: Vec2) -> Rgba {
  (radius, angle) = (at.length(), at.y.atan2(at.x) / tau)
  streaks = @streaks(grain, radius, angle)

  // Reading a little off to one side frays the cells' edges into wisps.
  gas = @near(radius + (streaks - 0.5) * 1.8, angle + (streaks - 0.5) * 0.9 / radius)
  edges = smoothstep(inner_edge - 1.2, inner_edge + 1, radius)
    * smoothstep(outer_edge + 1.5, outer_edge - 3, radius + (0.5 - streaks) * 3)
  light = gas.cold_light(streaks, radius) + gas.hot_light(streaks, radius)
  (light * edges).with_alpha(edges * (1 - exp(gas.crowding() * -9)))
}

// Cold gas shows its dye, more brightly the nearer it is to tipping. Its shadows lean toward
// purple, which keeps them from looking muddy, and the star lights the nearest rings blue.
fn Patch.cold_light(self, streaks: F32, radius: F32) -> Rgb {
  crowding = min(@crowding(), 1.1)
  level = crowding * (0.3 + 12 / (radius * radius)) + crowding.powi(3) * 0.36
  lit = level * (0.14 + streaks.powi(3) * 3.8)
  color = palette.shadow
    .mix(@color(), smoothstep(-0.1, 0.17, lit))
    .mix(palette.blaze, smoothstep(17, 2, radius) * 0.8)
  afterglow = palette.ember * (@warmth * (1 - @heat) * (0.15 + streaks * streaks * 1.6))
  color * lit + white * (lit * lit * 0.07) + afterglow
}

// Gas flashes gold as it tips, and then burns bluer as it warms through and nears the star.
fn Patch.hot_light(self, streaks: F32, radius: F32) -> Rgb {
  heat = smoothstep(0, 1, @heat).powi(2)
  flash = palette.front * (exp(@warmth * -42) * 6) + palette.amber * (exp(@warmth * -8) * 0.9)
  power = min(@crowding(), 1.5) * (0.85 + 12 / radius) * (0.55 + smoothstep(0, 0.5, @warmth) * 0.55)
  color = @color().mix(palette.blaze, smoothstep(0.3, 1.8, power) * smoothstep(0, 0.6, @warmth))
  (flash * (0.3 + streaks * 1.4) + color * (power * (0.4 + streaks.powi(3) * 4))) * heat
}
