// The disk's cells, as shaders see them.
import gpu
import shading { Rgb, clamp, floor, fract, vec4 }
import ../cell { Cell, full_warmth, heats_above }
import ../disk { Disk }
import ../rings { Rotation, cell_count, first_radius, inner_edge, ring_count }
import ./palette

// A cell, or a blend of several. Its dyes add up to 1.0 at the density that turns a cell hot.
// `heat` is 1.0 in a hot cell and 0.0 in a cold one, and `warmth` follows it slowly.
pub data Patch { amber: F32, rose: F32, violet: F32, jade: F32, heat: F32, warmth: F32 }
pub Patch is vector

fn Patch.of(cell: Cell) -> Patch {
  Patch {
    amber: F32(cell.gas.amber) / heats_above,
    rose: F32(cell.gas.rose) / heats_above,
    violet: F32(cell.gas.violet) / heats_above,
    jade: F32(cell.gas.jade) / heats_above,
    heat: if cell.is_hot { 1 } else { 0 },
    warmth: F32(cell.warmth) / full_warmth,
  }
}

pub fn Patch.crowding(self) -> F32 { @amber + @rose + @violet + @jade }

// A fair blend of several dyes would be gray. So the main one counts for more than its share, and
// most of the gray that's left is taken out.
pub fn Patch.color(self) -> Rgb {
  weights = vec4(@amber, @rose, @violet, @jade).map(amount => (amount + 0.001).powi(3))
  blend = palette.amber * weights.x
    + palette.rose * weights.y
    + palette.violet * weights.z
    + palette.jade * weights.w
  palette.vivid(blend / weights.dot(vec4(1, 1, 1, 1)))
}

// A copy of the disk for one frame.
pub type Surface { pub readonly patches: gpu.Buffer<Patch>, turns: gpu.Buffer<F32> }
  where patches.size == cell_count and turns.size == ring_count

pub fn Surface.new(disk: Disk, rotation: Rotation) -> Surface {
  Surface {
    patches: gpu.Buffer.of(disk.cells.map(cell => Patch.of(cell))),
    turns: gpu.Buffer.of(rotation.turns.map(turn => F32(turn))),
  }
}

// Shaders count rings and cells in F32s, since a GPU is slow at 64-bit numbers.
pub fn Surface.turn(self, ring: F32) -> F32 {
  @turns.items()[ring.to_int_clamped(0, ring_count - 1)]
}

// How many cells round a ring this angle is, from the start of its first cell.
fn Surface.slot(self, ring: F32, angle: F32) -> F32 {
  fract(angle - @turn(ring)) * 6 * (ring + first_radius)
}

fn Surface.patch(self, ring: F32, slot: F32) -> Patch {
  size = 6 * (ring + first_radius)
  wrapped = if slot < 0 { slot + size } else if slot >= size { slot - size } else { slot }
  id = 3 * ring * (ring + 2 * first_radius - 1) + wrapped
  @patches.items()[id.to_int_clamped(0, cell_count - 1)]
}

fn Surface.along_ring(self, ring: F32, angle: F32) -> Patch {
  slot = @slot(ring, angle) - 0.5
  (behind, ahead) = (@patch(ring, floor(slot)), @patch(ring, floor(slot) + 1))
  behind + (ahead - behind) * fract(slot)
}

// A blend of the four cells that are nearest to a place.
pub fn Surface.near(self, radius: F32, angle: F32) -> Patch {
  across = clamp(radius - first_radius, 0, ring_count - 1.001)
  (inner, outer) = (@along_ring(floor(across), angle), @along_ring(floor(across) + 1, angle))
  inner + (outer - inner) * fract(across)
}

// The one cell that's at a place, and how far the place is from its nearest side.
pub fn Surface.tile(self, radius: F32, angle: F32) -> (Patch, F32) {
  ring = clamp(floor(radius - inner_edge), 0, ring_count - 1)
  slot = @slot(ring, angle)
  from_middle = max((radius - first_radius - ring).abs(), (fract(slot) - 0.5).abs())
  (@patch(ring, floor(slot)), 0.5 - from_middle)
}
