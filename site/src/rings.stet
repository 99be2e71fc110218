// Where the cells lie, and which of them touch as the rings slide past each other.
// Lengths are in ring widths, from the star. Angles are in turns, and grow the way the gas orbits.
import math { tau }
import shading { Vec2, direction }

pub const ring_count = 44

// The radius of the middle of the innermost ring. A ring of radius r has 6r cells, which gives
// every cell the same area.
pub const first_radius = 5
pub const cell_count = 3 * ring_count * (ring_count + 2 * first_radius - 1)

pub const inner_edge: F32 = F32(first_radius) - 0.5
pub const outer_edge: F32 = inner_edge + F32(ring_count)

pub type Ring = Int where 0 <= it < ring_count
pub type CellId = Int where 0 <= it < cell_count

pub fn radius(ring: Ring) -> Int { first_radius + ring }

pub fn size(ring: Ring) -> Int { 6 * radius(ring) }

// Cells are numbered around each ring, from the innermost ring outward.
pub fn first_cell(ring: Ring) -> Int { 3 * ring * (ring + 2 * first_radius - 1) }

const ring_of_each: List<Ring> = list_rings()

fn list_rings() -> List<Ring> {
  var rings = List<Ring>()
  for ring in 0..ring_count { rings.grow_by(size(ring), ring) }
  rings
}

// The build checks the table, which is too long for a proof to work through.
const is_table_right: Bool = lists_each_ring(ring_of_each)

fn lists_each_ring(rings: [Ring]) -> Bool {
  every id, ring in rings { first_cell(ring) <= id < first_cell(ring) + size(ring) }
}

pub fn ring_of(id: CellId) -> Ring {
  claim is_in_ring(id, result)

  prove is_table_right
  ring_of_each[id]
}

spec fn is_in_ring(id: CellId, ring: Int) -> Bool {
  0 <= ring < ring_count and first_cell(ring) <= id < first_cell(ring) + size(ring)
}

// Turns for each step, by Kepler's third law. The rim goes round in 16 seconds.
pub fn orbit_speed(radius: F32) -> F32 {
  ratio = outer_edge / radius
  ratio * ratio.sqrt() / 960
}

// How far each ring has turned, from 0.0 to 1.0, after this many steps.
pub type Rotation { pub readonly turns: List<F64>, contact: F64 } where turns.size == ring_count

const golden_ratio = 1.618033988749895

pub fn Rotation.at(steps: F64) -> Rotation {
  Rotation {
    turns: List.filled_by(
      ring_count,
      ring => fraction(steps * F64(orbit_speed(F32(first_radius + ring)))),
    ),
    contact: fraction(steps * golden_ratio),
  }
}

fn fraction(x: F64) -> F64 { x - x.floor() }

fn Rotation.cell_at(self, ring: Ring, angle: F64) -> CellId {
  slot = fraction(angle - @turns[ring]) * F64(size(ring))
  first_cell(ring) + slot.to_int_clamped(0, size(ring) - 1)
}

// The cell that's at a place, unless that's off the disk.
pub fn Rotation.cell_under(self, at: Vec2) -> CellId? {
  ring = try Ring.of(try (at.length() - inner_edge).floor().to_int())
  @cell_at(ring, F64(at.y.atan2(at.x)) / tau)
}

pub fn Rotation.center_of(self, id: CellId) -> Vec2 {
  ring = ring_of(id)
  angle = @turns[ring] + (F64(id - first_cell(ring)) + 0.5) / F64(size(ring))
  direction(F32(angle * tau)) * F32(radius(ring))
}

// The star is inside the first ring, and empty space is outside the last.
pub data Neighbors { ahead: CellId, behind: CellId, inner: CellId?, outer: CellId? }

pub spec fn Neighbors.has(self, id: Int) -> Bool {
  @ahead == id
    or @behind == id
    or (@inner is some(inner) and inner == id)
    or (@outer is some(outer) and outer == id)
}

// A cell's edge overlaps two cells of the next ring. It touches just one at each step, at a point
// that hops along the edge, so that over time each gets its fair part.
pub fn Rotation.neighbors(self, id: CellId) -> Neighbors {
  // No cell is a neighbor twice over, or its own.
  claim result.ahead != result.behind and not result.has(id)
  claim if result.inner is some(inner) { inner < min(result.ahead, result.behind) }
  claim if result.outer is some(outer) { outer > max(result.ahead, result.behind) }

  ring = ring_of(id)
  (first, count) = (first_cell(ring), size(ring))
  angle = @turns[ring] + (F64(id - first) + @contact) / F64(count)
  Neighbors {
    ahead: if id + 1 < first + count { id + 1 } else { first },
    behind: if id > first { id - 1 } else { first + count - 1 },
    inner: if ring > 0 { @cell_at(ring - 1, angle) } else { none },
    outer: if ring < ring_count - 1 { @cell_at(ring + 1, angle) } else { none },
  }
}
