import ../gas { Dye }
import ../rings { CellId }

test "shaders find a cell's gas just where the rules have it" (id: CellId, steps: u16) {
  var disk = Disk()
  disk.pour(id, :rose, 20_000)
  rotation = Rotation.at(F64(steps))
  surface = Surface(disk, rotation)
  at = rotation.center_of(id)
  (radius, angle) = (at.length(), at.y.atan2(at.x) / 6.2831853)

  (tile, from_side) = surface.tile(radius, angle)
  expect tile == Patch { amber: 0, rose: 0.5, violet: 0, jade: 0, heat: 0, warmth: 0 }
  expect from_side > 0.49 and surface.near(radius, angle).rose > 0.49
  expect surface.near(radius, angle + 0.5).rose == 0
}

test "each dye has the same color in the disk as in its stream" (dye: Dye) {
  var disk = Disk()
  disk.pour(0, dye, 30_000)
  difference = Patch.of(disk.cells[0]).color() - palette.tint(dye)
  expect difference.r.abs() + difference.g.abs() + difference.b.abs() < 0.1
}
