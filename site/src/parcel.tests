import shading { vec2 }

// The disk, after a parcel of 30,000 has had ten seconds to land in it.
fn land(at: Vec2) -> Disk {
  var disk = Disk(), parcel = Parcel(:spout, at, :jade, 1000, 30, 0.02)
  for step in 0..600 {
    if not parcel.is_spent() { parcel.step(edit disk, Rotation.at(F64(step))) }
  }

  disk
}

test "all of a parcel reaches the disk, wherever it's dropped" {
  for distance in [0.0, 3.0, 20.0, 48.4, 48.5, 48.6, 70.0, 150.0, 2000.0] {
    disk = land(direction(F32(distance)) * F32(distance))
    expect disk.supplied.jade == 30_000 and disk.held().total() == 30_000
  }
}

test "a parcel that's dropped on the disk keeps pace with the cell below it" {
  disk = land(vec2(0, 30))
  start = Rotation.at(0.0)
  for id, cell in disk.cells {
    if cell.density() > 0 { expect (start.center_of(id) - vec2(0, 30)).length() < 1.5 }
  }
}

// The farthest corner of a very wide, low window is well within this many ring widths.
type Distance = Int where 0 <= it <= 2000

test "no parcel stays in flight for ever" (distance: Distance, part: u8, angle: u8) {
  at = direction(F32(angle) / 256 * tau) * (F32(distance) + F32(part) / 256)
  expect land(at).supplied.jade == 30_000
}
