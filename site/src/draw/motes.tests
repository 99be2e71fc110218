import ../disk { Disk }
import ../rings { Rotation }

// A mote that has ridden for one second on a disk that holds this much in each cell.
fn ride_on(density: Size) -> Mote {
  var disk = Disk()
  for id in 0..rings.cell_count { disk.pour(id, :jade, density) }
  surface = Surface(disk, Rotation.at(0.0))
  var motes = gpu.Buffer.of([Mote { radius: 30, angle: 0, life: 1, size: 0 }])
  for step in 0..60 { advance(edit motes, surface, 1, step) }
  motes.items()[0]
}

test "a mote on cold gas circles with its ring, and sinks a little" {
  mote = ride_on(20_000)
  ring_turn = Rotation.at(60.0).turns[30 - rings.first_radius]
  expect 29.5 < mote.radius < 30 and (F64(mote.angle) - ring_turn).abs() < 0.003
  expect not mote.is_spark and mote.color.g > mote.color.r > 0
}
