import ../disk { Disk }
import ../helpers { run_until }
import ../rings { Rotation }
import ../world { World }

fn is_on_diagram(dot: Vec2) -> Bool { 0 <= dot.x < 1 and 0 < dot.y < 1 }

test "at the height of the first flare, the diagram still has a dot for every cell" {
  var world = World()
  run_until(edit world, 9)
  surface = Surface(world.disk, Rotation.at(0.0))
  expect surface.patches.items().count(cell => not is_on_diagram(place_on_diagram(cell))) == 0
}

test "whatever a cell has held, its dot is on the diagram, on its own side of each threshold" (
  poured: u32,
  steps: u8,
) {
  var disk = Disk()
  disk.pour(0, :jade, poured)
  for step in 0..steps % 8 { disk.step(Rotation.at(F64(step))) }
  dot = place_on_diagram(Surface(disk, Rotation.at(0.0)).patches.items()[0])
  expect is_on_diagram(dot)
  for threshold in [cools_below, heats_above] {
    expect (dot.x > across_diagram(threshold)) == (disk.cells[0].density() > threshold)
  }
}
