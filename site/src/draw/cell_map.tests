import ../rings { Rotation }
import ../world { World, steps_per_day }

fn is_on_diagram(dot: Vec2) -> Bool { 0 <= dot.x < 1 and 0 < dot.y < 1 }

test "at the height of the first flare, the diagram still has a dot for every cell" {
  var world = World()
  for _ in 0..9 * steps_per_day { world.step() }
  surface = Surface(world.disk, Rotation.at(0.0))
  expect surface.patches.items().count(cell => not is_on_diagram(place_on_diagram(cell))) == 0
}
