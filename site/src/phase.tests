import ./companion { Companion }
import ./world { World, steps_per_day }

// The phases that a new world goes through, without repeats.
fn phases(feed: companion.Feed, days: Int) -> List<Phase> {
  var world = World(Companion { feed }), seen = List<Phase>()
  for _ in 0..days * steps_per_day {
    world.step()
    if seen.last() != phase_of(world.curve) { seen.push(phase_of(world.curve)) }
  }

  seen
}

test "a flare is told in order, from storing gas to storing gas" {
  expect phases(100, 15) == [:resting, :sparking, :spreading, :flaring, :cooling, :resting]
}

test "a flooded disk ends up stuck hot" {
  set_time_limit(2m)
  expect phases(200, 25).last() == Phase.steady
}

test "an empty disk is running dry" { expect phase_of(LightCurve()) == :starved }
