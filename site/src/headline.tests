import shading { vec2 }
import ./companion { Companion }
import ./helpers { flooded_world, leave_stream, told_in_order }
import ./world { World, steps_per_day }

test "a title that has had its day gives way to the one that's right then, not one in between" {
  var headline = Headline(:storing_gas), shown = List<Phase>()
  for right in List.filled(9, Phase.hot_patch) + List.filled(14, Phase.heat_front) + [:flare] {
    headline.follow(right)
    shown.push(headline.shown)
  }

  expect shown == List.filled(9, Phase.storing_gas) + List.filled(14, Phase.heat_front) + [:flare]
}

// Runs a world on to the start of a day, and returns the titles that it shows, without repeats.
// Each has to be right as it goes up, and stand for a day, and no longer unless it's still right.
fn shown_until(edit world: World, day: Int) -> List<Text> {
  var seen: List<Text> = [world.headline.shown.title], went_up: Int? = none
  while world.day() < day {
    before = world.headline.shown
    world.step()
    is_new = world.headline.shown != before
    if went_up is some(step) {
      expect world.headline.shown
        == (if world.steps - step < steps_per_day { before } else { world.phase_called_for() })
    }

    if is_new {
      expect world.headline.shown == world.phase_called_for()
      went_up = world.steps
      seen.push(world.headline.shown.title)
    }
  }

  seen
}

test "left alone, five flares are each shown in order, with no title held over another" {
  set_time_limit(5m)
  var world = World()
  expect shown_until(edit world, 120) == told_in_order(5)
}

test "a stream in a thin disk shows each title for a day, and ends up simmering with no flare" {
  set_time_limit(5m)
  var world = World(Companion { feed: 0 })
  _ = shown_until(edit world, 90)
  leave_stream(edit world, 40, vec2(0, 39))
  expect shown_until(edit world, 140).size > 10
  expect shown_until(edit world, 171) == ["Simmering"] and world.curve.flares.count == 0
}

test "when a flood is cut off, its flare plays out with no simmering" {
  set_time_limit(5m)
  var world = flooded_world(each(true, false))
  _ = shown_until(edit world, 30)
  world.companion.feed = 0
  expect shown_until(edit world, 60) == ["Stuck hot", "Flare", "Cooling", "Draining"]
}
