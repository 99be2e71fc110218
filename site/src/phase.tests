import shading
import ./companion { Companion }
import ./world { World, steps_per_day }

// The phases that a new world goes through, without repeats.
fn phases(feed: companion.Feed, days: Int) -> List<Phase> {
  var world = World(Companion { feed }), seen = List<Phase>()
  for _ in 0..days * steps_per_day {
    world.step()
    if seen.last() != phase_of(world.curve) { seen.push(phase_of(world.curve)) }
  }

  seen
}

test "a flare is told in order, from storing gas to storing gas" {
  expect phases(100, 15) == [:resting, :sparking, :spreading, :flaring, :cooling, :resting]
}

test "a flooded disk ends up stuck hot" {
  set_time_limit(2m)
  expect phases(200, 25).last() == Phase.steady
}

test "an empty disk is running dry" { expect phase_of(LightCurve()) == :starved }

// Runs a world on to the start of a day, and returns the titles that it shows, without repeats.
fn titles_until(edit world: World, day: Int) -> List<Text> {
  var seen: List<Text> = [title(phase_of(world.curve))]
  while world.day() < day {
    world.step()
    shown = title(phase_of(world.curve))
    if seen.last() != shown { seen.push(shown) }
  }

  seen
}

// The titles of a disk that stores gas, and then flares this many times.
fn told_in_order(flares: Int) -> List<Text> {
  var titles: List<Text> = ["Storing gas"]
  for _ in 0..flares {
    titles.extend(["A hot patch", "Heat front", "Flare", "Cooling", "Storing gas"])
  }

  titles
}

test "left alone, each of the first four flares is told in order" {
  set_time_limit(5m)
  var world = World()
  expect titles_until(edit world, 90) == told_in_order(4)
}

test "so are the flares at a feed of 110%, whose light dips a little before their peaks" {
  set_time_limit(5m)
  var world = World(Companion { feed: 110 })
  expect titles_until(edit world, 100) == told_in_order(5)
}

// The phase of a disk that's losing hot cells, and has been this bright.
fn phase_after(brightnesses: [F32]) -> Phase {
  var curve = LightCurve()
  for at, brightness in brightnesses {
    curve.add(Reading { brightness, hot_share: 0.7 - F32(at) / 100 })
  }

  phase_of(curve)
}

test phase_after {
  [20, 21, 22, 23, 24, 25]         => :spreading
  [25, 24.6, 24.2, 23.8, 23.4, 23] => :spreading
  [25, 24.4, 23.8, 23.2, 22.6, 22] => :cooling
  [25, 22, 19, 16, 13, 13.1]       => :spreading
}

fn title_on(edit world: World, day: Int) -> Text {
  titles_until(edit world, day).last() else panic("there's always a title")
}

test "with no feed or just a trickle, the disk is draining" {
  set_time_limit(5m)
  var world = World(Companion { feed: each(0, 30) })
  expect titles_until(edit world, 10) == ["Storing gas", "Draining"]
  expect titles_until(edit world, 61) == ["Draining"]
}

test "when the feed is cut, the disk stores what's still landing, then drains, then runs dry" {
  set_time_limit(5m)
  var world = World()
  _ = titles_until(edit world, 15)
  world.companion.feed = 0
  expect titles_until(edit world, 21) == ["Storing gas"]
  expect titles_until(edit world, 35) == ["Storing gas", "Draining"]
  expect titles_until(edit world, 150) == ["Draining", "Running dry"]
}

test "a stream that the viewer leaves running counts as much as the companion's" {
  set_time_limit(5m)
  var world = World(Companion { feed: 0 })
  expect title_on(edit world, 90) == "Draining"
  world.spouts.press(1, shading.vec2(0, 39), :jade)
  world.spouts.let_go(1, true)
  _ = titles_until(edit world, 95)
  titles = titles_until(edit world, 111)
  expect titles.has("Storing gas") and not titles.has("Draining")
}
