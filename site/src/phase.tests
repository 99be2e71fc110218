import shading
import ./companion { Companion }
import ./helpers { flooded_world, holding, leave_stream, run_until, told_in_order }
import ./world { World }

// Runs a world on to the start of a day, and returns the titles that are right, without repeats.
fn titles_until(edit world: World, day: Int) -> List<Text> {
  var seen: List<Text> = [world.phase_called_for().title]
  while world.day() < day {
    world.step()
    shown = world.phase_called_for().title
    if seen.last() != shown { seen.push(shown) }
  }

  seen
}

fn title_on(edit world: World, day: Int) -> Text {
  run_until(edit world, day)
  world.phase_called_for().title
}

test "a flare is told in order, from storing gas to storing gas" {
  var world = World()
  expect titles_until(edit world, 15) == told_in_order(1)
}

test "a flooded disk ends up stuck hot" {
  set_time_limit(2m)
  var world = World(Companion { feed: 200 })
  expect title_on(edit world, 25) == "Stuck hot"
}

test "an empty disk is running dry" { expect phase_called_for(LightCurve()) == :running_dry }

test "left alone, each of the first four flares is told in order" {
  set_time_limit(5m)
  var world = World()
  expect titles_until(edit world, 90) == told_in_order(4)
}

test "so are the flares at a feed of 110%, whose light dips a little before their peaks" {
  set_time_limit(5m)
  var world = World(Companion { feed: 110 })
  expect titles_until(edit world, 100) == told_in_order(5)
}

// The phase of a disk that's losing hot cells, and has been this bright.
fn phase_after(brightnesses: [F32]) -> Phase {
  var curve = LightCurve()
  for at, brightness in brightnesses {
    curve.add(Reading { brightness, hot_share: 0.7 - F32(at) / 100 })
  }

  phase_called_for(curve)
}

test phase_after {
  [20, 21, 22, 23, 24, 25]         => :heat_front
  [25, 24.6, 24.2, 23.8, 23.4, 23] => :heat_front
  [25, 24.4, 23.8, 23.2, 22.6, 22] => :cooling
  [25, 22, 19, 16, 13, 13.1]       => :heat_front
}

test "with no feed or just a trickle, the disk is draining" {
  set_time_limit(5m)
  var world = World(Companion { feed: each(0, 30) })
  expect titles_until(edit world, 10) == ["Storing gas", "Draining"]
  expect titles_until(edit world, 61) == ["Draining"]
}

test "when the feed is cut, the disk stores what's still landing, then drains, then runs dry" {
  set_time_limit(5m)
  var world = World()
  run_until(edit world, 15)
  world.companion.feed = 0
  expect titles_until(edit world, 21) == ["Storing gas"]
  expect titles_until(edit world, 35) == ["Storing gas", "Draining"]
  expect titles_until(edit world, 150) == ["Draining", "Running dry"]
}

test "a dry disk that's fed again is storing gas, while it's still dim" {
  set_time_limit(5m)
  var world = World(Companion { feed: 0 })
  expect title_on(edit world, 150) == "Running dry"
  world.companion.feed = 100
  titles = titles_until(edit world, 167)
  expect world.disk.held().total() > 50_000_000 and world.curve.latest().brightness < 0.3
  expect titles == ["Running dry", "Storing gas"]
}

test "a stream that the viewer leaves running counts as much as the companion's" {
  set_time_limit(5m)
  var world = World(Companion { feed: 0 })
  expect title_on(edit world, 90) == "Draining"
  leave_stream(edit world, 40, shading.vec2(0, 39))
  run_until(edit world, 95)
  titles = titles_until(edit world, 111)
  expect titles.has("Storing gas") and not titles.has("Draining")
}

test "a flare is followed straight by storing if the feed refills the disk, and else by draining" {
  set_time_limit(5m)
  var fed = World(Companion { feed: 60 })
  run_until(edit fed, 20)
  expect titles_until(edit fed, 42) == told_in_order(1)

  var unfed = World(Companion { feed: 0 })
  unfed.spouts.flow = 200
  unfed.spouts.press(1, shading.vec2(0, 30), :jade)
  run_until(edit unfed, 1)
  unfed.spouts.let_go(1, false)
  expect titles_until(edit unfed, 18) == ["Heat front", "Flare", "Cooling", "Draining"]
}

// For so many readings, the disk gains this much at each.
data Spell { readings: SpellLength, gain: i8 }
type SpellLength = Int where 1 <= it <= 60
type Spells = List<Spell> where it.size <= 12

// Each change of a cold disk's phase, and the reading that it comes at.
fn changes_during(spells: [Spell]) -> List<(Int, Phase)> {
  var curve = LightCurve(), changes = List<(Int, Phase)>(), held = 100_000_000
  curve.add(Reading { brightness: 1, hot_share: 0, books: holding(held) })
  for spell in spells {
    for _ in 0..spell.readings {
      before = phase_called_for(curve)
      held += spell.gain
      curve.add(Reading { brightness: 1, hot_share: 0, books: holding(held) })
      if phase_called_for(curve) != before {
        changes.push((curve.taken - 1, phase_called_for(curve)))
      }
    }
  }

  changes
}

test "however a cold disk's gas wavers, each title stands for at least four days" (spells: Spells) {
  // Both titles come up, whatever was drawn.
  ending = [Spell { readings: 40, gain: -1 }, Spell { readings: 40, gain: 1 }]
  changes = changes_during(spells + ending + spells)
  expect changes.size >= 2
  for k in 1..changes.size { expect changes[k].0 - changes[k - 1].0 >= 40 }
}

test "a trend is noticed in spite of small turns the other way" {
  (sign, expected) = each((1, Phase.storing_gas), (-1, Phase.draining))
  var spells: List<Spell> = [Spell { readings: 40, gain: i8(-sign) }]
  for _ in 0..3 {
    spells.extend([
      Spell { readings: 12, gain: i8(sign * 3) },
      Spell { readings: 4, gain: i8(-sign) },
    ])
  }

  expect changes_during(spells).last() is some((at, phase)) and phase == expected and at > 40
}

test "a flood stays stuck hot without a break, though its gas rises and falls" {
  set_time_limit(5m)
  var world = flooded_world(each(true, false))
  run_until(edit world, 20)
  expect titles_until(edit world, 61) == ["Stuck hot"]
}

test "when a flood ends, the disk is no longer stuck, and its flare plays out" {
  set_time_limit(5m)
  var world = flooded_world(each(true, false))
  run_until(edit world, 30)
  world.companion.feed = 0
  expect titles_until(edit world, 40) == ["Stuck hot", "Flare"]
  expect titles_until(edit world, 42) == ["Flare", "Cooling"]
  expect titles_until(edit world, 56) == ["Cooling", "Draining"]
}

// The phase after three weeks of steady light, with this much arriving and leaving each day.
fn phase_of_long_flare(arriving: Int, leaving: Int) -> Phase {
  var curve = LightCurve()
  for at in 0..21 * readings_per_day {
    supplied = 160_000_000 + arriving * at / readings_per_day
    held = supplied - leaving * at / readings_per_day
    curve.add(Reading { brightness: 15, hot_share: 0.3, books: holding(held, supplied: supplied) })
  }

  phase_called_for(curve)
}

test phase_of_long_flare {
  2_000_000, 2_000_000 => :stuck_hot
  1_999_999, 1_999_999 => :flare
  8_000_000, 7_000_000 => :stuck_hot
  8_000_000, 9_000_000 => :flare
}

test "a flare is stuck from two weeks after it began, and not a reading sooner" {
  var curve = LightCurve(), phases = List<Phase>()
  for at in 0..200 {
    brightness: F32 = if at < 30 { 11 } else { 20 }
    curve.add(Reading { brightness, hot_share: 0.1, books: holding(0, supplied: at * 1_000_000) })
    phases.push(phase_called_for(curve))
  }

  expect phases.find(:stuck_hot) == 30 + 140
}

test "a hot region that stands under a stream by the rim is simmering, for months" {
  set_time_limit(5m)
  var world = World(Companion { feed: 0 })
  leave_stream(edit world, 40, shading.vec2(0, 45))
  run_until(edit world, 20)
  expect world.headline.shown == :simmering
  expect titles_until(edit world, 121) == ["Simmering"] and world.curve.flares.count == 1
}

test "between the flares that a stream by the star sets off, the disk simmers and is never stuck" {
  set_time_limit(5m)
  var world = World()
  leave_stream(edit world, 200, shading.vec2(0, 8))
  titles = titles_until(edit world, 120)
  expect titles.last() == "Simmering" and not titles.has("Stuck hot")
  expect world.headline.shown == :simmering
}

// The phase at each reading of a disk that has some cell hot all along, and is this bright.
fn phases_of_hot_disk(brightnesses: [F32]) -> List<Phase> {
  var curve = LightCurve(), phases = List<Phase>()
  for brightness in brightnesses {
    curve.add(Reading { brightness, hot_share: 0.1 })
    phases.push(phase_called_for(curve))
  }

  phases
}

test "a disk simmers from two weeks after its last cold reading, and not a reading sooner" {
  var curve = LightCurve(), phases = List<Phase>()
  for at in 0..300 {
    curve.add(Reading { brightness: 4, hot_share: if at == 99 { 0 } else { 0.01 } })
    phases.push(phase_called_for(curve))
  }

  expect phases.find(:simmering) == 100 + 140
}

test "a flare of any length cools before the disk simmers, and a later dip is still simmering" {
  blaze = List.filled(each(150, light_curve.readings_kept + 50), F32(20))
  phases = phases_of_hot_disk(blaze + [6, 4.5, 4, 3.5, 3.5, 3, 2.5, 2, 11, 12.1])
  expect phases[blaze.size..]
    == List.filled(4, Phase.cooling) + List.filled(5, Phase.simmering) + [:flare]
}
