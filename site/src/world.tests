import shading
import ./cell { heats_above }
import ./helpers { leave_stream, run_steps, run_until, tap }
import ./rings { cell_count }

test "the disk begins cold, more than half full, and with all four dyes" {
  disk = World().disk
  expect disk.cells.all(cell => not cell.is_hot)
  expect disk.held().total() > cell_count * heats_above / 2
  expect Dye.all.all(dye => disk.supplied.of(dye) > disk.held().total() / 5)
}

// The share of cells that are hot at the end of each day, as a percentage.
fn hot_by_day(feed: companion.Feed, days: Int) -> List<Int> {
  var world = World(Companion { feed }), shares = List<Int>()
  for day in 1..=days {
    run_until(edit world, day)
    shares.push((world.disk.cells.count(cell => cell.is_hot) * 100).ceil_div(cell_count))
  }

  shares
}

test "at the usual feed, the disk flares every few weeks and rests in between" {
  set_time_limit(3m)
  hot = hot_by_day(100, 100)
  var starts = List<Int>()
  for day in 1..hot.size {
    if hot[day - 1] < 40 <= hot[day] { starts.push(day) }
  }

  expect starts.size >= 3 and starts[0] < 12
  for k in 1..starts.size {
    expect 14 <= starts[k] - starts[k - 1] <= 42
    expect hot[starts[k - 1]..starts[k]].count(share => share == 0) >= 7
  }
}

test "a trickle never heats the disk" {
  set_time_limit(3m)
  expect hot_by_day(30, 60).all(share => share == 0)
}

test "a flood never lets it cool" {
  set_time_limit(3m)
  expect hot_by_day(200, 60)[15..].all(share => share > 10)
}

test "the first flare shows in the light curve, at over twenty times the resting brightness" {
  var world = World()
  expect 0.7 < world.curve.latest().brightness < 2
  run_until(edit world, 16)
  expect world.curve.taken == 16 * readings_per_day + 1
  expect world.curve.flares.recent is [flare] and flare.is_over and 20 < flare.peak < 60
  expect 0.7 < world.curve.latest().brightness < 2
}

test "left alone, the count of flares goes up on Days 6, 34, 57, 77 and 105" {
  set_time_limit(5m)
  var world = World(), days = List<Int>()
  while world.day() < 120 {
    world.step()
    if world.curve.flares.count > days.size { days.push(world.day()) }
  }

  expect days == [6, 34, 57, 77, 105]
}

test "five outbursts are five flares, though a stream by the star keeps the disk bright" {
  set_time_limit(5m)
  var world = World()
  leave_stream(edit world, 200, shading.vec2(0, 8))
  run_until(edit world, 120)
  expect world.curve.flares.count == 5
  expect world.curve.flares.recent.count(flare => flare.is_over and flare.peak > 30) == 5
}

test "a held stream sets off a flare in a disk that would have stayed cold" {
  var world = World(Companion { feed: 0 })
  world.spouts.flow = 100
  world.spouts.press(1, shading.vec2(0, 30), :jade)
  run_until(edit world, 4)
  expect world.curve.flares.count == 1
}

test "the stream stays joined to the companion when that moves" {
  var world = World()
  world.move_companion(-1)
  newest = world.parcels.last() else panic("there's no stream")
  expect (newest.at() - shading.direction(-1) * companion.tip).length() < 2
}

test "the heaviest pouring, on the star itself and far outside, is taken in and then drains away" {
  set_time_limit(3m)
  var world = World(Companion { feed: 200 })
  world.spouts.flow = 200
  for finger in 0..10 {
    world.spouts.press(finger, shading.vec2(F32(finger * finger) * 3, 0), Dye.all[finger % 4])
  }

  run_until(edit world, 10)
  expect world.curve.latest().brightness > 30

  world.companion.feed = 0
  for finger in 0..10 { world.spouts.let_go(finger, false) }
  run_until(edit world, 40)
  expect world.parcels.is_empty() and world.curve.latest().hot_share == 0
}

test "a world that's fed and poured into keeps the figures and the curve that it has always had" {
  set_time_limit(2m)
  var world = World()
  world.spouts.press(1, shading.vec2(0, 39), :jade)
  run_until(edit world, 16)
  disk = world.disk
  books = [disk.held(), disk.swallowed, disk.flung_off, disk.supplied].map(gas => gas.total())
  light = world.curve.readings.sum(reading => (reading.brightness * 1000).to_int_clamped())
  expect books == [136_654_975, 85_047_299, 19_711_689, 241_413_963]
  expect (light, world.curve.flares.count) == (2_229_811, 1)
}

test "all of a tap lands in its own dye, even if the companion moves while it's falling" {
  var world = World(Companion { feed: 0 })
  before = world.disk.supplied
  tap(edit world, shading.vec2(0, each(0, 30, 48.5, 120)))
  run_steps(edit world, 5)
  world.move_companion(-1)
  run_until(edit world, 6)

  // That's ten steps, at 40% of 72,000 units each.
  expect world.disk.supplied == Gas { ..before, rose: before.rose + 288_000 }
  expect world.parcels.is_empty()
}

test "a stream stays below the finger that pours it when the phone is turned" {
  var world = World(Companion { feed: 0 })
  world.spouts.press(1, shading.vec2(0, 60), :rose)
  run_steps(edit world, 30)
  world.move_companion(-1.05)
  expect world.parcels.size == 120
  expect world.parcels.count(parcel => parcel.at().y < 45) == 0
}

test "wherever the companion goes, only its own gas goes with it" (x: i8, y: i8, steps: u8) {
  var world = World()
  world.spouts.press(1, shading.vec2(F32(x), F32(y)), :rose)
  run_steps(edit world, steps % 50 + 1)
  before = copy world.parcels
  turn = F32(steps) / 40
  world.move_companion(world.companion.bearing + turn)

  // The companion's gas is all amber for its first ten days.
  for k, parcel in before {
    place = if parcel.dye == :amber {
      parcel.at().rotate(shading.direction(turn))
    } else {
      parcel.at()
    }

    expect (world.parcels[k].at() - place).length() < 0.01
  }
}

// Runs a world for some days, and returns the most cells that were hot at once.
fn most_hot_in(edit world: World, days: Int) -> Int {
  var most = 0
  for _ in 0..days * steps_per_day {
    world.step()
    most = max(most, world.disk.cells.count(cell => cell.is_hot))
  }

  most
}

test "a tap sets off a full disk, from a third to four fifths of the way out" {
  set_time_limit(3m)
  var world = World(Companion { feed: 0 })
  tap(edit world, shading.direction(each(0, 2, 4)) * each(16.2, 23, 31, 39))
  expect most_hot_in(edit world, 4) > cell_count / 2 and world.curve.flares.count == 1
}

test "by the star or the rim it takes a greater flow, and the least flow does nothing" {
  set_time_limit(3m)
  var world = World(Companion { feed: 0 })
  (radius, flow, flares) = each((8, 40, 0), (8, 200, 1), (45, 40, 0), (45, 200, 1), (30, 10, 0))
  world.spouts.flow = flow
  tap(edit world, shading.vec2(0, F32(radius)))
  run_until(edit world, 6)
  expect world.curve.flares.count == flares
}

test "just under a third of the way out, a tap can fall short of tipping any cell" {
  var world = World(Companion { feed: 0 })
  tap(edit world, shading.vec2(15, 0))
  expect most_hot_in(edit world, 4) == 0
}

test "the same tap fizzles just after a flare, and sets one off once the disk has refilled" {
  set_time_limit(3m)
  var world = World()
  run_until(edit world, 14)
  tap(edit world, shading.vec2(0, 35))
  expect 0 < most_hot_in(edit world, 4) < 60
  expect world.phase_called_for() == :storing_gas and world.curve.flares.count == 1

  expect most_hot_in(edit world, 9) == 0
  var untapped = copy world
  expect most_hot_in(edit untapped, 4) == 0
  tap(edit world, shading.vec2(0, 35))
  expect most_hot_in(edit world, 4) > cell_count / 2 and world.curve.flares.count == 2
}

test "even the heaviest tap fizzles in a disk that has drained for two months" {
  set_time_limit(3m)
  var drained = World(Companion { feed: 0 })
  run_until(edit drained, 60)
  drained.spouts.flow = 200
  for radius in [0, 8, 15, 23, 31, 39, 45] {
    var world = copy drained
    tap(edit world, shading.vec2(0, F32(radius)))
    expect 0 < most_hot_in(edit world, 6) < cell_count / 8
    expect world.curve.flares.count == 0 and world.curve.latest().hot_share == 0
  }
}

// The fewest steps for which any cell stayed hot, stayed cold, and took to do one and then the
// other.
data Spells { hot: Int? = none, cold: Int? = none, both: Int? = none }

fn shortest_spells(edit world: World, days: Int) -> Spells {
  var shortest = Spells {}, flips = List.filled(cell_count, List<Int>())
  for step in 0..days * steps_per_day {
    world.step()
    for id, cell in world.disk.cells {
      // Every cell begins cold, so a hot one has flipped an odd number of times.
      count = flips[id].size
      if cell.is_hot == (count % 2 == 1) { continue }
      flips[id].push(step)
      if count < 1 { continue }
      edit ended = if cell.is_hot { shortest.cold } else { shortest.hot }
      keep_least(edit ended, step - flips[id][count - 1])
      if count > 1 { keep_least(edit shortest.both, step - flips[id][count - 2]) }
    }
  }

  shortest
}

fn keep_least(edit least: Int?, steps: Int) { least = min(least else steps, steps) }

test "left alone, a cell stays hot or cold for a tenth of a day, and takes a third to do both" {
  set_time_limit(5m)
  var world = World(Companion { feed: each(100, 130, 200) })
  expect shortest_spells(edit world, 60)
      is Spells { hot: some(hot), cold: some(cold), both: some(both) }
    and hot >= 6
    and cold >= 6
    and both >= 20
}

test "under the heaviest pouring a cell can flip twice as soon, but is no quicker to do both" {
  set_time_limit(5m)
  var world = World()
  world.spouts.flow = 200
  radius: F32 = each(8, 20, 35)
  for finger in 0..each(1, 3, 10) { world.spouts.press(finger, shading.vec2(0, radius), :jade) }
  expect shortest_spells(edit world, 20)
      is Spells { hot: some(hot), cold: some(cold), both: some(both) }
    and hot >= 3
    and cold >= 3
    and both >= 20
}

test "under one full stream near the star, a cell has been seen to do both in 12 steps" {
  set_time_limit(5m)
  var world = World(), flips = List<(Int, Bool)>()
  leave_stream(edit world, 200, shading.vec2(10, 0))
  while world.steps < 3771 {
    was_hot = world.disk.cells[360].is_hot
    world.step()
    if world.disk.cells[360].is_hot != was_hot { flips.push((world.steps, not was_hot)) }
  }

  expect flips[flips.size - 3..] == [(3759, true), (3763, false), (3771, true)]
}
