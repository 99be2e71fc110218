import shading { vec2 }
import ./companion { Companion }
import ./helpers { run_until, tap }
import ./light_curve { readings_kept }
import ./world { World }

// A curve and its logbook, with made-up light in place of a disk.
type Watch { curve: LightCurve = LightCurve(), logbook: Logbook = Logbook() }

fn Watch.see(edit self, brightnesses: [F32]) {
  for brightness in brightnesses {
    @curve.add(Reading { brightness, hot_share: 0 })
    @logbook.follow(@curve)
  }
}

fn timing(row: Row) -> (Int, Int, Int?, Int, F32, Bool) {
  (row.number, row.began, row.gap.map(gap => Int(gap)), row.lasted, row.peak, row.is_over)
}

fn is_balanced(row: Row) -> Bool {
  gas = row.gas()
  gas.before + gas.arrived - gas.swallowed - gas.flung_off == gas.after
}

test "a row is added as its flare is counted, and runs until the reading that ends it" {
  var watch = Watch {}
  watch.see([1, 12])
  expect watch.logbook.rows.is_empty()
  watch.see([13])
  expect watch.logbook.rows.map(timing) == [(1, 2, none, 0, 13, false)]
  watch.see([6, 20, 5])
  expect watch.logbook.rows.map(timing) == [(1, 2, none, 3, 20, false)]
  watch.see([4, 14, 1, 11])
  expect watch.logbook.rows.map(timing) == [(1, 2, none, 4, 20, true), (2, 7, 5, 1, 14, true)]
}

test "a flare whose peak has left the curve by the time that it ends still has it in its row" {
  var watch = Watch {}
  watch.see([13, 50])
  watch.see(List.filled(readings_kept, F32(20)))
  watch.see([1])
  expect watch.curve.flares.is_empty()
  expect watch.logbook.rows.map(timing) == [(1, 0, none, 1202, 50, true)]
}

test "left alone, the disk's first five flares are logged, and outlast the curve" {
  set_time_limit(5m)
  var world = World()
  run_until(edit world, 125)
  rows = copy world.logbook.rows
  expect rows.map(row => row.began) == [60, 341, 570, 779, 1056]
  expect rows.map(row => row.gap) == [none, 281, 229, 209, 277]
  expect rows.map(row => row.lasted) == [63, 66, 65, 71, 67]
  expect rows.map(row => row.peak.round()) == [41, 36, 31, 28, 31]
  expect rows.all(row => row.is_over and is_balanced(row))
  expect rows.all(row => row.feed == 100 and not row.is_poured)
  expect rows[0].gas() == FlareGas {
    before: 169_118_682,
    arrived: 22_864_535,
    swallowed: 75_663_026,
    flung_off: 16_194_670,
    after: 100_125_521,
  }

  run_until(edit world, 140)
  expect world.curve.flares[0].number == 2 and world.logbook.rows[..5] == rows
}

test "a flood is one flare, which is still under way after 150 days" {
  set_time_limit(5m)
  var world = World(Companion { feed: 200 })
  run_until(edit world, 150)
  [row] = world.logbook.rows else panic("there should be one row")
  expect (row.began, row.lasted, row.feed, row.is_over) == (27, 1473, 200, false)
  expect is_balanced(row) and row.gas().after == world.disk.held().total()
}

test "a row has no Feed if that changed since the previous flare began, and the next has the new one" {
  set_time_limit(5m)
  var world = World()
  run_until(edit world, 65)
  world.companion.feed = 70
  run_until(edit world, 177)
  rows = world.logbook.rows
  expect rows.map(row => row.feed) == [100, 100, 100, none, 70, 70]
  expect rows[3..].map(row => (row.began, row.is_over))
    == [(908, true), (1376, true), (1742, false)]
}

test "a Feed that's moved and moved back has changed, if the disk ran at it for even one step" {
  set_time_limit(3m)
  (steps, feed) = each((60, none), (1, none), (0, some(100)))
  var world = World()
  run_until(edit world, 20)
  world.companion.feed = 90
  for _ in 0..steps { world.step() }
  world.companion.feed = 100
  run_until(edit world, 45)
  expect world.logbook.rows is [first, second] and first.feed == 100 and second.feed == feed
}

test "a Feed that's moved just as a flare has begun holds for all of the next gap" {
  set_time_limit(3m)
  var world = World()
  while world.logbook.rows.is_empty() { world.step() }
  world.companion.feed = 90
  run_until(edit world, 45)
  expect world.logbook.rows.map(row => row.feed) == [100, 90]
}

test "a tap marks the next flare as poured, whether or not it sets it off, and no other" {
  set_time_limit(3m)

  // On Day 26 the disk is only full enough on one side.
  (y, began) = each((-24.25, 294), (24.25, 336))
  var world = World()
  run_until(edit world, 26)
  tap(edit world, vec2(0, F32(y)))
  run_until(edit world, 65)
  rows = world.logbook.rows
  expect rows.map(row => row.is_poured) == [false, true, false]
  expect rows[1].began == began and rows[1].feed == 100
}

test "gas is poured when it lands, so a tap that's in flight as a flare begins marks the next" {
  set_time_limit(3m)
  (radius, marks) = each((120, [false, true]), (24, [true, true]))
  var world = World()
  for _ in 0..345 { world.step() }  // The first flare begins at step 360.
  tap(edit world, vec2(0, F32(radius)))
  run_until(edit world, 45)
  expect world.logbook.rows.map(row => row.is_poured) == marks
}
