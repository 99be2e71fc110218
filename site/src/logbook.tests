import random
import shading { vec2 }
import ./companion { Companion }
import ./helpers { Watch, run_steps, run_until, run_until_flare, tap }
import ./light_curve { readings_kept }
import ./usual_gap { UsualGap }
import ./world { World }

fn timing(row: Row) -> (Int, Int, Int?, Int, F32, Bool) {
  (row.number, row.began, row.gap.map(gap => Int(gap)), row.lasted, row.peak, row.is_over)
}

fn is_balanced(row: Row) -> Bool {
  gas = row.gas()
  gas.before + gas.arrived - gas.swallowed - gas.flung_off == gas.after
}

test "a row is added as its flare is counted, and runs until the reading that ends it" {
  var watch = Watch {}
  watch.see([1, 12])
  expect watch.logbook.rows.is_empty()
  watch.see([13])
  expect watch.logbook.rows.map(timing) == [(1, 2, none, 0, 13, false)]
  watch.see([6, 20, 5])
  expect watch.logbook.rows.map(timing) == [(1, 2, none, 3, 20, false)]
  watch.see([4, 14, 1, 11])
  expect watch.logbook.rows.map(timing) == [(1, 2, none, 4, 20, true), (2, 7, 5, 1, 14, true)]
}

test "a flare whose peak has left the curve by the time that it ends still has it in its row" {
  var watch = Watch {}
  watch.see([13, 50])
  watch.see(List.filled(readings_kept, F32(20)))
  watch.see([1])
  expect watch.curve.flares.recent.is_empty()
  expect watch.logbook.rows.map(timing) == [(1, 0, none, 1202, 50, true)]
}

test "the latest 100 rows are kept, and the usual gap still counts the others" {
  var watch = Watch {}
  watch.see([13, 1, 1, 1, 1, 1, 1, 1, 1, 1])
  for _ in 0..99 { watch.see([13, 1]) }
  expect (watch.logbook.rows.size, watch.logbook.dropped) == (100, 0)
  for _ in 0..3 { watch.see([13, 1]) }
  expect watch.logbook.rows.map(row => Int(row.number)) == List.filled_by(100, k => k + 4)
  expect watch.logbook.dropped == 3
  expect watch.logbook.usual_gaps.lines()
    == [UsualGap { feed: 100, count: 102, mean: 2, shortest: 2, longest: 10 }]
}

// A reading's brightness, and what went into the disk since the one before it.
data Tenth { light: F32, feed: Feed, poured: Int }

// README.md's rules for a row, worked out from the whole story at once.
fn slow_rows(story: [Tenth]) -> List<Row> {
  var rows = List<Row>(), from = 0, at = 0
  while story[at..].find_where(tenth => tenth.light > 12) is some(wait) {
    began = at + wait
    end = story[began..].find_where(tenth => tenth.light < 5)
    at = began + (end else story.size - 1 - began)
    before = story[from..=began]
    rows.push(Row {
      number: rows.size + 1,
      began,
      gap: if rows.is_empty() { none } else { Size(began + 1 - from) },
      lasted: at - began,
      peak: story[began..=at].map(tenth => tenth.light).max() else 0,
      feed: if before.all(tenth => tenth.feed == before[0].feed) { before[0].feed } else { none },
      is_poured: before.any(tenth => tenth.poured > 0),
      is_over: end is not none,
      first: Reading { brightness: story[began].light, hot_share: 0 },
      last: Reading { brightness: story[at].light, hot_share: 0 },
    })

    (from, at) = (began + 1, at + 1)
  }

  rows
}

fn slow_usual_gaps(rows: [Row]) -> List<UsualGap> {
  var lines = List<UsualGap>()
  for feed in 0..=200 {
    gaps = rows.filter(row => row.feed == feed and not row.is_poured).filter_map(row => row.gap)
    (some(shortest), some(longest)) = (gaps.min(), gaps.max()) else continue
    mean = (F64(gaps.sum()) / F64(gaps.size) + 0.5).floor().to_int_clamped()
    lines.push(UsualGap { feed, count: gaps.size, mean, shortest, longest })
  }

  lines
}

type Length = Int where 0 <= it <= 1500

test "in any story, the logbook agrees with one that's worked out at the end" (
  seed: u32,
  length: Length,
) {
  var rng = random.new(seed), story = List<Tenth>(), feed: Feed = 100, watch = Watch {}
  for _ in 0..length {
    if rng.below(15) == 0 { feed = rng.below(5) * 50 }
    tenth = Tenth { light: F32(rng.below(20)), feed, poured: rng.below(30) / 29 }
    story.push(tenth)
    watch.see([tenth.light], feed: feed, poured: tenth.poured)
  }

  rows = slow_rows(story)
  expect watch.logbook.dropped == max(rows.size - 100, 0)
  expect watch.logbook.rows == rows[watch.logbook.dropped..]
  expect watch.logbook.usual_gaps.lines() == slow_usual_gaps(rows)
}

test "left alone, the disk's first five flares are logged, and outlast the curve" {
  set_time_limit(5m)
  var world = World()
  run_until(edit world, 125)
  rows = copy world.logbook.rows
  expect rows.map(row => row.began) == [60, 341, 570, 779, 1056]
  expect rows.map(row => row.gap) == [none, 281, 229, 209, 277]
  expect rows.map(row => row.lasted) == [63, 66, 65, 71, 67]
  expect rows.map(row => row.peak.round()) == [41, 36, 31, 28, 31]
  expect rows.all(row => row.is_over and is_balanced(row))
  expect rows.all(row => row.feed == 100 and not row.is_poured)
  expect rows[0].gas() == Balance {
    before: 169_118_682,
    arrived: 22_864_535,
    swallowed: 75_663_026,
    flung_off: 16_194_670,
    after: 100_125_521,
  }

  expect world.logbook.usual_gaps.lines()
    == [UsualGap { feed: 100, count: 4, mean: 249, shortest: 209, longest: 281 }]

  run_until(edit world, 140)
  expect world.curve.flares.recent[0].number == 2 and world.logbook.rows[..5] == rows
}

test "a flood is one flare, which is still under way after 150 days" {
  set_time_limit(5m)
  var world = World(Companion { feed: 200 })
  run_until(edit world, 150)
  [row] = world.logbook.rows else panic("there should be one row")
  expect (row.began, row.lasted, row.feed, row.is_over) == (27, 1473, 200, false)
  expect is_balanced(row) and row.gas().after == world.disk.held().total()
}

test "a row has no Feed if that changed since the previous flare began, and the next has the new one" {
  set_time_limit(5m)
  var world = World()
  run_until(edit world, 65)
  world.companion.feed = 70
  run_until(edit world, 177)
  rows = world.logbook.rows
  expect rows.map(row => row.feed) == [100, 100, 100, none, 70, 70]
  expect rows[3..].map(row => (row.began, row.is_over))
    == [(908, true), (1376, true), (1742, false)]
  expect world.logbook.usual_gaps.lines().map(line => (line.feed, line.count, line.mean))
    == [(70, 2, 417), (100, 2, 255)]
}

test "a Feed that's moved and moved back has changed, if the disk ran at it for even one step" {
  set_time_limit(3m)
  (steps, feed) = each((60, none), (1, none), (0, some(100)))
  var world = World()
  run_until(edit world, 20)
  world.companion.feed = 90
  run_steps(edit world, steps)
  world.companion.feed = 100
  run_until(edit world, 45)
  expect world.logbook.rows is [first, second] and first.feed == 100 and second.feed == feed
  expect world.logbook.usual_gaps.lines().is_empty() == (feed is none)
}

test "a Feed that's moved just as a flare has begun holds for all of the next gap" {
  set_time_limit(3m)
  var world = World()
  run_until_flare(edit world, 1)
  world.companion.feed = 90
  run_until(edit world, 45)
  expect world.logbook.rows.map(row => row.feed) == [100, 90]
}

test "a tap marks the next flare as poured, whether or not it sets it off, and no other" {
  set_time_limit(3m)

  // On Day 26 the disk is only full enough on one side.
  (y, began) = each((-24.25, 294), (24.25, 336))
  var world = World()
  run_until(edit world, 26)
  tap(edit world, vec2(0, F32(y)))
  run_until(edit world, 65)
  rows = world.logbook.rows
  expect rows.map(row => row.is_poured) == [false, true, false]
  expect rows[1].began == began and rows[1].feed == 100
  expect world.logbook.usual_gaps.lines() is [line] and line.count == 1 and rows[2].gap == line.mean
}

test "gas is poured when it lands, so a tap that's in flight as a flare begins marks the next" {
  set_time_limit(3m)
  (radius, marks) = each((120, [false, true]), (24, [true, true]))
  var world = World()
  run_steps(edit world, 345)  // The first flare begins at step 360.
  tap(edit world, vec2(0, F32(radius)))
  run_until(edit world, 45)
  expect world.logbook.rows.map(row => row.is_poured) == marks
}

test "in the experiment that the help suggests, more Feed has the shorter mean gap" {
  set_time_limit(5m)
  var world = World()
  run_until_flare(edit world, 5)
  world.companion.feed = 80
  run_until_flare(edit world, 10)
  [less, more] = world.logbook.usual_gaps.lines() else panic("there should be two lines")
  expect (less.feed, more.feed) == (80, 100)
  expect more.mean < less.mean
}
