import ./companion { Companion }
import ./helpers { run_until }
import ./world { World }

// What a disk did over some days. `flares` has the day on which each began, and a step is hot if
// any cell is.
data Record { flares: List<Int> = [], hot_steps: Int = 0, cold_steps: Int = 0, landed: Int = 0 }

fn watch_until(edit world: World, day: Int) -> Record {
  var record = Record {}
  before = world.curve.latest().books
  while world.day() < day {
    count = world.curve.flares.count
    world.step()
    if world.curve.flares.count > count { record.flares.push(world.day()) }
    if world.disk.cells.any(cell => cell.is_hot) {
      record.hot_steps += 1
    } else {
      record.cold_steps += 1
    }
  }

  after = world.curve.latest().books
  Record { ..record, landed: after.supplied - before.supplied }
}

// There were several flares, and each began this many days after the one before.
fn Record.flares_every(self, least: Int, most: Int) -> Bool {
  @flares.size >= 2 and every k in 1..@flares.size { least <= @flares[k] - @flares[k - 1] <= most }
}

// The words pick the test, so a setting that's given the wrong line fails.
fn expect_forecast_comes_true(edit world: World) {
  match forecast_for(world.companion.feed, world.headline.shown) {
    "Off. The disk gets only what you pour." => {
      record = watch_until(edit world, 60)
      expect record.landed == 0 and record.hot_steps == 0
    }
    "A trickle drains away without a flare." => {
      record = watch_until(edit world, 220)
      expect record.landed > 0 and record.hot_steps == 0 and record.flares.is_empty()

      // It can partly refill a disk that a flare has emptied, but not to what a disk begins with.
      expect world.disk.held().total() < World(Companion { feed: 0 }).disk.held().total()
    }
    "Flares are few and far between." => {
      record = watch_until(edit world, 220)
      expect record.flares_every(35, 180) and record.cold_steps > 4 * record.hot_steps
    }
    "A flare comes every few weeks." => {
      record = watch_until(edit world, 220)
      expect record.flares_every(18, 45) and record.flares.size >= 7
      expect record.cold_steps > record.hot_steps
    }
    "Flares crowd together, and may merge." => {
      record = watch_until(edit world, 220)
      expect record.flares_every(10, 25) and record.flares.size >= 9

      // By now some have merged, at both settings.
      expect world.phase_called_for() == :stuck_hot
    }
    "A flood keeps the disk hot." => {
      // The least of floods has a few ordinary flares first.
      run_until(edit world, 60)
      record = watch_until(edit world, 120)
      expect record.cold_steps == 0

      // Its light may also dip below ×5 once more while it's hot, which parts two flares.
      expect record.flares.is_empty() or (world.companion.feed == 130 and record.flares == [68])
      expect world.curve.flares.under_way() is not none
    }
    else => panic("this line has no test")
  }
}

test "at each setting of the Feed slider, a new disk does what the line below it says" {
  set_time_limit(30m)
  var world = World(Companion { feed: each(0..=20) * 10 })
  expect_forecast_comes_true(edit world)
}

test "gas that's in flight when the feed is turned down sets off one last flare, and no more" {
  set_time_limit(5m)
  var world = World()
  world.companion.feed = each(0, 40)
  expect watch_until(edit world, 15).flares.size == 1
  expect_forecast_comes_true(edit world)
}

test "the line comes true too if the slider is just moved, without starting over" {
  set_time_limit(10m)
  var world = World()
  world.companion.feed = each(70, 80, 120, 130)
  expect_forecast_comes_true(edit world)
}

test "no title but the two for a disk that stays hot changes the line" (feed: Feed, shown: Phase) {
  if shown.title is "Stuck hot" | "Simmering" { return }
  expect forecast_for(feed, shown) == forecast_for(feed, :storing_gas)
}
