import shading { vec2 }
import test_tabs { css, wait }
import ./helpers { open_world, press_at, start_over_at_feed, tap_at }

with test_tabs

test "the caption counts days and flares, and says what the disk is doing" {
  set_time_limit(12m)
  tab = open_world()
  expect tab.texts(css(".tally")) == ["Day 0 · 0 flares"]
  expect tab.texts(css(".phase strong")) == ["Storing gas"]
  wait(9500ms)
  expect tab.texts(css(".tally")) == ["Day 9 · 1 flare"]
  expect tab.texts(css(".phase strong")) == ["Flare"]
  expect tab.has_text(css(".phase"), "the star swallows what was stored")
}

test "the hint goes once the viewer has poured" {
  set_time_limit(12m)
  tab = open_world()
  expect tab.is_visible("Press and hold anywhere to pour gas.")
  press_at(tab, vec2(0, 20))
  expect not tab.is_visible("Press and hold anywhere to pour gas.")
}

test "the caption says that an unfed disk is draining, and forgets that on starting over" {
  set_time_limit(12m)
  tab = open_world(1280, 760)
  start_over_at_feed(tab, 0)

  // That's under a day after the title goes up.
  wait(4500ms)
  expect tab.texts(css(".phase strong")) == ["Draining"]
  expect tab.has_text(css(".phase"), "Gas leaves faster than it arrives")
  tab.click("Start over")
  expect tab.texts(css(".phase strong")) == ["Storing gas"]
}

test "under a stream in a thin disk, each title stays on the page for a day" {
  set_time_limit(12m)
  tab = open_world()
  start_over_at_feed(tab, 0)
  tab.click("Fast")
  wait(30s)
  tab.click("Usual")
  tab.click("Leave streams running")
  tap_at(tab, vec2(0, 39))

  // Each frame is a tenth of a day.
  var shown = tab.texts(css(".phase > *")), changes = List<Int>()
  for frame in 0..200 {
    wait(100ms)
    now = tab.texts(css(".phase > *"))
    if now != shown { changes.push(frame) }
    shown = now
  }

  expect changes.size >= 5
  for k in 1..changes.size { expect changes[k] - changes[k - 1] >= 10 }
}
