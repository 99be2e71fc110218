import shading { vec2 }
import test_tabs { css, wait }
import ./helpers { open_world, point_at }

with test_tabs

test "the caption counts days and flares, and says what the disk is doing" {
  set_time_limit(12m)
  tab = open_world()
  expect tab.texts(css(".tally")) == ["Day 0 · 0 flares"]
  expect tab.texts(css(".phase strong")) == ["Storing gas"]
  wait(9500ms)
  expect tab.texts(css(".tally")) == ["Day 9 · 1 flare"]
  expect tab.texts(css(".phase strong")) == ["Flare"]
  expect tab.has_text(css(".phase"), "the star swallows what was stored")
}

test "the hint goes once the viewer has poured" {
  set_time_limit(12m)
  tab = open_world()
  expect tab.is_visible("Press and hold anywhere to pour gas.")
  point_at(tab, vec2(0, 20))
  tab.pointer_down()
  expect not tab.is_visible("Press and hold anywhere to pour gas.")
}

test "the caption says that an unfed disk is draining, and forgets that on starting over" {
  set_time_limit(12m)
  tab = open_world(1280, 760)
  tab.type("Feed", "0")
  tab.click("Start over")

  // That's under a day after the title goes up.
  wait(4500ms)
  expect tab.texts(css(".phase strong")) == ["Draining"]
  expect tab.has_text(css(".phase"), "Gas leaves faster than it arrives")
  tab.click("Start over")
  expect tab.texts(css(".phase strong")) == ["Storing gas"]
}

test "under a stream in a thin disk, each title stays on the page for a day" {
  set_time_limit(12m)
  tab = open_world()
  tab.type("Feed", "0")
  tab.click("Start over")
  tab.click("Fast")
  wait(30s)
  tab.click("Usual")
  tab.click("Leave streams running")
  point_at(tab, vec2(0, 39))
  tab.pointer_down()
  tab.pointer_up()

  // Each frame is a tenth of a day.
  var shown = tab.texts(css(".phase > *")), changes = List<Int>()
  for frame in 0..200 {
    wait(100ms)
    now = tab.texts(css(".phase > *"))
    if now != shown { changes.push(frame) }
    shown = now
  }

  expect changes.size >= 5
  for k in 1..changes.size { expect changes[k] - changes[k - 1] >= 10 }
}
