import shading { vec2 }
import test_tabs { css, wait }
import ./helpers { open_world, point_at }

with test_tabs

test "the caption counts days and flares, and says what the disk is doing" {
  set_time_limit(12m)
  tab = open_world()
  expect tab.texts(css(".tally")) == ["Day 0 · 0 flares"]
  expect tab.texts(css(".phase strong")) == ["Storing gas"]
  wait(9500ms)
  expect tab.texts(css(".tally")) == ["Day 9 · 1 flare"]
  expect tab.texts(css(".phase strong")) == ["Flare"]
  expect tab.has_text(css(".phase"), "the star swallows what was stored")
}

test "the hint goes once the viewer has poured" {
  set_time_limit(12m)
  tab = open_world()
  expect tab.is_visible("Press and hold anywhere to pour gas.")
  point_at(tab, vec2(0, 20))
  tab.pointer_down()
  expect not tab.is_visible("Press and hold anywhere to pour gas.")
}

test "the caption says that an unfed disk is draining, and forgets that on starting over" {
  set_time_limit(12m)
  tab = open_world(1280, 760)
  tab.type("Feed", "0")
  tab.click("Start over")
  wait(5s)
  expect tab.texts(css(".phase strong")) == ["Draining"]
  expect tab.has_text(css(".phase"), "Gas leaves faster than it arrives")
  tab.click("Start over")
  expect tab.texts(css(".phase strong")) == ["Storing gas"]
}
