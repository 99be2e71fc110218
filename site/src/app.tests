import shading { vec2 }
import test_tabs { BrowserTab, TestColor, css, open_tab, wait }
import ./helpers {
  color_of, colors_around, is_amber, is_jade, is_rose, is_violet, lightness, logged_flares, look,
  midway, millions_in, open_world, press_at, wait_for_day,
}

with test_tabs

test "the first screen has a white star, in a disk of four dyes, on a dark sky" {
  set_time_limit(12m)
  tab = open_world()
  look(tab)
  expect lightness(color_of(tab, vec2(0, 0))) > 240
  gas = colors_around(tab, 30)
  expect gas.any(is_amber) and gas.any(is_rose) and gas.any(is_violet) and gas.any(is_jade)
  expect lightness(color_of(tab, vec2(45, -45))) < 40
}

test "the first flare comes as README.md's example says" {
  set_time_limit(12m)
  tab = open_world(1280, 760)
  tab.click("Logbook")
  var titles = tab.texts(css(".tally, .phase strong"))
  while not tab.has_text(css(".tally"), "Day 13 ") {
    wait(100ms)
    caption = tab.texts(css(".tally, .phase strong"))
    if caption.last() != titles.last() { titles.extend(caption) }
  }

  expect titles.chunks(2).map(caption => caption.join(": ")) == [
    "Day 0 · 0 flares: Storing gas",
    "Day 4 · 0 flares: A hot patch",
    "Day 5 · 0 flares: Heat front",
    "Day 8 · 1 flare: Flare",
    "Day 11 · 1 flare: Cooling",
    "Day 12 · 1 flare: Storing gas",
  ]

  expect tab.texts(css(".peak")) == ["×41"]
  expect logged_flares(tab).map(flare => flare.line) == ["1 | 6.0 | none | 6.3 | ×41 | 100%"]
  tab.click("Gas of flare 1")
  expect millions_in(tab, ".gas .amount") == ["169.2", "22.9", "75.7", "16.2", "100.2"]
}

test "a browser with no GPU is told why there's no picture" {
  tab = open_tab("/")
  wait(100ms)
  expect tab.is_visible("This page needs a browser with WebGPU.")
}

test "the companion glows orange, and its stream arcs to the rim" {
  set_time_limit(12m)
  tab = open_world()
  look(tab)
  expect is_amber(color_of(tab, vec2(-73, 4)))
  expect 1 <= helpers.colors_across_stream(tab).count(color => lightness(color) > 140) <= 8
  expect lightness(color_of(tab, vec2(57, -3))) < 60
}

test "a bright front crosses the disk, the middle blazes, and then it all goes dark" {
  set_time_limit(12m)
  tab = open_world()
  look(tab)
  expect colors_around(tab, 30).all(color => lightness(color) < 190)

  wait(5s)
  look(tab)
  crossing = colors_around(tab, 30)
  expect crossing.any(color => lightness(color) > 210)
    and crossing.any(color => lightness(color) < 110)

  wait(3s)
  look(tab)
  expect colors_around(tab, 9).all(color => lightness(color) > 180 and color.b >= color.r)

  wait(7s)
  look(tab)
  expect colors_around(tab, 12).all(color => lightness(color) < 130)
}

// How many of 300 places just beyond the rim, on the side away from the companion, are bright.
fn glints_beyond_rim(tab: BrowserTab) -> Int {
  places = List.filled_by(300, k => shading.direction(F32(k) / 150 - 1) * (52 + F32(k % 3)))
  places.count(at => lightness(color_of(tab, at)) > 100)
}

test "a flare flings sparks beyond the rim" {
  set_time_limit(12m)
  tab = open_world()
  look(tab)
  stars = glints_beyond_rim(tab)
  wait(7s)
  look(tab)
  expect stars + 3 <= glints_beyond_rim(tab) < 100
}

test "starting over in a flare leaves no more beyond the rim than it does before one" {
  set_time_limit(12m)
  tab = open_world(1280, 760)
  var glints = List<Int>()
  for day in [2, 8] {
    tab.click("Usual")
    wait_for_day(tab, day)
    tab.click("Pause")
    tab.click("Start over")
    look(tab)
    glints.push(glints_beyond_rim(tab))
  }

  expect glints[1] == glints[0]
}

// The colors at 200 places on a spiral, from the star to well beyond the rim.
fn picture(tab: BrowserTab) -> List<TestColor> {
  List.filled_by(200, k => color_of(tab, shading.direction(F32(k) * 2.4) * (F32(k) * 0.28)))
}

// Half a day into a new disk, or at its very start if the page is paused.
fn picture_after_starting_over(tab: BrowserTab) -> List<TestColor> {
  tab.click("Start over")
  wait(400ms)
  look(tab)
  picture(tab)
}

test "paused or running, the picture after starting over is the same whatever the old disk did" {
  set_time_limit(12m)
  is_paused = each(true, false)
  tab = open_world()
  if is_paused { tab.click("Pause") }
  fresh = picture_after_starting_over(tab)

  // These stop at a hot patch, a front and the end of a flare, and between two steps.
  for time in [300ms, 2s, 8s] {
    press_at(tab, midway)
    wait(time)
    tab.pointer_up()
    tab.click("Slow")
    wait(100ms)
    tab.click("Usual")
    if is_paused { tab.click("Pause") }
    expect picture_after_starting_over(tab) == fresh
  }
}

test "starting over while the GPU is away hides the old disk's picture, until there's a new one" {
  set_time_limit(12m)
  tab = open_world()
  tab.lose_gpu(missing_for: 3s)
  wait(1s)
  expect tab.count(css(".no-picture")) == 0
  tab.click("Start over")
  expect tab.count(css(".no-picture")) == 1
  wait(4s)
  expect tab.count(css(".no-picture")) == 0
}

const waiting = "Waiting for the graphics to come back. Reloading would empty the logbook."

test "the world carries on from where it was when a lost GPU comes back" {
  set_time_limit(12m)
  tab = open_world()
  wait(2s)
  tab.lose_gpu(missing_for: 3s)
  wait(2500ms)
  expect tab.is_visible(waiting)

  // The scene draws its texture of noise as soon as it has a GPU again.
  tab.set_gpu_drawing(true)
  wait(2s)
  expect tab.texts(css(".tally")) == ["Day 2 · 0 flares"]
  expect colors_around(tab, 30).count(color => lightness(color) > 50) > 12
}

test "while a GPU is away for five seconds, the page asks the viewer to wait, and keeps its logbook" {
  set_time_limit(12m)
  tab = open_world(1280, 760)
  wait_for_day(tab, 10)
  tab.lose_gpu(missing_for: 5s)
  wait(4s)
  expect tab.texts(css("[role=alert]")) == [waiting]
  tab.press("l")
  tab.click("Download")
  expect tab.downloads() is [file]
    and file.text().lines() is [_, line]
    and line.starts_with("1,6.0,")

  wait(2500ms)
  expect not tab.is_visible(waiting) and tab.texts(css(".tally")) == ["Day 10 · 1 flare"]
  wait(1s)
  expect tab.texts(css(".tally")) == ["Day 11 · 1 flare"]
}

test "in windows of all shapes, the words for a lost GPU are in view, and clear of Download and the key" {
  set_time_limit(12m)
  tab = open_world()
  tab.lose_gpu()
  wait(100ms)
  tab.press("l")
  for (width, height) in [(320, 256), (390, 800), (584, 256), (844, 390), (1280, 760)] {
    tab.resize(width, height)
    words = helpers.box_on_sky(tab, "#waiting")
    expect helpers.is_in_window(words, width, height)
    expect not ["#logbook .top", "figcaption"].any(
      part => helpers.box_on_sky(tab, part).overlaps(words)
    )
  }
}

// What the page says, a tenth of a second at a time, leaving out repeats.
fn alerts_during(tab: BrowserTab, time: Duration) -> List<Text> {
  var said = List<Text>()
  for _ in 0..time.ms() / 100 {
    wait(100ms)
    words = tab.texts(css("[role=alert]")).join(" ")
    if said.last() != words { said.push(words) }
  }

  said
}

test "a page that has never had a GPU goes on saying that it needs one" {
  tab = open_tab("/")
  expect alerts_during(tab, 10s) == ["This page needs a browser with WebGPU."]
}

test "a page that has had a GPU says only to wait, through losses of any length, until it's back" {
  set_time_limit(12m)
  tab = open_world()
  tab.click("Pause")
  expect alerts_during(tab, 1s) == [""]

  // The page tries for a GPU every two seconds.
  for away in [100ms, 1500ms, 2100ms, 5s, 21s] {
    tab.lose_gpu(missing_for: away)
    expect alerts_during(tab, away) == [waiting]
    expect alerts_during(tab, 2500ms) == [waiting, ""]
  }
}
