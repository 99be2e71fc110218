import shading { vec2 }
import test_tabs { BrowserTab, css, open_tab, wait }
import ./helpers {
  color_of, is_jade, is_violet, lightness, look, midway, millions_in, open_unfed_world, open_world,
  point_at, press_at, tap_at, wait_for_day,
}

with test_tabs

test "a press pours the chosen dye where the pointer is, until it's let go" {
  set_time_limit(12m)
  tab = open_world()
  tab.click("Violet")
  expect tab.attribute("Violet", "aria-pressed") == "true"
  press_at(tab, vec2(-50, 45))
  point_at(tab, vec2(-45, 42))
  wait(500ms)
  look(tab)
  expect is_violet(color_of(tab, vec2(-45, 44.8)))
  expect lightness(color_of(tab, vec2(-45, 42))) > 120

  tab.pointer_up()
  wait(3s)
  look(tab)
  expect lightness(color_of(tab, vec2(-45, 42))) < 70
}

test "a stream that's left running goes on until the switch is turned off" {
  set_time_limit(12m)
  tab = open_world()
  tab.click("Leave streams running")
  tap_at(tab, vec2(-45, 42))
  wait(1s)
  look(tab)
  expect is_jade(color_of(tab, vec2(-45, 44.8)))

  tab.click("Leave streams running")
  look(tab)
  expect not is_jade(color_of(tab, vec2(-45, 44.8)))
}

fn supplied_on(tab: BrowserTab, day: Int) -> Text {
  wait_for_day(tab, day)
  millions_in(tab, "aside .amount")[3]
}

test "a stream that's already running follows Flow" {
  set_time_limit(12m)
  tab = open_unfed_world()
  tab.click("Leave streams running")
  tap_at(tab, midway)
  expect supplied_on(tab, 5) == "174.5" and supplied_on(tab, 15) == "191.8"
  tab.type("Flow", "100")
  expect supplied_on(tab, 20) == "212.5" and supplied_on(tab, 30) == "255.7"
}

test "a touch that's interrupted stops its stream" {
  set_time_limit(12m)
  tab = open_unfed_world()
  (x, y) = helpers.point_of(tab, midway)
  tab.finger_down(css("#sky"), x, y)
  wait_for_day(tab, 2)
  tab.cancel_touch()
  expect supplied_on(tab, 3) == "169.9" and supplied_on(tab, 10) == "169.9"
}

test "starting over stops the streams, and keeps all that the viewer has chosen" {
  set_time_limit(12m)
  tab = open_unfed_world()
  switches = ["Leave streams running", "Show the cells in the disk"]
  tab.click("Rose")
  for switch in switches { tab.click(switch) }
  tab.click("Logbook")
  tap_at(tab, midway)
  tab.click("Fast")
  wait_for_day(tab, 5)
  tab.click("Start over")

  expect supplied_on(tab, 10) == "166.4" and tab.texts(css(".tally")) == ["Day 10 · 0 flares"]
  expect ["Rose", "Fast"].all(button => tab.attribute(button, "aria-pressed") == "true")
  expect switches.all(switch => tab.is_checked(switch))
  expect tab.is_visible(css("#logbook"))
  expect not tab.is_visible("Press and hold anywhere to pour gas.")
}

test "time can be paused, slowed, hurried and started over" {
  set_time_limit(12m)
  tab = open_world()
  tab.click("Pause")
  wait(2s)
  expect tab.texts(css(".tally")) == ["Day 0 · 0 flares"]

  tab.click("Fast")
  wait(1100ms)
  expect tab.texts(css(".tally")) == ["Day 3 · 0 flares"]

  tab.click("Slow")
  wait(4s)
  expect tab.texts(css(".tally")) == ["Day 4 · 0 flares"]

  tab.type("Flow", "150")
  tab.type("Feed", "60")
  tab.click("Start over")
  expect tab.texts(css(".tally")) == ["Day 0 · 0 flares"]
  expect tab.texts(css("output")) == ["150%", "60%"]
}

test "the disk waits while its tab is hidden, and doesn't catch up afterward" {
  set_time_limit(12m)
  tab = open_world(1280, 760)
  wait_for_day(tab, 3)
  tab.hide()
  wait(1m)
  tab.show()
  wait(200ms)
  expect tab.texts(css(".tally")) == ["Day 3 · 0 flares"]
  wait(1s)
  expect tab.texts(css(".tally")) == ["Day 4 · 0 flares"]
}

test "turning the feed off ends the companion's stream" {
  set_time_limit(12m)
  tab = open_world()
  tab.type("Feed", "0")
  expect tab.is_visible("Off. The disk gets only what you pour.")
  wait(3s)
  look(tab)
  expect helpers.colors_across_stream(tab).all(color => lightness(color) < 140)
}

test "the line under the Feed slider follows it" {
  tab = open_tab("/")
  expect tab.is_visible("A flare comes every few weeks.")
  tab.type("Feed", "40")
  expect tab.is_visible("A trickle drains away without a flare.")
  tab.type("Feed", "130")
  expect tab.is_visible("A flood keeps the disk hot.")

  // These are the settings that forecast.tests tries on a disk.
  expect ["min", "max", "step"].map(name => tab.attribute("Feed", name) else "")
    == ["0", "200", "10"]
}

test "a trickle that keeps a flooded disk hot isn't said to drain away, until starting over" {
  set_time_limit(12m)
  tab = open_world()
  tab.type("Feed", "200")
  tab.click("Fast")
  wait(10s)
  tab.type("Feed", "40")
  wait(23400ms)
  expect tab.texts(css(".tally")) == ["Day 100 · 1 flare"]
  expect tab.texts(css(".phase > *"))
    == ["Simmering", "Part of the disk stays hot, without setting off the rest."]
  expect tab.texts(css("aside small")) == ["A hot disk needs less gas to stay hot."]

  tab.click("Start over")
  expect tab.texts(css(".phase strong")) == ["Storing gas"]
  expect tab.texts(css("aside small")) == ["A trickle drains away without a flare."]
}

fn lines_at_every_feed(tab: BrowserTab) -> List<Text> {
  var lines = List<Text>()
  for feed in 0..=200 by 10 {
    tab.type("Feed", "{feed}")
    lines.extend(tab.texts(css("aside small")))
  }

  lines
}

test "under each title of a flood's story, every setting of Feed has the line that fits" {
  set_time_limit(12m)
  tab = open_world()
  tab.click("Pause")
  usual = lines_at_every_feed(tab)
  hot = usual[..1] + List.filled(12, Text("A hot disk needs less gas to stay hot.")) + usual[13..]

  stages: List<(Int, Duration, Text)> = [
    (200, 3s, "Flare"),
    (200, 7s, "Stuck hot"),
    (40, 6s, "Simmering"),
  ]

  for (feed, time, title) in stages {
    tab.type("Feed", "{feed}")
    tab.click("Fast")
    wait(time)
    tab.click("Pause")
    expect tab.texts(css(".phase strong")) == [title]
    expect lines_at_every_feed(tab) == (if title == "Flare" { usual } else { hot })
  }
}
