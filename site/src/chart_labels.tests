import shading
import test_tabs { BrowserTab, css, wait }
import ./helpers { is_green, look, open_world, tenths_in, wait_for_day }

with test_tabs

// How far up the chart the green line is in each of 12 columns of pixels from a day on, from 0.0 to
// 1.0. Only heights within a tenth of `near` are searched.
fn green_heights(tab: BrowserTab, day: F64, near: F64) -> List<F64?> {
  chart = tab.bounding_box(css("#chart"))
  List.filled_by(12, across => {
    x = chart.x + chart.width * day / 120.0 + F64(across)
    for hundredths in -10..=10 {
      up = near + F64(hundredths) / 100.0
      y = chart.y + chart.height * (1.0 - up)
      if is_green(tab.color_at(css("#sky"), x, y)) { return up }
    }

    none
  })
}

// Whether the line is at this many million just after a day, on a scale of `top` million.
fn is_drawn_at(tab: BrowserTab, day: F64, held: F64, top: F64) -> Bool {
  found = green_heights(tab, day, held / top).filter_map(height => height)
  found.size >= 3 and found.all(height => (height - held / top).abs() < 0.04)
}

// Turns everything up, and leaves six streams running two thirds of the way out.
fn flood(tab: BrowserTab) {
  tab.type("Feed", "200")
  tab.type("Flow", "200")
  tab.click("Leave streams running")
  for k in 0..6 {
    helpers.point_at(tab, shading.direction(F32(k) * 1.047) * 32)
    tab.pointer_down()
    tab.pointer_up()
  }
}

test "a dashed line shows the gas being stored, and is redrawn when that passes 200 million" {
  set_time_limit(12m)
  tab = open_world(1280, 760)
  tab.click("Fast")
  wait_for_day(tab, 45)
  tab.click("Pause")
  look(tab)
  expect tab.texts(css("#chart figcaption > *"))
    == ["Brightness", "In the disk", "0 to 200 million"]
  marks = [(13.0, 101.0), (35.0, 171.0), (41.0, 95.0)]
  expect marks.all(((day, held)) => is_drawn_at(tab, day, held, 200.0))
  expect 2 <= green_heights(tab, 20.0, 0.62).count(height => height is none) <= 8

  flood(tab)
  tab.click("Usual")
  while tenths_in(tab, ".amount")[0] <= 2000 {
    expect tab.texts(css(".scale")) == ["0 to 200 million"]
    wait(100ms)
  }

  expect tab.texts(css(".scale")) == ["0 to 400 million"]
  look(tab)
  expect marks.all(((day, held)) => is_drawn_at(tab, day, held, 400.0))
  expect not is_drawn_at(tab, 20.0, 124.0, 200.0)

  tab.click("Start over")
  expect tab.texts(css(".scale")) == ["0 to 200 million"]
}

test "on Day 50 of six full streams, the key's scale runs from 0 to 400 million" {
  set_time_limit(12m)
  tab = open_world(1280, 760)
  flood(tab)
  helpers.hurry_to_day(tab, 50)
  expect tab.texts(css(".scale")) == ["0 to 400 million"]
}

test "in windows of all shapes, the chart's key keeps off its peaks' labels and the panels" {
  set_time_limit(12m)
  tab = open_world()
  tab.click("Fast")
  wait_for_day(tab, 42)
  tab.click("Pause")
  tab.press("l")
  for (width, height) in [(320, 256), (390, 800), (584, 256), (800, 390), (1280, 760)] {
    tab.resize(width, height)
    others = tab.bounding_boxes(css(".peak, .level, aside, #logbook"))
    for words in tab.bounding_boxes(css("#chart figcaption > *")) {
      expect words.x >= 0.0 and not others.any(other => other.overlaps(words))
    }
  }
}
