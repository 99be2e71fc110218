import test_tabs { BrowserTab, css, wait }
import ../helpers {
  hurry_to_day, is_green, leave_six_full_streams, lightness, look, open_world, tenths_in,
  wait_for_day,
}

with test_tabs

// How far up the chart the curve is on a day, from 0.0 to 1.0, or none if it isn't drawn there.
fn curve_height(tab: BrowserTab, day: F64) -> F64? {
  chart = tab.bounding_box(css("#chart"))
  x = chart.x + chart.width * day / 120.0
  for down in 0..chart.height.to_int_clamped() {
    y = chart.y + F64(down)
    color = tab.color_at(css("#sky"), x, y)
    if lightness(color) > 110 and not is_green(color) { return 1.0 - F64(down) / chart.height }
  }

  none
}

test "the light curve grows from the left, with a labeled peak for the flare" {
  set_time_limit(12m)
  tab = open_world()
  wait(16s)
  look(tab)
  expect curve_height(tab, 2.0) is some(resting) and 0.09 < resting < 0.26
  (chart, label) = (tab.bounding_box(css("#chart")), tab.bounding_box(css(".peak")))
  peak_day = (label.x + label.width / 2.0 - chart.x) / chart.width * 120.0
  expect 6.0 < peak_day < 11.0
  expect curve_height(tab, peak_day) is some(flaring) and flaring > 0.67
  expect curve_height(tab, 20.0) is none
  expect tab.texts(css(".day")) == ["Day 0", "Day 20", "Day 40", "Day 60", "Day 80", "Day 100"]
  expect tab.texts(css(".level")) == ["×1", "×10"]
  expect tab.texts(css(".peak")) is [peak] and 20 < (peak.replace("×", "").to_int() else 0) < 60
}

test "under six full streams, the light above ×80 rises and falls below the top of the chart" {
  set_time_limit(12m)
  tab = open_world(1280, 1000)
  tab.type("Feed", "200")
  leave_six_full_streams(tab, 34)
  wait(13s)
  look(tab)

  // The light is about ×100 at its peak, and ×84 two days later.
  [some(peak), some(later)] = [5.7, 8.0].map(day => curve_height(tab, day)) else panic("no curve")
  expect 0.88 < later < peak - 0.02 and peak < 0.96
}

test "once the chart is full it scrolls, and its labels go with it" {
  set_time_limit(12m)
  tab = open_world()
  tab.click("Fast")
  wait(44s)
  tab.click("Pause")
  look(tab)
  expect tab.texts(css(".day")) == ["Day 20", "Day 40", "Day 60", "Day 80", "Day 100", "Day 120"]
  expect curve_height(tab, 119.0) is not none

  chart = tab.bounding_box(css("#chart"))
  labels = tab.bounding_boxes(css(".peak"))
  expect 3 <= labels.size <= 6
  for label in labels {
    day = (label.x + label.width / 2.0 - chart.x) / chart.width * 120.0
    expect curve_height(tab, day) is some(height) and height > 0.63
  }
}

// How far up the chart the green line is in each of 12 columns of pixels from a day on, from 0.0 to
// 1.0. Only heights within a tenth of `near` are searched.
fn green_heights(tab: BrowserTab, day: F64, near: F64) -> List<F64?> {
  chart = tab.bounding_box(css("#chart"))
  List.filled_by(12, across => {
    x = chart.x + chart.width * day / 120.0 + F64(across)
    for hundredths in -10..=10 {
      up = near + F64(hundredths) / 100.0
      y = chart.y + chart.height * (1.0 - up)
      if is_green(tab.color_at(css("#sky"), x, y)) { return up }
    }

    none
  })
}

// Whether the line is at this many million just after a day, on a scale of `top` million.
fn is_drawn_at(tab: BrowserTab, day: F64, held: F64, top: F64) -> Bool {
  found = green_heights(tab, day, held / top).filter_map(height => height)
  found.size >= 3 and found.all(height => (height - held / top).abs() < 0.04)
}

// Turns everything up, and leaves six streams running two thirds of the way out.
fn flood(tab: BrowserTab) {
  tab.type("Feed", "200")
  leave_six_full_streams(tab, 32)
}

test "a dashed line shows the gas being stored, and is redrawn when that passes 200 million" {
  set_time_limit(12m)
  tab = open_world(1280, 760)
  tab.click("Fast")
  wait_for_day(tab, 45)
  tab.click("Pause")
  look(tab)
  expect tab.texts(css("#chart figcaption > *"))
    == ["Brightness", "In the disk", "0 to 200 million"]
  marks = [(13.0, 101.0), (35.0, 171.0), (41.0, 95.0)]
  expect marks.all(((day, held)) => is_drawn_at(tab, day, held, 200.0))
  expect 2 <= green_heights(tab, 20.0, 0.62).count(height => height is none) <= 8

  flood(tab)
  tab.click("Usual")
  while tenths_in(tab, "aside .amount")[0] <= 2000 {
    expect tab.texts(css(".scale")) == ["0 to 200 million"]
    wait(100ms)
  }

  expect tab.texts(css(".scale")) == ["0 to 400 million"]
  look(tab)
  expect marks.all(((day, held)) => is_drawn_at(tab, day, held, 400.0))
  expect not is_drawn_at(tab, 20.0, 124.0, 200.0)

  tab.click("Start over")
  expect tab.texts(css(".scale")) == ["0 to 200 million"]
}

test "on Day 50 of six full streams, the key's scale runs from 0 to 400 million" {
  set_time_limit(12m)
  tab = open_world(1280, 760)
  flood(tab)
  hurry_to_day(tab, 50)
  expect tab.texts(css(".scale")) == ["0 to 400 million"]
}
