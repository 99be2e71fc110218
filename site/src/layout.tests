import test_tabs { BoundingBox, BrowserTab, css, wait }
import ./helpers {
  color_of, is_amber, is_cut_off, is_in_window, is_jade, lightness, look, open_world, press_at,
}

test "the star is in the middle of the stage, and the whole disk fits" {
  stage = Camera2d { top_left: vec2(100, 20), size: vec2(600, 400) }
  layout = Layout { window: vec2(900, 500), stage, chart: stage }
  expect layout.place_at(vec2(400, 220)) == Vec2.zero()
  expect outer_edge < layout.place_at(vec2(400, 420)).y < outer_edge + 5
}

test "on a phone nothing overlaps, and a finger pours" with test_tabs {
  set_time_limit(12m)
  tab = open_world(390, 800)
  parts = ["header", "#stage", "aside", "#chart"].map(part => tab.bounding_box(css(part)))
  for k in 1..parts.size {
    expect parts[k - 1].y + parts[k - 1].height <= parts[k].y + 0.5
  }

  expect parts.all(part => part.x >= 0.0 and part.x + part.width <= 390.0)

  (x, y) = helpers.point_of(tab, vec2(-42, 42))
  tab.finger_down(css("#sky"), x, y)
  wait(300ms)
  look(tab)
  expect is_jade(color_of(tab, vec2(-42, 42)))
  expect lightness(color_of(tab, Vec2.zero())) > 240
  expect is_amber(color_of(tab, shading.direction(-1.05) * 76))
}

test "on a very wide screen, the companion is in view to the left" with test_tabs {
  set_time_limit(12m)
  tab = open_world(3440, 1440)
  look(tab)
  expect is_amber(color_of(tab, vec2(-73, 4)))
}

// The boxes that the caption's words and the hint are in.
fn word_boxes(tab: BrowserTab) -> List<BoundingBox> {
  tab.bounding_boxes(css("h1, .tally, .phase > *, .hint")).filter(box => box.height > 0.0)
}

// Whether Pause, the three paces, Start over and Explain are side by side, inside the panel.
fn has_one_row_of_buttons(tab: BrowserTab) -> Bool {
  (panel, buttons) = (tab.bounding_box(css("aside")), tab.bounding_boxes(css(".timing button")))
  var edge = panel.x
  for button in buttons {
    if button.x < edge - 0.5 or button.y > buttons[0].y + buttons[0].height / 2.0 { return false }
    edge = button.x + button.width
  }

  buttons.size == 6 and edge <= panel.x + panel.width
}

test "on a phone, either way up, the companion's orange is behind no word" with test_tabs {
  set_time_limit(12m)
  (width, height) = each((800, 390), (390, 800))
  tab = open_world(width, height)
  look(tab)
  for box in word_boxes(tab) {
    for k in 0..=12 {
      color = tab.color_at(css("#sky"), box.x + box.width * F64(k) / 12.0, box.y + box.height)
      expect not (is_amber(color) and color.r > 170)
    }
  }
}

test "on a phone, either way up, the buttons for time share a row" with test_tabs {
  set_time_limit(12m)
  (width, height) = each((800, 390), (390, 800))
  expect has_one_row_of_buttons(open_world(width, height))
}

// Whether a box touches any of three circles that together cover the companion's teardrop.
fn is_on_companion(layout: Layout, box: BoundingBox) -> Bool {
  top_left = layout.place_at(vec2(F32(box.x), F32(box.y)))
  bottom_right = layout.place_at(vec2(F32(box.x + box.width), F32(box.y + box.height)))
  circles: List<(F32, F32)> = [(98, 23), (84, 14), (72, 6)]
  circles.any(((distance, radius)) => {
    center = shading.direction(layout.companion_bearing()) * distance
    (center.max(top_left).min(bottom_right) - center).length() < radius
  })
}

// Whether the end of the companion that its stream leaves from is in the window.
fn shows_companion(layout: Layout) -> Bool {
  camera = layout.camera()
  at = shading.direction(layout.companion_bearing()) * 70 - camera.top_left
  0 < at.x < camera.size.x and 0 < at.y < camera.size.y
}

test "in windows of all shapes, the companion, words and buttons have room" with test_tabs {
  set_time_limit(12m)
  tab = open_world()
  wait(4400ms)
  tab.click("Pause")
  expect tab.has_text(css(".phase"), "A hot patch")  // It has the longest sentence.

  var crowded = List<Text>()
  for width in [
    320, 360, 390, 480, 568, 600, 667, 800, 900, 1024, 1280, 1920, 2560, 3440, 3840, 5120,
  ] {
    for height in [360, 390, 512, 520, 600, 667, 710, 800, 1080, 1440, 2160] {
      tab.resize(width, height)
      box = tab.bounding_box(css("#stage"))
      stage = Camera2d {
        top_left: vec2(F32(box.x), F32(box.y)),
        size: vec2(F32(box.width), F32(box.height)),
      }

      layout = Layout { window: vec2(F32(width), F32(height)), stage, chart: stage }
      if word_boxes(tab).any(words => is_on_companion(layout, words)) {
        crowded.push("words at {width} by {height}")
      }

      if not shows_companion(layout) { crowded.push("companion at {width} by {height}") }
      if not has_one_row_of_buttons(tab) { crowded.push("buttons at {width} by {height}") }
    }
  }

  expect crowded == []
}

fn disk_width(tab: BrowserTab) -> F64 {
  helpers.point_of(tab, vec2(outer_edge, 0)).0 - helpers.point_of(tab, vec2(-outer_edge, 0)).0
}

test "in a small window, the disk takes gas where it's pressed, and Feed works" with test_tabs {
  set_time_limit(12m)
  (width, height) = each((320, 256), (480, 320))
  tab = open_world(width, height)
  expect disk_width(tab) >= 150.0

  tab.scroll_by(css("header"), 0.0, 60.0)
  expect is_in_window(tab.bounding_box(css("#stage")), width, height)
  press_at(tab, vec2(-42, 42))
  wait(300ms)
  look(tab)
  tab.pointer_up()
  expect is_jade(color_of(tab, vec2(-42, 42))) and lightness(color_of(tab, Vec2.zero())) > 240
  expect helpers.colors_around(tab, 30).count(color => lightness(color) > 50) > 12

  tab.focus("Feed")
  expect is_in_window(tab.bounding_box("Feed"), width, height)
  tab.press("left")
  expect tab.texts(css("output")) == ["40%", "90%"]

  // The companion keeps its place while the page scrolls, or its gas would land elsewhere.
  look(tab)
  expect is_amber(color_of(tab, shading.direction(-1.05) * 76))
}

test "in any window from 320 by 256 up, the disk has 150 pixels, and nothing is lost"
    with test_tabs {
  set_time_limit(12m)
  tab = open_world()
  tab.click("Fast")
  wait(40100ms)  // The label for Day 120 has just come in at the right.
  tab.click("Pause")

  var faults = List<Text>()
  for width in [320, 360, 390, 480, 520, 568, 583, 584, 639, 640, 667, 800, 1280] {
    for height in [256, 320, 360, 480, 490, 513, 534, 560, 600, 639, 640, 800] {
      tab.resize(width, height)
      size = "{width} by {height}"
      if disk_width(tab) < 150.0 { faults.push("small disk at {size}") }
      if is_cut_off(tab, width) { faults.push("cut off at {size}") }

      // The page either fits in the window or scrolls, and the panel scrolls if it needs to.
      is_scrolling = tab.bounding_box(css("main")).height > F64(height)
      if is_scrolling and width >= 640 { faults.push("scrolls at {size}") }
      chart = helpers.box_on_sky(tab, "#chart")
      if chart.y + chart.height > tab.bounding_box(css("#sky")).height {
        faults.push("no curve at {size}")
      }

      tab.scroll_by(css("aside"), 0.0, 2000.0)
      if not is_in_window(tab.bounding_box(css("aside .term:last-child")), width, height) {
        faults.push("no end of the panel at {size}")
      }
    }
  }

  expect faults == []

  // The first peak's label goes out at the left.
  tab.resize(320, 256)
  tab.click("Fast")
  expect tab.count(css(".peak")) == 5
  while tab.count(css(".peak")) == 5 {
    expect not is_cut_off(tab, 320)
    wait(100ms)
  }
}

test "in a small window, a finger can scroll to the curve and on, and pours nothing"
    with test_tabs {
  set_time_limit(12m)
  (width, height) = each((320, 256), (480, 320))
  tab = open_world(width, height)
  for (part, from) in [("header", 85.0), ("#chart", 20.0)] {
    top = tab.bounding_box(css("#chart")).y
    tab.finger_down(css(part), 30.0, from)
    tab.finger_move(css(part), 30.0, from - 80.0)
    tab.finger_up()
    expect tab.bounding_box(css("#chart")).y < top - 50.0
  }

  expect is_in_window(tab.bounding_box(css("#chart")), width, height)
  expect tab.is_visible("Press and hold anywhere to pour gas.")
}
