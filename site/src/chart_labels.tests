import shading { vec2 }
import test_tabs { BoundingBox, BrowserTab, css }
import ./helpers {
  LoggedFlare, hurry_to_day, leave_six_full_streams, logged_flares, number_in, open_world, tap_at,
  wait_for_day,
}

with test_tabs

test "in windows of all shapes, the chart's key keeps off its peaks' labels and the panels" {
  set_time_limit(12m)
  tab = open_world()
  tab.click("Fast")
  wait_for_day(tab, 42)
  tab.click("Pause")
  tab.press("l")
  for (width, height) in [(320, 256), (390, 800), (584, 256), (800, 390), (1280, 760)] {
    tab.resize(width, height)
    others = tab.bounding_boxes(css(".peak, .level, aside, #logbook"))
    for words in tab.bounding_boxes(css("#chart figcaption > *")) {
      expect words.x >= 0.0 and not others.any(other => other.overlaps(words))
    }
  }
}

// One stream near the star, with no feed, sets off a small flare every few days.
fn start_quick_flares(tab: BrowserTab) {
  tab.click("Pause")
  tab.type("Feed", "0")
  tab.type("Flow", "200")
  tab.click("Leave streams running")
  tab.click("Start over")
  tap_at(tab, vec2(12, 0))
}

// Whether there are at least three pixels between two boxes.
fn are_apart(a: BoundingBox, b: BoundingBox) -> Bool {
  around = BoundingBox { x: a.x - 3.0, y: a.y - 3.0, width: a.width + 6.0, height: a.height + 6.0 }
  not around.overlaps(b)
}

// The peaks' labels that are cut off at a side, or too close to other words on the chart.
fn unreadable_labels(tab: BrowserTab) -> List<Text> {
  (sky, chart) = (tab.bounding_box(css("#sky")), tab.bounding_box(css("#chart")))
  (texts, labels) = (tab.texts(css(".peak")), tab.bounding_boxes(css(".peak")))

  // A level's box has its line in it too, and its words are to the right of the chart.
  right = chart.x + chart.width
  levels = tab.bounding_boxes(css(".level")).map(box => BoundingBox { ..box, x: right + 3.0 })
  words = tab.bounding_boxes(css("#chart figcaption > *, .day")) + levels

  var unreadable = List<Text>()
  for at, label in labels {
    others = words + labels[..at] + labels[at + 1..]
    is_whole = sky.x <= label.x and label.x + label.width <= sky.x + sky.width
    if not (is_whole and others.all(other => are_apart(label, other))) {
      unreadable.push(texts[at])
    }
  }

  unreadable
}

// Only these have labels. They're oldest first, as on the chart.
fn ended_flares(tab: BrowserTab) -> List<LoggedFlare> {
  logged_flares(tab).filter(flare => flare.is_over).reversed()
}

test "on a phone, crowded peaks have labels that read whole, and in a wide window all 16 do" {
  set_time_limit(12m)
  tab = open_world(390, 800)
  start_quick_flares(tab)
  hurry_to_day(tab, 80)
  tab.click("Pause")
  tab.press("l")
  peaks = ended_flares(tab).map(flare => flare.peak)
  expect peaks.size == 16 and peaks[0] == "×53"
  expect peaks[1..].all(peak => peak is "×12" | "×13" | "×14" | "×15")

  expect unreadable_labels(tab) == []
  expect tab.texts(css(".peak")) is ["×53", _, _, _, ..]

  tab.resize(1280, 760)
  expect unreadable_labels(tab) == [] and tab.texts(css(".peak")) == peaks
}

test "a peak of about ×130 has its label, and leaves all of the key to be read" {
  set_time_limit(12m)
  tab = open_world(1280, 760)
  hurry_to_day(tab, 98)
  leave_six_full_streams(tab, 38)
  wait_for_day(tab, 105)
  tab.click("Leave streams running")
  hurry_to_day(tab, 119)
  tab.click("Pause")
  tab.press("l")
  tallest = ended_flares(tab).last()?.peak else panic("no flare")
  expect 125 <= (tallest.replace("×", "").to_int() else 0) <= 135

  for (width, height) in [(1280, 760), (390, 664), (844, 390)] {
    tab.resize(width, height)
    expect tab.texts(css(".scale")) == ["0 to 800 million"]
    expect tab.texts(css(".peak")).last() == tallest and unreadable_labels(tab) == []
  }
}

// What's wrong with the peaks' labels, when the chart's left edge is at `first_day`.
fn label_faults(tab: BrowserTab, flares: [LoggedFlare], first_day: F64) -> List<Text> {
  var faults = unreadable_labels(tab).map(text => "{text} can't be read")
  (chart, texts) = (tab.bounding_box(css("#chart")), tab.texts(css(".peak")))
  for at, label in tab.bounding_boxes(css(".peak")) {
    from = first_day + (label.x - chart.x) / chart.width * 120.0
    to = from + label.width / chart.width * 120.0
    below = flares.filter(flare => flare.began <= to and from <= flare.began + flare.lasted)
    if not below.any(flare => flare.peak == texts[at]) { faults.push("{texts[at]} is astray") }
  }

  highest = texts.map(number_in).max() else 0.0
  if flares.any(flare => flare.began >= first_day and number_in(flare.peak) > highest) {
    faults.push("the highest has no label")
  }

  faults
}

test "in any window, as tall and crowded peaks come and go, each label is legible and on its flare" {
  set_time_limit(12m)
  tab = open_world(1280, 760)
  tab.type("Feed", "0")
  leave_six_full_streams(tab, 38)
  wait_for_day(tab, 7)
  tab.click("Leave streams running")
  tab.click("Leave streams running")
  tap_at(tab, vec2(12, 0))
  tab.press("l")

  // From Day 120 on, small flares end at the chart's right edge, and the tall one leaves at its
  // left.
  var faults = List<Text>()
  for day in [40, 120, 122, 123, 124, 125, 126, 128] {
    tab.click(if day <= 120 { "Fast" } else { "Usual" })
    wait_for_day(tab, day)
    tab.click("Pause")
    flares = ended_flares(tab)
    expect flares.size >= 4 and flares.any(flare => number_in(flare.peak) >= 100.0)
    for (width, height) in [
      (320, 256), (390, 800), (584, 256), (844, 390), (2560, 1440), (1280, 760),
    ] {
      tab.resize(width, height)
      for fault in label_faults(tab, flares, F64(max(day - 120, 0))) {
        faults.push("{fault} on Day {day} at {width} by {height}")
      }
    }
  }

  expect faults == []
}
