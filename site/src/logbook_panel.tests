import shading { Vec2, vec2 }
import test_tabs { BoundingBox, BrowserTab, css, open_tab, wait }
import ./helpers {
  Watch, hurry_to_day, is_in_window, logged_flares, millions_in, open_world, press_at, rows_of,
  start_over_at_feed, tenths_in, wait_for_day,
}

with test_tabs

fn is_shown(tab: BrowserTab) -> Bool { tab.count(css("#logbook")) == 1 }

// A table's lines, with a bar between cells.
fn lines_of(tab: BrowserTab, cells: Str, columns: Size) -> List<Text> {
  rows_of(tab, cells, columns).map(row => row.join(" | "))
}

fn flare_lines(tab: BrowserTab) -> List<Text> { logged_flares(tab).map(flare => flare.line) }

fn logged_feeds(tab: BrowserTab) -> List<Text> { logged_flares(tab).map(flare => flare.feed) }

fn gap_lines(tab: BrowserTab) -> List<Text> { lines_of(tab, "#gaps tbody tr > *", 5) }

const heading =
  "flare,began,gap,lasted,peak,feed,poured,over,gas_before,arrived,swallowed,flung_off,gas_after"

// The lines under the heading, in the latest download.
fn saved_lines(tab: BrowserTab) -> List<Text> {
  file = tab.downloads().last() else panic("nothing was downloaded")
  lines = file.text().lines()
  expect file.name == "flares.csv" and lines[0] == heading
  lines[1..].map(line => Text(line))
}

fn download_cells(tab: BrowserTab) -> List<List<Text>> {
  tab.click("Download")
  saved_lines(tab).map(line => line.split(',').list().map(cell => Text(cell)))
}

test "the button and the l key open and close the logbook, and Escape closes it" {
  tab = open_tab("/")
  expect not is_shown(tab)
  tab.click("Logbook")
  expect is_shown(tab) and tab.attribute(css("#logbook-button"), "aria-expanded") == "true"
  expect tab.is_visible("No flares yet. Each gets a row as it begins.")
  tab.click(css("#logbook-button"))
  expect not is_shown(tab)

  tab.press_in("Feed", "l")
  expect tab.is_focused(css("#logbook"))
  tab.press("l")
  expect not is_shown(tab)
  tab.press("l")
  tab.press("escape")
  expect not is_shown(tab) and tab.is_focused("Logbook")
}

test "an open logbook keeps up with the first flare, and its gas agrees with the ledger" {
  set_time_limit(12m)
  tab = open_world(1280, 760)
  tab.press("l")
  wait_for_day(tab, 6)
  expect flare_lines(tab) == ["1 | 6.0 | none | 0.0 under way | ×12 | 100%"]
  tab.click("Gas of flare 1")

  // The disk holds 169,118,682 units, but 169.1 would leave the sum a tenth short.
  expect millions_in(tab, "aside .amount") == ["169.2", "8.0", "0.8", "178.0"]
  expect millions_in(tab, ".gas .amount") == ["169.2", "0.0", "0.0", "0.0", "169.2"]
  for _ in 0..30 {
    wait(100ms)
    expect tenths_in(tab, ".gas .amount") is [1692, arrived, swallowed, flung_off, after]
      and 1692 + arrived - swallowed - flung_off == after == tenths_in(tab, "aside .amount")[0]
  }

  expect flare_lines(tab) == ["1 | 6.0 | none | 3.0 under way | ×37 | 100%"]
  expect millions_in(tab, "aside .amount") == ["164.2", "16.3", "8.3", "188.8"]
  expect millions_in(tab, ".gas .amount") == ["169.2", "10.8", "8.3", "7.5", "164.2"]
  expect download_cells(tab) is [cells]
    and cells[8..] == ["169118682", "10774061", "8236380", "7465942", "164190421"]
  expect tab.texts(css(".gas dt")).last() == "= In the disk now"

  wait_for_day(tab, 20)
  expect flare_lines(tab) == ["1 | 6.0 | none | 6.3 | ×41 | 100%"]
  expect tab.texts(css(".peak")) == ["×41"]
  expect lines_of(tab, ".gas dt, .gas dd", 2) == [
    "In the disk when it began | 169.2 million",
    "+ Arrived | 22.9 million",
    "− Swallowed | 75.7 million",
    "− Flung off | 16.2 million",
    "= In the disk when it ended | 100.2 million",
  ]

  tab.click("Download")
  expect saved_lines(tab)
    == ["1,6.0,,6.3,41,100,no,yes,169118682,22864535,75663026,16194670,100125521"]
}

test "at the fast pace, the ledger and the first flare's row agree at every frame" {
  set_time_limit(12m)
  tab = open_world(1280, 760, frame_rate: 60)
  tab.press("l")
  tab.click("Fast")
  wait_for_day(tab, 6)
  tab.click("Gas of flare 1")
  var seen = Map<Text, Text>()
  while logged_flares(tab) is [flare] and not flare.is_over {
    (ledger, row) = (millions_in(tab, "aside .amount"), millions_in(tab, ".gas .amount"))
    expect ledger[0] == row[4]
    seen[flare.lasted.to_fixed(1)] = "{ledger.join(" ")} | {row.join(" ")}"
    wait(16ms)
  }

  expect seen.get("4.1") == "143.6 36.2 13.0 192.8 | 169.2 14.8 28.2 12.2 143.6"
  expect seen.get("5.0") == "119.3 61.1 15.7 196.1 | 169.2 18.1 53.1 14.9 119.3"
  expect flare_lines(tab) == ["1 | 6.0 | none | 6.3 | ×41 | 100%"]
}

test "on Day 50, the gas of both flares reads in millions" {
  set_time_limit(12m)
  tab = open_world(1280, 760)
  hurry_to_day(tab, 50)
  tab.press("l")
  tab.click("Gas of flare 1")
  expect millions_in(tab, ".gas .amount") == ["169.2", "22.9", "75.7", "16.2", "100.2"]
  tab.click("Gas of flare 1")
  tab.click("Gas of flare 2")
  expect millions_in(tab, ".gas .amount") == ["168.0", "26.5", "81.6", "18.1", "94.8"]
}

test "left alone, the logbook has five flares and their usual gap, until starting over" {
  set_time_limit(12m)
  tab = open_world(1280, 760)
  tab.click("Fast")
  wait_for_day(tab, 125)
  tab.press("l")
  flares: List<Text> = [
    "5 | 105.6 | 27.7 | 6.7 | ×31 | 100%",
    "4 | 77.9 | 20.9 | 7.1 | ×28 | 100%",
    "3 | 57.0 | 22.9 | 6.5 | ×31 | 100%",
    "2 | 34.1 | 28.1 | 6.6 | ×36 | 100%",
    "1 | 6.0 | none | 6.3 | ×41 | 100%",
  ]

  expect tab.texts(css("#flares thead th")) == ["Flare", "Began", "Gap", "Lasted", "Peak", "Feed"]
  expect flare_lines(tab) == flares
  expect tab.texts(css("#gaps thead th")) == ["Feed", "Gaps", "Mean", "Shortest", "Longest"]
  expect gap_lines(tab) == ["100% | 4 | 24.9 | 20.9 | 28.1"]

  // A row that's open stays open as new ones come in above it.
  tab.click("Gas of flare 1")
  wait_for_day(tab, 140)
  expect not tab.texts(css(".peak")).has("×41")
  expect flare_lines(tab)[1..] == flares and millions_in(tab, ".gas .amount")[0] == "169.2"

  tab.click("Start over")
  expect flare_lines(tab) == [] and gap_lines(tab) == []
}

test "after Feed is turned down, the usual gap has a line for each setting, lowest first" {
  set_time_limit(12m)
  tab = open_world(1280, 760)
  tab.press("l")
  tab.click("Fast")
  wait_for_day(tab, 64)
  tab.click("Usual")
  wait_for_day(tab, 65)
  tab.type("Feed", "70")
  tab.click("Fast")
  wait_for_day(tab, 177)
  expect logged_flares(tab)[..3].map(flare => flare.began) == [174.2, 137.6, 90.8]
  expect logged_feeds(tab) == ["70%", "70%", "changed", "100%", "100%", "100%"]
  expect logged_flares(tab).map(flare => flare.is_over) == [false] + List.filled(5, true)
  expect gap_lines(tab) == ["70% | 2 | 41.7 | 36.6 | 46.8", "100% | 2 | 25.5 | 22.9 | 28.1"]
}

test "a Feed that's moved and moved back is told as changed, and gives no fair gap" {
  set_time_limit(12m)
  tab = open_world(1280, 760)
  tab.press("l")
  tab.click("Fast")
  wait_for_day(tab, 20)
  tab.type("Feed", "90")
  wait_for_day(tab, 21)
  tab.type("Feed", "100")
  wait_for_day(tab, 45)
  expect logged_feeds(tab) == ["changed", "100%"]
  expect gap_lines(tab) == [] and tab.has_text(css("#logbook"), "leave Feed alone and pour nothing")
  expect download_cells(tab) is [first, second]
    and first[..3] == ["1", "6.0", ""]
    and second[2].to_float() is some(gap)
    and 27.0 < gap < 30.0
    and second[5] == ""
}

test "a flood has one row that's under way and balances, and starting over leaves only a heading" {
  set_time_limit(12m)
  tab = open_world(1280, 760)
  tab.press("l")
  start_over_at_feed(tab, 200)
  hurry_to_day(tab, 120)
  tab.click("Gas of flare 1")
  expect millions_in(tab, "aside .amount") == ["158.1", "747.8", "244.2", "1,150.1"]
  expect millions_in(tab, ".gas .amount") == ["168.9", "976.8", "744.4", "243.2", "158.1"]

  tab.click("Fast")
  wait_for_day(tab, 150)
  tab.click("Pause")
  expect flare_lines(tab) == ["1 | 2.7 | none | 147.3 under way | ×42 | 200%"]
  expect tenths_in(tab, ".gas .amount") is [before, arrived, swallowed, flung_off, after]
    and before + arrived - swallowed - flung_off == after == tenths_in(tab, "aside .amount")[0]
  expect download_cells(tab) is [cells] and cells[5..8] == ["200", "no", "no"]

  tab.click("Start over")
  expect flare_lines(tab) == [] and download_cells(tab) == []
}

// A test can't give the page made-up light, and a real disk would take it 703 days to get this far.
test "the 101st flare drops the first from the table and the download, and brings a notice" {
  var watch = Watch {}
  for _ in 0..100 { watch.see([13, 1]) }
  expect newest_first(watch.logbook.rows).map(line => line.flare)
    == List.filled_by(100, k => "{100 - k}")
  expect notice_of(watch.logbook.dropped) is none

  watch.see([13, 1])
  expect newest_first(watch.logbook.rows).map(line => line.flare)
    == List.filled_by(100, k => "{101 - k}")
  expect notice_of(watch.logbook.dropped)
    == "Only the latest 100 flares are kept. The usual gap still counts the earlier ones."
  expect flares_csv(watch.logbook.rows).lines()[1..].map(line => line.cut(',').0.to_int())
    == List.filled_by(100, k => some(k + 2))
}

test "a press in the logbook pours nothing, and one beside it is logged" {
  set_time_limit(12m)
  tab = open_world(1280, 760)
  tab.click("Pause")
  tab.press("l")
  tab.point_at(css("#logbook"), 400.0, 60.0)
  tab.pointer_down()
  tab.pointer_up()
  expect tab.is_visible("Play") and tab.is_visible("Press and hold anywhere to pour gas.")

  // A stream that's let go over the logbook stops, as it would anywhere else.
  start_over_at_feed(tab, 0)
  press_at(tab, vec2(-24, 0))
  tab.point_at(css("#logbook"), 400.0, 60.0)
  tab.pointer_up()
  wait(6s)
  supplied = tenths_in(tab, "aside .amount")[3]
  wait(1s)
  expect tenths_in(tab, "aside .amount")[3] == supplied
  expect logged_feeds(tab) == ["0% poured"]
}

test "from 1280 by 760 up, the logbook moves nothing, and leaves the star and all else in view" {
  set_time_limit(12m)
  tab = open_world()
  tab.click("Pause")
  parts = css("#sky, #stage, aside, #chart")
  for (width, height) in [(1280, 760), (1280, 1100), (1280, 2000), (1920, 1080), (5120, 760)] {
    tab.resize(width, height)
    before = tab.bounding_boxes(parts)
    tab.press("l")
    expect tab.bounding_boxes(parts) == before

    panel = tab.bounding_box(css("#logbook"))
    expect panel.x + panel.width < helpers.point_of(tab, vec2(-10, 0)).0
    expect not tab.bounding_boxes(css("header > *, aside, #chart")).any(box => box.overlaps(panel))
    tab.press("l")
  }
}

const figures_shown = "#logbook tbody :is(tr:not(.gas) > *, dd)"

// Which figures can be read just now. They may be out of view, or under a table's headings.
fn legible(tab: BrowserTab, width: Int, height: Int) -> List<Bool> {
  panel = tab.bounding_box(css("#logbook"))
  headings = tab.bounding_boxes(css("#logbook thead th"))
  tab.bounding_boxes(css(figures_shown)).map(box => {
    middle = BoundingBox { ..box, y: box.y + 2.0, height: box.height - 4.0 }
    is_in_window(box, width, height)
      and panel.x <= box.x
      and box.x + box.width <= panel.x + panel.width
      and panel.y <= box.y
      and box.y + box.height <= panel.y + panel.height
      and not headings.any(other => other.overlaps(middle))
  })
}

// Whether every figure comes into view at some point, as `scroll` is done again and again.
fn reads_all(tab: BrowserTab, width: Int, height: Int, scroll: fn()) -> Bool {
  var seen = legible(tab, width, height)
  for _ in 0..15 {
    scroll()
    for at, is_legible in legible(tab, width, height) { seen[at] = seen[at] or is_legible }
  }

  // The table has five figures, and each of the two flares has eleven.
  seen == List.filled(27, true)
}

fn tab_to(tab: BrowserTab, target: Str, key: Str = "tab") {
  for _ in 0..30 {
    if not tab.is_focused(target) { tab.press(key) }
  }

  expect tab.is_focused(target)
}

test "in a small window, all of the logbook can be used by pointer or by keys, and pours nothing" {
  set_time_limit(12m)
  tab = open_world(1280, 760)
  tab.click("Fast")
  wait_for_day(tab, 45)
  tab.click("Pause")
  ledger = tenths_in(tab, "aside .amount")

  for (width, height) in [(320, 256), (390, 800)] {
    tab.resize(width, height)
    tab.click("Logbook")
    expect is_in_window(tab.bounding_box(css("#logbook")), width, height)
    tab.click("Gas of flare 1")
    tab.click("Gas of flare 2")
    tab.scroll_by(css("#logbook"), 0.0, -1000.0)
    expect reads_all(tab, width, height, () => tab.scroll_by(css("#logbook"), 0.0, 25.0))
    expect tab.bounding_boxes(css("#flares thead th"))[0].y >= tab.bounding_box(css("#logbook")).y
    expect download_cells(tab).size == 2
    tab.click("Close the logbook")
    expect not is_shown(tab)

    tab.press("l")
    expect is_in_window(tab.bounding_box(css("#logbook")), width, height)
    for target in ["Download", "Gas of flare 2", "Gas of flare 1"] {
      tab_to(tab, target)
      tab.press("enter")
    }

    tab_to(tab, "Download", key: "shift+tab")
    expect reads_all(tab, width, height, () => tab.press("down"))
    tab.press("l")
    expect not is_shown(tab)
  }

  wait(1s)
  expect tab.downloads().size == 4 and saved_lines(tab).size == 2
  expect tab.is_visible("Play") and tenths_in(tab, "aside .amount") == ledger
}

test "in any window from 320 by 256 up, the logbook fits, and keeps off the panel and the chart" {
  set_time_limit(12m)
  tab = open_world()
  tab.press("d")
  tab.click("Slow")
  wait(1s)
  tab.type("Feed", "90")
  tab.click("Fast")
  wait(2s)
  tab.click("Pause")
  tab.press("l")
  tab.click("Gas of flare 1")

  // These are the widest words that the cells get.
  expect flare_lines(tab) is [line] and line.contains("under way") and line.contains("changed")

  var faults = List<Text>()
  for width in [320, 390, 583, 584, 640, 800, 1024, 1280] {
    for height in [256, 360, 490, 639, 640, 705, 900] {
      tab.resize(width, height)
      panel = helpers.box_on_sky(tab, "#logbook")
      is_covering = ["aside", "#chart"].any(part => helpers.box_on_sky(tab, part).overlaps(panel))
      if is_covering
          or panel.height < 140.0
          or not is_in_window(panel, width, height)
          or tab.overflows_horizontally(css("html, #logbook")) {
        faults.push("{width} by {height}")
      }
    }
  }

  expect faults == []
}
