import test_tabs { BrowserTab, css, wait }
import ./books { books_of }
import ./companion { Companion }
import ./helpers {
  hurry_to_day, is_cut_off, is_in_window, logged_flares, midway, millions_in, open_unfed_world,
  open_world, press_at, start_over_at_feed, tap_at, tenths_in, wait_for_day,
}
import ./world { World }

fn figures(tab: BrowserTab) -> List<Int> { tenths_in(tab, "aside .amount") }

test "the figures on the page add up, before a flare and all through it" with test_tabs {
  set_time_limit(12m)
  tab = open_world()
  expect tab.texts(css("dt")) == ["In the disk", "+ Swallowed", "+ Flung off", "= Supplied"]
  before = figures(tab)
  press_at(tab, midway)
  for _ in 0..10 {
    wait(1s)
    expect figures(tab) is [held, swallowed, flung_off, supplied]
      and held + swallowed + flung_off == supplied
  }

  after = figures(tab)
  expect after[0] < before[0] and after[1] > after[2] > before[2] and after[3] > before[3]
}

test "left alone, the ledger reads in millions on Day 0, Day 20 and Day 100" with test_tabs {
  set_time_limit(12m)
  tab = open_world(1280, 760)
  tab.click("Pause")
  tab.click("Start over")
  expect millions_in(tab, "aside .amount") == ["166.8", "0.0", "0.0", "166.8"]

  tab.click("Usual")
  wait_for_day(tab, 20)
  expect millions_in(tab, "aside .amount") == ["120.5", "90.7", "17.8", "229.0"]
  hurry_to_day(tab, 100)
  expect millions_in(tab, "aside .amount") == ["146.9", "359.4", "73.7", "580.0"]
}

test "with no feed, the ledger adds up at every reading, and Supplied stays still" with test_tabs {
  set_time_limit(12m)
  tab = open_world(1280, 760)
  start_over_at_feed(tab, 0)
  for _ in 0..100 {
    wait(100ms)
    expect figures(tab) is [held, swallowed, flung_off, 1664]
      and held + swallowed + flung_off == 1664
  }

  expect millions_in(tab, "aside .amount") == ["151.6", "14.0", "0.8", "166.4"]
}

// How wide each part of each bar is, from amber to jade.
fn bars(tab: BrowserTab) -> List<Text> {
  List.filled_by(4, bar => {
    List
      .filled_by(4, part => {
        span = css("aside dl > :nth-child({bar + 1}) .bar > :nth-child({part + 1})")
        style = tab.attribute(span, "style") else panic("no style")
        width = style.cut_text("width:").1 else panic("no width")
        Text(width.cut(';').0.trim())
      })
      .join(" ")
  })
}

test "each figure's bar shows its dyes, as parts of all that was supplied" with test_tabs {
  set_time_limit(12m)
  tab = open_unfed_world()
  expect bars(tab) == ["25% 25% 25% 25%", "0% 0% 0% 0%", "0% 0% 0% 0%", "25% 25% 25% 25%"]

  tab.click("Rose")
  tab.type("Flow", "100")
  tab.click("Leave streams running")
  tap_at(tab, midway)
  wait_for_day(tab, 20)
  expect bars(tab) == [
    "6.3% 25.5% 6.1% 7.2%",
    "8.8% 20.3% 8.8% 7.9%",
    "1.5% 4.5% 1.7% 1.5%",
    "16.5% 50.4% 16.5% 16.5%",
  ]
}

// Whether the ledger and the open row both show the reading that the row has lasted until. `twin`
// is a world like the page's, which is stepped to just that reading.
fn shows_latest_reading(tab: BrowserTab, edit twin: World) -> Bool {
  lasted = (logged_flares(tab)[0].lasted * 10.0).round().to_int() else panic("not a number")
  while not twin.logbook.rows.any(row => row.lasted >= lasted) { twin.step() }

  shown = rounded(over_all_dyes(books_of(twin.disk)))
  ledger =
    [shown.held, shown.swallowed, shown.flung_off, shown.supplied].map(figure => figure.units)
  figures(tab) == ledger and tenths_in(tab, ".gas .amount")[4] == ledger[0]
}

test "at any pace and frame rate, paused or running, both sums show the latest reading"
    with test_tabs {
  set_time_limit(12m)
  tab = open_world(1280, 760)
  start_over_at_feed(tab, 200)
  tab.press("l")
  wait_for_day(tab, 3)
  tab.click("Gas of flare 1")

  var twin = World(Companion { feed: 200 }), faults = List<Text>()
  for frame_rate in [7, 24, 30, 50, 60, 144] {
    tab.set_frame_rate(frame_rate)
    for pace in ["Slow", "Usual", "Fast"] {
      tab.click(pace)
      for frame in 0..12 {
        if frame == 10 { tab.click("Pause") }
        wait(1s / frame_rate)
        if not shows_latest_reading(tab, edit twin) { faults.push("{pace} at {frame_rate}") }
      }
    }
  }

  expect faults == []
}

// The ledger at each reading from the start of a day until some days later, at the usual pace.
fn ledgers_from(tab: BrowserTab, day: Int, days: Int) -> List<List<Int>> {
  hurry_to_day(tab, day)
  var ledgers: List<List<Int>> = [figures(tab)]
  for _ in 0..days * 10 {
    wait(100ms)
    ledgers.push(figures(tab))
  }

  ledgers
}

test "left alone, no gas comes back on Day 16.0 or Day 29.6" with test_tabs {
  set_time_limit(12m)
  tab = open_world(1280, 760)
  expect ledgers_from(tab, 15, 1)[9..] == [[1087, 879, 174, 2140], [1089, 880, 174, 2143]]
  expect ledgers_from(tab, 29, 1)[5..=6] == [[1523, 974, 184, 2681], [1525, 975, 185, 2685]]
}

test "with no feed, Flung off stays at 1.8 from Day 40.5 to Day 43.0" with test_tabs {
  set_time_limit(12m)
  tab = open_world(1280, 760)
  start_over_at_feed(tab, 0)
  ledgers = ledgers_from(tab, 40, 3)
  expect ledgers[5..].map(ledger => ledger[2]) == List.filled(26, 18)
  expect ledgers[11] == [1009, 637, 18, 1664]
}

// Whether the figures can be read whole in their panel, each on one line and clear of its label.
// They line up at their points if they end together, and those of one length are as wide.
fn has_tidy_figures(tab: BrowserTab, panel: Str, count: Int, width: Int, height: Int) -> Bool {
  tab.scroll_by(css(panel), 0.0, 2000.0)
  (frame, labels) = (tab.bounding_box(css(panel)), tab.bounding_boxes(css("{panel} dt")))
  figures = css("{panel} dd:not(.bar)")
  (boxes, texts) = (tab.bounding_boxes(figures), tab.texts(figures))
  for at, box in boxes {
    like = boxes[texts.find_where(text => text.size == texts[at].size) else panic("no figure")]
    is_tidy = is_in_window(box, width, height)
      and frame.y <= box.y <= frame.y + frame.height - box.height
      and box.x + box.width <= frame.x + frame.width
      and box.height < 24.0
      and labels[at].x + labels[at].width + 4.0 <= box.x
      and (box.x + box.width - boxes[0].x - boxes[0].width).abs() < 0.1
      and (box.width - like.width).abs() < 0.1
    if not is_tidy { return false }
  }

  boxes.size == count
}

test "in any window from 320 by 256 up, a flood's nine figures line up, and its key is whole"
    with test_tabs {
  set_time_limit(12m)
  tab = open_world(1280, 760)
  start_over_at_feed(tab, 200)

  // Until the total has a comma, it's as long as the gas in the disk, and can be compared with it.
  expect has_tidy_figures(tab, "aside", 4, 1280, 760)
  hurry_to_day(tab, 120)
  tab.click("Pause")
  expect tab.texts(css("aside .amount")).last() == "1,150.1 million"

  var faults = List<Text>()
  for width in [390, 320, 583, 584, 800, 1280] {
    for height in [800, 256, 390, 640] {
      tab.resize(width, height)
      size = "{width} by {height}"
      if not has_tidy_figures(tab, "aside", 4, width, height) { faults.push("ledger at {size}") }
      tab.press("l")
      tab.click("Gas of flare 1")
      if not has_tidy_figures(tab, "#logbook", 5, width, height) { faults.push("flare at {size}") }
      tab.press("l")
      if tab.texts(css(".scale")) != ["0 to 200 million"] or is_cut_off(tab, width) {
        faults.push("key at {size}")
      }
    }
  }

  expect faults == []
}
