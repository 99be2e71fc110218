// Steps that the tests share.
import shading { Vec2 }
import test_tabs { BoundingBox, BrowserTab, TestColor, becomes_true, css, open_blank_tab, wait }
import ./books { Books }
import ./companion { Companion, Feed }
import ./gas { Dye }
import ./light_curve { LightCurve }
import ./logbook { Logbook }
import ./reading { Reading }
import ./spouts { Flow }
import ./world { World }

// ## The page

// About halfway from the star to the rim.
pub const midway: Vec2 = shading.vec2(0, 25)

// The GPU is drawn in software, so it only draws when a test calls `look`.
pub fn open_world(width: Int = 900, height: Int = 600, frame_rate: Int = 10) -> BrowserTab {
  tab = open_blank_tab()
  tab.add_gpu()
  tab.resize(width, height)
  tab.set_frame_rate(frame_rate)
  tab.visit("/")
  wait(100ms)
  tab.set_gpu_drawing(false)
  tab
}

pub fn look(tab: BrowserTab) {
  tab.set_gpu_drawing(true)
  wait(100ms)
  tab.set_gpu_drawing(false)
}

// Where an element is on the canvas, however far the page has scrolled.
pub fn box_on_sky(tab: BrowserTab, selector: Str) -> BoundingBox {
  (sky, box) = (tab.bounding_box(css("#sky")), tab.bounding_box(css(selector)))
  BoundingBox { ..box, x: box.x - sky.x, y: box.y - sky.y }
}

pub fn is_in_window(box: BoundingBox, width: Int, height: Int) -> Bool {
  box.x >= 0.0
    and box.x + box.width <= F64(width)
    and box.y >= -0.5
    and box.y + box.height <= F64(height) + 0.5
}

// Whether anything that's written or can be pressed sticks out at a side of the window.
pub fn is_cut_off(tab: BrowserTab, width: Int) -> Bool {
  boxes = tab.bounding_boxes(css("header *, #stage, aside, aside *, #chart, #chart *"))
  boxes.any(box => box.x < 0.0 or box.x + box.width > F64(width) + 0.5)
    or tab.overflows_horizontally(css("html, aside"))
}

// Where a place in the world should be on the canvas. The stage is 104 ring widths across.
pub fn point_of(tab: BrowserTab, at: Vec2) -> (F64, F64) {
  stage = box_on_sky(tab, "#stage")
  scale = min(stage.width, stage.height) / 104.0
  (
    stage.x + stage.width / 2.0 + F64(at.x) * scale,
    stage.y + stage.height / 2.0 + F64(at.y) * scale,
  )
}

pub fn color_of(tab: BrowserTab, at: Vec2) -> TestColor {
  (x, y) = point_of(tab, at)
  tab.color_at(css("#sky"), x, y)
}

// The colors at 24 places around the star, at this distance from it.
pub fn colors_around(tab: BrowserTab, radius: F32) -> List<TestColor> {
  List.filled_by(24, k => color_of(tab, shading.direction(F32(k) * 0.2618) * radius))
}

// The colors along a line that the companion's stream crosses on its way to the disk.
pub fn colors_across_stream(tab: BrowserTab) -> List<TestColor> {
  List.filled_by(40, k => color_of(tab, shading.vec2(-57, F32(k) * 0.5 - 14)))
}

pub fn lightness(color: TestColor) -> Int { (color.r + color.g + color.b) / 3 }

pub fn is_amber(c: TestColor) -> Bool { c.r > c.g + 15 and c.g > c.b + 25 }

pub fn is_rose(c: TestColor) -> Bool { c.r > c.b + 25 and c.b > c.g + 10 }

pub fn is_violet(c: TestColor) -> Bool { c.b > c.r + 25 and c.r > c.g + 5 }

pub fn is_jade(c: TestColor) -> Bool { c.g > c.r + 40 and c.g > c.b + 5 }

// On the chart, only the line for the gas in the disk is.
pub fn is_green(c: TestColor) -> Bool { c.g > c.r + 45 and c.g > c.b + 45 }

pub fn is_fiery(c: TestColor) -> Bool { c.r > c.b + 70 }

pub fn point_at(tab: BrowserTab, at: Vec2) {
  (x, y) = point_of(tab, at)
  tab.point_at(css("#sky"), x, y)
}

// Presses on a place in the world, and holds.
pub fn press_at(tab: BrowserTab, at: Vec2) {
  point_at(tab, at)
  tab.pointer_down()
}

pub fn tap_at(tab: BrowserTab, at: Vec2) {
  press_at(tab, at)
  tab.pointer_up()
}

pub fn leave_six_full_streams(tab: BrowserTab, radius: F32) {
  tab.type("Flow", "200")
  tab.click("Leave streams running")
  for k in 0..6 { tap_at(tab, shading.direction(F32(k) * 1.047) * radius) }
}

pub fn start_over_at_feed(tab: BrowserTab, feed: Int) {
  tab.type("Feed", "{feed}")
  tab.click("Start over")
}

// A new disk with no feed, which is paused until something is poured.
pub fn open_unfed_world() -> BrowserTab {
  tab = open_world(1280, 760)
  tab.click("Pause")
  start_over_at_feed(tab, 0)
  tab
}

pub fn wait_for_day(tab: BrowserTab, day: Int) {
  expect becomes_true(3m, () => tab.has_text(css(".tally"), "Day {day} "))
}

// Goes on to a day's first reading, which a frame at the fast pace could pass over.
pub fn hurry_to_day(tab: BrowserTab, day: Int) {
  tab.click("Fast")
  wait_for_day(tab, day - 1)
  tab.click("Usual")
  wait_for_day(tab, day)
}

// The figures that a selector finds, each without the " million" that has to follow it.
pub fn millions_in(tab: BrowserTab, selector: Str) -> List<Text> {
  tab.texts(css(selector)).map(text => Text(text.strip_suffix(" million") else panic("no million")))
}

// The same figures, in tenths of a million.
pub fn tenths_in(tab: BrowserTab, selector: Str) -> List<Int> {
  millions_in(tab, selector).map(figure => {
    figure.replace(",", "").replace(".", "").to_int() else panic("not a number")
  })
}

pub fn number_in(text: Str) -> F64 { text.replace("×", "").to_float() else panic("not a number") }

// The cells that a selector finds, a row at a time.
pub fn rows_of(tab: BrowserTab, cells: Str, columns: Size) -> List<List<Text>> {
  texts = tab.texts(css(cells))
  List.filled_by(texts.size / columns, at => copy texts[at * columns..(at + 1) * columns])
}

// A row of the logbook's table, as it reads on the page. `line` has a bar between its cells.
pub data LoggedFlare { line: Text, began: F64, lasted: F64, peak: Text, feed: Text, is_over: Bool }

// The open logbook's flares, newest first.
pub fn logged_flares(tab: BrowserTab) -> List<LoggedFlare> {
  rows_of(tab, ".flare > *", 6).map(cells => {
    [_, began, _, lasted, peak, feed] = cells else panic("a row has six cells")
    LoggedFlare {
      line: cells.join(" | "),
      began: number_in(began),
      lasted: number_in(lasted.replace(" under way", "")),
      peak,
      feed,
      is_over: not lasted.ends_with(" under way"),
    }
  })
}

// ## A world without its page

pub fn leave_stream(edit world: World, flow: Flow, at: Vec2) {
  world.spouts.flow = flow
  world.spouts.press(1, at, :jade)
  world.spouts.let_go(1, true)
}

pub fn tap(edit world: World, at: Vec2, dye: Dye = :rose) {
  world.spouts.press(1, at, dye)
  world.spouts.let_go(1, false)
}

pub fn run_steps(edit world: World, steps: Int) {
  for _ in 0..steps { world.step() }
}

// Runs a world on to the start of a day.
pub fn run_until(edit world: World, day: Int) {
  while world.day() < day { world.step() }
}

// Runs a world on to the reading at which a flare is counted.
pub fn run_until_flare(edit world: World, number: Int) {
  while world.curve.flares.count < number { world.step() }
}

// A world that's flooded from Day 0, either by starting over or just by moving the slider.
pub fn flooded_world(starts_over: Bool) -> World {
  var world = World(Companion { feed: if starts_over { 200 } else { 100 } })
  world.companion.feed = 200
  world
}

// The titles of a disk that stores gas, and then flares this many times.
pub fn told_in_order(flares: Int) -> List<Text> {
  var titles: List<Text> = ["Storing gas"]
  for _ in 0..flares {
    titles.extend(["A hot patch", "Heat front", "Flare", "Cooling", "Storing gas"])
  }

  titles
}

// ## Made-up readings

pub fn curve_of(brightnesses: [F32]) -> LightCurve {
  var curve = LightCurve()
  for brightness in brightnesses { curve.add(Reading { brightness, hot_share: 0 }) }
  curve
}

// A curve and its logbook, with made-up light in place of a disk.
pub data Watch { curve: LightCurve = LightCurve(), logbook: Logbook = Logbook() }

pub fn Watch.see(edit self, brightnesses: [F32], feed: Feed = 100, poured: Int = 0) {
  for brightness in brightnesses {
    @logbook.note_step(feed, poured)
    @curve.add(Reading { brightness, hot_share: 0 })
    @logbook.follow(@curve)
  }
}

// Made-up books, in which the star has swallowed all that the disk no longer holds.
pub fn holding(held: Int, supplied: Int? = none) -> Books<Int> {
  all = supplied else held
  Books { held, swallowed: all - held, flung_off: 0, supplied: all }
}
