import test_tabs { BrowserTab, TestColor, css, wait }
import ./helpers { colors_around, is_fiery, lightness, look, open_world }

with test_tabs

fn is_blue(c: TestColor) -> Bool { c.b > c.g > c.r + 20 }

// The colors along the diagram, at a fraction of the way down it, between two fractions across.
fn row(tab: BrowserTab, down: F64, from: F64, to: F64) -> List<TestColor> {
  box = tab.bounding_box(css("#diagram"))
  List.filled_by(12, k => {
    across = from + (to - from) * F64(k) / 12.0
    tab.color_at(css("#diagram"), box.width * across, box.height * down)
  })
}

test "cold cells are blue and hot ones fiery, both in the disk and on the diagram" {
  set_time_limit(12m)
  tab = open_world()
  expect tab.texts(css(".threshold")) == ["cools ↓", "↑ turns hot"]
  tab.click("Show the cells in the disk")
  look(tab)
  cold = colors_around(tab, 30)
  expect cold.count(is_blue) > 16 and not cold.any(is_fiery)
  expect row(tab, 0.82, 0.3, 0.5).any(is_blue)
  expect (row(tab, 0.82, 0.7, 1.0) + row(tab, 0.18, 0.0, 1.0)).all(color => lightness(color) < 30)

  wait(7500ms)
  look(tab)
  expect colors_around(tab, 20).count(is_fiery) > 12
  expect row(tab, 0.18, 0.2, 0.6).count(is_fiery) > 6
  expect row(tab, 0.18, 0.0, 0.15).all(color => lightness(color) < 30)
}

test "the labels are off the canvas, where no dot can reach them, and by their thresholds" {
  set_time_limit(12m)
  tab = open_world(1280, 760)
  dots = tab.bounding_box(css("#diagram"))
  [cools, turns_hot] = tab.bounding_boxes(css(".threshold")) else panic("there are two labels")
  expect [cools, turns_hot].all(label => label.y + label.height <= dots.y + 0.5)
  expect (cools.x + cools.width - (dots.x + dots.width / 6.0)).abs() < 1.0
  expect (turns_hot.x - (dots.x + dots.width * 2.0 / 3.0)).abs() < 1.0
}
