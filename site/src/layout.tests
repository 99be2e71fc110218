import test_tabs { css, wait }
import ./helpers { color_of, is_amber, is_jade, lightness, look, open_world }

test "the star is in the middle of the stage, and the whole disk fits" {
  stage = Camera2d { top_left: vec2(100, 20), size: vec2(600, 400) }
  layout = Layout { window: vec2(900, 500), stage, chart: stage }
  expect layout.place_at(vec2(400, 220)) == Vec2.zero()
  expect outer_edge < layout.place_at(vec2(400, 420)).y < outer_edge + 5
}

test "on a phone nothing overlaps, and a finger pours" with test_tabs {
  set_time_limit(12m)
  tab = open_world(390, 800)
  parts = ["header", "#stage", "aside", "#chart"].map(part => tab.bounding_box(css(part)))
  for k in 1..parts.size {
    expect parts[k - 1].y + parts[k - 1].height <= parts[k].y + 0.5
  }

  expect parts.all(part => part.x >= 0.0 and part.x + part.width <= 390.0)

  (x, y) = helpers.point_of(tab, vec2(-42, 42))
  tab.finger_down(css("#sky"), x, y)
  wait(300ms)
  look(tab)
  expect is_jade(color_of(tab, vec2(-42, 42)))
  expect lightness(color_of(tab, Vec2.zero())) > 240
  expect is_amber(color_of(tab, shading.direction(-1.05) * 76))
}
