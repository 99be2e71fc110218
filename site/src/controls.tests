import shading { vec2 }
import test_tabs { wait }
import ./helpers { color_of, is_jade, is_violet, lightness, look, open_world, point_at }

with test_tabs

test "a press pours the chosen dye where the pointer is, until it's let go" {
  set_time_limit(3m)
  tab = open_world()
  tab.click("Violet")
  expect tab.attribute("Violet", "aria-pressed") == "true"
  point_at(tab, vec2(-50, 45))
  tab.pointer_down()
  point_at(tab, vec2(-45, 42))
  wait(500ms)
  look(tab)
  expect is_violet(color_of(tab, vec2(-45, 44.8)))
  expect lightness(color_of(tab, vec2(-45, 42))) > 120

  tab.pointer_up()
  wait(3s)
  look(tab)
  expect lightness(color_of(tab, vec2(-45, 42))) < 70
}

test "a stream that's left running goes on until the switch is turned off" {
  set_time_limit(3m)
  tab = open_world()
  tab.click("Leave streams running")
  point_at(tab, vec2(-45, 42))
  tab.pointer_down()
  tab.pointer_up()
  wait(1s)
  look(tab)
  expect is_jade(color_of(tab, vec2(-45, 44.8)))

  tab.click("Leave streams running")
  look(tab)
  expect not is_jade(color_of(tab, vec2(-45, 44.8)))
}
