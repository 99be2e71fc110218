import shading { vec2 }
import test_tabs { open_tab, wait }
import ./helpers {
  color_of, colors_around, is_amber, is_jade, is_rose, is_violet, lightness, look, open_world,
}

with test_tabs

test "the first screen has a white star, in a disk of four dyes, on a dark sky" {
  set_time_limit(2m)
  tab = open_world()
  look(tab)
  expect lightness(color_of(tab, vec2(0, 0))) > 240
  gas = colors_around(tab, 30)
  expect gas.any(is_amber) and gas.any(is_rose) and gas.any(is_violet) and gas.any(is_jade)
  expect lightness(color_of(tab, vec2(45, -45))) < 40
}

test "a browser with no GPU is told why there's no picture" {
  tab = open_tab("/")
  wait(100ms)
  expect tab.is_visible("This page needs a browser with WebGPU.")
}
