import shading { vec2 }
import test_tabs { BrowserTab, css, wait }
import ./helpers { open_world, point_at }

fn figures(tab: BrowserTab) -> List<Int> {
  tab.texts(css(".amount")).map(text => text.replace(",", "").to_int() else panic("not a number"))
}

test "the figures on the page add up, before a flare and all through it" with test_tabs {
  set_time_limit(12m)
  tab = open_world()
  expect tab.texts(css("dt")) == ["In the disk", "+ Swallowed", "+ Flung off", "= Supplied"]
  before = figures(tab)
  point_at(tab, vec2(0, 25))
  tab.pointer_down()
  for _ in 0..10 {
    wait(1s)
    expect figures(tab) is [held, swallowed, flung_off, supplied]
      and held + swallowed + flung_off == supplied
  }

  after = figures(tab)
  expect after[0] < before[0] and after[1] > after[2] > before[2] and after[3] > before[3]
}
