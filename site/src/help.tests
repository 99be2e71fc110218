import shading
import test_tabs { css, open_tab, role, wait }
import ./companion { Companion }
import ./helpers { colors_around, is_fiery, look, open_world, run_until, tap }
import ./rings
import ./world { World }

with test_tabs

test "the keys choose a dye, pause, show the cells and open the explanation" {
  tab = open_tab("/")
  tab.press("2")
  expect tab.attribute("Rose", "aria-pressed") == "true"
  tab.press("p")
  expect tab.is_visible("Play")
  tab.press("c")
  expect tab.is_checked("Show the cells in the disk")

  tab.press("?")
  expect tab.has_text(role(:dialog), "This is a dwarf nova")
  expect tab.has_text(role(:dialog), "Drop some gas")
  expect tab.has_text(role(:dialog), "Open the logbook, pour nothing, and let five flares go by")
  tab.click("Close")
  expect tab.count(role(:dialog)) == 0
  tab.click("Explain")
  expect tab.count(role(:dialog)) == 1
}

test "the cells stay shown while the c key is held" {
  tab = open_tab("/")
  tab.key_down("c")
  tab.key_repeat("c")
  expect tab.is_checked("Show the cells in the disk")
}

test "holding any key leaves the controls as its first press did" {
  set_time_limit(5m)
  key = each(commands).keys
  tab = open_tab("/")
  tab.key_down(key)
  shown = tab.screen()
  tab.key_repeat(key)
  expect tab.screen() == shown
}

test "holding a key that drops gas goes on dropping it" {
  set_time_limit(12m)
  tab = open_world()
  tab.key_down("d")
  tab.click("Pause")
  tab.key_repeat("d")
  expect tab.is_visible("Pause")  // Pouring sets time going again.
}

test "gas that's dropped by a key can set off a flare" {
  set_time_limit(12m)
  tab = open_world()
  tab.type("Feed", "0")
  tab.type("Flow", "200")
  tab.press("d")
  wait(3s)
  expect tab.texts(css(".tally")) == ["Day 3 · 1 flare"]
}

test "a front can be sent from the inside out, with only the keyboard" {
  set_time_limit(12m)
  tab = open_world()
  tab.type("Feed", "0")
  tab.type("Flow", "200")
  tab.press("c")
  tab.press("s")
  wait(1s)
  look(tab)
  expect colors_around(tab, 10).any(is_fiery) and not colors_around(tab, 35).any(is_fiery)
  wait(2s)
  look(tab)
  expect colors_around(tab, 35).any(is_fiery)
}

fn has_key_for(radius: Int) -> Bool {
  commands.any(command => command.id is :drop(band) and band.nearest <= radius <= band.farthest)
}

test "every ring can be poured into by some key" {
  radii = List.filled_by(rings.ring_count, ring => rings.radius(ring))
  expect radii.filter(radius => not has_key_for(radius)) == []
}

// Whether a tap at the usual flow sets off a new disk, with no help from the companion.
fn sets_off_new_disk(radius: Int, angle: F32) -> Bool {
  var world = World(Companion { feed: 0 })
  tap(edit world, shading.direction(angle) * F32(radius), dye: :jade)
  run_until(edit world, 3)
  world.curve.flares.count == 1
}

test "the d key sets off a new disk even when its drop falls nearest to the star" {
  expect sets_off_new_disk(midway.nearest, 0)
}

test "the d key sets off a new disk from every ring that it can drop in" {
  set_time_limit(5m)
  var missed = List<Int>()
  for radius in midway.nearest..=midway.farthest {
    if not [0, 2, 4].all(angle => sets_off_new_disk(radius, F32(angle))) { missed.push(radius) }
  }

  expect missed == []
}
