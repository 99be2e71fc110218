fn poured(edit spouts: Spouts, steps: Int) -> List<Parcel> {
  var parcels = List<Parcel>(), rng = random.new(1)
  for _ in 0..steps { spouts.release(edit parcels, edit rng) }
  parcels
}

test "a tap between two steps still pours a little, and then stops" {
  var spouts = Spouts()
  spouts.press(1, vec2(20, 0), :rose)
  spouts.let_go(1, false)
  expect poured(edit spouts, 100).size == shortest_pour * parcels_per_step
  expect spouts.all.is_empty()
}

test "two fingers pour two streams, and each moves and lifts by itself" {
  var spouts = Spouts()
  spouts.press(1, vec2(20, 0), :rose)
  spouts.press(2, vec2(-20, 0), :jade)
  spouts.drag(2, vec2(0, 30))
  _ = poured(edit spouts, 30)
  for parcel in poured(edit spouts, 5) {
    source = if parcel.dye == :rose { vec2(F32(20), 0) } else { vec2(F32(0), 30) }
    expect (parcel.at() - source).length() < 5
  }

  spouts.let_go(1, false)
  expect spouts.all.map(spout => spout.holder) == [Holder.nobody, Holder.pointer(2)]
}

test "only the newest six streams are left running, until they're stopped" {
  var spouts = Spouts()
  for k in 0..8 {
    spouts.press(1, vec2(F32(k) * 10, 0), :jade)
    spouts.let_go(1, true)
  }

  _ = poured(edit spouts, 100)
  expect spouts.all.map(spout => spout.goal.x) == [20, 30, 40, 50, 60, 70]
  spouts.stop_those_left_running()
  expect spouts.all.is_empty()
}

test "pressing a running stream picks it up" {
  var spouts = Spouts()
  spouts.press(1, vec2(20, 0), :jade)
  spouts.let_go(1, true)
  spouts.press(1, vec2(21, 1), :rose)
  expect spouts.all.map(spout => spout.dye) == [Dye.rose]
}

test "at a flow of 100%, a spout pours as much as the companion" {
  var spouts = Spouts()
  spouts.flow = 100
  spouts.press(1, vec2(20, 0), :jade)
  var heft: F32 = 0
  for parcel in poured(edit spouts, 1) { heft += parcel.heft() }
  expect (heft - 72_000.0 / 40_000.0).abs() < 0.001
}
