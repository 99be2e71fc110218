fn filled_disk(density: Size) -> Disk {
  var disk = Disk()
  for id in 0..cell_count { disk.pour(id, :amber, density) }
  disk
}

fn run(edit disk: Disk, from: Int, to: Int) {
  for step in from..to { disk.step(Rotation.at(F64(step))) }
}

fn hot_count(disk: Disk) -> Int { disk.cells.count(cell => cell.is_hot) }

// Crowds a patch of nine cells, halfway out.
fn light_spark(edit disk: Disk) {
  for ring in 24..27 {
    for slot in 0..3 { disk.pour(rings.first_cell(ring) + slot, :rose, 60_000) }
  }
}

fn mean_radius(disk: Disk) -> F64 {
  var moment = 0
  for id, cell in disk.cells { moment += cell.density() * rings.radius(rings.ring_of(id)) }
  F64(moment) / F64(disk.held().total())
}

test "cold gas sinks slowly, and stays cold" {
  var disk = Disk()
  for slot in 0..rings.size(25) { disk.pour(rings.first_cell(25) + slot, :jade, 30_000) }
  expect mean_radius(disk) == 30.0

  run(edit disk, 0, 180)
  expect 28.5 < mean_radius(disk) < 29.5
  expect hot_count(disk) == 0 and disk.swallowed.total() == 0 and disk.flung_off.total() == 0
}

test "a spark in a full disk starts a front that crosses it, and dumps most of it on the star" {
  var disk = filled_disk(32_000)
  light_spark(edit disk)
  expect hot_count(disk) == 9

  run(edit disk, 0, 30)
  expect 100 < hot_count(disk) < cell_count / 5
  run(edit disk, 30, 180)
  expect hot_count(disk) > cell_count * 2 / 3
  run(edit disk, 180, 600)
  expect hot_count(disk) == 0
  expect disk.swallowed.total() > disk.supplied.total() / 2
  expect 0 < disk.flung_off.total() < disk.swallowed.total() / 2
  expect disk.held().total() + disk.swallowed.total() + disk.flung_off.total()
    == disk.supplied.total()
}

test "the same spark dies out in a thin disk" {
  var disk = filled_disk(8000)
  light_spark(edit disk)
  for step in 0..120 {
    run(edit disk, step, step + 1)
    expect hot_count(disk) < 60
  }

  expect hot_count(disk) == 0
}

test "in one step, a cell's gas reaches its four neighbors and nowhere else" (id: CellId) {
  var disk = Disk()
  disk.pour(id, :violet, 100_000)
  rotation = Rotation.at(7.0)
  disk.step(rotation)

  around = rotation.neighbors(id)
  for other, cell in disk.cells {
    is_near = other == id
      or [around.ahead, around.behind, around.inner else id, around.outer else id].has(other)
    expect (cell.gas.violet > 0) == is_near
  }

  expect (disk.swallowed.violet > 0) == (rings.ring_of(id) == 0)
}

test "a cell that has just cooled takes over 30,000 more units to turn hot again" {
  var disk = Disk(), steps = 0
  id = rings.first_cell(25)
  disk.pour(id, :jade, 40_001)
  while disk.cells[id].is_hot {
    run(edit disk, steps, steps + 1)
    steps += 1
  }

  expect steps > 1
  disk.pour(id, :jade, 30_000)
  expect not disk.cells[id].is_hot
  disk.pour(id, :jade, 40_001 - disk.cells[id].density())
  expect disk.cells[id].is_hot
}
