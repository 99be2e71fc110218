test "the disk begins cold, more than half full, and with all four dyes" {
  disk = World().disk
  expect disk.cells.all(cell => not cell.is_hot)
  expect disk.held() > cell_count * heats_above / 2
  expect Dye.all.all(dye => disk.supplied.of(dye) > disk.held() / 5)
}
