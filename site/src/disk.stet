// The disk, and the books on its gas. Other modules can only pour gas in and let time pass, so the
// rules here hold whatever they do.
import ./cell { Cell, heats_above, obeys_switch }
import ./friction
import ./gas { Dye, Gas }
import ./rings { CellId, Rotation, cell_count }

pub type Disk {
  pub readonly cells: List<Cell>,
  pub readonly supplied: Gas = Gas {},
  pub readonly swallowed: Gas = Gas {},
  pub readonly flung_off: Gas = Gas {},
} where cells.size == cell_count
  // Gas in the disk plus gas swallowed or flung off equals gas supplied, in each dye.
  claim every dye: Dye {
    @cells.sum(cell => cell.gas.of(dye)) + @swallowed.of(dye) + @flung_off.of(dye)
      == @supplied.of(dye)
  }
  // No dye ever comes back from the star or from space.
  claim every method {
    @swallowed.is_at_least(old @swallowed) and @flung_off.is_at_least(old @flung_off)
  }

pub fn Disk.new() -> Disk { Disk { cells: List.filled(cell_count, Cell.empty()) } }

// All the gas that's in the cells.
pub fn Disk.held(self) -> Gas {
  claim every dye: Dye { result.of(dye) == @cells.sum(cell => cell.gas.of(dye)) }

  var held = Gas {}
  for cell in @cells { held.add(cell.gas) }
  held
}

pub fn Disk.pour(edit self, id: CellId, dye: Dye, amount: Size) {
  claim every other: Dye {
    poured = if other == dye { amount } else { 0 }
    @supplied.of(other) == old @supplied.of(other) + poured
      and @cells[id].gas.of(other) == (old @cells)[id].gas.of(other) + poured
  }

  claim @swallowed == old @swallowed and @flung_off == old @flung_off
  claim obeys_switch((old @cells)[id], @cells[id])
  claim every other in 0..cell_count { other == id or @cells[other] == (old @cells)[other] }

  poured = Gas.dyed(dye, amount)
  var gas = copy @cells[id].gas
  gas.add(poured)
  @cells[id].hold(gas)
  @supplied.add(poured)
}

pub fn Disk.step(edit self, rotation: Rotation) {
  claim @supplied == old @supplied
  claim every id in 0..cell_count { obeys_switch((old @cells)[id], @cells[id]) }

  // A cell that's crowded enough to turn hot can't blink out at the very next step.
  claim every id in 0..cell_count {
    if (old @cells)[id].density() > heats_above { @cells[id].is_hot }
  }

  flow = @flow(rotation)
  @cells = List.filled_by(cell_count, id => @cells[id].after_step(flow.cells[id]))
  (@swallowed, @flung_off) = (flow.swallowed, flow.flung_off)
}

// Where the gas will be after a step.
type Flow { cells: List<Gas>, swallowed: Gas, flung_off: Gas } where cells.size == cell_count

spec fn Flow.total(self, dye: Dye) -> Int {
  @cells.sum(gas => gas.of(dye)) + @swallowed.of(dye) + @flung_off.of(dye)
}

spec fn Flow.has_lost_at_least(self, swallowed: Gas, flung_off: Gas) -> Bool {
  @swallowed.is_at_least(swallowed) and @flung_off.is_at_least(flung_off)
}

// Cells decide what to give from how the disk was when the step began, so it doesn't matter which
// goes first.
fn Disk.flow(self, rotation: Rotation) -> Flow {
  claim every dye: Dye { result.total(dye) == @supplied.of(dye) }
  claim result.has_lost_at_least(@swallowed, @flung_off)
  claim every id in 0..cell_count { 4 * result.cells[id].total() >= @cells[id].density() }

  var flow = Flow {
    cells: List.filled(cell_count, Gas {}),
    swallowed: @swallowed,
    flung_off: @flung_off,
  }

  for id in 0..cell_count {
    invariant every dye: Dye {
      flow.total(dye)
        == @cells[..id].sum(cell => cell.gas.of(dye)) + @swallowed.of(dye) + @flung_off.of(dye)
    }

    flow.share_out(@cells, id, rotation)
  }

  flow
}

// Divides one cell's gas between its neighbors, the star, space and itself.
fn Flow.share_out(edit self, cells: [Cell], id: CellId, rotation: Rotation) {
  require cells.size == cell_count
  claim every dye: Dye { @total(dye) == old @total(dye) + cells[id].gas.of(dye) }
  claim every other in 0..cell_count { @cells[other].total() >= (old @cells)[other].total() }
  claim @has_lost_at_least(old @swallowed, old @flung_off)
  claim 4 * @cells[id].total() >= cells[id].density()

  (cell, around) = (cells[id], rotation.neighbors(id))
  var gas = cell.gas
  gas.give(friction.spread(cell, cells[around.ahead]), edit @cells[around.ahead])
  gas.give(friction.spread(cell, cells[around.behind]), edit @cells[around.behind])
  if around.outer is some(outer) {
    gas.give(friction.spread(cell, cells[outer]), edit @cells[outer])
  } else {
    gas.give(friction.spill(cell), edit @flung_off)
  }

  sinking = friction.sinking(cell, rings.ring_of(id))
  if around.inner is some(inner) {
    gas.give(friction.spread(cell, cells[inner]), edit @cells[inner])
    gas.give(sinking, edit @cells[inner])
  } else {
    gas.give(sinking, edit @swallowed)
  }

  gas.give(friction.wind(cell), edit @flung_off)
  @cells[id].add(gas)
}
