// The disk, and the books on its gas. Other modules can only pour gas in and let time pass, so the
// rules here hold whatever they do.
import ./cell { Cell, obeys_switch }
import ./friction
import ./gas { Dye, Gas, Share, whole }
import ./rings { CellId, Rotation, cell_count }

pub type Disk {
  pub readonly cells: List<Cell>,
  pub readonly supplied: Gas = Gas {},
  pub readonly swallowed: Gas = Gas {},
  pub readonly flung_off: Gas = Gas {},
} where cells.size == cell_count
  // Gas in the disk plus gas swallowed or flung off equals gas supplied, in each dye.
  claim every dye: Dye {
    @cells.sum(cell => cell.gas.of(dye)) + @swallowed.of(dye) + @flung_off.of(dye)
      == @supplied.of(dye)
  }
  claim every method { @has_not_gone_back(old self) }

// No dye has come back from the star or from space, and none that was supplied has been taken back.
pub spec fn Disk.has_not_gone_back(self, earlier: Disk) -> Bool {
  @swallowed.is_at_least(earlier.swallowed)
    and @flung_off.is_at_least(earlier.flung_off)
    and @supplied.is_at_least(earlier.supplied)
}

pub fn Disk.new() -> Disk { Disk { cells: List.filled(cell_count, Cell.empty()) } }

// All the gas that's in the cells.
pub fn Disk.held(self) -> Gas {
  claim every dye: Dye { result.of(dye) == @cells.sum(cell => cell.gas.of(dye)) }

  var held = Gas {}
  for cell in @cells { held.add(cell.gas) }
  held
}

// The exact gas in the disk, for proofs. The claim on Disk makes this the same as counting its
// cells.
pub spec fn Disk.total_held(self) -> Int {
  @supplied.total() - @swallowed.total() - @flung_off.total()
}

pub spec fn Disk.has_hot_cell(self) -> Bool {
  any cell in @cells { cell.is_hot }
}

pub fn Disk.pour(edit self, id: CellId, dye: Dye, amount: Size) {
  claim every other: Dye {
    poured = if other == dye { amount } else { 0 }
    @supplied.of(other) == old @supplied.of(other) + poured
      and @cells[id].gas.of(other) == (old @cells)[id].gas.of(other) + poured
  }

  claim @swallowed == old @swallowed and @flung_off == old @flung_off
  claim obeys_switch((old @cells)[id], @cells[id])
  claim every other in 0..cell_count { other == id or @cells[other] == (old @cells)[other] }

  poured = Gas.dyed(dye, amount)
  var gas = copy @cells[id].gas
  gas.add(poured)
  @cells[id].hold(gas)
  @supplied.add(poured)
}

pub fn Disk.step(edit self, rotation: Rotation) {
  claim @supplied == old @supplied
  claim every id in 0..cell_count { obeys_switch((old @cells)[id], @cells[id]) }

  // A cell that's crowded enough to turn hot can't blink out at the very next step.
  claim every id in 0..cell_count {
    if (old @cells)[id].density() > 40_000 { @cells[id].is_hot }
  }

  // Nor can one that's thin enough to cool blink on again, unless there's a crowd around it.
  claim every id in 0..cell_count {
    if (old @cells)[id].density() < 10_000 and gas_around(old @cells, rotation, id) <= 90_000 {
      not @cells[id].is_hot
    }
  }

  // A cell gains only from the cells that touch it, and at most a third of what they hold.
  claim every id in 0..cell_count {
    3 * (@cells[id].density() - (old @cells)[id].density()) <= gas_around(old @cells, rotation, id)
  }

  outcome = @outcome_of_step(rotation)
  @cells = List.filled_by(cell_count, id => @cells[id].after_step(outcome.cells[id]))
  (@swallowed, @flung_off) = (outcome.swallowed, outcome.flung_off)
}

// All the gas in the cells that touch this one.
spec fn gas_around(cells: [Cell], rotation: Rotation, id: Int) -> Int {
  range_list(0, cell_count).sum(from => gas_touching(cells, rotation, from, id))
}

spec fn gas_touching(cells: [Cell], rotation: Rotation, from: Int, id: Int) -> Int {
  if 0 <= from < min(cells.size, cell_count) and rotation.neighbors(from).has(id) {
    cells[from].density()
  } else {
    0
  }
}

// Where the gas will be after a step.
type Outcome { cells: List<Gas>, swallowed: Gas, flung_off: Gas } where cells.size == cell_count

spec fn Outcome.total(self, dye: Dye) -> Int {
  @cells.sum(gas => gas.of(dye)) + @swallowed.of(dye) + @flung_off.of(dye)
}

spec fn Outcome.has_lost_at_least(self, swallowed: Gas, flung_off: Gas) -> Bool {
  @swallowed.is_at_least(swallowed) and @flung_off.is_at_least(flung_off)
}

// Cells decide what to give from how the disk was when the step began, so it doesn't matter which
// goes first.
fn Disk.outcome_of_step(self, rotation: Rotation) -> Outcome {
  claim every dye: Dye { result.total(dye) == @supplied.of(dye) }
  claim result.has_lost_at_least(@swallowed, @flung_off)
  claim every id in 0..cell_count { 4 * result.cells[id].total() >= @cells[id].density() }
  claim every id in 0..cell_count {
    3 * (result.cells[id].total() - @cells[id].density()) <= gas_around(@cells, rotation, id)
  }

  var outcome = Outcome {
    cells: List.filled(cell_count, Gas {}),
    swallowed: @swallowed,
    flung_off: @flung_off,
  }

  for id in 0..cell_count {
    invariant every dye: Dye {
      outcome.total(dye)
        == @cells[..id].sum(cell => cell.gas.of(dye)) + @swallowed.of(dye) + @flung_off.of(dye)
    }

    invariant every to in 0..cell_count {
      3 * (outcome.cells[to].total() - (if to < id { @cells[to].density() } else { 0 }))
        <= range_list(0, id).sum(from => gas_touching(@cells, rotation, from, to))
    }

    outcome.share_out(@cells, id, rotation)
  }

  outcome
}

spec fn gain(before: Outcome, after: Outcome, id: CellId) -> Int {
  after.cells[id].total() - before.cells[id].total()
}

// Divides one cell's gas between its neighbors, the star, space and itself.
fn Outcome.share_out(edit self, cells: [Cell], id: CellId, rotation: Rotation) {
  require cells.size == cell_count
  claim every dye: Dye { @total(dye) == old @total(dye) + cells[id].gas.of(dye) }
  claim every other in 0..cell_count { @cells[other].total() >= (old @cells)[other].total() }
  claim @has_lost_at_least(old @swallowed, old @flung_off)
  claim 4 * @cells[id].total() >= cells[id].density()
  claim gain(old self, self, id) <= cells[id].density()
  claim every to in 0..cell_count {
    to == id or 3 * gain(old self, self, to) <= gas_touching(cells, rotation, id, to)
  }

  (cell, around) = (cells[id], rotation.neighbors(id))
  var gas = cell.gas
  @pass(edit gas, friction.spread(cell, cells[around.ahead]), around.ahead)
  @pass(edit gas, friction.spread(cell, cells[around.behind]), around.behind)
  if around.outer is some(outer) {
    @pass(edit gas, friction.spread(cell, cells[outer]), outer)
  } else {
    gas.give(friction.spill(cell), edit @flung_off)
  }

  sinking = friction.sinking(cell, rings.ring_of(id))
  if around.inner is some(inner) {
    @pass(edit gas, friction.spread(cell, cells[inner]), inner)
    @pass(edit gas, sinking, inner)
  } else {
    gas.give(sinking, edit @swallowed)
  }

  gas.give(friction.wind(cell), edit @flung_off)
  @cells[id].add(gas)
}

fn Outcome.pass(edit self, edit gas: Gas, share: Share, to: CellId) {
  claim every dye: Dye {
    @total(dye) + gas.of(dye) == old @total(dye) + old gas.of(dye)
  }

  claim gain(old self, self, to) == old gas.total() - gas.total() >= 0
  claim 5 * gain(old self, self, to) <= old gas.total()

  // These shares are the most that ever spreads, and the most that ever sinks.
  claim if share <= whole / 7 { 7 * gain(old self, self, to) <= old gas.total() }
  claim if share <= whole * 18 / 100 { 100 * gain(old self, self, to) <= 18 * old gas.total() }

  gas.give(share, edit @cells[to])
}
