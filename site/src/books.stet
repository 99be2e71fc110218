// Where all the gas has gone. Each amount is counted by itself.
import ./disk { Disk }
import ./gas { Dye, Gas }
import ./millions { Balance, Totals, figures_between, nearest_tenth, stands_for }

pub data Books { held: Gas, swallowed: Gas, flung_off: Gas, supplied: Gas }

pub spec fn Books.are_true_of(self, disk: Disk) -> Bool {
  @held.total() == disk.total_held()
    and @swallowed == disk.swallowed
    and @flung_off == disk.flung_off
    and @supplied == disk.supplied
}

pub fn Books.of(disk: Disk) -> Books {
  claim every dye: Dye {
    result.held.of(dye) + result.swallowed.of(dye) + result.flung_off.of(dye)
      == result.supplied.of(dye)
  }

  claim result.held.total() + result.swallowed.total() + result.flung_off.total()
    == result.supplied.total()

  // Two figures that had changed places would still add up.
  claim every dye: Dye {
    result.held.of(dye) == disk.cells.sum(cell => cell.gas.of(dye))
  }

  claim result.are_true_of(disk)

  Books {
    held: disk.held(),
    swallowed: disk.swallowed,
    flung_off: disk.flung_off,
    supplied: disk.supplied,
  }
}

// The four totals as they're shown. They're a sum that began with an empty disk.
pub fn Books.figures(self) -> Balance {
  require @held.total() + @swallowed.total() + @flung_off.total() == @supplied.total()

  claim result.after + result.swallowed + result.flung_off == result.arrived
  claim stands_for(result.after, @held.total(), 150_000)
    and result.swallowed == nearest_tenth(@swallowed.total())
    and result.flung_off == nearest_tenth(@flung_off.total())
    and result.arrived == nearest_tenth(@supplied.total())

  now = Totals {
    supplied: @supplied.total(),
    swallowed: @swallowed.total(),
    flung_off: @flung_off.total(),
  }

  figures_between(Totals {}, now)
}
