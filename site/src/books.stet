// Where all the gas has gone, at one moment and between two.
import ./disk { Disk }
import ./gas { Dye, Gas }
import ./millions { Millions, is_nearest_tenth, nearest_tenth, stands_for }

// The four totals at one moment. An `Amount` is exact if it's Gas, which has each dye, or an Int,
// which has them all together. It's rounded for showing if it's Millions.
pub data Books<Amount> { held: Amount, swallowed: Amount, flung_off: Amount, supplied: Amount }

// What became of the gas over some time. `before` and `after` are what the disk held.
pub data Balance<Amount> {
  before: Amount,
  arrived: Amount,
  swallowed: Amount,
  flung_off: Amount,
  after: Amount,
}

pub spec fn are_books_of(books: Books<Gas>, disk: Disk) -> Bool {
  books.held.total() == disk.total_held()
    and books.swallowed == disk.swallowed
    and books.flung_off == disk.flung_off
    and books.supplied == disk.supplied
}

// The gas in the disk is counted from its cells, and not from the other three, so that the sum is a
// real check.
pub fn books_of(disk: Disk) -> Books<Gas> {
  claim every dye: Dye {
    result.held.of(dye) + result.swallowed.of(dye) + result.flung_off.of(dye)
      == result.supplied.of(dye)
  }

  claim result.held.total() + result.swallowed.total() + result.flung_off.total()
    == result.supplied.total()

  // Two totals that had changed places would still add up.
  claim every dye: Dye {
    result.held.of(dye) == disk.cells.sum(cell => cell.gas.of(dye))
  }

  claim are_books_of(result, disk)

  Books {
    held: disk.held(),
    swallowed: disk.swallowed,
    flung_off: disk.flung_off,
    supplied: disk.supplied,
  }
}

pub fn over_all_dyes(books: Books<Gas>) -> Books<Int> {
  claim result.held == books.held.total()
    and result.swallowed == books.swallowed.total()
    and result.flung_off == books.flung_off.total()
    and result.supplied == books.supplied.total()

  Books {
    held: books.held.total(),
    swallowed: books.swallowed.total(),
    flung_off: books.flung_off.total(),
    supplied: books.supplied.total(),
  }
}

// Three of the totals only grow, so their nearest tenths do too. The gas in the disk goes both up
// and down anyway, so its figure is left to take up the difference.
pub fn rounded(exact: Books<Int>) -> Books<Millions> {
  require exact.held + exact.swallowed + exact.flung_off == exact.supplied

  claim result.held + result.swallowed + result.flung_off == result.supplied
  claim stands_for(result.held, exact.held, 150_000)
    and is_nearest_tenth(result.swallowed, exact.swallowed)
    and is_nearest_tenth(result.flung_off, exact.flung_off)
    and is_nearest_tenth(result.supplied, exact.supplied)

  swallowed = nearest_tenth(exact.swallowed)
  flung_off = nearest_tenth(exact.flung_off)
  supplied = nearest_tenth(exact.supplied)
  Books { held: supplied - swallowed - flung_off, swallowed, flung_off, supplied }
}

pub fn balance_between<Amount: Addable>(
  first: Books<Amount>,
  last: Books<Amount>,
) -> Balance<Amount> {
  Balance {
    before: first.held,
    arrived: last.supplied - first.supplied,
    swallowed: last.swallowed - first.swallowed,
    flung_off: last.flung_off - first.flung_off,
    after: last.held,
  }
}

// The figures that are shown for the time between two moments.
pub fn figures_between(first: Books<Int>, last: Books<Int>) -> Balance<Millions> {
  // A viewer who checks the sum never finds gas lost or made, and no figure is far from the truth.
  claim result.before + result.arrived - result.swallowed - result.flung_off == result.after
  claim stands_for(result.before, first.held, 150_000)
    and stands_for(result.arrived, last.supplied - first.supplied, 100_000)
    and stands_for(result.swallowed, last.swallowed - first.swallowed, 100_000)
    and stands_for(result.flung_off, last.flung_off - first.flung_off, 100_000)
    and stands_for(result.after, last.held, 150_000)

  balance_between(rounded(first), rounded(last))
}
