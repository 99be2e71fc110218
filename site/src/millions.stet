// Gas as the page writes it: in millions, to a tenth, and so that its sums still come out.

const tenth = 100_000

// All the gas that has come and gone, up to some moment. The rest is in the disk.
pub data Totals { supplied: Int = 0, swallowed: Int = 0, flung_off: Int = 0 }

fn Totals.held(self) -> Int { @supplied - @swallowed - @flung_off }

// These only grow, so their nearest tenths do too. The gas in the disk goes both up and down
// anyway, so it's left to take up the difference.
fn Totals.rounded(self) -> Totals {
  Totals {
    supplied: nearest(@supplied),
    swallowed: nearest(@swallowed),
    flung_off: nearest(@flung_off),
  }
}

fn nearest(amount: Int) -> Int { (amount + tenth / 2).floor_div(tenth) * tenth }

// What became of the gas over some time. `before` and `after` are what the disk held.
pub data Balance { before: Int, arrived: Int, swallowed: Int, flung_off: Int, after: Int }

// The gas that came and went is no less than it was.
pub spec fn Balance.has_not_gone_back(self, earlier: Balance) -> Bool {
  @arrived >= earlier.arrived
    and @swallowed >= earlier.swallowed
    and @flung_off >= earlier.flung_off
}

// The figure is a whole number of tenths of a million, and less than `limit` from the amount.
pub spec fn stands_for(figure: Int, amount: Int, limit: Int) -> Bool {
  figure % 100_000 == 0 and -limit < figure - amount < limit
}

// A half goes up.
pub spec fn nearest_tenth(amount: Int) -> Int { (amount + 50_000).floor_div(100_000) * 100_000 }

// The figures that are shown for the time between two moments.
pub fn figures_between(first: Totals, last: Totals) -> Balance {
  // A viewer who checks the sum never finds gas lost or made, and no figure is far from the truth.
  claim result.before + result.arrived - result.swallowed - result.flung_off == result.after
  claim stands_for(result.before, first.supplied - first.swallowed - first.flung_off, 150_000)
    and stands_for(result.arrived, last.supplied - first.supplied, 100_000)
    and stands_for(result.swallowed, last.swallowed - first.swallowed, 100_000)
    and stands_for(result.flung_off, last.flung_off - first.flung_off, 100_000)
    and stands_for(result.after, last.supplied - last.swallowed - last.flung_off, 150_000)

  (from, to) = (first.rounded(), last.rounded())
  Balance {
    before: from.held(),
    arrived: to.supplied - from.supplied,
    swallowed: to.swallowed - from.swallowed,
    flung_off: to.flung_off - from.flung_off,
    after: to.held(),
  }
}

// Writes a figure that has been rounded. Only an all but empty disk's can be below zero.
pub fn in_millions(figure: Int) -> Text {
  require figure % tenth == 0

  (sign, size) = (if figure < 0 { "−" } else { "" }, figure.abs())
  "{sign}{(size / 1_000_000).with_commas()}.{size / tenth % 10} million"
}
