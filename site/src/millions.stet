// Gas as the page writes it: in millions, to a tenth, and so that its sums still come out.

const tenth = 100_000

// What became of the gas over some time. `before` and `after` are what the disk held.
pub data Balance { before: Int, arrived: Int, swallowed: Int, flung_off: Int, after: Int }

// How much gas the figures leave unaccounted for.
fn Balance.surplus(self) -> Int { @before + @arrived - @swallowed - @flung_off - @after }

// The gas that came and went is no less than it was.
pub spec fn Balance.has_not_gone_back(self, earlier: Balance) -> Bool {
  @arrived >= earlier.arrived
    and @swallowed >= earlier.swallowed
    and @flung_off >= earlier.flung_off
}

// The figure is a whole number of tenths of a million, and less than one from the amount.
pub spec fn stands_for(figure: Int, amount: Int) -> Bool {
  figure % 100_000 == 0 and -100_000 < figure - amount < 100_000
}

// A half goes up.
pub spec fn nearest_tenth(amount: Int) -> Int { (amount + 50_000).floor_div(100_000) * 100_000 }

// Figures that were each rounded by themselves would often miss their sum by a tenth or two. So
// then some are rounded the other way. "Swallowed" is the first, since it grows so fast that this
// hardly shows.
pub fn Balance.rounded(self) -> Balance {
  require @before + @arrived - @swallowed - @flung_off == @after

  // A viewer who checks the sum never finds gas lost or made, and no figure is far from the truth.
  claim result.before + result.arrived - result.swallowed - result.flung_off == result.after
  claim stands_for(result.before, @before)
    and stands_for(result.arrived, @arrived)
    and stands_for(result.swallowed, @swallowed)
    and stands_for(result.flung_off, @flung_off)
    and stands_for(result.after, @after)

  // What's in the disk reads the same in every sum, and a sum from nothing has the nearest total.
  claim result.before == nearest_tenth(@before) and result.after == nearest_tenth(@after)
  claim if @before == 0 { result.arrived == nearest_tenth(@arrived) }

  // The others leave their nearest tenths only by as much as those would miss the sum.
  spec arrived_by = result.arrived - nearest_tenth(@arrived)
  spec swallowed_by = result.swallowed - nearest_tenth(@swallowed)
  spec flung_off_by = result.flung_off - nearest_tenth(@flung_off)
  spec miss = nearest_tenth(@before)
    + nearest_tenth(@arrived)
    - nearest_tenth(@swallowed)
    - nearest_tenth(@flung_off)
    - nearest_tenth(@after)
  claim arrived_by.abs() + swallowed_by.abs() + flung_off_by.abs() == miss.abs()

  var shown = Balance {
    before: nearest(@before),
    arrived: nearest(@arrived),
    swallowed: nearest(@swallowed),
    flung_off: nearest(@flung_off),
    after: nearest(@after),
  }

  shown.swallowed = round_toward(@swallowed, shown.swallowed + shown.surplus())
  shown.flung_off = round_toward(@flung_off, shown.flung_off + shown.surplus())
  shown.arrived -= shown.surplus()
  shown
}

fn nearest(amount: Int) -> Int { (amount + tenth / 2).floor_div(tenth) * tenth }

// The amount, rounded up or down, whichever comes closer to the figure that's wanted.
fn round_toward(amount: Int, wanted: Int) -> Int {
  wanted.clamp(amount.floor_div(tenth) * tenth, amount.ceil_div(tenth) * tenth)
}

// Writes a figure that has been rounded.
pub fn in_millions(figure: Size) -> Text {
  require figure % tenth == 0

  "{(figure / 1_000_000).with_commas()}.{figure / tenth % 10} million"
}
