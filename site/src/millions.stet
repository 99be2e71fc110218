// Gas as the page writes it: in millions, to a tenth.

// A figure that has been rounded for showing. An exact amount is an Int, in whole units.
pub type Millions = Decimal(1)

const units_per_tenth = 100_000

// The figure is the amount's nearest tenth of a million, and a half goes up.
pub spec fn is_nearest_tenth(figure: Millions, amount: Int) -> Bool {
  figure.units == (amount + 50_000).floor_div(100_000)
}

// The figure is less than `limit` units from the amount.
pub spec fn stands_for(figure: Millions, amount: Int, limit: Int) -> Bool {
  -limit < figure.units * 100_000 - amount < limit
}

pub fn nearest_tenth(amount: Int) -> Millions {
  Millions.units((amount + units_per_tenth / 2).floor_div(units_per_tenth))
}

// Only an all but empty disk's figure can be below zero.
pub fn in_millions(figure: Millions) -> Text {
  (sign, tenths) = (if figure < 0 { "−" } else { "" }, figure.units.abs())
  "{sign}{(tenths / 10).with_commas()}.{tenths % 10} million"
}
