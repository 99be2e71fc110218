test "a figure has one digit after its point, at least one before it, commas, and no billions" {
  figures: List<Size> = [0, 800_000, 580_000_000, 999_900_000, 1_150_100_000, 1_234_567_800_000]
  expect figures.map(in_millions) == [
    "0.0 million",
    "0.8 million",
    "580.0 million",
    "999.9 million",
    "1,150.1 million",
    "1,234,567.8 million",
  ]
}

// The five figures that are written for the time between two moments.
fn written(first: Totals, last: Totals) -> Text {
  shown = figures_between(first, last)
  [shown.before, shown.arrived, shown.swallowed, shown.flung_off, shown.after]
    .map(figure => in_millions(figure).replace(" million", ""))
    .join(" ")
}

fn from_nothing(supplied: Int, swallowed: Int, flung_off: Int) -> Text {
  written(Totals {}, Totals { supplied, swallowed, flung_off })
}

test "each total is the nearest tenth, and a half goes up" {
  expect from_nothing(0, 0, 0) == "0.0 0.0 0.0 0.0 0.0"
  expect from_nothing(49_999, 0, 0) == "0.0 0.0 0.0 0.0 0.0"
  expect from_nothing(50_000, 0, 0) == "0.0 0.1 0.0 0.0 0.1"
  expect from_nothing(999_950_000, 0, 0) == "0.0 1,000.0 0.0 0.0 1,000.0"
  expect from_nothing(9_000_000, 1_050_000, 2_049_999) == "0.0 9.0 1.1 2.0 5.9"
}

test "the gas in the disk is what the totals' figures leave, even if that's less than nothing" {
  expect from_nothing(9_000_000, 1_030_000, 2_040_000) == "0.0 9.0 1.0 2.0 6.0"
  expect from_nothing(9_000_000, 1_070_000, 2_060_000) == "0.0 9.0 1.1 2.1 5.8"

  // These are as far off as it gets. The disk holds 5,949,999 units, 5,850,002 and then none.
  expect from_nothing(9_049_999, 1_050_000, 2_050_000) == "0.0 9.0 1.1 2.1 5.8"
  expect from_nothing(8_950_000, 1_049_999, 2_049_999) == "0.0 9.0 1.0 2.0 6.0"
  expect from_nothing(3_100_000, 1_050_000, 2_050_000) == "0.0 3.1 1.1 2.1 −0.1"
}

test "between two moments, a figure is how far its total's figure went up" {
  first = Totals { supplied: 9_049_999, swallowed: 1_050_000, flung_off: 2_000_000 }
  last = Totals { supplied: 9_050_000, swallowed: 1_149_999, flung_off: 2_300_000 }
  expect written(first, first) == "5.9 0.0 0.0 0.0 5.9"
  expect written(first, last) == "5.9 0.1 0.0 0.3 5.7"
}

test "any figure reads back as the tenths that it was written from" (tenths: u32) {
  (whole, rest) = in_millions(Int(tenths) * 100_000).cut('.')
  expect whole.replace(",", "").to_int() == Int(tenths / 10) and rest == "{tenths % 10} million"
}
