import ./millions { in_millions }

fn books_with(supplied: Int, swallowed: Int, flung_off: Int) -> Books<Int> {
  Books { held: supplied - swallowed - flung_off, swallowed, flung_off, supplied }
}

// The five figures that are written for the time between two moments.
fn written(first: Books<Int>, last: Books<Int>) -> Text {
  shown = figures_between(first, last)
  [shown.before, shown.arrived, shown.swallowed, shown.flung_off, shown.after]
    .map(figure => in_millions(figure).replace(" million", ""))
    .join(" ")
}

fn from_nothing(supplied: Int, swallowed: Int, flung_off: Int) -> Text {
  written(books_with(0, 0, 0), books_with(supplied, swallowed, flung_off))
}

test "each total is the nearest tenth, and a half goes up" {
  expect from_nothing(0, 0, 0) == "0.0 0.0 0.0 0.0 0.0"
  expect from_nothing(49_999, 0, 0) == "0.0 0.0 0.0 0.0 0.0"
  expect from_nothing(50_000, 0, 0) == "0.0 0.1 0.0 0.0 0.1"
  expect from_nothing(999_950_000, 0, 0) == "0.0 1,000.0 0.0 0.0 1,000.0"
  expect from_nothing(9_000_000, 1_050_000, 2_049_999) == "0.0 9.0 1.1 2.0 5.9"
}

test "the gas in the disk is what the totals' figures leave, even if that's less than nothing" {
  expect from_nothing(9_000_000, 1_030_000, 2_040_000) == "0.0 9.0 1.0 2.0 6.0"
  expect from_nothing(9_000_000, 1_070_000, 2_060_000) == "0.0 9.0 1.1 2.1 5.8"

  // These are as far off as it gets. The disk holds 5,949,999 units, 5,850,002 and then none.
  expect from_nothing(9_049_999, 1_050_000, 2_050_000) == "0.0 9.0 1.1 2.1 5.8"
  expect from_nothing(8_950_000, 1_049_999, 2_049_999) == "0.0 9.0 1.0 2.0 6.0"
  expect from_nothing(3_100_000, 1_050_000, 2_050_000) == "0.0 3.1 1.1 2.1 −0.1"
}

test "between two moments, a figure is how far its total's figure went up" {
  first = books_with(9_049_999, 1_050_000, 2_000_000)
  last = books_with(9_050_000, 1_149_999, 2_300_000)
  expect written(first, first) == "5.9 0.0 0.0 0.0 5.9"
  expect written(first, last) == "5.9 0.1 0.0 0.3 5.7"
}
