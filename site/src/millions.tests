test "a figure has one digit after its point, at least one before it, commas, and no billions" {
  figures: List<Size> = [0, 800_000, 580_000_000, 999_900_000, 1_150_100_000, 1_234_567_800_000]
  expect figures.map(in_millions) == [
    "0.0 million",
    "0.8 million",
    "580.0 million",
    "999.9 million",
    "1,150.1 million",
    "1,234,567.8 million",
  ]
}

// The five figures that are written for these amounts and what they leave in the disk.
fn written(before: Int, arrived: Int, swallowed: Int, flung_off: Int) -> Text {
  after = before + arrived - swallowed - flung_off
  shown = Balance { before, arrived, swallowed, flung_off, after }.rounded()
  [shown.before, shown.arrived, shown.swallowed, shown.flung_off, shown.after]
    .map(figure => in_millions(figure).replace(" million", ""))
    .join(" ")
}

test "each figure is the nearest tenth when those add up, and a half goes up" {
  expect written(169_118_682, 22_864_535, 75_663_026, 16_194_670) == "169.1 22.9 75.7 16.2 100.1"
  expect written(0, 0, 0, 0) == "0.0 0.0 0.0 0.0 0.0"
  expect written(0, 49_999, 0, 0) == "0.0 0.0 0.0 0.0 0.0"
  expect written(0, 50_000, 0, 0) == "0.0 0.1 0.0 0.0 0.1"
  expect written(0, 999_950_000, 0, 0) == "0.0 1,000.0 0.0 0.0 1,000.0"
}

test "a sum that would miss is mended by what's swallowed, then flung off, and then arrived" {
  expect written(0, 9_000_000, 1_030_000, 2_040_000) == "0.0 9.0 1.1 2.0 5.9"
  expect written(0, 9_000_000, 1_070_000, 2_060_000) == "0.0 9.0 1.0 2.1 5.9"

  // An amount that's a whole number of tenths has no other way to be rounded.
  expect written(0, 9_060_000, 1_000_000, 2_020_000) == "0.0 9.1 1.0 2.1 6.0"
  expect written(5_040_000, 1_040_000, 0, 0) == "5.0 1.1 0.0 0.0 6.1"

  // The nearest tenths of these miss by two.
  expect written(5_050_000, 1_050_000, 1_040_000, 2_040_000) == "5.1 1.1 1.1 2.1 3.0"
}

test "any figure reads back as the tenths that it was written from" (tenths: u32) {
  (whole, rest) = in_millions(Int(tenths) * 100_000).cut('.')
  expect whole.replace(",", "").to_int() == Int(tenths / 10) and rest == "{tenths % 10} million"
}
