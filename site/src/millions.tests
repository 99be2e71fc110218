test "a figure has one digit after its point, at least one before it, commas, and no billions" {
  figures: List<Millions> = [0, 0.8, 580, 999.9, 1_150.1, 1_234_567.8]
  expect figures.map(in_millions) == [
    "0.0 million",
    "0.8 million",
    "580.0 million",
    "999.9 million",
    "1,150.1 million",
    "1,234,567.8 million",
  ]
}

test "any figure reads back as the tenths that it was written from" (tenths: u32) {
  (whole, rest) = in_millions(Millions.units(Int(tenths))).cut('.')
  expect whole.replace(",", "").to_int() == Int(tenths / 10) and rest == "{tenths % 10} million"
}
