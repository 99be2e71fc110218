// The chart's two scales, for brightness and for the gas in the disk.
import shading { ln, saturate }
import ./reading { Reading }

// How far up the chart a brightness goes, from 0.0 to 1.0. Equal steps are equal ratios, as they
// are in magnitudes, from ×0.5 to ×150.
pub fn height_of(brightness: F32) -> F32 { saturate(ln(max(brightness, 0.01) / 0.5) / ln(300)) }

// The top of the chart's scale for the gas in the disk.
pub fn gas_scale(readings: [Reading]) -> Int {
  // It fits every reading, and is 200 million, doubled no more often than it takes.
  claim every reading in readings { reading.books.held <= result }
  claim result == 200_000_000 or any reading in readings { 2 * reading.books.held > result }
  claim is_doubled_from(200_000_000, result)

  var top = 200_000_000
  for reading in readings {
    while reading.books.held > top { top *= 2 }
  }

  top
}

spec fn is_doubled_from(first: Int, number: Int) -> Bool {
  number == first
    or (number > max(first, 0) and number % 2 == 0 and is_doubled_from(first, number / 2))
}
