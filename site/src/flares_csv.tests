import ./books { Books }
import ./reading { Reading }

test "a missing gap and a changed Feed are empty, a Feed of 0 isn't, and long numbers stay plain" {
  first = Reading {
    brightness: 13,
    hot_share: 1,
    books: Books { held: 9000, swallowed: 1000, flung_off: 0, supplied: 10_000 },
  }

  last = Reading {
    ..first,
    books: Books { held: 5, swallowed: 123_456_789_012, flung_off: 7, supplied: 123_456_789_024 },
  }

  row = Row {
    number: 1,
    began: 5,
    gap: none,
    peak: 12.5,
    feed: 0,
    is_poured: true,
    first,
    last: first,
  }

  expect flares_csv([
    Row { ..row, is_over: true },
    Row {
      ..row,
      number: 2,
      began: 12_345,
      gap: 12_340,
      lasted: 90_001,
      feed: none,
      is_poured: false,
      last,
    },
  ]).lines()[1..]
    == [
      "1,0.5,,0.0,13,0,yes,yes,9000,0,0,0,9000",
      "2,1234.5,1234.0,9000.1,13,,no,no,9000,123456779024,123456788012,7,5",
    ]
}
