test "a share is taken from each dye alike, and the remainder stays behind" {
  var from = Gas { amber: 800, rose: 87, violet: 7, jade: 160 }, to = Gas { rose: 1 }
  from.give(whole / 8, edit to)
  expect from == Gas { amber: 700, rose: 77, violet: 7, jade: 140 }
  expect to == Gas { amber: 100, rose: 11, jade: 20 }
}
