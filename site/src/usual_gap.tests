fn lines_of(gaps: [(Feed, Size)]) -> List<UsualGap> {
  var usual = UsualGaps()
  for (feed, gap) in gaps { usual.add(feed, gap) }
  usual.lines()
}

test "each setting that has a gap gets a line, lowest first" {
  expect lines_of([]) == []
  expect lines_of([(200, 7), (100, 281), (0, 3), (100, 209), (100, 277)]) == [
    UsualGap { feed: 0, count: 1, mean: 3, shortest: 3, longest: 3 },
    UsualGap { feed: 100, count: 3, mean: 256, shortest: 209, longest: 281 },
    UsualGap { feed: 200, count: 1, mean: 7, shortest: 7, longest: 7 },
  ]
}

test "a mean goes to the nearest tenth of a day, and a half goes up" {
  expect lines_of([(70, 200), (70, 201)])[0].mean == 201
  expect lines_of([(70, 201), (70, 202)])[0].mean == 202
  expect lines_of([(70, 200), (70, 200), (70, 201)])[0].mean == 200
}
