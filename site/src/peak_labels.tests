// About what a digit takes up on a phone. A label of two digits then reaches 44 to either side.
const digit = Digit { width: 22, height: 194 }

// Flares that have ended, from the reading at which each peaked and its brightness.
fn flares_of(peaks: [(Size, F32)]) -> List<Flare> {
  List.filled_by(peaks.size, at => {
    (peaked, peak) = peaks[at]
    Flare { number: at + 1, began: peaked, peaked, peak, is_over: true }
  })
}

fn labeled(peaks: [(Size, F32)]) -> List<Size> {
  peak_labels(flares_of(peaks), 0, digit).map(label => label.number)
}

test "where labels would crowd, the higher peak keeps its own, or else the earlier" {
  expect labeled([]) == []
  expect labeled([(100, 13), (210, 14)]) == [1, 2]
  expect labeled([(100, 13), (209, 14)]) == [2]
  expect labeled([(100, 14), (209, 14)]) == [1]

  // One that's left out takes no room.
  expect labeled([(100, 13), (160, 14), (220, 15)]) == [1, 3]
}

test "a label has room above another, unless the top of the chart holds it down" {
  expect labeled([(100, 53), (150, 13)]) == [1, 2]
  expect labeled([(100, 30), (150, 130)]) == [2]
}

test "a flare that's under way has no label, and takes none away" {
  flares = flares_of([(100, 13)]) + [Flare { number: 2, began: 110, peaked: 120, peak: 14 }]
  expect peak_labels(flares, 0, digit).map(label => label.number) == [1]
}

test "a label sits on its peak, except at the sides and the top of the chart" {
  labels = peak_labels(flares_of([(500, 13), (1100, 13), (1699, 400)]), 500, digit)
  expect labels.map(label => (label.middle, label.bottom)) == [(44, 685), (600, 685), (1145, 1006)]
}
