// Which peaks get a label, and where it goes. Places count 1,200ths of the chart's width and
// height, from its bottom left corner. So each is a reading across, and labels that scroll together
// stay exactly as far apart, and don't blink.
import ./chart_scales { height_of }
import ./flare_spotter { Flare }
import ./light_curve { readings_kept }
import ./notation { peak_text }

pub const chart_size = readings_kept

// How much of the chart one digit of a label takes up.
pub data Digit { width: Size, height: Size } where width > 0 and height > 0

// A label lies within `reach` to either side of `middle`, and is one digit high.
pub data Label { key number: Size, peak: F32, middle: Int, reach: Size, bottom: Int }

// The labels of the flares that have ended, oldest first. `oldest` is the chart's first reading.
pub fn peak_labels(flares: [Flare], oldest: Size, digit: Digit) -> List<Label> {
  // Each gives the peak of a flare that has ended, and none covers or runs into another.
  claim every label in result {
    any flare in flares {
      flare.is_over and identical(label, Label.of(flare, oldest, digit))
    }
  }

  claim every label in result {
    every other in result { identical(label, other) or are_apart(label, other, digit) }
  }

  // One is left out only to make room for a peak that's as high, so the highest is labeled.
  claim every flare in flares {
    if flare.is_over and Label.of(flare, oldest, digit) returns own {
      any label in result {
        not are_apart(label, own, digit) and not (label.peak < flare.peak)
      }
    }
  }

  wanted = flares.filter(flare => flare.is_over).map(flare => Label.of(flare, oldest, digit))
  var shown = List<Label>()
  by_height = wanted.sorted_by(label => -label.peak)
  for at, label in by_height {
    invariant every higher in shown {
      any done in 0..at { identical(higher, by_height[done]) }
    }

    invariant every done in by_height[..at] {
      any higher in shown {
        not are_apart(higher, done, digit) and not (higher.peak < done.peak)
      }
    }

    if not shown.any(higher => higher.crowds(label, digit)) { shown.push(label) }
  }

  shown.sorted_by(label => label.number)
}

// A label sits on its peak, and moves just as far as it takes to stay on the chart. All the other
// words are around the chart's edges.
fn Label.of(flare: Flare, oldest: Size, digit: Digit) -> Label {
  claim result.number == flare.number and identical(result.peak, flare.peak)
  claim result.bottom + digit.height <= chart_size
  claim if 2 * result.reach <= chart_size {
    result.reach <= result.middle <= chart_size - result.reach
  }

  spec across = flare.peaked - oldest
  claim if 0 <= across <= chart_size { (result.middle - across).abs() <= result.reach }

  // The "×" and the backing's margins take less than two digits.
  reach = ((peak_text(flare.peak).size + 2) * digit.width).ceil_div(2)
  Label {
    number: flare.number,
    peak: flare.peak,
    middle: max(reach, min(flare.peaked - oldest, chart_size - reach)),
    reach,
    bottom: min((height_of(flare.peak) * chart_size).to_int_clamped(), chart_size - digit.height),
  }
}

fn Label.crowds(self, other: Label, digit: Digit) -> Bool {
  (@middle - other.middle).abs() < @reach + other.reach + digit.width
    and 4 * (@bottom - other.bottom).abs() < 5 * digit.height
}

// There's a digit's width between them, or a quarter of its height.
spec fn are_apart(a: Label, b: Label, digit: Digit) -> Bool {
  a.middle + a.reach + digit.width <= b.middle - b.reach
    or b.middle + b.reach + digit.width <= a.middle - a.reach
    or 4 * (b.bottom - (a.bottom + digit.height)) >= digit.height
    or 4 * (a.bottom - (b.bottom + digit.height)) >= digit.height
}
