// The line under the Feed slider. It says what a new disk will do once it has settled, unless the
// title says that this one is staying hot.
import ./companion { Feed }
import ./phase { Phase }

pub table forecast_for(feed: Feed, shown: Phase) -> Str {
  0         | _                        => "Off. The disk gets only what you pour."
  10..=120  | :stuck_hot or :simmering => "A hot disk needs less gas to stay hot."
  1..=49    | _                        => "A trickle drains away without a flare."
  50..=79   | _                        => "Flares are few and far between."
  80..=109  | _                        => "A flare comes every few weeks."
  110..=129 | _                        => "Flares crowd together, and may merge."
  _         | _                        => "A flood keeps the disk hot."
}
