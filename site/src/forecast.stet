// The line under the Feed slider, which says what the disk will do once it has settled.
import ./companion { Feed }

pub table forecast_for(feed: Feed) -> Str {
  0         => "Off. The disk gets only what you pour."
  1..=49    => "A trickle drains away without a flare."
  50..=79   => "Flares are few and far between."
  80..=109  => "A flare comes every few weeks."
  110..=129 => "Flares crowd together, and may merge."
  else      => "A flood keeps the disk hot."
}
