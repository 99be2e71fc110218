// The fair gaps between flares, summed up for each setting of Feed. They're in tenths of a day.
import ./companion { Feed }

pub data UsualGap { feed: Feed, count: Size, mean: Size, shortest: Size, longest: Size }

// The gaps themselves aren't kept, since there's no end to them.
data Tally { count: Size = 0, total: Size = 0, shortest: Size = 0, longest: Size = 0 }

const feed_count = 201

pub type UsualGaps { by_feed: List<Tally> } where by_feed.size == feed_count

pub fn UsualGaps.new() -> UsualGaps { UsualGaps { by_feed: List.filled(feed_count, Tally {}) } }

pub fn UsualGaps.add(edit self, feed: Feed, gap: Size) {
  edit tally = @by_feed[feed]
  tally.shortest = if tally.count == 0 { gap } else { min(tally.shortest, gap) }
  tally.longest = max(tally.longest, gap)
  tally.count += 1
  tally.total += gap
}

// A line for each setting that has a gap, lowest first. A mean's halves are rounded up.
pub fn UsualGaps.lines(self) -> List<UsualGap> {
  var lines = List<UsualGap>()
  for feed, tally in @by_feed {
    Tally { count, total, shortest, longest } = tally
    if count == 0 { continue }
    lines.push(UsualGap { feed, count, mean: (2 * total + count) / (2 * count), shortest, longest })
  }

  lines
}
