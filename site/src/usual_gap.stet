// The fair gaps between flares, summed up for each setting of Feed. They're in tenths of a day.
import ./companion { Feed }

pub data Gap { feed: Feed, length: Size }

pub data UsualGap { feed: Feed, count: Size, mean: Size, shortest: Size, longest: Size }

// The gaps themselves aren't kept, since there's no end to them.
data Tally { count: Size = 0, total: Size = 0, shortest: Size = 0, longest: Size = 0 }

const feed_count = 201

// `all` has every gap that was added. It's only there for the proofs.
pub type UsualGaps { by_feed: List<Tally>, pub readonly all: ProofOnly<List<Gap>> = proof_only([]) }
  where by_feed.size == feed_count
  claim every gap in @all { @by_feed[gap.feed].count > 0 }
  claim every feed, tally in @by_feed {
    tally.count == count_at(@all, feed) and tally.total == total_at(@all, feed)
  }
  claim every feed, tally in @by_feed {
    if tally.count == 0 {
      tally.longest == 0
    } else {
      is_range_at(@all, feed, tally.shortest, tally.longest)
    }
  }

spec fn count_at(gaps: [Gap], feed: Int) -> Int { gaps.count(gap => gap.feed == feed) }

spec fn total_at(gaps: [Gap], feed: Int) -> Int {
  gaps.sum(gap => if gap.feed == feed { gap.length } else { 0 })
}

spec fn is_range_at(gaps: [Gap], feed: Int, shortest: Int, longest: Int) -> Bool {
  (every gap in gaps {
    if gap.feed == feed { shortest <= gap.length <= longest }
  })
    and (any gap in gaps { gap.feed == feed and gap.length == shortest })
    and (any gap in gaps { gap.feed == feed and gap.length == longest })
}

pub fn UsualGaps.new() -> UsualGaps { UsualGaps { by_feed: List.filled(feed_count, Tally {}) } }

pub fn UsualGaps.add(edit self, feed: Feed, gap: Size) {
  claim @all == old @all + [Gap { feed, length: gap }]

  @all = proof_only(@all + [Gap { feed, length: gap }])
  edit tally = @by_feed[feed]
  tally.shortest = if tally.count == 0 { gap } else { min(tally.shortest, gap) }
  tally.longest = max(tally.longest, gap)
  tally.count += 1
  tally.total += gap
}

pub fn UsualGaps.lines(self) -> List<UsualGap> {
  // There's a line for each setting that has a gap, lowest first.
  claim every gap in @all {
    any line in result { line.feed == gap.feed }
  }

  claim every at in 1..result.size { result[at - 1].feed < result[at].feed }
  claim every line in result {
    line.count == count_at(@all, line.feed)
      and is_range_at(@all, line.feed, line.shortest, line.longest)
  }

  // The mean is the nearest whole number to the true one, and a half goes up.
  claim every line in result {
    -line.count < 2 * (line.mean * line.count - total_at(@all, line.feed)) <= line.count
  }

  var lines = List<UsualGap>()
  for feed, tally in @by_feed {
    invariant every lower in 0..feed {
      @by_feed[lower].count == 0 or any line in lines { line.feed == lower }
    }

    Tally { count, total, shortest, longest } = tally
    if count == 0 { continue }
    lines.push(UsualGap { feed, count, mean: (2 * total + count) / (2 * count), shortest, longest })
  }

  lines
}
