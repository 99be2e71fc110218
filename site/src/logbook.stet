// A row for each flare, which outlasts the curve. Times count readings, which are tenths of a day.
import ./books { Balance, balance_between, figures_between }
import ./companion { Feed }
import ./light_curve { LightCurve }
import ./millions { Millions }
import ./reading { Reading }
import ./usual_gap { Gap, UsualGaps }

pub const rows_kept = 100

// `first` is the reading that began the flare, and `last` is the one that ended it, or the latest.
// `feed` and `is_poured` tell of the steps since the previous flare began, or the world did. `feed`
// is none if it changed.
pub data Row {
  number: Size,
  began: Size,
  gap: Size?,
  lasted: Size = 0,
  peak: F32,
  feed: Feed?,
  is_poured: Bool,
  is_over: Bool = false,
  first: Reading,
  last: Reading,
}

pub fn Row.gas(self) -> Balance<Int> { balance_between(@first.books, @last.books) }

// The row's gas as it's shown.
pub fn Row.figures(self) -> Balance<Millions> { figures_between(@first.books, @last.books) }

// A gap is fair if its row has a Feed setting and isn't "poured".
spec fn Row.fair_gaps(self) -> [Gap] {
  if @gap is some(length) and @feed is some(feed) and not @is_poured {
    [Gap { feed, length }]
  } else {
    []
  }
}

// `poured` is how much of the viewer's own gas landed in the step.
data Step { feed: Feed, poured: Int }

// What went into the disk over some steps. Until there's been one, `lowest` is above `highest`.
data Supply { lowest: Feed = 200, highest: Feed = 0, is_poured: Bool = false }

// `rows` are the latest, oldest first, and `usual_gaps` also counts those that were `dropped`.
// `supply` sums up the `steps` since the latest flare began, which are only there for the proofs.
pub type Logbook {
  pub readonly rows: List<Row> = [],
  pub readonly dropped: Size = 0,
  pub readonly usual_gaps: UsualGaps = UsualGaps(),
  supply: Supply = Supply {},
  steps: ProofOnly<List<Step>> = proof_only([]),
}
  // The rows are the latest 100, with no number skipped or repeated.
  claim @rows.size == min(@count(), 100)
  claim every at, row in @rows { row.number == @dropped + at + 1 }
  claim every at in 0..@rows.size - 1 { @rows[at].is_over }
  // A gap runs from one flare's beginning to the next's, and only the first flare has none.
  claim every row in @rows { (row.gap is none) == (row.number == 1) }
  claim every at in 1..@rows.size {
    @rows[at].gap is some(gap) and gap == @rows[at].began - @rows[at - 1].began
  }
  // A finished row never changes, for as long as it's kept.
  claim every method {
    every row in old @rows {
      if row.is_over and row.number > @dropped {
        row.number <= @count() and identical(@rows[row.number - 1 - @dropped], row)
      }
    }
  }
  // The supply is true of the steps, which is how a new row's Feed and mark come to be right.
  claim @supply.is_poured == (any step in @steps { step.poured > 0 })
  claim every step in @steps { @supply.lowest <= step.feed <= @supply.highest }
  claim if @steps.is_empty() {
    (@supply.lowest, @supply.highest) == (200, 0)
  } else {
    (any step in @steps { step.feed == @supply.lowest })
      and (any step in @steps { step.feed == @supply.highest })
  }

pub fn Logbook.new() -> Logbook { Logbook {} }

// How many flares there have been.
pub fn Logbook.count(self) -> Int { @dropped + @rows.size }

pub fn Logbook.is_flaring(self) -> Bool { @rows.last() is some(row) and not row.is_over }

pub fn Logbook.note_step(edit self, feed: Feed, poured: Int) {
  claim @steps == old @steps + [Step { feed, poured }]
  claim identical(self, Logbook { ..old self, supply: @supply, steps: @steps })

  @steps = proof_only(@steps + [Step { feed, poured }])
  @supply = Supply {
    lowest: min(@supply.lowest, feed),
    highest: max(@supply.highest, feed),
    is_poured: @supply.is_poured or poured > 0,
  }
}

// Takes in the curve's latest reading. It has to be given every one.
pub fn Logbook.follow(edit self, curve: LightCurve) {
  require curve.taken > 0

  spec begins = not old @is_flaring() and curve.flares.under_way() is not none
  claim @count() == old @count() + (if begins { 1 } else { 0 })
  claim @is_flaring() == (curve.flares.under_way() is not none)

  // Only the newest row changes, and it runs to this reading.
  spec is_writing = begins or old @is_flaring()
  claim every at in 0..@rows.size - (if is_writing { 1 } else { 0 }) {
    identical(@rows[at], (old @rows)[at + @dropped - old @dropped])
  }

  claim if is_writing and @rows.last() is some(row) {
    row.began + row.lasted == curve.taken - 1
      and identical(row.last, curve.latest())
      and if not begins and (old @rows).last() is some(same) {
        row.began == same.began and identical(row.first, same.first)
      } else {
        row.lasted == 0 and identical(row.first, row.last)
      }
  }

  // A new row has a Feed just if every step since the last one began ran at it, and is "poured"
  // just if the viewer's gas landed in any of them.
  spec steps = old @steps
  claim @steps == (if begins { [] } else { steps })
  claim if begins and @rows.last() is some(row) {
    row.is_poured == (any step in steps { step.poured > 0 }) and every feed: Feed {
      (row.feed == feed) == (not steps.is_empty() and every step in steps { step.feed == feed })
    }
  }

  // The usual gap gets every fair gap once, and no other, and loses none when a row is dropped.
  claim @usual_gaps.all
    == old @usual_gaps.all
      + (if begins and @rows.last() is some(row) { row.fair_gaps() } else { [] })

  (now, reading) = (curve.taken - 1, curve.latest())
  if not @is_flaring() {
    flare = curve.flares.under_way() else return
    supply = replace(edit @supply, Supply {})
    @steps = proof_only([])
    @add(Row {
      number: @count() + 1,
      began: now,
      gap: @rows.last().map(previous => Size(now - previous.began)),
      peak: flare.peak,
      feed: if supply.lowest == supply.highest { supply.lowest } else { none },
      is_poured: supply.is_poured,
      first: reading,
      last: reading,
    })
  }

  // The curve may forget a long flare as soon as it's over, but its peak has come by then.
  edit row = @rows[@rows.size - 1]
  (row.lasted, row.last) = (now - row.began, reading)
  if curve.flares.under_way() is some(flare) { row.peak = flare.peak } else { row.is_over = true }
}

fn Logbook.add(edit self, row: Row) {
  proved require row.number == @count() + 1 and not @is_flaring()
  proved require if @rows.last() is some(previous) {
    row.gap is some(gap) and gap == row.began - previous.began
  } else {
    row.gap is none
  }

  if row.gap is some(gap) and row.feed is some(feed) and not row.is_poured {
    @usual_gaps.add(feed, gap)
  }

  if @rows.size == rows_kept {
    _ = @rows.remove(0)
    @dropped += 1
  }

  @rows.push(row)
}
