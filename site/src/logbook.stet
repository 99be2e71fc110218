// A row for each flare, which outlasts the curve. Times count readings, which are tenths of a day.
import ./companion { Feed }
import ./light_curve { LightCurve, Reading }
import ./usual_gap { UsualGaps }

pub const rows_kept = 100

// `first` is the reading that began the flare, and `last` is the one that ended it, or the latest.
// `feed` and `is_poured` tell of the steps since the previous flare began, or the world did. `feed`
// is none if it changed.
pub data Row {
  number: Size,
  began: Size,
  gap: Size?,
  lasted: Size = 0,
  peak: F32,
  feed: Feed?,
  is_poured: Bool,
  is_over: Bool = false,
  first: Reading,
  last: Reading,
}

pub data FlareGas { before: Int, arrived: Int, swallowed: Int, flung_off: Int, after: Int }

// Each figure is counted by itself, so the viewer can check the sum.
pub fn Row.gas(self) -> FlareGas {
  FlareGas {
    before: @first.held,
    arrived: @last.supplied - @first.supplied,
    swallowed: @last.swallowed - @first.swallowed,
    flung_off: @last.flung_off - @first.flung_off,
    after: @last.held,
  }
}

// What went into the disk over some steps. Until there's been one, `lowest` is above `highest`.
data Supply { lowest: Feed = 200, highest: Feed = 0, is_poured: Bool = false }

// `rows` are the latest, oldest first, and `usual_gaps` also counts those that were `dropped`.
// `supply` covers the steps since the latest flare began.
pub type Logbook {
  pub readonly rows: List<Row> = [],
  pub readonly dropped: Size = 0,
  pub readonly usual_gaps: UsualGaps = UsualGaps(),
  supply: Supply = Supply {},
}

pub fn Logbook.new() -> Logbook { Logbook {} }

pub fn Logbook.is_flaring(self) -> Bool { @rows.last() is some(row) and not row.is_over }

// `poured` is how much of the viewer's own gas landed in the step.
pub fn Logbook.note_step(edit self, feed: Feed, poured: Int) {
  @supply = Supply {
    lowest: min(@supply.lowest, feed),
    highest: max(@supply.highest, feed),
    is_poured: @supply.is_poured or poured > 0,
  }
}

// Takes in the curve's latest reading. It has to be given every one.
pub fn Logbook.follow(edit self, curve: LightCurve) {
  require curve.taken > 0

  (now, reading) = (curve.taken - 1, curve.latest())
  if not @is_flaring() {
    flare = curve.flare_now() else return
    supply = replace(edit @supply, Supply {})
    @add(Row {
      number: flare.number,
      began: now,
      gap: @rows.last().map(previous => Size(now - previous.began)),
      peak: flare.peak,
      feed: if supply.lowest == supply.highest { supply.lowest } else { none },
      is_poured: supply.is_poured,
      first: reading,
      last: reading,
    })
  }

  // The curve may forget a long flare as soon as it's over, but its peak has come by then.
  edit row = @rows[@rows.size - 1]
  (row.lasted, row.last) = (now - row.began, reading)
  if curve.flare_now() is some(flare) { row.peak = flare.peak } else { row.is_over = true }
}

fn Logbook.add(edit self, row: Row) {
  if row.gap is some(gap) and row.feed is some(feed) and not row.is_poured {
    @usual_gaps.add(feed, gap)
  }

  if @rows.size == rows_kept {
    _ = @rows.remove(0)
    @dropped += 1
  }

  @rows.push(row)
}
