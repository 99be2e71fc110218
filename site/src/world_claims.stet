// What the world's claims mean, and what follows from them. They tie the streams, the curve, the
// ledger, the logbook and the caption to the disk itself.
part of world

// All the gas of this dye that the streams have brought, whether or not it has landed yet.
spec fn released(parcels: [Parcel], disk: Disk, dye: Dye) -> Int {
  in_flight(parcels, dye) + disk.supplied.of(dye)
}

// ## The readings

// The disk is read at the start and at every sixth step, which is ten times a day. These two have
// that figure for themselves, so that a slip in `steps_per_reading` can't change the rule too.
spec fn disk_at(history: [Disk], reading: Int) -> Disk { history[6 * reading] }

spec fn readings_in(history: [Disk]) -> Int { (history.size + 5) / 6 }

// No reading has been missed, and the curve has the latest of them in order.
spec fn is_curve_of(curve: LightCurve, history: [Disk]) -> Bool {
  dropped = curve.taken - curve.readings.size
  curve.taken == readings_in(history) and every at, reading in curve.readings {
    disk = disk_at(history, dropped + at)
    reading.is_true_of(disk) and if Reading.of(disk) returns again { identical(reading, again) }
  }
}

// ## The ledger and the logbook

spec fn ledger_has_not_gone_back(earlier: Books<Gas>, later: Books<Gas>) -> Bool {
  if rounded(over_all_dyes(earlier)) returns before and rounded(over_all_dyes(later)) returns now {
    now.supplied >= before.supplied
      and now.swallowed >= before.swallowed
      and now.flung_off >= before.flung_off
  }
}

spec fn rows_have_not_gone_back(earlier: [Row], later: [Row]) -> Bool {
  every row in later {
    every same in earlier {
      if same.number == row.number and row.figures() returns now and same.figures() returns before {
        now.arrived >= before.arrived
          and now.swallowed >= before.swallowed
          and now.flung_off >= before.flung_off
      }
    }
  }
}

// Every flare that's counted has a row. The newest runs to the latest reading if its flare is under
// way, and otherwise to the one that ended it.
spec fn logbook_keeps_up(logbook: Logbook, curve: LightCurve) -> Bool {
  logbook.count() == curve.flares.count
    and logbook.is_flaring() == (curve.flares.under_way() is not none)
    and if logbook.rows.last() is some(row) {
      if curve.flares.under_way() is some(flare) {
        row.began == flare.began and row.began + row.lasted == curve.taken - 1
      } else {
        curve.flares.last_ended is some(ended) and row.began + row.lasted == ended
      }
    }
}

// The row was read from the disk as it was when its flare began, and as many readings later as that
// lasted.
spec fn is_row_of(row: Row, history: [Disk]) -> Bool {
  row.began + row.lasted < readings_in(history)
    and row.first.is_true_of(disk_at(history, row.began))
    and row.last.is_true_of(disk_at(history, row.began + row.lasted))
}

// A row's five amounts come from the disk at its flare's first and last readings, and they balance.
pub proof fn rows_agree_with_ledger(world: World) {
  claim every row in world.logbook.rows {
    first = disk_at(world.history, row.began)
    last = disk_at(world.history, row.began + row.lasted)
    if row.gas() returns gas {
      gas.before == first.total_held()
        and gas.arrived == last.supplied.total() - first.supplied.total()
        and gas.swallowed == last.swallowed.total() - first.swallowed.total()
        and gas.flung_off == last.flung_off.total() - first.flung_off.total()
        and gas.after == last.total_held()
        and gas.before + gas.arrived - gas.swallowed - gas.flung_off == gas.after
    }
  }
}

// As it's shown, a row follows the ledger as that was shown at its flare's first and last readings.
pub proof fn rows_follow_shown_ledger(world: World, row: Row, first: Books<Gas>, last: Books<Gas>) {
  require any kept in world.logbook.rows { identical(kept, row) }
  require are_books_of(first, disk_at(world.history, row.began))
  require are_books_of(last, disk_at(world.history, row.began + row.lasted))

  claim if row.figures() returns shown
      and rounded(over_all_dyes(first)) returns from
      and rounded(over_all_dyes(last)) returns to {
    shown.before == from.held
      and shown.arrived == to.supplied - from.supplied
      and shown.swallowed == to.swallowed - from.swallowed
      and shown.flung_off == to.flung_off - from.flung_off
      and shown.after == to.held
  }
}

// While a flare is under way, its row and the ledger show the same gas in the disk.
pub proof fn one_figure_for_the_disk(world: World) {
  claim if world.logbook.rows.last() is some(row) and not row.is_over {
    if row.figures() returns logged and rounded(over_all_dyes(world.books)) returns ledger {
      logged.after == ledger.held
    }
  }
}

// ## The caption

// The headline is told what's called for at every reading, and at no other time.
spec fn headline_keeps_up(headline: Headline, curve: LightCurve) -> Bool {
  headline.was_right.size == curve.taken
    and if phase_called_for(curve) returns right { headline.was_right.last() == right }
}

// All that phase.stet claims of a curve holds here too, and the other claims are about the disk
// itself. The page shows the headline, which may be up to a day behind this.
pub fn World.phase_called_for(self) -> Phase {
  claim result == phase_called_for(@curve)

  spec now = @disk_before(0)
  claim if result is :hot_patch | :heat_front | :flare | :stuck_hot | :simmering {
    now.has_hot_cell()
  }

  claim if result is :storing_gas | :draining | :running_dry { not now.has_hot_cell() }
  claim if @has_only_lost() { result != :storing_gas and result != :stuck_hot }
  claim if @has_only_gained() { result != :draining }
  claim if result == :running_dry { now.total_held() < 20_000_000 }
  claim if result == :stuck_hot {
    now.supplied.total() - @disk_before(10).supplied.total() >= 2_000_000
  }

  spec readings = @curve.readings
  spec last = readings.size - 1
  prove every later in 0..=last {
    every earlier in 0..later {
      readings[later].books.held - readings[earlier].books.held
        == @gain(last - earlier, last - later)
    }
  }

  phase_called_for(@curve)
}

// The disk as it was this many tenths of a day before the curve's latest reading.
spec fn World.disk_before(self, tenths: Int) -> Disk {
  disk_at(@history, max(@curve.taken - 1 - max(tenths, 0), 0))
}

// At each tenth of the last five days, the disk has held less gas than at those before it.
spec fn World.has_only_lost(self) -> Bool {
  @curve.taken > 50 and every earlier in 0..=50 {
    every later in 0..earlier { @gain(earlier, later) < 0 }
  }
}

spec fn World.has_only_gained(self) -> Bool {
  @curve.taken > 50 and every earlier in 0..=50 {
    every later in 0..earlier { @gain(earlier, later) > 0 }
  }
}

spec fn World.gain(self, earlier: Int, later: Int) -> Int {
  @disk_before(later).total_held() - @disk_before(earlier).total_held()
}
