// One measurement of the disk: how bright it is, how much of it is hot, and where its gas is.
import ./books { Books, books_of, over_all_dyes }
import ./disk { Disk }
import ./friction
import ./gas { whole }
import ./rings { cell_count }

pub const readings_per_day = 10

// A resting disk's `brightness` is about 1.0. `hot_share` is the fraction of its cells that are
// hot.
pub data Reading {
  brightness: F32,
  hot_share: F32,
  books: Books<Int> = Books { held: 0, swallowed: 0, flung_off: 0, supplied: 0 },
}

const resting_light: F32 = 36_000

// How much brighter the disk would be, just for its heat, if every cell were hot.
const heat_light: F32 = 36

// The reading has this disk's exact totals, and shows whether any of its cells is hot.
pub spec fn Reading.is_true_of(self, disk: Disk) -> Bool {
  @books.supplied == disk.supplied.total()
    and @books.held == disk.total_held()
    and @books.swallowed == disk.swallowed.total()
    and @books.flung_off == disk.flung_off.total()
    and (@hot_share != 0) == disk.has_hot_cell()
}

// Gas also shines as it sinks, and the more so the deeper it is in the star's pull.
pub fn Reading.of(disk: Disk) -> Reading {
  claim result.is_true_of(disk)

  var sinking_light: F32 = 0
  for id, cell in disk.cells {
    ring = rings.ring_of(id)
    sinking = F32(cell.density()) * F32(friction.sinking(cell, ring)) / whole
    sinking_light += sinking / F32(rings.radius(ring))
  }

  hot_share = F32(disk.cells.count(cell => cell.is_hot)) / cell_count
  Reading {
    brightness: sinking_light / resting_light + hot_share * heat_light,
    hot_share,
    books: over_all_dyes(books_of(disk)),
  }
}

// The part of the brightness that comes from sinking gas, which is mostly near the star.
pub fn Reading.infall(self) -> F32 { @brightness - @hot_share * heat_light }
