// Everything that moves. It's all on the CPU, so it outlasts the loss of a GPU.
import math { tau }
import random { Rng }
import shading { Vec2, cos, ln, smoothstep }
import ./books { Books, are_books_of, books_of, over_all_dyes, rounded }
import ./cell { heats_above }
import ./companion { Companion }
import ./disk { Disk }
import ./gas { Dye, Gas }
import ./headline { Headline }
import ./light_curve { LightCurve, Reading, readings_per_day }
import ./logbook { Logbook, Row }
import ./parcel { Parcel, in_flight, move_parcels }
import ./phase { Phase, phase_called_for }
import ./rings { Rotation, cell_count }
import ./spouts { Spouts }

// A day passes in a second.
pub const steps_per_day = 60

// `books` are counted only as the light curve is read, so that the figures can be followed.
// `history` is the disk as it was at the start and after each step. It's only there for the proofs,
// and is never stored.
pub type World {
  pub readonly disk: Disk,
  pub readonly parcels: List<Parcel> = [],
  pub readonly curve: LightCurve,
  pub readonly books: Books<Gas>,
  pub readonly headline: Headline,
  pub readonly logbook: Logbook,
  pub readonly steps: Size = 0,
  pub companion: Companion,
  pub spouts: Spouts = Spouts(),
  rng: Rng,
  history: ProofOnly<List<Disk>>,
}
  claim @history.size == @steps + 1 and @history[@steps] == @disk
  claim is_curve_of(@curve, @history)
  // The books are those of the latest reading.
  claim are_books_of(@books, @history[6 * (@curve.taken - 1)])
  claim @disk.has_not_gone_back(@history[6 * (@curve.taken - 1)])
  // No gas is ever seen to come back, in the ledger or in a flare's row.
  claim every method {
    if rounded(over_all_dyes(@books)) returns now
        and rounded(over_all_dyes(old @books)) returns before {
      now.supplied >= before.supplied
        and now.swallowed >= before.swallowed
        and now.flung_off >= before.flung_off
    }
  }
  claim every method {
    every row in @logbook.rows {
      every same in old @logbook.rows {
        if same.number == row.number
            and row.figures() returns now
            and same.figures() returns before {
          now.arrived >= before.arrived
            and now.swallowed >= before.swallowed
            and now.flung_off >= before.flung_off
        }
      }
    }
  }
  // The headline is told what's right at every reading, and at no other time.
  claim @headline.was_right.size == @curve.taken
  claim if phase_called_for(@curve) returns right { @headline.was_right.last() == right }
  // Every flare that's counted has a row, and one that's under way runs to the latest reading.
  claim @logbook.count() == @curve.flare_count
  claim @logbook.is_flaring() == (@curve.flare_now() is not none)
  claim if @curve.flare_now() is some(flare) and @logbook.rows.last() is some(row) {
    row.began == flare.began and row.began + row.lasted == @curve.taken - 1
  }
  claim if not @logbook.is_flaring() and @logbook.rows.last() is some(row) {
    @curve.flare_ended is some(ended) and row.began + row.lasted == ended
  }
  claim every row in @logbook.rows { is_row_of(row, @history) }
  claim every method except [step] { identical(@logbook, old @logbook) }
  claim every method except [step] { @history == old @history }
  claim every method except [step] { identical(@headline, old @headline) }
  // Only a step lets gas in, and nothing else can lose what's on its way.
  claim every method except [step] {
    every dye: Dye {
      released(@parcels, @disk, dye) == released(old @parcels, old @disk, dye)
    }
  }

// The disk was read at the start and at every sixth step, which is ten times a day, and the curve
// has those readings in order.
spec fn is_curve_of(curve: LightCurve, history: [Disk]) -> Bool {
  dropped = curve.taken - curve.readings.size
  curve.taken == (history.size + 5) / 6 and every at, reading in curve.readings {
    disk = history[6 * (dropped + at)]
    reading.is_true_of(disk) and if Reading.of(disk) returns again { identical(reading, again) }
  }
}

// The row was read from the disk as it was when its flare began, and as many readings later as that
// lasted.
spec fn is_row_of(row: Row, history: [Disk]) -> Bool {
  6 * (row.began + row.lasted) < history.size
    and row.first.is_true_of(history[6 * row.began])
    and row.last.is_true_of(history[6 * (row.began + row.lasted)])
}

// A row's five figures are the ledger's, at its flare's first and last readings, and they balance.
pub proof fn rows_agree_with_ledger(world: World) {
  claim every row in world.logbook.rows {
    (first, last) = (world.history[6 * row.began], world.history[6 * (row.began + row.lasted)])
    if row.gas() returns gas {
      gas.before == first.total_held()
        and gas.arrived == last.supplied.total() - first.supplied.total()
        and gas.swallowed == last.swallowed.total() - first.swallowed.total()
        and gas.flung_off == last.flung_off.total() - first.flung_off.total()
        and gas.after == last.total_held()
        and gas.before + gas.arrived - gas.swallowed - gas.flung_off == gas.after
    }
  }
}

// As it's shown, a row follows the ledger as that was shown at its flare's first and last readings.
pub proof fn rows_follow_shown_ledger(world: World, row: Row, first: Books<Gas>, last: Books<Gas>) {
  require any kept in world.logbook.rows { identical(kept, row) }
  require are_books_of(first, world.history[6 * row.began])
  require are_books_of(last, world.history[6 * (row.began + row.lasted)])

  claim if row.figures() returns shown
      and rounded(over_all_dyes(first)) returns from
      and rounded(over_all_dyes(last)) returns to {
    shown.before == from.held
      and shown.arrived == to.supplied - from.supplied
      and shown.swallowed == to.swallowed - from.swallowed
      and shown.flung_off == to.flung_off - from.flung_off
      and shown.after == to.held
  }
}

// While a flare is under way, its row and the ledger show the same gas in the disk.
pub proof fn one_figure_for_the_disk(world: World) {
  claim if world.logbook.rows.last() is some(row) and not row.is_over {
    if row.figures() returns logged and rounded(over_all_dyes(world.books)) returns ledger {
      logged.after == ledger.held
    }
  }
}

// All the gas of this dye that the streams have brought, whether or not it has landed yet.
spec fn released(parcels: [Parcel], disk: Disk, dye: Dye) -> Int {
  in_flight(parcels, dye) + disk.supplied.of(dye)
}

// The companion's stream is already flowing when the world begins.
pub fn World.new(companion: Companion = Companion {}) -> World {
  var disk = starting_disk(), parcels = List<Parcel>(), curve = LightCurve(), rng = random.new(1)
  for step in -200..0 {
    companion.release(0, edit parcels, edit rng)
    _ = move_parcels(edit parcels, edit disk, Rotation.at(F64(step)))
  }

  curve.add(Reading.of(disk))
  headline = Headline(phase_called_for(curve))
  var logbook = Logbook()
  logbook.follow(curve)
  books = books_of(disk)
  World {
    disk,
    parcels,
    curve,
    books,
    headline,
    logbook,
    companion,
    rng,
    history: proof_only([disk]),
  }
}

// The disk begins nearly full, so that the first flare isn't long in coming.
fn starting_disk() -> Disk {
  var disk = Disk()
  rotation = Rotation.at(0.0)
  for id in 0..cell_count {
    for dye in Dye.all {
      disk.pour(id, dye, starting_gas(rotation.center_of(id), dye))
    }
  }

  disk
}

// Each dye begins as one arm of a spiral.
fn starting_gas(at: Vec2, dye: Dye) -> Size {
  radius = at.length()
  crowding = 0.68 * smoothstep(55, 38, radius) * smoothstep(-30, 24, radius)
  around = at.y.atan2(at.x) + ln(radius) * 2.2 + F32(Int(dye)) * tau / 4
  (crowding * max(cos(around), 0).powi(2) * heats_above).to_int_clamped(0, heats_above)
}

pub fn World.day(self) -> Size {
  // A day on the page is ten readings long.
  claim result == (@curve.taken - 1) / 10

  @steps / steps_per_day
}

// The disk as it was this many tenths of a day before the curve's latest reading.
spec fn World.disk_before(self, tenths: Int) -> Disk {
  @history[max(6 * (@steps / 6 - max(tenths, 0)), 0)]
}

// At each tenth of the last five days, the disk has held less gas than at those before it.
spec fn World.has_only_lost(self) -> Bool {
  @steps >= 300 and every earlier in 0..=50 {
    every later in 0..earlier { @gain(earlier, later) < 0 }
  }
}

spec fn World.has_only_gained(self) -> Bool {
  @steps >= 300 and every earlier in 0..=50 {
    every later in 0..earlier { @gain(earlier, later) > 0 }
  }
}

spec fn World.gain(self, earlier: Int, later: Int) -> Int {
  @disk_before(later).total_held() - @disk_before(earlier).total_held()
}

// The title that's right just now, which the headline may be up to a day behind. All that
// phase_called_for claims of a curve holds here too, and the other claims are about the disk
// itself.
pub fn World.phase_called_for(self) -> Phase {
  claim result == phase_called_for(@curve)

  spec now = @disk_before(0)
  claim if result is :hot_patch | :heat_front | :flare | :stuck_hot | :simmering {
    now.has_hot_cell()
  }

  claim if result is :storing_gas | :draining | :running_dry { not now.has_hot_cell() }
  claim if @has_only_lost() { result != :storing_gas and result != :stuck_hot }
  claim if @has_only_gained() { result != :draining }
  claim if result == :running_dry { now.total_held() < 20_000_000 }
  claim if result == :stuck_hot {
    now.supplied.total() - @disk_before(10).supplied.total() >= 2_000_000
  }

  spec readings = @curve.readings
  spec last = readings.size - 1
  prove every later in 0..=last {
    every earlier in 0..later {
      readings[later].books.held - readings[earlier].books.held
        == @gain(last - earlier, last - later)
    }
  }

  phase_called_for(@curve)
}

// Its own gas that's in flight moves too, so that its stream stays joined to it.
pub fn World.move_companion(edit self, bearing: F32) {
  if bearing == @companion.bearing { return }
  for edit parcel in @parcels {
    if parcel.source == :companion { parcel.swing(bearing - @companion.bearing) }
  }

  @companion.bearing = bearing
}

pub fn World.step(edit self) {
  // All that the companion and the spouts give off stays in flight until it lands.
  claim every dye: Dye {
    released(@parcels, @disk, dye)
      == released(old @parcels, old @disk, dye)
        + (old @companion).output(@steps, dye)
        + (old @spouts).output(dye)
  }

  claim @history == old @history + [@disk]

  // A title goes up only when it's right, so every rule about it holds at that moment.
  claim if @headline.shown != old @headline.shown { @headline.shown == @phase_called_for() }

  @steps += 1
  rotation = Rotation.at(F64(@steps))
  @companion.release(@steps, edit @parcels, edit @rng)
  @spouts.release(edit @parcels, edit @rng)
  poured = move_parcels(edit @parcels, edit @disk, rotation)
  @logbook.note_step(@companion.feed, poured)
  @disk.step(rotation)
  @history = proof_only(@history + [@disk])
  if @steps % (steps_per_day / readings_per_day) == 0 {
    @curve.add(Reading.of(@disk))
    @books = books_of(@disk)
    @headline.follow(phase_called_for(@curve))
    @logbook.follow(@curve)
  }
}
