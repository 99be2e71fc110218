// Everything that moves. It's all on the CPU, so it outlasts the loss of a GPU.
import random { Rng }
import ./books { Books, are_books_of, books_of, over_all_dyes, rounded }
import ./companion { Companion }
import ./disk { Disk }
import ./gas { Dye, Gas }
import ./headline { Headline }
import ./light_curve { LightCurve }
import ./logbook { Logbook, Row }
import ./parcel { Parcel, in_flight, move_parcels }
import ./phase { Phase, phase_called_for }
import ./reading { Reading, readings_per_day }
import ./rings { Rotation }
import ./spouts { Spouts }
import ./starting_disk { starting_disk }

part world_claims

// A day passes in a second.
pub const steps_per_day = 60
const steps_per_reading = steps_per_day / readings_per_day

// `books` are counted only as the light curve is read, so that the figures can be followed.
// `history` is the disk as it was at the start and after each step. It's only there for the proofs,
// and is never stored. world_claims.stet spells out what the claims mean.
pub type World {
  pub readonly disk: Disk,
  pub readonly parcels: List<Parcel> = [],
  pub readonly curve: LightCurve,
  pub readonly books: Books<Gas>,
  pub readonly headline: Headline,
  pub readonly logbook: Logbook,
  pub readonly steps: Size = 0,
  pub companion: Companion,
  pub spouts: Spouts = Spouts(),
  rng: Rng,
  history: ProofOnly<List<Disk>>,
}
  claim @history.size == @steps + 1 and @history[@steps] == @disk
  claim is_curve_of(@curve, @history)
  // The books are those of the latest reading.
  claim are_books_of(@books, disk_at(@history, @curve.taken - 1))
  claim @disk.has_not_gone_back(disk_at(@history, @curve.taken - 1))
  // No gas is ever seen to come back, in the ledger or in a flare's row.
  claim every method { ledger_has_not_gone_back(old @books, @books) }
  claim every method { rows_have_not_gone_back(old @logbook.rows, @logbook.rows) }
  claim headline_keeps_up(@headline, @curve)
  claim logbook_keeps_up(@logbook, @curve)
  claim every row in @logbook.rows { is_row_of(row, @history) }
  // Only a step writes the records or lets gas in, and nothing else can lose what's on its way.
  claim every method except [step] {
    identical(@logbook, old @logbook)
      and identical(@headline, old @headline)
      and @history == old @history
      and every dye: Dye {
        released(@parcels, @disk, dye) == released(old @parcels, old @disk, dye)
      }
  }

// The streams shed some gas into the cells, friction acts, and now and then the disk is read.
pub fn World.step(edit self) {
  // All that the companion and the spouts give off stays in flight until it lands.
  claim every dye: Dye {
    released(@parcels, @disk, dye)
      == released(old @parcels, old @disk, dye)
        + (old @companion).output(@steps, dye)
        + (old @spouts).output(dye)
  }

  claim @history == old @history + [@disk]

  // A title goes up only when it's right, so every rule about it holds at that moment.
  claim if @headline.shown != old @headline.shown { @headline.shown == @phase_called_for() }

  @steps += 1
  rotation = Rotation.at(F64(@steps))
  @companion.release(@steps, edit @parcels, edit @rng)
  @spouts.release(edit @parcels, edit @rng)
  poured = move_parcels(edit @parcels, edit @disk, rotation)
  @logbook.note_step(@companion.feed, poured)
  @disk.step(rotation)
  @history = proof_only(@history + [@disk])
  if @steps % steps_per_reading == 0 {
    (books, called_for) = take_reading(@disk, edit @curve, edit @logbook)
    @books = books
    @headline.follow(called_for)
  }
}

// Adds a reading to the curve and the logbook, and returns its books and the phase that it calls
// for.
fn take_reading(disk: Disk, edit curve: LightCurve, edit logbook: Logbook) -> (Books<Gas>, Phase) {
  curve.add(Reading.of(disk))
  logbook.follow(curve)
  (books_of(disk), phase_called_for(curve))
}

// The companion's stream is already flowing when the world begins.
pub fn World.new(companion: Companion = Companion {}) -> World {
  var disk = starting_disk(), parcels = List<Parcel>(), rng = random.new(1)
  for step in -200..0 {
    companion.release(0, edit parcels, edit rng)
    _ = move_parcels(edit parcels, edit disk, Rotation.at(F64(step)))
  }

  var curve = LightCurve(), logbook = Logbook()
  (books, called_for) = take_reading(disk, edit curve, edit logbook)
  World {
    disk,
    parcels,
    curve,
    books,
    headline: Headline(called_for),
    logbook,
    companion,
    rng,
    history: proof_only([disk]),
  }
}

// Its own gas that's in flight moves too, so that its stream stays joined to it.
pub fn World.move_companion(edit self, bearing: F32) {
  if bearing == @companion.bearing { return }
  for edit parcel in @parcels {
    if parcel.source == :companion { parcel.swing(bearing - @companion.bearing) }
  }

  @companion.bearing = bearing
}

pub fn World.day(self) -> Size {
  // A day on the page is ten readings long.
  claim result == (@curve.taken - 1) / 10

  @steps / steps_per_day
}
