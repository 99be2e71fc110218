// The streams that the viewer pours: one for each finger that's down, and any that were left
// running.
import random { Rng }
import shading { Vec2, vec2 }
import ./companion
import ./gas { Dye }
import ./parcel { Parcel, in_flight }

// How fast each spout pours, as a percentage of what the companion usually gives.
pub type Flow = Int where 10 <= it <= 200

// Unlike the companion's gas, a spout's is all shed close to where it lands.
const parcels_per_step = 4
const portions = 40
const full_portion = companion.usual_supply / parcels_per_step / portions

// Even the quickest tap pours for this many steps.
const shortest_pour = 10
pub const most_left_running = 6

// A press this near to a running spout picks it up.
const grip: F32 = 4

pub type Holder = pointer(id: Int) | left_running | nobody

// `at` chases `goal`, so that a quick drag leaves an unbroken line.
pub data Spout { at: Vec2, goal: Vec2, dye: Dye, holder: Holder, age: Size = 0 }

pub type Spouts { pub readonly all: List<Spout> = [], pub flow: Flow = 40 }
  // At most six are left running, and no finger pours two.
  claim @all.count(spout => spout.holder == :left_running) <= 6
  claim every id: Int { @all.count(spout => spout.holder == :pointer(id)) <= 1 }

pub fn Spouts.new() -> Spouts { Spouts {} }

pub fn Spouts.press(edit self, id: Int, at: Vec2, dye: Dye) {
  @all.retain(spout => spout.holder != :pointer(id))
  @all.retain(spout => spout.holder != :left_running or (spout.at - at).length() > grip)
  @all.push(Spout { at, goal: at, dye, holder: :pointer(id) })
}

pub fn Spouts.drag(edit self, id: Int, to: Vec2) {
  for edit spout in @all {
    if spout.holder == :pointer(id) { spout.goal = to }
  }
}

// If that leaves too many running, the oldest stops.
pub fn Spouts.let_go(edit self, id: Int, keeps_running: Bool) {
  claim every spout in @all { spout.holder != :pointer(id) }

  for edit spout in @all {
    invariant @all.count(is_left_running) + @all.count(held => held.holder == :pointer(id)) <= 7

    if spout.holder == :pointer(id) {
      spout.holder = if keeps_running { :left_running } else { :nobody }
    }
  }

  if @all.count(is_left_running) > most_left_running
      and @all.find_where(is_left_running) is some(oldest) {
    _ = @all.remove(oldest)
  }
}

fn is_left_running(spout: Spout) -> Bool { spout.holder == :left_running }

pub fn Spouts.stop_those_left_running(edit self) {
  @all.retain(spout => not is_left_running(spout))
}

// The gas of this dye that it gives off in a step. At a flow of 100% that's 72,000 units, in 160
// whole portions.
pub spec fn Spout.output(self, flow: Flow, dye: Dye) -> Int {
  if dye == @dye { 450 * flow / 100 * 160 } else { 0 }
}

pub spec fn Spouts.output(self, dye: Dye) -> Int { @all.sum(spout => spout.output(@flow, dye)) }

pub fn Spouts.release(edit self, edit parcels: List<Parcel>, edit rng: Rng) {
  claim every dye: Dye {
    in_flight(parcels, dye) == in_flight(old parcels, dye) + old @output(dye)
  }

  portion = full_portion * @flow / 100
  for at, edit spout in @all {
    invariant every dye: Dye {
      in_flight(parcels, dye)
        == in_flight(old parcels, dye) + (old @all)[..at].sum(done => done.output(@flow, dye))
    }

    spec before = parcels
    for count in 0..parcels_per_step {
      invariant every dye: Dye {
        in_flight(parcels, dye)
          == in_flight(before, dye)
            + (if spout.dye == dye { count * portions * portion } else { 0 })
      }

      spout.at = spout.at.mix(spout.goal, 0.12)
      (x, y) = rng.normal32_pair()
      parcels.push(Parcel(:spout, spout.at + vec2(x, y) * 1.1, spout.dye, portion, portions, 0.02))
    }

    spout.age += 1
  }

  @all.retain(spout => spout.holder != :nobody or spout.age < shortest_pour)
}
