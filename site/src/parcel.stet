// A parcel of gas in a stream. It falls to the disk, is swept along by it, and sheds its gas into
// the cells that it passes over. Gas counts as supplied at the moment when it's shed.
import math { tau }
import shading { Vec2, direction, mix }
import ./cell { heats_above }
import ./disk { Disk }
import ./gas { Dye }
import ./rings { Rotation, first_radius, outer_edge }

// The star's pull, which is set by the speed of the rings.
const gravity: F32 = (rings.orbit_speed(1) * tau).powi(2)

// A falling stream is swung sideways by the stars' orbit, but gains too little spin to stay outside
// the disk. Left alone, it would circle at this radius.
const natural_orbit: F32 = 26

pub type Source = companion | spout

// `angle` is in radians, `fall` is the speed toward the star, and `spin` is the angular momentum.
// Once the parcel is over the disk it sheds a `portion` at each step, and its fall slows to
// `drift`.
pub type Parcel {
  pub readonly source: Source,
  pub readonly dye: Dye,
  pub readonly radius: F32,
  pub readonly portions_left: Size,
  pub readonly portions: Size,
  portion: Size,
  angle: F32,
  fall: F32,
  spin: F32,
  drift: F32,
}

// The gas of this dye that it has yet to shed.
pub spec fn Parcel.load(self, dye: Dye) -> Int {
  if dye == @dye { @portion * @portions_left } else { 0 }
}

pub spec fn in_flight(parcels: [Parcel], dye: Dye) -> Int {
  parcels.sum(parcel => parcel.load(dye))
}

spec fn poured_in_flight(parcels: [Parcel]) -> Int {
  parcels.sum(parcel => if parcel.source == :companion { 0 } else { parcel.load(parcel.dye) })
}

// The viewer's own gas that it has yet to shed.
fn Parcel.poured_load(self) -> Int {
  if @source == :spout { @portion * @portions_left } else { 0 }
}

// The parcel holds `portions` times `portion` of gas. One that's dropped on the star itself lands
// in the innermost ring.
pub fn Parcel.new(
  source: Source,
  at: Vec2,
  dye: Dye,
  portion: Size,
  portions: Size,
  drift: F32,
) -> Parcel {
  claim every other: Dye {
    result.load(other) == (if other == dye { portion * portions } else { 0 })
  }

  radius = max(at.length(), first_radius)
  height = radius - outer_edge
  Parcel {
    source,
    dye,
    radius,
    portions_left: portions,
    portions,
    portion,
    angle: at.y.atan2(at.x),
    fall: if height > 0 { 0.04 + height * 0.0025 } else { 0 },
    spin: if height > 0 { 0 } else { circling_spin(radius) },
    drift,
  }
}

fn circling_spin(radius: F32) -> F32 { (gravity * radius).sqrt() }

pub fn Parcel.at(self) -> Vec2 { direction(@angle) * @radius }

pub fn Parcel.velocity(self) -> Vec2 {
  outward = direction(@angle)
  outward.perpendicular() * (@spin / @radius) - outward * @fall
}

// How much gas it set out with, where 1.0 would be enough to turn an empty cell hot.
pub fn Parcel.heft(self) -> F32 { F32(@portion) * F32(@portions) / heats_above }

pub fn Parcel.is_spent(self) -> Bool { @portions_left == 0 }

pub fn Parcel.swing(edit self, radians: F32) { @angle += radians }

pub fn Parcel.step(edit self, edit disk: Disk, rotation: Rotation) {
  // Whatever leaves the parcel lands in the disk.
  claim every dye: Dye {
    @load(dye) + disk.supplied.of(dye) == old @load(dye) + old disk.supplied.of(dye)
  }

  if rotation.cell_under(@at()) is some(id) and not @is_spent() {
    disk.pour(id, @dye, @portion)
    @portions_left -= 1
    @fall = mix(@fall, @drift, 0.05)
    @spin = mix(@spin, circling_spin(@radius), 0.05)
  } else {
    @spin = mix(@spin, circling_spin(natural_orbit), 0.04)
    @fall += gravity / @radius.powi(2) - @spin.powi(2) / @radius.powi(3)
  }

  @radius = max(@radius - @fall, first_radius)
  @angle += @spin / @radius.powi(2)
}

// Returns how much of the viewer's own gas landed.
pub fn move_parcels(edit parcels: List<Parcel>, edit disk: Disk, rotation: Rotation) -> Int {
  // No parcel is dropped while it still holds gas.
  claim every dye: Dye {
    in_flight(parcels, dye) + disk.supplied.of(dye)
      == in_flight(old parcels, dye) + old disk.supplied.of(dye)
  }

  claim result == poured_in_flight(old parcels) - poured_in_flight(parcels)
  claim disk.has_not_gone_back(old disk)

  var poured = 0
  for edit parcel in parcels {
    before = parcel.poured_load()
    parcel.step(edit disk, rotation)
    poured += before - parcel.poured_load()
  }

  parcels.retain(parcel => not parcel.is_spent())
  poured
}
