// The disk that every world begins with.
import math { tau }
import shading { Vec2, cos, ln, smoothstep }
import ./cell { heats_above }
import ./disk { Disk }
import ./gas { Dye }
import ./rings { Rotation, cell_count }

// It begins nearly full, so that the first flare isn't long in coming.
pub fn starting_disk() -> Disk {
  var disk = Disk()
  rotation = Rotation.at(0.0)
  for id in 0..cell_count {
    for dye in Dye.all {
      disk.pour(id, dye, starting_gas(rotation.center_of(id), dye))
    }
  }

  disk
}

// Each dye begins as one arm of a spiral.
fn starting_gas(at: Vec2, dye: Dye) -> Size {
  radius = at.length()
  crowding = 0.68 * smoothstep(55, 38, radius) * smoothstep(-30, 24, radius)
  around = at.y.atan2(at.x) + ln(radius) * 2.2 + F32(Int(dye)) * tau / 4
  (crowding * max(cos(around), 0).powi(2) * heats_above).to_int_clamped(0, heats_above)
}
