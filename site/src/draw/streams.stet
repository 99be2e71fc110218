// The gas that's in flight, drawn as a streak for each parcel.
import gpu
import graphics { RenderPass }
import shading { Quad, Rgb, Vec2, exp, smoothstep, vec2, white }
import ../parcel { Parcel }
import ../rings { outer_edge }
import ../spouts { Spout }
import ./palette

data Streak { at: Vec2, reach: Vec2, width: F32, color: Rgb }

// `ahead` is the part of a step that has passed since the parcel last moved.
fn Streak.of(parcel: Parcel, ahead: F32) -> Streak {
  velocity = parcel.velocity()
  left = F32(parcel.portions_left) / F32(max(parcel.portions, 1))

  // A stream glows where it strikes the rim, and thins out as it sheds its gas.
  impact = exp(-((parcel.radius - outer_edge + 2) / 2.2).powi(2))
  width = 0.3 + smoothstep(outer_edge - 8, outer_edge + 2, parcel.radius) * 0.55 + impact * 0.7
  color = palette.tint(parcel.dye).mix(white, 0.05 + impact * 0.2)
  Streak {
    at: parcel.at() + velocity * ahead,
    reach: velocity.normalize_or_zero() * (width + min(velocity.length() * 5, 2)),
    width,
    color: color * (left.powi(2) * (0.3 + impact * 0.25) * parcel.heft().sqrt() * 1.2),
  }
}

pub fn draw(edit pass: RenderPass, parcels: [Parcel], ahead: F32) {
  pass.draw_quads(
    gpu.Buffer.of(parcels.map(parcel => Streak.of(parcel, ahead))),
    :add,
    streak => Quad {
      center: streak.at,
      across: streak.reach,
      down: streak.reach.perpendicular().normalize_or_zero() * streak.width,
    },
    (pixel, streak) => streak.color.with_alpha(
      smoothstep(0.5, 0, (pixel.uv - vec2(0.5, 0.5)).length()).powi(2)
    ),
  )
}

data Mouth { at: Vec2, color: Rgb }

// Each of the viewer's spouts is marked by a ring.
pub fn draw_spouts(edit pass: RenderPass, spouts: [Spout]) {
  pass.draw_quads(
    gpu.Buffer.of(spouts.map(spout => Mouth { at: spout.at, color: palette.tint(spout.dye) })),
    :add,
    mouth => Quad.square(mouth.at, 6),
    (pixel, mouth) => {
      distance = (pixel.position_2d() - mouth.at).length()
      ring = smoothstep(0.3, 0, (distance - 2.8).abs()) * 1.6
      mouth.color.mix(white, 0.12).with_alpha(ring + smoothstep(5, 0, distance).powi(8))
    },
  )
}
