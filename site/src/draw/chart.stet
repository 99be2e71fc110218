// The light curve and the gas in the disk, which grow along the bottom of the window. Their units
// are CSS pixels.
import gpu
import graphics { RenderPass }
import shading {
  Camera2d, Quad, Rgb, Vec2, black, exp, fract, rgb, saturate, smoothstep, vec2, white,
}
import ../chart_scales { gas_scale, height_of }
import ../light_curve { LightCurve, readings_kept }
import ../reading { Reading }
import ./palette

// The stretch of the curve between two readings.
data Segment { from: Vec2, to: Vec2, color: Rgb }

// `height` runs from 0.0 at the foot of the chart to 1.0 at its top.
fn point_at(box: Camera2d, position: Int, height: F32) -> Vec2 {
  box.top_left + box.size * vec2(F32(position) / readings_kept, 1 - height)
}

fn point_of(box: Camera2d, position: Int, reading: Reading) -> Vec2 {
  point_at(box, position, height_of(reading.brightness))
}

// The curve takes the disk's own colors: gold while a front spreads, and blue in the blaze.
fn color_of(reading: Reading) -> Rgb {
  rgb(0.62, 0.3, 0.75)
    .mix(palette.front, smoothstep(0, 0.12, reading.hot_share))
    .mix(palette.blaze.mix(white, 0.25), smoothstep(12, 30, reading.brightness))
}

pub fn draw(edit pass: RenderPass, box: Camera2d, curve: LightCurve) {
  readings = curve.readings
  segments = gpu.Buffer.of(List.filled_by(readings.size, k => Segment {
    from: point_of(box, max(k - 1, 0), readings[max(k - 1, 0)]),
    to: point_of(box, k, readings[k]),
    color: color_of(readings[k]),
  }))

  dim_sky(edit pass, box)
  draw_shading(edit pass, segments, box)
  draw_gas(edit pass, box, curve)
  pass.draw_quads(
    segments,
    :max,
    segment => segment.quad(),
    (pixel, segment) => (
      segment.color * smoothstep(1.6, 0.4, segment.distance_to(pixel.position_2d()))
    ).opaque(),
  )
  draw_pen(edit pass, point_of(box, max(readings.size - 1, 0), curve.latest()))
}

fn Segment.quad(self) -> Quad {
  Quad.square((@from + @to) / 2, (@to - @from).length() / 2 + 2)
}

fn Segment.distance_to(self, at: Vec2) -> F32 {
  span = @to - @from
  along = saturate((at - @from).dot(span) / (span.length_squared() + 1e-6))
  (at - @from - span * along).length()
}

// `start` is how far along its line the segment begins.
data DashedSegment { segment: Segment, start: F32 }

const gas_color = rgb(0.13, 0.5, 0.13)
const dash_period: F32 = 7

// The gas in the disk is a dashed line, which is thinner and dimmer than the light's.
fn draw_gas(edit pass: RenderPass, box: Camera2d, curve: LightCurve) {
  top = F32(gas_scale(curve.readings))
  var segments = List<DashedSegment>(), start: F32 = 0
  for k, reading in curve.readings {
    to = point_at(box, k, F32(reading.books.held) / top)
    from = segments.last()?.segment.to else to
    segments.push(DashedSegment { segment: Segment { from, to, color: gas_color }, start })
    start += (to - from).length()
  }

  pass.draw_quads(
    gpu.Buffer.of(segments),
    :max,
    dashed => dashed.segment.quad(),
    (pixel, dashed) => {
      (at, segment) = (pixel.position_2d(), dashed.segment)
      along =
        dashed.start + (at - segment.from).dot((segment.to - segment.from).normalize_or_zero())
      dash = smoothstep(0.36, 0.24, (fract(along / dash_period) - 0.5).abs())
      (segment.color * dash * smoothstep(1.2, 0.3, segment.distance_to(at))).opaque()
    },
  )
}

// Stars and sparks behind the chart could be taken for readings.
fn dim_sky(edit pass: RenderPass, box: Camera2d) {
  pass.fill_with_alpha(:alpha, pixel => {
    below_top = pixel.position_2d().y - box.top_left.y
    black.with_alpha(smoothstep(-40, 6, below_top) * 0.85)
  })
}

// Fills the area below the curve, more faintly toward the foot of the chart.
fn draw_shading(edit pass: RenderPass, segments: gpu.Buffer<Segment>, box: Camera2d) {
  foot = box.top_left.y + box.size.y
  pass.draw_quads(
    segments,
    :add,
    segment => {
      middle = (segment.from + segment.to) / 2
      Quad {
        center: vec2(middle.x, (middle.y + foot) / 2),
        across: vec2((segment.to.x - segment.from.x) / 2, 0),
        down: vec2(0, (foot - middle.y) / 2),
      }
    },
    (pixel, segment) => segment.color.with_alpha(
      ((foot - pixel.position_2d().y) / box.size.y).powi(2) * 0.45
    ),
  )
}

fn draw_pen(edit pass: RenderPass, at: Vec2) {
  pass.draw_quads(
    gpu.Buffer.of([at]),
    :add,
    center => Quad.square(center, 16),
    (pixel, center) => {
      distance = (pixel.position_2d() - center).length()
      white.with_alpha(smoothstep(3.2, 2, distance) + exp(distance * -0.45) * 0.5)
    },
  )
}
