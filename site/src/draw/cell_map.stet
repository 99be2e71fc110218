// Two ways to see the cells themselves: as tiles in their rings, and as dots on a diagram. Both use
// the same colors, so the diagram is the key to the tiles.
import browser
import graphics { Frame }
import math { tau }
import shading { Quad, Rgb, Rgba, Vec2, fract, mix, rgb, saturate, smoothstep, vec2 }
import ../cell { cools_below, heats_above }
import ../rings { inner_edge, outer_edge }
import ./surface { Patch, Surface }

const cooling_point: F32 = F32(cools_below) / heats_above

// A cold cell goes from navy to pale blue as it fills, and a hot one from gold to red as it drains.
fn color_of(cell: Patch) -> Rgb {
  crowding = cell.crowding()
  cold = rgb(0.012, 0.018, 0.07)
    .mix(rgb(0.03, 0.26, 0.7), saturate(crowding).powi(2))
    .mix(rgb(0.45, 0.9, 1.1), smoothstep(0.75, 1, crowding))
  hot = rgb(0.6, 0.04, 0.03).mix(rgb(1.7, 0.75, 0.12), smoothstep(cooling_point, 1.1, crowding))
  cold.mix(hot, cell.heat)
}

pub fn color_at(surface: Surface, at: Vec2, pixel_size: F32) -> Rgba? {
  radius = at.length()
  if not (inner_edge <= radius <= outer_edge) { return none }
  (cell, from_side) = surface.tile(radius, at.y.atan2(at.x) / tau)
  (color_of(cell) * smoothstep(0, pixel_size * 1.1, from_side)).opaque()
}

// The crowding at the right edge of the diagram. Cells that are fuller still wait just inside it.
const most_crowding: F32 = 1.5
const last_place: F32 = 0.99

// How far across the diagram a density is, from 0.0 to 1.0.
pub fn across_diagram(density: Int) -> F32 { F32(density) / heats_above / most_crowding }

// Cold cells lie along the bottom and hot ones along the top. A cell takes a moment to cross, so
// the dots can be seen to go round in a loop: right as they fill, up, left as they drain, and down.
fn place_on_diagram(cell: Patch) -> Vec2 {
  height = if cell.heat > 0 { saturate(cell.warmth * 70) } else { cell.warmth }

  // The last digits of its gas spread the dots out, so that they don't hide each other.
  scatter = fract(cell.crowding() * 97) - 0.5
  vec2(min(cell.crowding() / most_crowding, last_place), mix(0.82, 0.18, height) + scatter * 0.14)
}

pub fn plot(canvas: HTMLCanvasElement, surface: Surface) {
  frame = Frame.new(canvas)
  size = vec2(F32(frame.width), F32(frame.height))
  frame.render_to_screen(
    rgb(0.002, 0.003, 0.008),
    (edit pass) => pass.draw_quads(
      surface.patches,
      :screen,
      cell => Quad.square(place_on_diagram(cell) * size, size.x / 190),
      (pixel, cell) => {
        strength = smoothstep(0.5, 0.2, (pixel.uv - 0.5).length()) * 0.25
        (color_of(cell) + 0.03).opaque() * strength
      },
    ),
  )
}
