// How the world lies in the window. The styles decide where there's room, and this follows them.
import page { Rect }
import shading { Camera2d, Vec2, vec2 }
import ./rings { outer_edge }

// `window` is the size of the canvas, which is the window's unless the page scrolls. `stage` is the
// part that's free for the disk, and `chart` is the part for the light curve. They're all in CSS
// pixels.
pub data Layout { window: Vec2, stage: Camera2d, chart: Camera2d }

// Where a part of the page is on the canvas, which stays the same as the page scrolls.
pub fn box_of(rect: Rect, canvas: Rect) -> Camera2d {
  Camera2d {
    top_left: vec2(F32(rect.x - canvas.x), F32(rect.y - canvas.y)),
    size: vec2(F32(rect.width), F32(rect.height)).max(vec2(1, 1)),
  }
}

// How many ring widths there are to a CSS pixel.
fn Layout.scale(self) -> F32 { 2.14 * outer_edge / min(@stage.size.x, @stage.size.y) }

// The place in the world that's at a point of the window. The star is in the middle of the stage.
pub fn Layout.place_at(self, point: Vec2) -> Vec2 {
  (point - @stage.top_left - @stage.size / 2) * @scale()
}

pub fn Layout.camera(self) -> Camera2d {
  Camera2d { top_left: @place_at(Vec2.zero()), size: @window * @scale() }
}

// The companion goes wherever there's more room: to the left of the stage, or above it.
pub fn Layout.companion_bearing(self) -> F32 {
  if @stage.top_left.x > @stage.top_left.y { 3.08 } else { -1.05 }
}
