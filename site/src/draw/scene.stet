// Draws the world, from far to near.
import browser
import graphics { Frame, RenderPass, Texture }
import shading { black, transparent }
import ../layout { Layout }
import ../rings { Rotation }
import ../world { World, steps_per_day }
import ./grain
import ./lens
import ./red_dwarf
import ./sky
import ./streams
import ./surface { Surface }

// What's kept on the GPU from one frame to the next.
pub type Scene { grain: Texture }

pub fn Scene.new() -> Scene { Scene { grain: grain.new() } }

// `steps` is the world's time, with the part of a step that has passed since its last.
pub fn Scene.draw(self, canvas: HTMLCanvasElement, layout: Layout, world: World, steps: F64) {
  surface = Surface(world.disk, Rotation.at(steps))
  (bearing, days) = (world.companion.bearing, F32(steps / steps_per_day))
  var frame = Frame.new(canvas)
  pixel_size = layout.camera().size.y / layout.window.y
  picture = frame.render_to_texture(frame.width, frame.height, transparent, (edit pass) => {
    pass.camera = layout.camera()
    pass.fill(pixel => sky.backdrop(@grain, pixel.position_2d(), pixel_size))
    red_dwarf.draw(edit pass, @grain, bearing, days, 0)
    surface.draw(edit pass, @grain)
    streams.draw(edit pass, world.parcels, F32(steps - F64(world.steps)))
    pass.fill_with_alpha(:add, pixel => sky.white_dwarf(pixel.position_2d(), 0).opaque())
  })

  glow = lens.glow(edit frame, picture)
  frame.render_to_screen(black, (edit pass) => {
    pass.fill(pixel => lens.develop((picture.sample(pixel.uv) + glow.sample(pixel.uv)).rgb()))
  })
}
