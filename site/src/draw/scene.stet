// Draws the world, from far to near.
import browser
import gpu
import graphics { Frame, RenderPass, Texture }
import shading { Camera2d, Vec2, black, smoothstep, transparent }
import ../layout { Layout }
import ../rings { Rotation }
import ../world { World, steps_per_day }
import ./chart
import ./grain
import ./lens
import ./motes { Mote }
import ./red_dwarf
import ./sky
import ./streams
import ./surface { Surface }

// What's kept on the GPU from one frame to the next. `drawn_at` is the world's time, in steps.
pub type Scene { grain: Texture, motes: gpu.Buffer<Mote>, drawn_at: F64 = 0.0 }

pub fn Scene.new() -> Scene { Scene { grain: grain.new(), motes: motes.new() } }

// `ahead` is the part of a step that has passed since the world's last one.
pub fn Scene.draw(edit self, canvas: HTMLCanvasElement, layout: Layout, world: World, ahead: F64) {
  now = F64(world.steps) + ahead
  surface = Surface(world.disk, Rotation.at(now))
  motes.advance(edit @motes, surface, F32((now - @drawn_at).clamp(0.0, 20.0)), world.steps)
  @drawn_at = now

  var frame = Frame.new(canvas)
  picture = frame.render_to_texture(
    frame.width,
    frame.height,
    transparent,
    (edit pass) => @draw_space(edit pass, layout, world, surface),
  )

  glow = lens.glow(edit frame, picture)
  frame.render_to_screen(black, (edit pass) => {
    pass.camera = Camera2d { top_left: Vec2.zero(), size: layout.window }
    pass.fill(pixel => lens.develop((picture.sample(pixel.uv) + glow.sample(pixel.uv)).rgb()))
    chart.draw(edit pass, layout.chart, world.curve)
  })
}

fn Scene.draw_space(self, edit pass: RenderPass, layout: Layout, world: World, surface: Surface) {
  (days, ahead) = (F32(@drawn_at / steps_per_day), F32(@drawn_at - F64(world.steps)))
  blaze = smoothstep(0, 24, world.curve.latest().infall())
  pixel_size = layout.camera().size.y / layout.window.y

  pass.camera = layout.camera()
  pass.fill(pixel => sky.backdrop(@grain, pixel.position_2d(), pixel_size, blaze))
  red_dwarf.draw(edit pass, @grain, world.companion.bearing, days, blaze)
  surface.draw(edit pass, @grain)
  motes.draw(edit pass, @motes)
  streams.draw(edit pass, world.parcels, ahead)
  streams.draw_spouts(edit pass, world.spouts.all)
  pass.fill_with_alpha(:add, pixel => sky.white_dwarf(pixel.position_2d(), blaze).opaque())
}
