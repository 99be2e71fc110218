// Draws the world, from far to near.
import browser
import gpu
import graphics { Frame, RenderPass, Texture }
import shading { Camera2d, Quad, Vec2, black, smoothstep, transparent }
import ../disk { Disk }
import ../layout { Layout }
import ../rings { Rotation, outer_edge }
import ../world { World, steps_per_day }
import ./chart
import ./cell_map
import ./glow
import ./grain
import ./lens
import ./motes { Mote }
import ./red_dwarf
import ./sky
import ./streams
import ./surface { Surface }

// What's kept on the GPU from one frame to the next. `drawn_at` is the world's time, in steps.
pub type Scene {
  pub shows_cells: Bool = false,
  grain: Texture,
  motes: gpu.Buffer<Mote>,
  surface: Surface,
  drawn_at: F64 = 0.0,
}

pub fn Scene.new() -> Scene { Scene.on(grain.new()) }

// Forgets the world that it was drawing. Only the grain is kept, which is the same for any.
pub fn Scene.start_over(take self) -> Scene { Scene.on(take @grain) }

fn Scene.on(take noise: Texture) -> Scene {
  Scene { grain: noise, motes: motes.new(), surface: Surface(Disk(), Rotation.at(0.0)) }
}

// `ahead` is the part of a step that has passed since the world's last one.
pub fn Scene.draw(edit self, canvas: HTMLCanvasElement, layout: Layout, world: World, ahead: F64) {
  now = F64(world.steps) + ahead
  @surface = Surface(world.disk, Rotation.at(now))
  motes.advance(edit @motes, @surface, F32((now - @drawn_at).clamp(0.0, 20.0)), world.steps)
  @drawn_at = now

  var frame = Frame.new(canvas)
  picture = frame.render_to_texture(
    frame.width,
    frame.height,
    transparent,
    (edit pass) => @draw_space(edit pass, layout, world),
  )

  halo = lens.glow(edit frame, picture)
  frame.render_to_screen(black, (edit pass) => {
    pass.camera = Camera2d { top_left: Vec2.zero(), size: layout.window }
    pass.fill(pixel => lens.develop((picture.sample(pixel.uv) + halo.sample(pixel.uv)).rgb()))
    chart.draw(edit pass, layout.chart, world.curve)
  })
}

// Plots the cells as they were last drawn.
pub fn Scene.draw_diagram(self, canvas: HTMLCanvasElement) { cell_map.plot(canvas, @surface) }

fn Scene.draw_space(self, edit pass: RenderPass, layout: Layout, world: World) {
  (days, ahead) = (F32(@drawn_at / steps_per_day), F32(@drawn_at - F64(world.steps)))
  blaze = smoothstep(0, 24, world.curve.latest().infall())
  glare: F32 = if @shows_cells { 0 } else { blaze }
  pixel_size = layout.camera().size.y / layout.window.y

  pass.camera = layout.camera()
  pass.fill(pixel => sky.backdrop(@grain, pixel.position_2d(), pixel_size, blaze))
  red_dwarf.draw(edit pass, @grain, world.companion.bearing, days, blaze)
  @draw_disk(edit pass, pixel_size)
  streams.draw(edit pass, world.parcels, ahead)
  streams.draw_spouts(edit pass, world.spouts.all)
  pass.fill_with_alpha(:add, pixel => sky.white_dwarf(pixel.position_2d(), glare).opaque())
}

fn Scene.draw_disk(self, edit pass: RenderPass, pixel_size: F32) {
  pass.draw_quads(
    gpu.Buffer.of([outer_edge + 3]),
    :premultiplied,
    reach => Quad.square(Vec2.zero(), reach),
    (pixel, reach) => {
      at = pixel.position_2d()
      if not (1 < at.length() < reach) { return none }
      if @shows_cells {
        cell_map.color_at(@surface, at, pixel_size)
      } else {
        glow.light_at(@surface, @grain, at)
      }
    },
  )

  if not @shows_cells { motes.draw(edit pass, @motes) }
}
