// The page's state: the world, and the loop that steps it and draws it.
import browser
import gpu
import graphics
import page
import ./draw/scene { Scene }
import ./layout { Layout, box_of }
import ./world { World, steps_per_day }

var screen: HTMLCanvasElement? = none
pub var has_gpu: Bool? = none
var running = World()

pub live readings_taken = @running.curve.taken
pub live flares = @running.curve.flares

pub fn draw_on(canvas: HTMLCanvasElement) { @screen = canvas }

fn measure() -> Layout? {
  Layout {
    window: box_of(try page.rect("#sky")).size,
    stage: box_of(try page.rect("#stage")),
    chart: box_of(try page.rect("#chart")),
  }
}

// A browser may take its GPU away, as after a long sleep, and then have none for a while.
task find_gpu {
  loop {
    @has_gpu = await gpu.start()
    if @has_gpu == true {
      await gpu.lost()
      @has_gpu = none
    }

    await sleep(2s)
  }
}

// A hidden tab gets no frames, so the gap between two is limited.
const longest_frame_ms = 100.0

task play {
  run while @has_gpu == true and @screen is some(canvas)

  scene = Scene()
  var last_frame = await Window.next_frame(), unspent = 0.25
  loop {
    now = await Window.next_frame()
    unspent += min(now - last_frame, longest_frame_ms) / 1000.0 * steps_per_day
    last_frame = now
    layout = measure() else continue
    @running.companion.bearing = layout.companion_bearing()
    while unspent >= 1.0 {
      @running.step()
      unspent -= 1.0
    }

    graphics.resize_to_display(canvas)
    scene.draw(canvas, layout, @running, unspent)
  }
}
