// The page's state: the world, and the loop that steps it and draws it.
import browser
import gpu
import graphics
import page
import shading { Vec2, vec2 }
import ./chart_scales
import ./companion { Feed }
import ./draw/scene { Scene }
import ./gas { Dye }
import ./layout { Layout, box_of }
import ./spouts { Flow }
import ./world { World, steps_per_day }

pub table Pace | label: Str | rate: F64 {
  slow         | "Slow"     | 0.25
  usual        | "Usual"    | 1.0
  fast         | "Fast"     | 3.0
}

pub type GpuState = unknown | never_had | ready | lost

var screen: HTMLCanvasElement? = none
var diagram: HTMLCanvasElement? = none
pub var gpu_state = GpuState.unknown
var running = World()

// Whether the picture is still of a world that "Start over" has replaced.
var is_picture_stale = false

// A canvas keeps its last picture while there's no GPU to draw another.
pub live hides_picture = @is_picture_stale and @gpu_state == :lost

pub var dye = Dye.jade
pub var leaves_running = false
pub var has_poured = false
pub var pace = Pace.usual
pub var is_paused = false
pub var shows_cells = false

pub live readings_taken = @running.curve.taken
pub live books = @running.books
pub live day = @running.day()
pub live phase_shown = @running.headline.shown
pub live flare_count = @running.curve.flares.count
pub live flares = @running.curve.flares.recent
pub live gas_scale = chart_scales.gas_scale(@running.curve.readings)
pub live logged_rows = @running.logbook.rows
pub live rows_dropped = @running.logbook.dropped
pub live usual_gaps = @running.logbook.usual_gaps.lines()

pub fn draw_on(canvas: HTMLCanvasElement) { @screen = canvas }

pub fn draw_diagram_on(canvas: HTMLCanvasElement) { @diagram = canvas }

fn measure() -> Layout? {
  sky = try page.rect("#sky")
  Layout {
    window: box_of(sky, sky).size,
    stage: box_of(try page.rect("#stage"), sky),
    chart: box_of(try page.rect("#chart"), sky),
  }
}

// ## Pouring

pub fn choose_dye(chosen: Dye) { @dye = chosen }

pub live flow = @running.spouts.flow

pub fn set_flow(chosen: Flow) { @running.spouts.flow = chosen }

pub fn set_leaves_running(is_on: Bool) {
  @leaves_running = is_on
  if not is_on { @running.spouts.stop_those_left_running() }
}

fn place_of(event: PointerEvent) -> Vec2? {
  (try measure()).place_at(vec2(F32(event.x), F32(event.y)))
}

pub fn press(event: PointerEvent) {
  if event.button != 0 { return }
  if place_of(event) is some(at) { begin_pouring(event.id, at) }
}

fn begin_pouring(id: Int, at: Vec2) {
  @running.spouts.press(id, at, @dye)
  (@has_poured, @is_paused) = (true, false)
}

pub fn drag(event: PointerEvent) {
  if place_of(event) is some(at) { @running.spouts.drag(event.id, at) }
}

pub fn let_go(event: PointerEvent) { @running.spouts.let_go(event.id, @leaves_running) }

// No real pointer has this id.
const keyboard_id = -99

// The radii of a band of rings, from the first to the last.
pub data Band { nearest: Int, farthest: Int } where nearest <= farthest

// Taps the disk somewhere in a band, for someone who has no pointer.
pub fn drop_gas(band: Band) {
  radius = band.nearest + Random.below(band.farthest - band.nearest + 1)
  begin_pouring(keyboard_id, shading.direction(F32(Random.below(628)) / 100) * F32(radius))
  @running.spouts.let_go(keyboard_id, @leaves_running)
}

pub live feed = @running.companion.feed

pub fn set_feed(chosen: Feed) { @running.companion.feed = chosen }

// ## Playing

pub fn choose_pace(chosen: Pace) { (@pace, @is_paused) = (chosen, false) }

pub fn toggle_pause() { @is_paused = not @is_paused }

pub fn set_shows_cells(is_on: Bool) { @shows_cells = is_on }

// The sliders keep their settings.
pub fn start_over() {
  var fresh = World(@running.companion)
  fresh.spouts.flow = @flow
  @running = fresh
  @is_picture_stale = true
}

// A browser may take its GPU away, as after a long sleep, and then have none for a while.
task find_gpu {
  loop {
    if await gpu.start() {
      @gpu_state = :ready
      await gpu.lost()
      @gpu_state = :lost
    } else if @gpu_state == :unknown {
      @gpu_state = :never_had
    }

    await sleep(2s)
  }
}

// A hidden tab gets no frames, so the gap between two is limited.
const longest_frame_ms = 100.0

// A world begins this far into its first step, so that a frame never falls just short of one.
const head_start = 0.25

task play {
  run while @gpu_state == :ready and @screen is some(canvas) and @diagram is some(small_canvas)

  var scene = Scene()
  var last_frame = await Window.next_frame(), unspent = head_start
  loop {
    now = await Window.next_frame()
    if @is_picture_stale {
      (scene, unspent) = (scene.start_over(), head_start)
      @is_picture_stale = false
    }

    seconds = min(now - last_frame, longest_frame_ms) / 1000.0
    if not @is_paused { unspent += seconds * @pace.rate * steps_per_day }
    last_frame = now
    layout = measure() else continue
    @running.move_companion(layout.companion_bearing())
    steps = unspent.floor()
    for _ in 0..steps.to_int_clamped() { @running.step() }
    unspent -= steps

    graphics.resize_to_display(canvas)
    scene.shows_cells = @shows_cells
    scene.draw(canvas, layout, @running, unspent)
    graphics.resize_to_display(small_canvas)
    scene.draw_diagram(small_canvas)
  }
}
